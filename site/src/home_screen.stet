// The first screen. It has a member's requests, and takes a newcomer through to being admitted.
import icons { Icon }
import ../../src/account
import ../../src/requests
import ./layout { Shell }
import ./profile_screen { ProfileForm }
import ./request_screen { RequestRow }

view HomeScreen() at "/" in Shell {
  live me = await Server.account.me()

  match @me.standing {
    :needs_profile => <FirstProfile name={@me.name} is_staff={@me.is_staff}/>
    :waiting | :disabled => <Waiting/>
    :member => <MemberHome name={@me.name}/>
  }
}

view MemberHome(name: Str) {
  live requests = Server.requests.mine()

  <header>
    <h1>"Hello, {name}"</h1>
    <a class="button primary" href="/ask"><Icon name={icons.pen_line}/>"Ask for advice"</a>
  </header>

  own_requests = @requests else return

  <section class="asked">
    <h2>"Your requests"</h2>
    if own_requests.is_empty() {
      <p class="empty">
        "Thinking about a new field or a next step? Someone you know probably knows someone."
      </p>
    }
    <ul class="tiles">
      for request in own_requests { <RequestRow request={request} own_name={name}/> }
    </ul>
  </section>
}

view FirstProfile(name: Str, is_staff: Bool) {
  <div class="stack reading">
    <hgroup>
      <h1>"Welcome, {name}"</h1>
      <p>
        "Begin with a few words about yourself, so that the office and your friends can find you."
      </p>
    </hgroup>
    if is_staff {
      <p class="alert">
        <span>"You need no profile to work in the " <a href="/people">"alumni office"</a> "."</span>
      </p>
    }
    <ProfileForm profile={none}/>
  </div>
}

view Waiting() {
  <div class="empty reading">
    <Icon name={icons.hourglass}/>
    <h1>"You're on the list"</h1>
    <p>"Someone at the alumni office will check your details and admit you."</p>
    <a href="/profile">"Look over your profile"</a>
  </div>
}
