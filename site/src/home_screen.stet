// The first screen. It has a member's requests, and takes a newcomer through to being admitted.
import icons { Icon }
import ../../src/account
import ../../src/circle
import ../../src/introductions { Introduction }
import ../../src/profiles
import ../../src/requests { OwnRequest }
import ./circle_screen { ContactGroup }
import ./introduction_screen { PastRow, WaitingRow }
import ./layout { Shell }
import ./profile_screen { ProfileForm }
import ./request_screen { RequestRow }

view HomeScreen() at "/" in Shell {
  live me = await Server.account.me()

  match @me.standing {
    :needs_profile => <FirstProfile name={@me.name} is_staff={@me.is_staff}/>
    :waiting | :disabled => <Waiting/>
    :member => <MemberHome name={@me.name}/>
  }
}

view MemberHome(name: Str) {
  live requests = Server.requests.mine()
  live introductions = Server.introductions.mine()
  live contacts = Server.circle.mine()
  live load = Server.profiles.load()

  <header>
    <h1>"Hello, {name}"</h1>
    <a class="button primary" href="/ask"><Icon name={icons.pen_line}/>"Ask for advice"</a>
  </header>

  (some(own_requests), some(received), some(known), some(own_load)) =
    (@requests, @introductions, @contacts, @load) else return

  if not own_load.has_room {
    <p class="alert no-room">
      <Icon name={icons.circle_pause}/>
      <span>
        "You have no room for more requests just now, so no new one will reach you. You can "
        <a href="/profile#limit">"change your limit"</a> "."
      </span>
    </p>
  }
  if not known.any(contact => contact.relation == :acquainted) {
    <p class="alert">
      <Icon name={icons.users}/>
      <span>
        "Requests travel through people you know, so begin by "
        <a href="/directory">"finding a few"</a> "."
      </span>
    </p>
  }
  <div class="columns" style.--column-width="24rem">
    <Received introductions={received}/>
    <Asked own_requests={own_requests} name={name}/>
  </div>
  <ContactGroup title="Do you know them?" contacts={known} relation={:awaiting_you}/>
}

view Received(introductions: List<Introduction>) {
  live waiting = introductions.filter(it => it.status == :waiting)
  live past = introductions.filter(it => it.status != :waiting)
  var shows_all = false

  <section class="stack received">
    <h2>"Waiting for you"</h2>
    if @waiting.is_empty() { <p class="empty">"Nobody is waiting for you."</p> }
    <ul class="tiles">
      for introduction in @waiting { <WaitingRow introduction={introduction}/> }
    </ul>
    if not @past.is_empty() {
      <h2>"Came to you earlier"</h2>
      <ul class="list">
        for i, introduction in @past if @shows_all or i < 5 {
          <PastRow introduction={introduction}/>
        }
      </ul>
      if @past.size > 5 and not @shows_all {
        <button class="ghost" on.click={@shows_all = true}>"Show all {@past.size}"</button>
      }
    }
  </section>
}

view Asked(own_requests: List<OwnRequest>, name: Str) {
  <section class="stack asked">
    <h2>"Your requests"</h2>
    if own_requests.is_empty() {
      <p class="empty">
        "Thinking about a new field or a next step? Someone you know probably knows someone."
      </p>
    }
    <ul class="tiles">
      for request in own_requests { <RequestRow request={request} own_name={name}/> }
    </ul>
  </section>
}

view FirstProfile(name: Str, is_staff: Bool) {
  <div class="stack reading">
    <hgroup>
      <h1>"Welcome, {name}"</h1>
      <p>
        "Begin with a few words about yourself, so that the office and your friends can find you."
      </p>
    </hgroup>
    if is_staff {
      <p class="alert">
        <span>"You need no profile to work in the " <a href="/people">"alumni office"</a> "."</span>
      </p>
    }
    <ProfileForm profile={none}/>
  </div>
}

view Waiting() {
  <div class="empty reading">
    <Icon name={icons.hourglass}/>
    <h1>"You're on the list"</h1>
    <p>
      "Someone at the alumni office will check your details and admit you. We'll email you then."
    </p>
    <a href="/profile">"Look over your profile"</a>
  </div>
}
