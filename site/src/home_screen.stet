// The first screen, which takes a newcomer through to being admitted.
import icons { Icon }
import ../../src/account
import ./layout { Shell }
import ./profile_screen { ProfileForm }

view HomeScreen() at "/" in Shell {
  live me = await Server.account.me()

  match @me.standing {
    :needs_profile => <FirstProfile name={@me.name} is_staff={@me.is_staff}/>
    :waiting | :disabled => <Waiting/>
    :member => <h1>"Hello, {@me.name}"</h1>
  }
}

view FirstProfile(name: Str, is_staff: Bool) {
  <div class="stack reading">
    <hgroup>
      <h1>"Welcome, {name}"</h1>
      <p>
        "Begin with a few words about yourself, so that the office and your friends can find you."
      </p>
    </hgroup>
    if is_staff {
      <p class="alert">
        <span>"You need no profile to work in the " <a href="/people">"alumni office"</a> "."</span>
      </p>
    }
    <ProfileForm profile={none}/>
  </div>
}

view Waiting() {
  <div class="empty reading">
    <Icon name={icons.hourglass}/>
    <h1>"You're on the list"</h1>
    <p>"Someone at the alumni office will check your details and admit you."</p>
    <a href="/profile">"Look over your profile"</a>
  </div>
}
