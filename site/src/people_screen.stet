// The alumni office: who is waiting to be admitted, and everyone's accounts. For anyone but staff
// the queries are refused, and they get the error page.
import avatar { Avatar }
import calls
import icons { Icon }
import widgets/dialog
import widgets/toasts
import ../../src/account
import ../../src/admissions { Applicant }
import ../../src/people
import ../../src/roles { Role }
import ./accounts_table { AccountsTable, invitations_warning }
import ./layout { Field, Shell }
import ./person_views { describe }

view PeopleScreen() at "/people" in Shell {
  live applicants = await Server.admissions.waiting()
  live accounts = await Server.people.list()
  live me = await Server.account.me()
  var is_inviting = false

  <title>"Alumni office"</title>
  <header>
    <hgroup>
      <h1>"Alumni office"</h1>
      <p>"Check each newcomer against your records. They see nobody until you admit them."</p>
    </hgroup>
    <button on.click={@is_inviting = true}><Icon name={icons.mail_plus}/>"Invite someone"</button>
  </header>
  <section>
    <h2>"Waiting to be admitted"</h2>
    if @applicants.is_empty() { <p class="muted">"Nobody is waiting."</p> }
    <ul class="list applicants">
      for applicant in @applicants key applicant.application.id {
        <ApplicantRow applicant={applicant}/>
      }
    </ul>
  </section>
  <section>
    <h2>"Accounts"</h2>
    <AccountsTable accounts={@accounts} is_admin={@me.is_admin}/>
  </section>
  if @is_inviting {
    <InviteDialog is_admin={@me.is_admin} on.close={@is_inviting = false}/>
  }
}

view ApplicantRow(applicant: Applicant) {
  live application = applicant.application
  live decision = calls.deciding_on(@application)

  fn turn_away() {
    is_sure = await dialog.confirm(
      "Turn {@application.name} away?",
      detail: "This disables their account. You can enable it again under Accounts.{invitations_warning(applicant.invitations_sent)}",
      accept: "Turn them away",
      is_destructive: true,
    )
    if is_sure { await Server.admissions.turn_away(@decision.seen) }
  }

  <li>
    <div class="person">
      <Avatar name={@application.name}/>
      <div>
        <strong>{@application.name}</strong>
        <small>{describe(@application)}</small>
        <small>{applicant.email}</small>
      </div>
    </div>
    <button class="ghost" aria-label="Turn away {@application.name}" on.click={await turn_away()}>
      "Turn away"
    </button>
    <button
      class="primary"
      aria-label="Admit {@application.name}"
      on.click={await Server.admissions.admit(@decision.seen)}
    >
      "Admit"
    </button>
  </li>
}

view InviteDialog(is_admin: Bool, on.close) {
  <dialog.Dialog aria-label="Invitation" on.close={on.close()}>
    <form
      on.submit={
        await Server.people.invite(form)
        toasts.show("The invitation is on its way.", kind: :success)
        on.close()
      }
    >
      <h2>"Send an invitation"</h2>
      <p class="muted">"Someone you invite is admitted as soon as they fill in their profile."</p>
      <Field label="Their name" name="name" required autocomplete="off"/>
      <Field label="Their email" name="email" type="email" required autocomplete="off"/>
      <label>
        "Their role"
        <select name="role">
          for role in Role.all.filter(it => is_admin or it is :member) key role {
            <option value={role}>{role.name}</option>
          }
        </select>
      </label>
      if is_admin {
        <p class="muted">"An admin can demote or disable any other admin, including you."</p>
      }
      <footer>
        <button type="button" on.click={on.close()}>"Cancel"</button>
        <button class="primary">"Invite"</button>
      </footer>
    </form>
  </dialog.Dialog>
}
