// The staff's table of accounts.
import editing { Draft }
import icons { Icon }
import extra/data_table { DataTable }
import widgets/dialog
import widgets/menus { Menu, MenuItem }
import widgets/toasts
import ../../src/people { Account, Particulars }
import ../../src/roles { Role }
import ./layout { Field }

pub view AccountsTable(accounts: List<Account>, is_admin: Bool) {
  var correcting_id: Text? = none
  live columns = [
    data_table.column("name", "Name", also_shows: ["email"]),
    data_table.column("role", "Role", filter: true),
    data_table.column("standing", "Status", searchable: false),
    data_table.actions_column("Manage"),
  ]
  live table = data_table.table(accounts, account => account.id, @columns, default_sort: "name")

  <DataTable table={@table} label="Accounts">
    view cell(account, field) {
      match field {
        "name" => <div class="person">
          <div><strong>{account.name}</strong> <small>{account.email}</small></div>
        </div>
        "role" => "{@table.cell_text(account, field)}"
        "standing" => <Status account={account}/>
        else => if account.may_correct {
          <AccountMenu
            account={account}
            is_admin={is_admin}
            on.correct={@correcting_id = account.id}
          />
        }
      }
    }
  </DataTable>
  if accounts.first_where(it => it.id == @correcting_id) is some(account) {
    <CorrectionDialog account={account} on.close={@correcting_id = none}/>
  }
}

view Status(account: Account) {
  match account.standing {
    :disabled => <span class="status danger">"Disabled"</span>
    :member => <span class="status success">"Admitted"</span>
    :waiting => <span class="status warning">"Waiting"</span>
    :needs_profile if account.is_invited => <span class="status">"Invited"</span>
    :needs_profile => <span class="status">"No profile"</span>
  }
}

// This ends each question that's asked before an account is disabled.
pub fn invitations_warning(addresses: [Text]) -> Text {
  if addresses.is_empty() { return "" }
  " This also withdraws their invitations to {addresses.join(", ")}. You can invite those people again."
}

view AccountMenu(account: Account, is_admin: Bool, on.correct) {
  action disable() {
    skip if running

    is_sure = await dialog.confirm(
      "Disable {account.name}?",
      detail: "They'll be signed out, and left out of the network until you enable them again.{invitations_warning(account.invitations_sent)}",
      accept: "Disable the account",
      is_destructive: true,
    )
    if is_sure { await Server.people.set_disabled(account.id, true) }
  }

  <Menu aria-label="Manage {account.email}" class="ghost icon small">
    view label() { <Icon name={icons.ellipsis}/> }
    <MenuItem on.click={on.correct()}>"Correct the record"</MenuItem>
    if account.may_change {
      for role in Role.all.filter(it => is_admin and it != account.role) key role {
        <MenuItem on.click={Server.people.set_role(account.id, role)}>"Make {role.name}"</MenuItem>
      }
      if account.standing == :disabled {
        <MenuItem on.click={Server.people.set_disabled(account.id, false)}>"Enable"</MenuItem>
      } else {
        <MenuItem on.click={disable()}>"Disable"</MenuItem>
      }
      if account.is_invited {
        <MenuItem on.click={Server.people.withdraw(account.id)}>"Withdraw the invitation"</MenuItem>
      }
    }
  </Menu>
}

view CorrectionDialog(account: Account, on.close) {
  var draft = Draft.of(Particulars { name: account.name, class_year: account.class_year })

  <dialog.Dialog aria-label="Correction" on.close={on.close()}>
    <form
      edits={edit @draft}
      key={account.id}
      on.submit={
        await Server.people.correct(account.id, form)
        toasts.show("The record is corrected.", kind: :success)
        on.close()
      }
    >
      <h2>"Correct the record"</h2>
      <p class="muted">"This is how {account.email} is shown to everyone."</p>
      <Field label="Their name" value={edit @draft.name} required autocomplete="off"/>
      if account.class_year is not none {
        <Field label="Class of" inputmode="numeric" value={edit @draft.class_year} required/>
      }
      <footer>
        <button type="button" on.click={on.close()}>"Cancel"</button>
        <button class="primary">"Save correction"</button>
      </footer>
    </form>
  </dialog.Dialog>
}
