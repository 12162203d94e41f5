// An invitation lasts only while whoever sent it could still send it.
import test_tabs { css }
import server/scenarios { TestClient, anonymous, checkpoint, kill, start }
import ./account { mailed_code, signed_in }
import ./main { play }
import ./people { id_of, invited }
import ./reset
import ./roles { Role }

with scenarios

// Returns the code in their link.
fn invites(sender: TestClient, name: Str, role: Role = :member) -> Text {
  since = checkpoint()
  sender.send(Server.people.invite(name, "{name}@example.com", role))
  mailed_code(name, since)
}

fn is_accepted(code: Str) -> Bool {
  anonymous().send(Server.reset.set_password(code, "a-password")) catch refusal {
    expect refusal.code == "bad_code"
    return false
  }

  true
}

fn still_invited(admin: TestClient) -> List<Text> {
  admin.send(Server.people.list()).filter(it => it.is_invited).map(it => Text(it.name))
}

const signed_out = "They'll be signed out, and left out of the network until you enable them again."

test "disabling an admin withdraws their invitations for good, and the question lists them"
    with test_tabs {
  play(() => {
    (admin, (rex, rex_id)) = (signed_in("admin"), invited("rex", :admin))
    (sam, tia) = (invites(rex, "sam", :admin), invites(rex, "tia"))
    expect is_accepted(invites(rex, "uma"))
    vic = invites(admin, "vic")
    kill()
    start([])

    office = admin.open_tab("/people")
    office.click("Manage rex@example.com")
    office.click("Disable")
    question = office.texts(css("dialog p"))
    office.click("Disable the account")
    if each(false, true) { admin.send(Server.people.set_disabled(rex_id, false)) }
    expect not is_accepted(sam) and not is_accepted(tia)
    expect question == [
      "{signed_out} This also withdraws their invitations to sam@example.com, tia@example.com. You can invite those people again.",
    ]

    expect is_accepted(invites(admin, "sam")) and is_accepted(invites(admin, "tia"))
    expect signed_in("uma").send(Server.account.me()).name == "uma" and is_accepted(vic)
  })
}

test "lowering a role withdraws the invitations that its holder could no longer send" {
  play(() => {
    (admin, (rex, rex_id)) = (signed_in("admin"), invited("rex", :admin))
    (sam, tia, _) = (invites(rex, "sam", :staff), invites(rex, "tia"), invites(rex, "uma"))
    uma = invites(admin, "uma")
    admin.send(Server.people.set_role(rex_id, :staff))
    expect still_invited(admin) == ["tia", "uma"]
    admin.send(Server.people.set_role(rex_id, :member))
    expect still_invited(admin) == ["uma"]
    admin.send(Server.people.set_role(rex_id, :admin))
    expect not is_accepted(sam) and not is_accepted(tia) and is_accepted(uma)
  })
}
