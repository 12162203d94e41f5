import tasks
import test_tabs { css }
import server/scenarios { TestClient, anonymous, checkpoint, kill, set_peer, start, wait }
import ./account
import ./main { play }
import ./people
import ./person { Profile }
import ./reset
import ./roles { Role }
import ./testing/users {
  id_of, invited, is_accepted, joined, save_profile, sends_invitation, signed_in,
}

with scenarios

fn still_invited(admin: TestClient) -> List<Text> {
  admin.send(Server.people.list()).filter(it => it.is_invited).map(it => Text(it.name))
}

const signed_out = "They'll be signed out, and left out of the network until you enable them again."

test "an invitation can be corrected or withdrawn only until it's accepted" {
  play(() => {
    (admin, (_, bo_id)) = (signed_in("admin"), invited("bo"))
    admin.send(Server.people.invite("Ann", "ann@example.com", :member))
    admin.send(Server.people.invite("Anne", "ann@example.com", :member))
    expect admin.send(Server.people.invite("Bob", "bo@example.com", :member)) fails e
      and e.code == "taken"
    expect admin.send(Server.people.list()).map(it => it.name) == ["Admin", "bo", "Anne"]

    admin.send(Server.people.withdraw(id_of(admin, "ann")))
    expect admin.send(Server.people.withdraw(bo_id)) fails e and e.code == "in_use"
    expect admin.send(Server.people.list()).map(it => it.name) == ["Admin", "bo"]
  })
}

test "inviting someone again replaces their name and their role" {
  play(() => {
    admin = signed_in("admin")
    admin.send(Server.people.invite("Sam Smiht", "sam@example.com", :staff))
    admin.send(Server.people.invite("Sam Smith", "sam@example.com", :member))
    sams = admin.send(Server.people.list()).filter(it => it.email == "sam@example.com")
    expect sams.size == 1 and sams[0].is_invited
    expect sams[0].name == "Sam Smith" and sams[0].role == :member
  })
}

test "disabling an admin withdraws their invitations for good, and the question lists them"
    with test_tabs {
  play(() => {
    (admin, (rex, rex_id)) = (signed_in("admin"), invited("rex", :admin))
    (sam, tia) = (sends_invitation(rex, "sam", :admin), sends_invitation(rex, "tia"))
    expect is_accepted(sends_invitation(rex, "uma"))
    vic = sends_invitation(admin, "vic")
    kill()
    start([])

    office = admin.open_tab("/people")
    office.click("Manage rex@example.com")
    office.click("Disable")
    question = office.texts(css("dialog p"))
    office.click("Disable the account")
    if each(false, true) { admin.send(Server.people.set_disabled(rex_id, false)) }
    expect not is_accepted(sam) and not is_accepted(tia)
    expect question == [
      "{signed_out} This also withdraws their invitations to sam@example.com, tia@example.com. You can invite those people again.",
    ]

    expect is_accepted(sends_invitation(admin, "sam"))
      and is_accepted(sends_invitation(admin, "tia"))
    expect signed_in("uma").send(Server.account.me()).name == "uma" and is_accepted(vic)
  })
}

test "lowering a role withdraws the invitations that its owner could no longer send" {
  play(() => {
    (admin, (rex, rex_id)) = (signed_in("admin"), invited("rex", :admin))
    (sam, tia, _) = (
      sends_invitation(rex, "sam", :staff),
      sends_invitation(rex, "tia"),
      sends_invitation(rex, "uma"),
    )
    uma = sends_invitation(admin, "uma")
    admin.send(Server.people.set_role(rex_id, :staff))
    expect still_invited(admin) == ["tia", "uma"]
    admin.send(Server.people.set_role(rex_id, :member))
    expect still_invited(admin) == ["uma"]
    admin.send(Server.people.set_role(rex_id, :admin))
    expect not is_accepted(sam) and not is_accepted(tia) and is_accepted(uma)
  })
}

test "turning away a newcomer who is already staff withdraws their invitations too" with test_tabs {
  play(() => {
    (admin, rex) = (signed_in("admin"), joined("rex"))
    save_profile(rex, Profile { class_year: 2015 })
    admin.send(Server.people.set_role(id_of(admin, "rex"), :staff))
    sam = sends_invitation(rex, "sam")
    office = admin.open_tab("/people")
    office.click("Turn away rex")
    expect office.has_text(css("dialog"), "withdraws their invitations to sam@example.com.")
    office.click("Turn them away")
    expect not is_accepted(sam)
  })
}

test "an invitation that's still waiting for the relay is withdrawn too, and never mailed" {
  play(() => {
    (admin, (rex, rex_id)) = (signed_in("admin"), invited("rex", :admin))
    set_peer("smtp", :down)
    rex.send(Server.people.invite("sam", "sam@example.com", :admin))
    wait(10s)
    admin.send(Server.people.set_disabled(rex_id, true))
    since = checkpoint()
    set_peer("smtp", :ok)
    anonymous().send(Server.reset.send_link("sam@example.com"))
    wait(2h)
    expect since.outgoing_calls("MAIL sam@example.com").is_empty()
  })
}

// ## Any order of events

type Sender = rex | sue
type Guest = sam | tia | uma

// The first admin does all but `invite` and `accept`.
type Event =
  | invite(Sender, Guest, Role)
  | accept(Guest)
  | disable(Sender)
  | enable(Sender)
  | set_role(Sender, Role)
  | set_guest_role(Guest, Role)
  | disable_guest(Guest)

data Sent { sender: Sender, role: Role, code: Text, is_disabled: Bool = false }

fn could_send(sender: Role, role: Role) -> Bool {
  sender == :admin or (sender == :staff and role == :member)
}

test "an invitation works until its last sender is disabled, or lowered too far to send it" (
  first: [(Sender, Role); 3],
  events: [Event; 6],
) {
  set_time_limit(120s)
  play(() => {
    admin = signed_in("admin")
    ids = Map.of(Sender.all, it => (it, invited(it.name, :admin).1))
    var ranks = Map.of(Sender.all, it => (it, Role.admin)), disabled = Set<Sender>()
    var open = Map<Guest, Sent>(), accepted = Set<Guest>(), codes = List<Text>()
    opening = Guest.all.map(guest => Event.invite(first[Int(guest)].0, guest, first[Int(guest)].1))
    for event in opening + events {
      match event {
        :invite(sender, guest, role) => {
          earlier = open.get(guest)
          is_allowed = could_send(ranks[sender], role)
            and could_send(ranks[sender], earlier?.role else :member)
          is_free = not accepted.has(guest) and earlier?.is_disabled != true
          if disabled.has(sender) or not is_allowed or not is_free { continue }
          code = sends_invitation(signed_in(sender.name), guest.name, role)
          open[guest] = Sent { sender, role, code }
          codes.push(code)
        }
        :accept(guest) => if open.get(guest) is some(sent) and not sent.is_disabled {
          expect is_accepted(sent.code)
          _ = open.swap_remove(guest)
          accepted.add(guest)
        }
        :disable(sender) => {
          admin.send(Server.people.set_disabled(ids[sender], true))
          disabled.add(sender)
          open.retain((_, sent) => sent.sender != sender)
        }
        :enable(sender) => {
          admin.send(Server.people.set_disabled(ids[sender], false))
          disabled.swap_remove(sender)
        }
        :set_role(sender, role) => {
          admin.send(Server.people.set_role(ids[sender], role))
          if role.rank() < ranks[sender].rank() {
            open.retain((_, sent) => sent.sender != sender or could_send(role, sent.role))
          }

          ranks[sender] = role
        }
        :set_guest_role(guest, role) => if edit open.get(guest) is some(sent) {
          admin.send(Server.people.set_role(id_of(admin, guest.name), role))
          sent.role = role
        }
        :disable_guest(guest) => if edit open.get(guest) is some(sent) {
          admin.send(Server.people.set_disabled(id_of(admin, guest.name), true))
          sent.is_disabled = true
        }
      }

      expect still_invited(admin).sorted() == open.keys().map(it => Text(it.name)).sorted()
    }

    for code in codes {
      expect is_accepted(code) == open.any((_, sent) => sent.code == code and not sent.is_disabled)
    }

    for guest in accepted {
      expect signed_in(guest.name).send(Server.account.me()).name == guest.name
    }
  })
}

test "an invitation that's sent as its sender is disabled or demoted is refused or withdrawn" {
  set_time_limit(120s)
  play(() => {
    (admin, (rex, rex_id)) = (signed_in("admin"), invited("rex", :admin))
    is_disabling = each(true, false)
    replies = simulate(only: [], () => tasks.map_index(2, i => match i {
      0 => rex.post_call(Server.people.invite("sam", "sam@example.com", :admin))
      _ if is_disabling => admin.post_call(Server.people.set_disabled(rex_id, true))
      else => admin.post_call(Server.people.set_role(rex_id, :staff))
    }))

    expect replies[0].status() is 200 | 401 | 403 and replies[1].status() == 200
    expect still_invited(admin).is_empty()
  })
}

test "an invitation that's accepted as its sender is disabled either counts in full or not at all" {
  set_time_limit(120s)
  play(() => {
    (admin, (rex, rex_id)) = (signed_in("admin"), invited("rex", :admin))
    code = sends_invitation(rex, "sam")
    were_accepted = simulate(only: [], () => tasks.map_index(2, i => {
      if i == 0 { return is_accepted(code) }
      admin.send(Server.people.set_disabled(rex_id, true))
      false
    }))

    expect admin.send(Server.people.list()).any(it => it.name == "sam") == were_accepted[0]
    expect still_invited(admin).is_empty()
  })
}
