import calls
import test_tabs { css }
import server/scenarios { TestClient, becomes_true, wait }
import ./account
import ./main { play }
import ./people
import ./person { Profile }
import ./testing/users { admitted, application_by, invited, joined, save_profile, signed_in }

with scenarios

fn standing_of(client: TestClient) -> person.Standing { client.send(Server.account.me()).standing }

test "a newcomer fills in a profile, waits, and is admitted" with test_tabs {
  play(() => {
    (tab, office) = (joined("ann").open_tab("/"), signed_in("admin").open_tab("/people"))
    expect office.is_visible("Nobody is waiting.")
    tab.type("Class of", "2015")
    tab.type("City", "Leeds")
    tab.click("Save profile")
    expect tab.is_visible("You're on the list")

    expect becomes_true(15s, () => office.is_visible("Admit ann"))
    expect office.texts(css(".applicants small")) == ["Class of 2015 · Leeds", "ann@example.com"]
    expect office.texts(css("td .status")) == ["No profile", "Waiting"]
    office.click("Admit ann")
    expect office.texts(css("td .status")) == ["No profile", "Admitted"]
    expect becomes_true(15s, () => tab.is_visible("Hello, ann"))
  })
}

test "neither a newcomer nor a member can admit anyone, or see who is waiting" {
  play(() => {
    (ann, bo) = (admitted("ann").client, joined("bo"))
    save_profile(bo, Profile { class_year: 2015 })
    admitting = Server.admissions.admit(Seen.of(application_by("bo", signed_in("admin"))))
    for caller in [ann, copy bo] {
      expect caller.send(admitting) fails e and e.kind is :forbidden
      expect caller.send(Server.admissions.waiting()) fails e and e.kind is :forbidden
    }

    expect standing_of(bo) == :waiting
  })
}

test "someone who has changed their profile or been disabled isn't admitted from an old screen" {
  play(() => {
    (admin, bo) = (signed_in("admin"), joined("bo"))
    save_profile(bo, Profile { class_year: 2015 })
    seen = application_by("bo", admin)
    admitting = Server.admissions.admit(Seen.of(seen))
    save_profile(bo, Profile { class_year: 1999 })
    expect admin.send(admitting) fails e and e.code == "changed_elsewhere"
    admin.send(Server.people.set_disabled(seen.id, true))
    expect admin.send(admitting) fails e and e.message == "They aren't waiting to be admitted."
    expect admin.send(Server.admissions.waiting()).is_empty()
  })
}

test "someone whom staff have invited needs only a profile" {
  play(() => {
    (ann, _) = invited("ann")
    expect standing_of(ann) == :needs_profile
    save_profile(ann, Profile { class_year: 2015 })
    expect standing_of(ann) == :member
  })
}

test "a newcomer who is turned away is signed out, and an invitation doesn't undo that"
    with test_tabs {
  play(() => {
    (admin, bo) = (signed_in("admin"), joined("bo"))
    save_profile(bo, Profile { class_year: 2015 })
    office = admin.open_tab("/people")
    office.click("Turn away bo")
    office.click("Turn them away")
    expect office.is_visible("Nobody is waiting.")
    expect office.texts(css("td .status")) == ["No profile", "Disabled"]
    expect admin.send(Server.people.invite("Another", "bo@example.com", :member)) fails _
    expect standing_of(bo) fails e and e.kind is :signed_out
  })
}

test "a late Turn away doesn't disable someone whom a colleague has admitted" with test_tabs {
  play(() => {
    ((clerk, _), bo) = (invited("clerk", :staff), joined("bo"))
    save_profile(bo, Profile { class_year: 2015 })
    office = signed_in("admin").open_tab("/people")
    office.click("Turn away bo")
    office.set_network(:late_request(5s))
    office.click("Turn them away")
    clerk.send(Server.admissions.admit(Seen.of(application_by("bo", clerk))))
    wait(10s)
    expect standing_of(bo) == :member
    expect office.screen().contains("They aren't waiting to be admitted.")
  })
}

// Every button in an applicant's row is tried, including any that's added later.
test "no decision about an application counts once it has changed" with test_tabs {
  play(() => {
    ((clerk, _), bo) = (invited("clerk", :staff), joined("bo"))
    save_profile(bo, Profile { class_year: 2015 })
    (seen, office) = (application_by("bo", clerk), signed_in("admin").open_tab("/people"))
    buttons = office.texts(css(".applicants button"))
    office.set_network(:late_request(5s))
    office.click(css(".applicants button", text: buttons[each(0..buttons.size)]))
    if office.texts(css("dialog button")).last() is some(accept) { office.click(accept) }

    expected = each(person.Standing.waiting, person.Standing.member, person.Standing.disabled)
    match expected {
      :member => clerk.send(Server.admissions.admit(Seen.of(seen)))
      :disabled => clerk.send(Server.people.set_disabled(seen.id, true))
      else => save_profile(bo, Profile { class_year: 1999 })
    }

    wait(10s)
    expect clerk.send(Server.people.list()).first_where(it => it.id == seen.id)?.standing
      == expected
  })
}
