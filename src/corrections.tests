import tasks
import test_tabs { css }
import server/scenarios
import ./account
import ./circle { Contact }
import ./introductions { Thread }
import ./main { play }
import ./people
import ./person { Profile }
import ./profiles
import ./roles { Role }
import ./testing/casts { ForkAtBo, fork_at_bo }
import ./testing/steps { ask_about_law, passes_on }
import ./testing/users {
  admitted, corrects, id_of, invited, joined, particulars_of, save_profile, signed_in,
}

test "staff correct members, and admins correct anyone, themselves included" with scenarios {
  play(() => {
    role = each(Role.member, Role.staff, Role.admin)
    (caller, own_id) = invited("caller", role)
    ids = Role.all.map(other => invited("a-{other.name}", other).1) + [own_id]
    allowed = match role {
      :member => [false, false, false, false]
      :staff => [true, false, false, false]
      :admin => [true, true, true, true]
    }

    for i, id in ids {
      if allowed[i] {
        corrects(caller, id, "Ruth Adler", none)
      } else {
        expect corrects(caller, id, "Ruth Adler", none) fails e and e.kind is :forbidden
      }

      expect (particulars_of(id).name == "Ruth Adler") == allowed[i]
      if role != :member {
        expect caller.send(Server.people.list()).first_where(it => it.id == id)?.may_correct
          == allowed[i]
      }
    }
  })
}

test "a correction shows wherever its person does, and changes nothing else" with scenarios {
  play(() => {
    (ForkAtBo { ann, bo, cy, .. }, (clerk, _)) = (fork_at_bo(), invited("clerk", :staff))
    save_profile(ann.client, Profile {
      class_year: 2015,
      city: "Leeds",
      fields: [:arts],
      is_advising: true,
    })

    id = ask_about_law(ann)
    passes_on(bo, id, cy)
    corrects(clerk, ann.id, "Ann Okafor", 2016)

    Thread { introduction, question, .. } = cy.client.send(Server.introductions.one(id))
    expect introduction.status == :waiting and introduction.asker == question.author
    expect (question.author.name, question.author.class_year) == ("Ann Okafor", 2016)
    expect bo.client.send(Server.circle.mine())[0]
      == Contact { card: question.author, relation: :acquainted }
    expect ann.client.send(Server.account.me()).name == "Ann Okafor"
    expect ann.client.send(Server.profiles.mine())
      == Profile { class_year: 2016, city: "Leeds", fields: [:arts], is_advising: true }
  })
}

test "a correction neither admits nor enables anyone, and neither adds nor removes a year"
    with scenarios {
  play(() => {
    (admin, bo) = (signed_in("admin"), joined("bo"))
    id = id_of(admin, "bo")
    expect corrects(admin, id, "Bo", 2015) fails e and e.message.contains("no class year until")
    save_profile(bo, Profile { class_year: 2015 })
    expect corrects(admin, id, "Bo", none) fails e and e.message == "Enter their class year."

    standing = each(Standing.waiting, Standing.disabled)
    admin.send(Server.people.set_disabled(id, standing == :disabled))
    corrects(admin, id, "Bo", 2016)
    expect particulars_of(id) == Particulars { name: "Bo", class_year: 2016 }
    expect admin.send(Server.people.list())[1].standing == standing
  })
}

test "of two corrections and a save at once, none undoes another" with scenarios {
  play(() => {
    (ann, admin, (clerk, _)) = (admitted("Ann"), signed_in("admin"), invited("clerk", :staff))
    (seen, profile) = (particulars_of(ann.id), Profile { class_year: 2015 })
    replies = simulate(only: [], () => tasks.map_index(3, i => match i {
      0 => admin.post_call(Server.people.correct(ann.id, Edit.of(seen, Particulars {
        ..seen,
        name: "Ann Okafor",
      })))
      1 => clerk.post_call(Server.people.correct(ann.id, Edit.of(seen, Particulars {
        ..seen,
        class_year: 2016,
      })))
      else => ann.client.post_call(
        Server.profiles.save(Edit.of(some(profile), some(Profile { ..profile, city: "Leeds" })))
      )
    }))

    saved = ann.client.send(Server.profiles.mine()) else panic("she has a profile")
    were_saved = [
      particulars_of(ann.id).name == "Ann Okafor",
      saved.class_year == 2016,
      saved.city == "Leeds",
    ]
    expect replies.map(it => it.status() == 200) == were_saved
    expect replies.all(it => it.status() == 200 or it.contains("changed_elsewhere"))
    expect were_saved[0] != were_saved[1]
  })
}

test "staff correct a member under Office, within the usual limits" with scenarios, test_tabs {
  play(() => {
    (ann, (clerk, _)) = (admitted("Ann"), invited("clerk", :staff))
    office = clerk.open_tab("/people")
    expect office.count(css("td button")) == 1
    office.click("Manage Ann@example.com")
    office.click("Correct the record")
    expect (office.value("Their name"), office.value("Class of")) == ("Ann", "2015")

    office.type("Their name", " ")
    office.type("Class of", "1899")
    office.click("Save correction")
    expect office.texts(css(".field-error"))
      == ["Enter a name of up to 100 characters.", "Enter a year in full, such as 2015."]

    office.type("Their name", "Ann Okafor")
    office.type("Class of", "2016")
    office.click("Save correction")
    expect office.texts(css("td strong")) == ["Admin", "Ann Okafor", "clerk"]
    expect particulars_of(ann.id) == Particulars { name: "Ann Okafor", class_year: 2016 }
  })
}

test "the server refuses a blank name and the year 1899 too" with scenarios {
  play(() => {
    (ann, admin) = (admitted("Ann"), signed_in("admin"))
    (name, year, status) = each(("Anne", 1900, 200), (" ", 2015, 400), ("Anne", 1899, 400))
    was = `{"name":"Ann","class_year":2015}`
    now: Text = "\{\"name\":\"{name}\",\"class_year\":{year}}"
    body: Text = "\{\"id\":\"{ann.id}\",\"change\":\{\"was\":{was},\"now\":{now}}}"
    expect admin.post("/_calls/people/correct", body).status() == status
  })
}

test "the first admin corrects their own name, with or without a profile"
    with scenarios, test_tabs {
  play(() => {
    (admin, has_profile) = (signed_in("admin"), each(false, true))
    if has_profile { save_profile(admin, Profile { class_year: 1990 }) }
    office = admin.open_tab("/people")
    office.click("Manage admin@example.com")
    expect office.texts(css("[role=menuitem]")) == ["Correct the record"]
    office.click("Correct the record")
    expect office.is_visible("Class of") == has_profile
    office.type("Their name", "Ruth Adler")
    office.click("Save correction")
    expect office.texts(css("td strong")) == ["Ruth Adler"]
    expect admin.send(Server.profiles.mine())?.class_year == if has_profile { 1990 } else { none }
  })
}
