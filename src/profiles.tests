import calls { Seen }
import test_tabs { css }
import server/scenarios { becomes_true, wait }
import ./admissions
import ./introductions
import ./main { play }
import ./requests
import ./testing/casts { ann_bo_and_cy }
import ./testing/steps { ask_about_law, passes_on }
import ./testing/users {
  admitted, application_by, corrects, count_of, invited, joined, save_profile, sets_limit,
  signed_in,
}

with scenarios

test "a profile is saved, and is there after a reload" with test_tabs {
  play(() => {
    ann = joined("ann")
    tab = ann.open_tab("/profile")
    tab.type("Class of", "15")
    tab.type("City", "Leeds")
    tab.type("Your fields", "law")
    tab.click(css("[role=option]", text: "Law"))
    tab.click("I'm willing to give advice in my fields")
    tab.click("Save profile")
    expect tab.is_visible("Enter a year in full, such as 2015.")

    tab.type("Class of", "2015")
    tab.click("Save profile")
    expect ann.send(Server.profiles.mine())
      == Profile { class_year: 2015, city: "Leeds", fields: [:law], is_advising: true }
    tab.reload()
    expect tab.value("City") == "Leeds" and tab.has_text(css(".chip"), "Law")
  })
}

test "an adviser needs a field, and a field is listed once" {
  play(() => {
    ann = joined("ann")
    no_field = Profile { class_year: 2015, is_advising: true }
    expect ann.send(Server.profiles.save(Edit.of(none, some(no_field)))) fails e
      and e.message == "To give advice, choose at least one field."
    repeated = Profile { class_year: 2015, fields: [:law, :arts, :law] }
    saved = ann.send(Server.profiles.save(Edit.of(none, some(repeated))))
    expect saved == Profile { class_year: 2015, fields: [:arts, :law] }
  })
}

test "a class year can be changed while someone waits, and not once they're admitted" {
  play(() => {
    (ann, admin) = (joined("ann"), signed_in("admin"))
    for class_year in [2014, 2015] { save_profile(ann, Profile { class_year }) }
    admin.send(Server.admissions.admit(Seen.of(application_by("ann", admin))))
    expect save_profile(ann, Profile { class_year: 1980 }) fails e
      and e.message == "To change your class year, ask the alumni office."

    save_profile(ann, Profile { class_year: 2015, city: "Leeds" })
    expect ann.send(Server.profiles.mine()) == Profile { class_year: 2015, city: "Leeds" }
  })
}

test "someone who is invited enters their class year once, whatever their role" {
  play(() => {
    (ann, _) = invited("ann", each(:member, :staff, :admin))
    save_profile(ann, Profile { class_year: 2015 })
    expect save_profile(ann, Profile { class_year: 2016 }) fails e and e.kind is :invalid
  })
}

test "an open profile fixes the year on admission, and the rest can still be saved" with test_tabs {
  play(() => {
    (ann, admin) = (joined("ann"), signed_in("admin"))
    save_profile(ann, Profile { class_year: 2015 })
    (tab, advice) = (ann.open_tab("/profile"), "To change your class year, ask the alumni office.")
    tab.type("Class of", each("1980", "19"))
    expect not tab.is_visible(advice)

    admin.send(Server.admissions.admit(Seen.of(application_by("ann", admin))))
    expect becomes_true(15s, () => tab.is_visible(advice))
    wait(2s)  // Until then, the page drops keys that may be meant for the field that has gone.
    if each(false, true) { tab.reload() }
    expect tab.value("Class of") == "2015" and tab.attribute("Class of", "readonly") is not none
    tab.type("City", "Leeds")
    tab.click("Save profile")
    expect ann.send(Server.profiles.mine()) == Profile { class_year: 2015, city: "Leeds" }
  })
}

test "the hint about the class year is in its column, and so before the city" with test_tabs {
  play(() => {
    tab = admitted("ann").client.open_tab("/profile")
    expect tab.texts(css(".columns > :first-child small"))
      == ["To change your class year, ask the alumni office."]
  })
}

test "nothing that's saved from an open profile undoes a corrected year" with test_tabs {
  play(() => {
    ann = admitted("ann")
    tab = ann.client.open_tab("/profile")
    tab.type("City", "Leeds")

    // The tab hears of the correction before it saves, or only when that's refused.
    if each(false, true) {
      tab.set_network(:late_request(5s))
      tab.click("Save profile")
    }

    corrects(signed_in("admin"), ann.id, "ann", 2016)
    wait(15s)
    tab.set_network(:ok)
    for _ in 0..2 {
      tab.click("Save profile")
      wait(10s)
      expect ann.client.send(Server.profiles.mine())?.class_year == 2016
    }

    expect ann.client.send(Server.profiles.mine()) == Profile { class_year: 2016, city: "Leeds" }
    expect tab.value("Class of") == "2016"
  })
}

// ## A limit of one's own

const limit_label = "The most requests that may reach you in 30 days"

// Rule 20 needs the warning that this reads.
test "a limit starts at 5, and is a whole number from 0 to 50" with test_tabs {
  play(() => {
    ann = joined("ann")
    tab = ann.open_tab("/")
    expect tab.value(limit_label) == "5"
    expect tab.screen().contains("though others may be able to work them out")
    tab.type("Class of", "2015")
    tab.click("Save profile")
    expect ann.send(Server.profiles.mine())?.limit == 5

    tab.visit("/profile")
    for limit in [50, 0] {
      tab.type(limit_label, "{limit}")
      tab.click("Save profile")
      expect ann.send(Server.profiles.mine())?.limit == limit
    }

    for typed in ["-1", "51", "2.5", "", " "] {
      tab.type(limit_label, typed)
      tab.click("Save profile")
      expect tab.attribute(limit_label, "aria-invalid") == "true"
      expect ann.send(Server.profiles.mine())?.limit == 0
    }
  })
}

test "the server refuses a bad limit, whatever the page does" {
  play(() => {
    ann = admitted("ann").client
    (sent, status, saved) = each(("7", 200, 7), (each("-1", "51", "2.5", `""`, "null"), 400, 5))
    change = `{"change":{"was":{"class_year":2015},"now":{"class_year":2015,"limit":SENT}}}`
    expect ann.post("/_calls/profiles/save", change.replace("SENT", sent)).status() == status
    expect ann.send(Server.profiles.mine())?.limit == saved
  })
}

test "a count has each request that reached someone, whatever became of it" {
  play(() => {
    (ann, bo, cy) = ann_bo_and_cy()
    id = ask_about_law(ann)
    expect [ann, bo, cy].map(count_of) == [0, 1, 0]
    passes_on(bo, id, cy)
    match each("answered", "declined", "withdrawn", "ignored") {
      "answered" => cy.client.send(Server.introductions.advise(id, "Never too late."))
      "declined" => cy.client.send(Server.introductions.decline(id))
      "withdrawn" => ann.client.send(Server.requests.withdraw(id))
      else => wait(169h)
    }

    _ = ask_about_law(bo)
    expect [ann, bo, cy].map(count_of) == [0, 1, 2]
  })
}

test "a profile shows its count, and the home page says when there's no room" with test_tabs {
  play(() => {
    (_, bo, cy) = ann_bo_and_cy()
    sets_limit(cy, 1)
    tab = cy.client.open_tab("/")
    expect tab.is_visible("Nobody is waiting for you.") and tab.count(css(".no-room")) == 0
    cy.client.send(Server.introductions.advise(ask_about_law(bo), "Never too late."))
    expect becomes_true(5s, () => tab.screen().contains("You have no room for more requests"))

    wait(1s)
    tab.click("change your limit")
    expect tab.address() == "/profile#limit" and tab.value(css("#limit")) == "1"
    expect tab.is_visible("1 request has reached you in the last 30 days.")
    tab.type(limit_label, "2")
    tab.click("Save profile")
    tab.click("Home")
    expect tab.is_visible("Nobody is waiting for you.") and tab.count(css(".no-room")) == 0
  })
}
