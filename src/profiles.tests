import calls { Seen }
import test_tabs { css }
import server/scenarios { becomes_true, wait }
import ./account { joined, signed_in }
import ./admissions { admitted, application_by, save_profile }
import ./main { play }
import ./people { corrects, invited }

with scenarios

test "a profile is saved, and is there after a reload" with test_tabs {
  play(() => {
    ann = joined("ann")
    tab = ann.open_tab("/profile")
    tab.type("Class of", "15")
    tab.type("City", "Leeds")
    tab.type("Your fields", "law")
    tab.click(css("[role=option]", text: "Law"))
    tab.click("I'm willing to give advice in my fields")
    tab.click("Save profile")
    expect tab.is_visible("Enter a year in full, such as 2015.")

    tab.type("Class of", "2015")
    tab.click("Save profile")
    expect ann.send(Server.profiles.mine())
      == Profile { class_year: 2015, city: "Leeds", fields: [:law], is_advising: true }
    tab.reload()
    expect tab.value("City") == "Leeds" and tab.has_text(css(".chip"), "Law")
  })
}

test "an adviser needs a field, and a field is listed once" {
  play(() => {
    ann = joined("ann")
    no_field = Profile { class_year: 2015, is_advising: true }
    expect ann.send(Server.profiles.save(Edit.of(none, some(no_field)))) fails e
      and e.message == "To give advice, choose at least one field."
    repeated = Profile { class_year: 2015, fields: [:law, :arts, :law] }
    saved = ann.send(Server.profiles.save(Edit.of(none, some(repeated))))
    expect saved == Profile { class_year: 2015, fields: [:arts, :law] }
  })
}

test "a class year can be changed while someone waits, and not once they're admitted" {
  play(() => {
    (ann, admin) = (joined("ann"), signed_in("admin"))
    for class_year in [2014, 2015] { save_profile(ann, Profile { class_year }) }
    admin.send(Server.admissions.admit(Seen.of(application_by("ann", admin))))
    expect save_profile(ann, Profile { class_year: 1980 }) fails e
      and e.message == "To change your class year, ask the alumni office."

    save_profile(ann, Profile { class_year: 2015, city: "Leeds" })
    expect ann.send(Server.profiles.mine()) == Profile { class_year: 2015, city: "Leeds" }
  })
}

test "someone who is invited enters their class year once, whatever their role" {
  play(() => {
    (ann, _) = invited("ann", each(:member, :staff, :admin))
    save_profile(ann, Profile { class_year: 2015 })
    expect save_profile(ann, Profile { class_year: 2016 }) fails e and e.kind is :invalid
  })
}

test "an open profile fixes the year on admission, and the rest can still be saved" with test_tabs {
  play(() => {
    (ann, admin) = (joined("ann"), signed_in("admin"))
    save_profile(ann, Profile { class_year: 2015 })
    (tab, advice) = (ann.open_tab("/profile"), "To change your class year, ask the alumni office.")
    tab.type("Class of", each("1980", "19"))
    expect not tab.is_visible(advice)

    admin.send(Server.admissions.admit(Seen.of(application_by("ann", admin))))
    expect becomes_true(15s, () => tab.is_visible(advice))
    wait(2s)  // Until then, the page drops keys that may be meant for the field that has gone.
    if each(false, true) { tab.reload() }
    expect tab.value("Class of") == "2015" and tab.attribute("Class of", "readonly") is not none
    tab.type("City", "Leeds")
    tab.click("Save profile")
    expect ann.send(Server.profiles.mine()) == Profile { class_year: 2015, city: "Leeds" }
  })
}

test "nothing that's saved from an open profile undoes a corrected year" with test_tabs {
  play(() => {
    ann = admitted("ann")
    tab = ann.client.open_tab("/profile")
    tab.type("City", "Leeds")

    // The tab hears of the correction before it saves, or only when that's refused.
    if each(false, true) {
      tab.set_network(:late_request(5s))
      tab.click("Save profile")
    }

    corrects(signed_in("admin"), ann.id, "ann", 2016)
    wait(15s)
    tab.set_network(:ok)
    for _ in 0..2 {
      tab.click("Save profile")
      wait(10s)
      expect ann.client.send(Server.profiles.mine())?.class_year == 2016
    }

    expect ann.client.send(Server.profiles.mine()) == Profile { class_year: 2016, city: "Leeds" }
    expect tab.value("Class of") == "2016"
  })
}
