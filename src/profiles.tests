import calls { Seen }
import test_tabs { css }
import server/scenarios
import ./account { joined, signed_in }
import ./admissions { application_by, save_profile }
import ./main { play }

with scenarios

test "a profile is saved, and is there after a reload" with test_tabs {
  play(() => {
    ann = joined("ann")
    tab = ann.open_tab("/profile")
    tab.type("Class of", "15")
    tab.type("City", "Leeds")
    tab.type("Your fields", "law")
    tab.click(css("[role=option]", text: "Law"))
    tab.click("I'm willing to give advice in my fields")
    tab.click("Save profile")
    expect tab.is_visible("Enter a year in full, such as 2015.")

    tab.type("Class of", "2015")
    tab.click("Save profile")
    expect ann.send(Server.profiles.mine())
      == Profile { class_year: 2015, city: "Leeds", fields: [:law], is_advising: true }
    tab.reload()
    expect tab.value("City") == "Leeds" and tab.has_text(css(".chip"), "Law")
  })
}

test "an adviser needs a field, and a field is listed once" {
  play(() => {
    ann = joined("ann")
    no_field = Profile { class_year: 2015, is_advising: true }
    expect ann.send(Server.profiles.save(Edit.of(none, some(no_field)))) fails e
      and e.message == "To give advice, choose at least one field."
    repeated = Profile { class_year: 2015, fields: [:law, :arts, :law] }
    saved = ann.send(Server.profiles.save(Edit.of(none, some(repeated))))
    expect saved == Profile { class_year: 2015, fields: [:arts, :law] }
  })
}

test "a class year can be changed while someone waits, and not once they're admitted" {
  play(() => {
    (ann, admin) = (joined("ann"), signed_in("admin"))
    for class_year in [2014, 2015] { save_profile(ann, Profile { class_year }) }
    admin.send(Server.admissions.admit(Seen.of(application_by("ann", admin))))
    expect save_profile(ann, Profile { class_year: 1980 }) fails e
      and e.message == "To change your class year, ask the alumni office."

    save_profile(ann, Profile { class_year: 2015, city: "Leeds" })
    expect ann.send(Server.profiles.mine()) == Profile { class_year: 2015, city: "Leeds" }
  })
}
