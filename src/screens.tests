// These follow requests through the page, and read back what each person is shown.
import test_tabs { BrowserTab, css }
import extra/data_table { Query }
import server/scenarios { becomes_true, kill, start, wait }
import ./circle
import ./introductions
import ./main { play }
import ./person { Profile }
import ./requests
import ./testing/casts { ForkAtAnn, fork_at_ann }
import ./testing/pages { about_list, chain_on, filled_form, too_late }
import ./testing/steps { ask_about_law, asks_without, names_on, passes_on, statuses }
import ./testing/users {
  Graduate, acquaint, admitted, admitted_with, corrects, joined, save_profile, signed_in,
}

with scenarios, test_tabs

// ## Keeping a request from someone

fn picks(tab: BrowserTab, box: Str, name: Str) {
  tab.type(box, name)
  wait(1s)
  tab.click("{name} · Class of 2015")
}

fn sends(tab: BrowserTab) -> Text {
  tab.click("Send request")
  tab.address().strip_prefix("/requests/") else panic("it was sent")
}

test "the forecast follows the names that are picked, and the request is kept from them" {
  play(() => {
    ForkAtAnn { ann, bo, di, .. } = fork_at_ann()
    (tab, name) = (filled_form(ann), each("Bo", "Cy"))
    expect tab.texts(css(".forecast")) == ["The nearest adviser is 1 introduction away."]
    picks(tab, "Keep it from", name)
    expect tab.texts(css(".forecast")) == ["The nearest adviser is 2 introductions away."]
    picks(tab, "Keep it from", "Flo")
    expect tab.has_text(css(".forecast"), "No chain leads to an adviser")
    tab.click("Remove: Flo · Class of 2015")
    expect tab.texts(css(".forecast")) == ["The nearest adviser is 2 introductions away."]

    id = sends(tab)
    expect names_on(ann, id) == [name] and statuses(bo).is_empty() and statuses(di) == [:waiting]
    ann.client.send(Server.requests.withdraw(id))
    expect names_on(ann, sends(filled_form(ann))).is_empty() and statuses(bo) == [:waiting]
  })
}

test "a request isn't sent while a name is typed and not picked" {
  play(() => {
    ForkAtAnn { ann, bo, .. } = fork_at_ann()
    tab = filled_form(ann)
    tab.type("Keep it from", "Bo")
    if each(true, false) { tab.press("enter") } else { tab.click("Send request") }
    expect tab.is_visible("Pick them from the suggestions, or clear this box.")
    expect statuses(bo).is_empty()
    tab.type("Keep it from", "")
    expect names_on(ann, sends(tab)).is_empty()
  })
}

test "after a reload, a form doesn't come back ready to send without its list" {
  play(() => {
    tab = filled_form(fork_at_ann().ann)
    picks(tab, "Keep it from", "Bo")
    wait(2s)
    tab.reload()
    expect tab.value("The details") == "" and tab.screen().contains("I'm unhappy.")
  })
}

test "the form offers only other members, says who each is, and refuses a sixth" {
  play(() => {
    ann = fork_at_ann().ann
    _ = admitted_with("Anna", Profile { class_year: 1999, occupation: "Editor", city: "York" })
    save_profile(joined("Annie"), Profile { class_year: 2015 })
    tab = filled_form(ann)
    for name in ["Bo", "Cy", "Di", "Ed", "Flo"] { picks(tab, "Keep it from", name) }
    tab.type("Keep it from", "ann")
    wait(1s)
    expect tab.texts(css("[role=option]")) == ["Anna · Class of 1999 · Editor · York"]
    tab.press("enter")
    expect tab.screen().contains("You can keep a request from up to 5 people.")
    expect names_on(ann, sends(tab)) == ["Bo", "Cy", "Di", "Ed", "Flo"]
  })
}

fn names_shown(tab: BrowserTab) -> List<Text> { tab.texts(css(".kept-from li strong")) }

fn adds_on(tab: BrowserTab, name: Str) {
  picks(tab, "Add someone", name)
  wait(1s)
  tab.click("Add to the list")
}

test "an asker adds and removes names on a request's page, until it's withdrawn" {
  play(() => {
    ForkAtAnn { ann, bo, flo, .. } = fork_at_ann()
    id = asks_without(ann, [bo, flo])
    tab = ann.client.open_tab("/requests/{id}")
    expect names_shown(tab) == ["Bo", "Flo"]
    for name in ["Cy", "Bo", "Di", "Ed"] { adds_on(tab, name) }
    expect names_shown(tab) == ["Bo", "Flo", "Cy", "Di", "Ed"] and tab.value("Add someone") == ""
    _ = admitted("Gus")
    adds_on(tab, "Gus")
    expect tab.is_visible("You can keep a request from up to 5 people.")

    for name in ["Flo", "Cy", "Di", "Ed"] { tab.click("Take {name} off the list") }
    expect names_shown(tab) == ["Bo"] and names_on(ann, id) == ["Bo"]
    tab.click("Withdraw")
    tab.click("Withdraw it")
    expect names_shown(tab) == ["Bo"] and tab.count(css(".kept-from :is(button, input)")) == 0
    expect tab.has_text(css(".kept-from"), "it may be too late")
  })
}

// When each is added, Bo has agreed, Cy has declined, Di has it, and it hasn't reached Ed.
test "an asker who adds a name is warned in the same words, whomever the request has reached" {
  play(() => {
    ForkAtAnn { ann, bo, cy, .. } = fork_at_ann()
    id = ask_about_law(ann)
    passes_on(bo, id, cy)
    tab = ann.client.open_tab("/requests/{id}")
    expect chain_on(tab) == "You asked, Bo passed it on, An adviser has it now"
    expect tab.is_visible("Nobody is on the list.")
    name = each("Bo", "Cy", "Di", "Ed")
    if name != "Bo" { cy.client.send(Server.introductions.decline(id)) }
    adds_on(tab, name)
    expect tab.is_visible(
      "They're on the list, but it may be too late. The request may already have reached them."
    )

    tab.reload()
    expect names_shown(tab) == [name]
    expect tab.texts(css(".kept-from > p")) == [about_list, too_late]
  })
}

test "of two members who look the same, the one who is picked is added" {
  play(() => {
    ForkAtAnn { ann, bo, cy, .. } = fork_at_ann()
    corrects(signed_in("admin"), cy.id, "Bo", 2015)
    (id, place) = (ask_about_law(ann), each(0, 1))
    tab = ann.client.open_tab("/requests/{id}")
    tab.type("Add someone", "Bo")
    wait(1s)
    for _ in 0..place { tab.press("down") }
    tab.press("enter")
    tab.click("Add to the list")
    expect ann.client.send(Server.requests.one(id)).kept_from.map(it => it.id)
      == [[bo, cy][place].id]
  })
}

// ## Finding a name for the list

fn offered_for(tab: BrowserTab, box: Str, typed: Str) -> List<Text> {
  tab.type(box, typed)
  wait(1s)
  tab.texts(css("[role=option]"))
}

// Scenes make an address from a name, so this one joins as `handle`, and the office renames them.
fn admitted_as(name: Str, handle: Str, profile: Profile) -> Graduate {
  graduate = admitted_with(handle, profile)
  corrects(signed_in("admin"), graduate.id, name, profile.class_year)
  graduate
}

const more_match = "More members match than are shown. Try adding their class year."

test "typing a boss's name and pressing Enter keeps the request from him, and nobody else" {
  play(() => {
    ForkAtAnn { ann, bo, .. } = fork_at_ann()
    _ = admitted_with("Abe", Profile { class_year: 2015, occupation: "Physician", city: "Leeds" })
    _ = admitted_as("Brian Leeson", "brian", Profile { class_year: 2015 })
    lawyer = Profile { class_year: 2015, fields: [:law], is_advising: true }
    ian = admitted_as("Ian Lee", "ian", lawyer)
    acquaint([ann, ian])

    tab = filled_form(ann)
    expect offered_for(tab, "Keep it from", "ian lee")
      == ["Ian Lee · Class of 2015", "Brian Leeson · Class of 2015"]
    tab.press("enter")
    expect names_on(ann, sends(tab)) == ["Ian Lee"]
    expect statuses(bo) == [:waiting] and statuses(ian).is_empty()

    found = ann.client.send(Server.circle.directory(Query { search: "physician Leeds" }))
    expect found.rows.map(it => it.card.name) == ["Abe"]
  })
}

test "both boxes offer a whole name ahead of a crowd, say that more match, and take a year" {
  set_time_limit(120s)
  play(() => {
    ann = admitted("Ann")
    for i in 0..30 {
      _ = admitted_as("Brian Leeson", "brian{i}", Profile { class_year: 2015 })
    }

    for year in [1999, 2015] {
      _ = admitted_as("Ian Lee", "ian{year}", Profile { class_year: year })
    }

    on_page = ann.client.open_tab("/requests/{ask_about_law(ann)}")
    for (tab, box) in [(on_page, "Add someone"), (filled_form(ann), "Keep it from")] {
      offered = offered_for(tab, box, "Ian Lee")
      expect offered[..2].join(", ") == "Ian Lee · Class of 1999, Ian Lee · Class of 2015"
      expect offered.size == 25 and tab.is_visible(more_match)
      expect offered_for(tab, box, "Ian Lee 1999") == ["Ian Lee · Class of 1999"]
      expect not tab.is_visible(more_match)
    }
  })
}

test "Enter takes the first suggestion under Add someone too" {
  play(() => {
    (ann, _, _) = (admitted("Ann"), admitted("Brian"), admitted("Ian"))
    tab = ann.client.open_tab("/requests/{ask_about_law(ann)}")
    _ = offered_for(tab, "Add someone", "ian")
    tab.press("enter")
    tab.click("Add to the list")
    expect names_shown(tab) == ["Ian"]
  })
}
