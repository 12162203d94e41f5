// These follow requests through the page, and read back what each person is shown.
import test_tabs { BrowserTab, css }
import extra/data_table { Query }
import server/scenarios { becomes_true, kill, start, wait }
import ./circle
import ./introductions
import ./main { play }
import ./people
import ./person { Profile }
import ./requests
import ./testing/casts { ForkAtAnn, ForkAtBo, fork_at_ann, fork_at_bo }
import ./testing/pages { about_list, filled_form, too_late }
import ./testing/steps {
  ask_about_law, asks_without, latest_request, names_on, passes_on, statuses,
}
import ./testing/users {
  Graduate, acquaint, admitted, admitted_with, corrects, joined, save_profile, signed_in,
}

with scenarios, test_tabs

fn chain_on(tab: BrowserTab) -> Text {
  (labels, captions) = (tab.texts(css(".chain strong")), tab.texts(css(".chain small")))
  List.filled_by(labels.size, i => Text("{labels[i]} {captions[i]}")).join(", ")
}

fn comes_to_show(tab: BrowserTab, chain: Str) -> Bool {
  becomes_true(15s, () => chain_on(tab) == chain)
}

test "an asker watches their request go round a refusal, and reads the answer" {
  play(() => {
    ForkAtBo { ann, bo, cy, di, flo } = fork_at_bo()
    tab = ann.client.open_tab("/")
    tab.click("Ask for advice")
    tab.type("Field", "Design")
    expect tab.has_text(css(".forecast"), "No chain leads to an adviser")
    tab.type("Field", "Law")
    expect tab.texts(css(".forecast")) == ["The nearest adviser is 1 introduction away."]
    tab.type("Your question in a line", "Law at forty?")
    tab.type("The details", "Is it too late?")
    tab.click("Send request")
    expect chain_on(tab) == "You asked, Someone has it now, An adviser to come"

    id = latest_request(ann)
    passes_on(bo, id, cy)
    expect comes_to_show(tab, "You asked, Bo passed it on, An adviser has it now")
    expect not tab.screen().contains("An earlier chain")
    cy.client.send(Server.introductions.decline(id))
    expect comes_to_show(tab, "You asked, Bo passed it on, Someone has it now, An adviser to come")
    expect tab.screen().contains("An earlier chain didn't work out")
    passes_on(di, id, flo)
    flo.client.send(Server.introductions.advise(id, "Never too late."))
    expect comes_to_show(tab, "You asked, Bo passed it on, Di passed it on, Flo answered")
    expect tab.texts(css(".prose")) == ["Is it too late?", "Never too late."]
  })
}

test "a blank subject and a long one are each refused in their own words" {
  play(() => {
    ann = admitted("Ann").client
    tab = ann.open_tab("/ask")
    tab.type("Field", "Law")
    tab.type("The details", "Is it too late?")
    for (subject, refusal) in [
      (" ".repeat(3), "Enter your question."),
      ("?".repeat(121), "Sum it up in 120 characters or fewer."),
    ] {
      tab.type("Your question in a line", subject)
      tab.click("Send request")
      expect tab.is_visible(refusal) and ann.send(Server.requests.mine()).is_empty()
    }
  })
}

test "a request was asked just now until it's a minute old" {
  play(() => {
    ann = admitted("Ann")
    id = ask_about_law(ann)
    wait(each(0s, 25s))
    tab = ann.client.open_tab("/requests/{id}")
    var shown = Set<Text>()
    for _ in 0..75 {
      shown.add(tab.texts(css("hgroup p")).join(""))
      wait(1s)
    }

    expect shown.keys() == ["Law · You asked just now", "Law · You asked 1 minute ago"]
  })
}

test "an asker is told that no chain is left, looks again, and withdraws" {
  play(() => {
    ForkAtBo { ann, bo, flo, .. } = fork_at_bo()
    bo.client.send(Server.introductions.decline(ask_about_law(ann)))
    tab = ann.client.open_tab("/")
    expect tab.texts(css(".tile .badge")) == ["No chain left"]
    tab.click(css("a.tile"))
    tab.click("Look again")
    expect tab.is_visible("There's still no chain to a willing adviser.")

    acquaint([ann, flo])
    tab.click("Look again")
    expect chain_on(tab) == "You asked, An adviser has it now"
    tab.click("Withdraw")
    tab.click("Withdraw it")
    tab.click("Home")
    expect tab.texts(css(".tile .badge")) == ["Withdrawn"] and statuses(flo) == [:withdrawn]
  })
}

test "a request is passed on, declined and answered through the page" {
  play(() => {
    ForkAtBo { ann, bo, cy, di, flo } = fork_at_bo()
    bos = bo.client.open_tab("/")
    expect bos.is_visible("Nobody is waiting for you.")
    id = ask_about_law(ann)
    expect becomes_true(15s, () => bos.texts(css(".received .badge")) == ["Pass it on?"])
    bos.click(css("a.tile"))
    expect chain_on(bos) == "Ann asked, You have it now, Cy is next"
    bos.type("Your note", " ")
    bos.click("Pass it on")
    expect bos.is_visible("Write something, in up to 5,000 characters.")
    bos.type("Your note", "We rowed together.")
    bos.click("Pass it on")
    expect chain_on(bos) == "Ann asked, You passed it on"

    cys = cy.client.open_tab("/introductions/{id}")
    cys.click("Decline")
    cys.click("Decline it")
    expect chain_on(cys) == "Ann asked, Bo passed it on, You declined"

    passes_on(di, id, flo, "Bo vouches for her.")
    flos = flo.client.open_tab("/")
    expect flos.texts(css(".received .badge")) == ["Your advice?"]
      and flos.has_text(css("a.tile"), "Through Di")
    flos.click(css("a.tile"))
    expect chain_on(flos) == "Ann asked, Bo passed it on, Di passed it on, You have it now"
    expect flos.texts(css(".prose"))
      == ["Is it too late?", "We rowed together.", "Bo vouches for her."]
    flos.type("Your advice", "Never too late.")
    flos.click("Send advice")
    expect flos.is_visible("Your advice has been sent.")
    bos.click("Home")
    expect becomes_true(15s, () => bos.texts(css(".received .badge")) == ["Led to advice"])
  })
}

// Whether both warnings are above the box for the note, and in ordinary type.
fn warns_above_note(tab: BrowserTab) -> Bool {
  tab.texts(css("form > p:not([class]):has(~ label textarea)"))
    .join(" ")
    .ends_with(
      "Others may read your note instead, so don't address anyone by name. Once you agree, you can't take it back, even by removing Ann from your circle."
    )
}

test "a holder is warned that others may read their note, and that agreeing is final" {
  play(() => {
    ForkAtBo { ann, bo, .. } = fork_at_bo()
    tab = bo.client.open_tab("/introductions/{ask_about_law(ann)}")
    expect tab.is_visible("Will you pass this on to Cy?") and warns_above_note(tab)
  })
}

test "a holder isn't told who is next if the request has to go to someone else first" {
  play(() => {
    (ForkAtBo { ann, bo, cy, .. }, fay) = (fork_at_bo(), admitted("Fay"))
    id = ask_about_law(ann)
    acquaint([ann, fay, bo])
    ann.client.send(Server.circle.set_known(bo.id, false))

    tab = bo.client.open_tab("/introductions/{id}")
    expect chain_on(tab) == "Ann asked, You have it now"
    expect tab.screen().contains("your note is kept for a later one") and warns_above_note(tab)
    tab.type("Your note", "We rowed together.")
    tab.click("Pass it on")
    expect statuses(fay) == [:waiting] and statuses(cy).is_empty()
  })
}

test "a holder is told if their note will go past their friend, who has already agreed" {
  play(() => {
    (ForkAtBo { ann, bo, cy, di, .. }, fay) = (fork_at_bo(), admitted("Fay"))
    id = ask_about_law(ann)
    passes_on(bo, id, cy)
    acquaint([ann, fay, bo])
    ann.client.send(Server.circle.set_known(bo.id, false))
    cy.client.send(Server.introductions.decline(id))

    tab = fay.client.open_tab("/introductions/{id}")
    expect chain_on(tab) == "Ann asked, You have it now, Bo has already agreed"
    expect tab.is_visible("Will you pass this on through Bo?") and warns_above_note(tab)
    expect tab.screen().contains("won't see your note. It goes straight to someone further along.")
    tab.type("Your note", "We rowed together.")
    tab.click("Pass it on")
    expect statuses(bo) == [:passed_on] and statuses(di) == [:waiting]
  })
}

// NOTES.md accepts that they can, so long as the page says so.
test "people are warned that a refusal, or being willing to advise, can be worked out" {
  play(() => {
    ForkAtBo { ann, bo, .. } = fork_at_bo()
    tab = bo.client.open_tab("/profile")
    expect tab.screen().contains("though any member may be able to work it out")
    tab.visit("/introductions/{ask_about_law(ann)}")
    tab.click("Decline")
    expect tab.has_text(css("dialog"), "though they may be able to work it out")
  })
}

test "a note is sent once, whatever the network does" {
  play(() => {
    ForkAtBo { ann, bo, cy, .. } = fork_at_bo()
    tab = bo.client.open_tab("/introductions/{ask_about_law(ann)}")
    tab.type("Your note", "We rowed together.")
    tab.set_network(each(:lost_request(1), :lost_reply(1), :repeat(5s)))
    tab.click("Pass it on")
    wait(45s)
    expect statuses(cy) == [:waiting] and not tab.screen().contains("already replied")
    expect tab.is_visible("You passed this on, and won't be asked about it again.")
  })
}

test "someone whose note is overtaken by a withdrawal is told so" {
  play(() => {
    ForkAtBo { ann, bo, cy, .. } = fork_at_bo()
    id = ask_about_law(ann)
    tab = bo.client.open_tab("/introductions/{id}")
    tab.type("Your note", "We rowed together.")
    tab.set_network(:late_request(2s))
    tab.click("Pass it on")
    ann.client.send(Server.requests.withdraw(id))
    expect becomes_true(15s, () => tab.screen().contains("This request has been withdrawn"))
    wait(10s)
    expect statuses(cy).is_empty() and not tab.is_visible("Pass it on")
  })
}

test "thanks go once, to the chain that led to the advice" {
  play(() => {
    ForkAtBo { ann, bo, cy, di, flo } = fork_at_bo()
    id = ask_about_law(ann)
    thanking = Server.requests.thank(id, "Thanks.")
    expect ann.client.send(thanking) fails e and e.message == "This request hasn't been answered."
    passes_on(bo, id, cy, "From Bo")
    cy.client.send(Server.introductions.decline(id))
    passes_on(di, id, flo, "From Di")
    flo.client.send(Server.introductions.advise(id, "From Flo"))
    expect bo.client.send(thanking) fails e and e.kind is :not_found

    tab = ann.client.open_tab("/requests/{id}")
    tab.type("Say thank you", "From Ann")
    tab.click("Send thanks")
    expect tab.texts(css(".prose"))[1..].join(", ") == "From Flo, From Ann"
    expect ann.client.send(thanking) fails e and e.message == "You've already sent your thanks."
    for (reader, expected) in [
      (bo, "From Bo, From Ann"),
      (cy, "From Bo"),
      (di, "From Bo, From Di, From Ann"),
      (flo, "From Bo, From Di, From Flo, From Ann"),
    ] {
      expect reader.client.open_tab("/introductions/{id}").texts(css(".prose"))[1..].join(", ")
        == expected
    }
  })
}

test "the home screen lists the latest first, and who has yet to be confirmed" {
  play(() => {
    ForkAtBo { ann, bo, cy, di, .. } = fork_at_bo()
    first = ann.client.send(Server.requests.ask(:law, "From Ann", "Hello"))
    _ = ann.client.send(Server.requests.ask(:arts, "In another field", "Hello"))
    _ = bo.client.send(Server.requests.ask(:law, "From Bo", "Hello"))
    wait(1m)
    passes_on(bo, first, cy)
    expect cy.client.open_tab("/").texts(css(".received h3")) == ["From Ann", "From Bo"]

    di.client.send(Server.circle.set_known(ann.id, true))
    ann.client.send(Server.circle.set_known(cy.id, true))
    tab = ann.client.open_tab("/")
    expect tab.texts(css(".asked h3")) == ["In another field", "From Ann"]
    expect tab.texts(css(".asked .badge")) == ["No chain left", "On its way"]
    expect tab.texts(css(".contacts strong")) == ["Di"]

    tab.click("Ask for advice")
    tab.type("Field", "Law")
    tab.click("an open request")
    expect tab.address() == "/requests/{first}"
  })
}

// ## Keeping a request from someone

fn picks(tab: BrowserTab, box: Str, name: Str) {
  tab.type(box, name)
  wait(1s)
  tab.click("{name} · Class of 2015")
}

fn sends(tab: BrowserTab) -> Text {
  tab.click("Send request")
  tab.address().strip_prefix("/requests/") else panic("it was sent")
}

test "the forecast follows the names that are picked, and the request is kept from them" {
  play(() => {
    ForkAtAnn { ann, bo, di, .. } = fork_at_ann()
    (tab, name) = (filled_form(ann), each("Bo", "Cy"))
    expect tab.texts(css(".forecast")) == ["The nearest adviser is 1 introduction away."]
    picks(tab, "Keep it from", name)
    expect tab.texts(css(".forecast")) == ["The nearest adviser is 2 introductions away."]
    picks(tab, "Keep it from", "Flo")
    expect tab.has_text(css(".forecast"), "No chain leads to an adviser")
    tab.click("Remove: Flo · Class of 2015")
    expect tab.texts(css(".forecast")) == ["The nearest adviser is 2 introductions away."]

    id = sends(tab)
    expect names_on(ann, id) == [name] and statuses(bo).is_empty() and statuses(di) == [:waiting]
    ann.client.send(Server.requests.withdraw(id))
    expect names_on(ann, sends(filled_form(ann))).is_empty() and statuses(bo) == [:waiting]
  })
}

test "a request isn't sent while a name is typed and not picked" {
  play(() => {
    ForkAtAnn { ann, bo, .. } = fork_at_ann()
    tab = filled_form(ann)
    tab.type("Keep it from", "Bo")
    if each(true, false) { tab.press("enter") } else { tab.click("Send request") }
    expect tab.is_visible("Pick them from the suggestions, or clear this box.")
    expect statuses(bo).is_empty()
    tab.type("Keep it from", "")
    expect names_on(ann, sends(tab)).is_empty()
  })
}

test "after a reload, a form doesn't come back ready to send without its list" {
  play(() => {
    tab = filled_form(fork_at_ann().ann)
    picks(tab, "Keep it from", "Bo")
    wait(2s)
    tab.reload()
    expect tab.value("The details") == "" and tab.screen().contains("I'm unhappy.")
  })
}

test "the form offers only other members, says who each is, and refuses a sixth" {
  play(() => {
    ann = fork_at_ann().ann
    _ = admitted_with("Anna", Profile { class_year: 1999, occupation: "Editor", city: "York" })
    save_profile(joined("Annie"), Profile { class_year: 2015 })
    tab = filled_form(ann)
    for name in ["Bo", "Cy", "Di", "Ed", "Flo"] { picks(tab, "Keep it from", name) }
    tab.type("Keep it from", "ann")
    wait(1s)
    expect tab.texts(css("[role=option]")) == ["Anna · Class of 1999 · Editor · York"]
    tab.press("enter")
    expect tab.screen().contains("You can keep a request from up to 5 people.")
    expect names_on(ann, sends(tab)) == ["Bo", "Cy", "Di", "Ed", "Flo"]
  })
}

fn names_shown(tab: BrowserTab) -> List<Text> { tab.texts(css(".kept-from li strong")) }

fn adds_on(tab: BrowserTab, name: Str) {
  picks(tab, "Add someone", name)
  wait(1s)
  tab.click("Add to the list")
}

test "an asker adds and removes names on a request's page, until it's withdrawn" {
  play(() => {
    ForkAtAnn { ann, bo, flo, .. } = fork_at_ann()
    id = asks_without(ann, [bo, flo])
    tab = ann.client.open_tab("/requests/{id}")
    expect names_shown(tab) == ["Bo", "Flo"]
    for name in ["Cy", "Bo", "Di", "Ed"] { adds_on(tab, name) }
    expect names_shown(tab) == ["Bo", "Flo", "Cy", "Di", "Ed"] and tab.value("Add someone") == ""
    _ = admitted("Gus")
    adds_on(tab, "Gus")
    expect tab.is_visible("You can keep a request from up to 5 people.")

    for name in ["Flo", "Cy", "Di", "Ed"] { tab.click("Take {name} off the list") }
    expect names_shown(tab) == ["Bo"] and names_on(ann, id) == ["Bo"]
    tab.click("Withdraw")
    tab.click("Withdraw it")
    expect names_shown(tab) == ["Bo"] and tab.count(css(".kept-from :is(button, input)")) == 0
    expect tab.has_text(css(".kept-from"), "it may be too late")
  })
}

// When each is added, Bo has agreed, Cy has declined, Di has it, and it hasn't reached Ed.
test "an asker who adds a name is warned in the same words, whomever the request has reached" {
  play(() => {
    ForkAtAnn { ann, bo, cy, .. } = fork_at_ann()
    id = ask_about_law(ann)
    passes_on(bo, id, cy)
    tab = ann.client.open_tab("/requests/{id}")
    expect chain_on(tab) == "You asked, Bo passed it on, An adviser has it now"
    expect tab.is_visible("Nobody is on the list.")
    name = each("Bo", "Cy", "Di", "Ed")
    if name != "Bo" { cy.client.send(Server.introductions.decline(id)) }
    adds_on(tab, name)
    expect tab.is_visible(
      "They're on the list, but it may be too late. The request may already have reached them."
    )

    tab.reload()
    expect names_shown(tab) == [name]
    expect tab.texts(css(".kept-from > p")) == [about_list, too_late]
  })
}

test "of two members who look the same, the one who is picked is added" {
  play(() => {
    ForkAtAnn { ann, bo, cy, .. } = fork_at_ann()
    corrects(signed_in("admin"), cy.id, "Bo", 2015)
    (id, place) = (ask_about_law(ann), each(0, 1))
    tab = ann.client.open_tab("/requests/{id}")
    tab.type("Add someone", "Bo")
    wait(1s)
    for _ in 0..place { tab.press("down") }
    tab.press("enter")
    tab.click("Add to the list")
    expect ann.client.send(Server.requests.one(id)).kept_from.map(it => it.id)
      == [[bo, cy][place].id]
  })
}

// ## Finding a name for the list

fn offered_for(tab: BrowserTab, box: Str, typed: Str) -> List<Text> {
  tab.type(box, typed)
  wait(1s)
  tab.texts(css("[role=option]"))
}

// Scenes make an address from a name, so this one joins as `handle`, and the office renames them.
fn admitted_as(name: Str, handle: Str, profile: Profile) -> Graduate {
  graduate = admitted_with(handle, profile)
  corrects(signed_in("admin"), graduate.id, name, profile.class_year)
  graduate
}

const more_match = "More members match than are shown. Try adding their class year."

test "typing a boss's name and pressing Enter keeps the request from him, and nobody else" {
  play(() => {
    ForkAtAnn { ann, bo, .. } = fork_at_ann()
    _ = admitted_with("Abe", Profile { class_year: 2015, occupation: "Physician", city: "Leeds" })
    _ = admitted_as("Brian Leeson", "brian", Profile { class_year: 2015 })
    lawyer = Profile { class_year: 2015, fields: [:law], is_advising: true }
    ian = admitted_as("Ian Lee", "ian", lawyer)
    acquaint([ann, ian])

    tab = filled_form(ann)
    expect offered_for(tab, "Keep it from", "ian lee")
      == ["Ian Lee · Class of 2015", "Brian Leeson · Class of 2015"]
    tab.press("enter")
    expect names_on(ann, sends(tab)) == ["Ian Lee"]
    expect statuses(bo) == [:waiting] and statuses(ian).is_empty()

    found = ann.client.send(Server.circle.directory(Query { search: "physician Leeds" }))
    expect found.rows.map(it => it.card.name) == ["Abe"]
  })
}

test "both boxes offer a whole name ahead of a crowd, say that more match, and take a year" {
  set_time_limit(120s)
  play(() => {
    ann = admitted("Ann")
    for i in 0..30 {
      _ = admitted_as("Brian Leeson", "brian{i}", Profile { class_year: 2015 })
    }

    for year in [1999, 2015] {
      _ = admitted_as("Ian Lee", "ian{year}", Profile { class_year: year })
    }

    on_page = ann.client.open_tab("/requests/{ask_about_law(ann)}")
    for (tab, box) in [(on_page, "Add someone"), (filled_form(ann), "Keep it from")] {
      offered = offered_for(tab, box, "Ian Lee")
      expect offered[..2].join(", ") == "Ian Lee · Class of 1999, Ian Lee · Class of 2015"
      expect offered.size == 25 and tab.is_visible(more_match)
      expect offered_for(tab, box, "Ian Lee 1999") == ["Ian Lee · Class of 1999"]
      expect not tab.is_visible(more_match)
    }
  })
}

test "Enter takes the first suggestion under Add someone too" {
  play(() => {
    (ann, _, _) = (admitted("Ann"), admitted("Brian"), admitted("Ian"))
    tab = ann.client.open_tab("/requests/{ask_about_law(ann)}")
    _ = offered_for(tab, "Add someone", "ian")
    tab.press("enter")
    tab.click("Add to the list")
    expect names_shown(tab) == ["Ian"]
  })
}

// ## Who passed it on

fn helpers_on(tab: BrowserTab) -> List<Text> {
  tab.reload()
  tab.texts(css(".passed-on strong"))
}

test "an asker is shown everyone who passed a request on, after their chains have ended" {
  set_time_limit(120s)
  play(() => {
    ForkAtAnn { ann, bo, cy, di, ed, .. } = fork_at_ann()
    (id, is_silent) = (ask_about_law(ann), each(false, true))
    for (helper, refuser, names, chain) in [
      (bo, cy, "Bo", "You asked, Someone has it now, Someone to come, An adviser to come"),
      (di, ed, "Bo, Di", ""),
    ] {
      passes_on(helper, id, refuser)
      if is_silent {
        wait(168h + 1m)
      } else {
        refuser.client.send(Server.introductions.decline(id))
      }

      tab = ann.client.open_tab("/requests/{id}")
      expect helpers_on(tab).join(", ") == names and chain_on(tab) == chain
      expect not tab.screen().contains("Cy") and not tab.screen().contains("Ed")
      tab.close()
      dis = di.client.open_tab("/introductions/{id}")
      expect dis.screen().contains("Is it too late?") and not dis.screen().contains("Bo")
      dis.close()
    }

    kill()
    start([])
    tab = ann.client.open_tab("/requests/{id}")
    expect tab.is_visible("No chain is left")
    ann.client.send(Server.requests.withdraw(id))
    expect helpers_on(tab) == ["Bo", "Di"] and tab.screen().contains("You withdrew this request")
  })
}

// Di agrees before Bo, though his name and his account both come before hers.
test "an answered request names its helpers in the order that they agreed, even a disabled one" {
  play(() => {
    ForkAtAnn { ann, bo, cy, di, ed, .. } = fork_at_ann()
    id = asks_without(ann, [bo])
    passes_on(di, id, ed)
    ann.client.send(Server.requests.set_kept_from(id, bo.id, false))
    ed.client.send(Server.introductions.decline(id))
    passes_on(bo, id, cy)
    cy.client.send(Server.introductions.advise(id, "Leave."))
    signed_in("admin").send(Server.people.set_disabled(di.id, true))
    kill()
    start([])
    tab = ann.client.open_tab("/requests/{id}")
    expect helpers_on(tab) == ["Di", "Bo"]
    expect chain_on(tab) == "You asked, Bo passed it on, Cy answered"
  })
}
