// An asker keeps a request from the people on its list.
import tasks
import test_tabs { BrowserTab, css }
import server/scenarios { checkpoint, kill, start, wait }
import ./introductions
import ./main { play }
import ./people
import ./person { Profile }
import ./requests
import ./testing/casts { ForkAtAnn, ann_bo_and_cy, fork_at_ann }
import ./testing/pages { about_list, chain_on, filled_form, names_shown, sends, too_late }
import ./testing/steps {
  adds, ask_about_law, asks_without, is_refused_another_look, names_on, passes_on, progress_of,
  statuses,
}
import ./testing/users {
  Graduate, acquaint, admitted, admitted_with, application_by, corrects, count_of, invited, joined,
  mail_to, save_profile, signed_in,
}

with scenarios

fn forecast_without(asker: Graduate, people: [Graduate]) -> Int? {
  asker.client.send(Server.requests.distance(:law, people.map(it => it.id)))
}

fn newcomer() -> Graduate {
  client = joined("Nat")
  save_profile(client, Profile { class_year: 2015 })
  Graduate { id: application_by("Nat", signed_in("admin")).id, client }
}

test "a request goes round someone on its list, whether or not its asker knows them" {
  play(() => {
    ForkAtAnn { ann, bo, cy, di, ed, flo } = fork_at_ann()
    boss = if each(true, false) { bo } else { cy }
    wait(10s)
    since = checkpoint()
    expect forecast_without(ann, []) == 1 and forecast_without(ann, [boss]) == 2
    id = asks_without(ann, [boss])
    passes_on(di, id, ed)
    passes_on(ed, id, flo)
    flo.client.send(Server.introductions.advise(id, "Leave."))
    expect progress_of(ann, id) is :answered(advice) and advice.author.id == flo.id

    for (name, other) in [("Bo", bo), ("Cy", cy)] {
      expect other.client.send(Server.introductions.one(id)) fails e and e.kind is :not_found
      expect mail_to(name, since).is_empty() and count_of(other) == 0
    }
  })
}

const yourself = "Choose someone other than yourself."
const not_a_member = "Someone you picked isn't in the network."
const too_many = "You can keep a request from up to 5 people."

test "asking and its forecast refuse the asker's own name, a sixth, and anyone who isn't a member" {
  play(() => {
    (ForkAtAnn { ann, bo, cy, di, ed, flo }, gus, hal) =
      (fork_at_ann(), admitted("Gus"), admitted("Hal"))
    signed_in("admin").send(Server.people.set_disabled(hal.id, true))
    refused: List<(List<Graduate>, Str)> = [
      ([bo, ann], yourself),
      ([newcomer()], not_a_member),
      ([hal], not_a_member),
      ([Graduate { ..hal, id: "nobody" }], not_a_member),
      ([bo, cy, di, ed, flo, gus], too_many),
    ]

    for (people, refusal) in refused {
      expect forecast_without(ann, people) fails e and e.message == refusal
      expect asks_without(ann, people) fails e and e.message == refusal
    }

    expect ann.client.send(Server.requests.mine()).is_empty() and statuses(bo).is_empty()
    expect progress_of(ann, asks_without(ann, [bo, cy, di, ed, flo, bo])) is :stuck
  })
}

// ## Changing the list

fn removes(asker: Graduate, id: Str, person: Graduate) {
  asker.client.send(Server.requests.set_kept_from(id, person.id, false))
}

// Gus advises in law.
fn gus_known_to(friend: Graduate) -> Graduate {
  gus = admitted("Gus", :law)
  acquaint([friend, gus])
  gus
}

test "taking a name off moves nothing until the next daily look, or Look again" {
  set_time_limit(120s)
  play(() => {
    ForkAtAnn { ann, bo, di, flo, .. } = fork_at_ann()
    wait(10s)
    since = checkpoint()
    expect forecast_without(ann, [bo, flo]) is none
    id = asks_without(ann, [bo, flo])
    kill()
    start([])
    expect names_on(ann, id) == ["Bo", "Flo"] and is_refused_another_look(ann, id)

    wait(60h)
    removes(ann, id, bo)
    wait(11h + 58m)
    expect progress_of(ann, id) is :stuck and names_on(ann, id) == ["Flo"]
    expect ["Ann", "Bo", "Flo"].all(name => mail_to(name, since).is_empty())
    if each(true, false) { wait(2m) } else { ann.client.send(Server.requests.look_again(id)) }
    expect statuses(bo) == [:waiting] and statuses(di).is_empty()
  })
}

test "adding the person who is next breaks the chain, and its holder is told of another" {
  play(() => {
    ForkAtAnn { ann, bo, cy, .. } = fork_at_ann()
    (gus, id) = (gus_known_to(bo), ask_about_law(ann))
    expect bo.client.send(Server.introductions.one(id)).next?.card.id == cy.id
    adds(ann, id, cy)
    expect passes_on(bo, id, cy) fails e
      and e.message.contains("next person in the chain has changed")
    expect bo.client.send(Server.introductions.one(id)).next?.card.id == gus.id
    passes_on(bo, id, gus)
    expect statuses(gus) == [:waiting] and statuses(cy).is_empty()
  })
}

test "someone who is added after they've agreed can still open it, and it still goes through them" {
  set_time_limit(120s)
  play(() => {
    ForkAtAnn { ann, bo, cy, .. } = fork_at_ann()
    (gus, id) = (gus_known_to(bo), ask_about_law(ann))
    passes_on(bo, id, cy, "From Bo")
    adds(ann, id, bo)
    expect bo.client.send(Server.introductions.one(id)).introduction.status == :passed_on
    wait(168h + 1m)
    expect gus.client.send(Server.introductions.one(id)).notes.map(it => it.text) == ["From Bo"]
  })
}

test "someone who is added after they've agreed still gets the thanks" {
  play(() => {
    (ann, bo, cy) = ann_bo_and_cy()
    id = ask_about_law(ann)
    passes_on(bo, id, cy)
    adds(ann, id, bo)
    cy.client.send(Server.introductions.advise(id, "Leave."))
    wait(10s)

    since = checkpoint()
    ann.client.send(Server.requests.thank(id, "Thank you."))
    expect mail_to("Bo", since)
      == ["Someone you helped has sent their thanks. https://app.example/introductions/{id}"]
    expect bo.client.send(Server.introductions.one(id)).thanks?.text == "Thank you."
  })
}

test "someone who is added while they have a request keeps it, and can pass it on" {
  play(() => {
    ForkAtAnn { ann, bo, cy, .. } = fork_at_ann()
    id = ask_about_law(ann)
    before = bo.client.send(Server.introductions.one(id))
    adds(ann, id, bo)
    expect bo.client.send(Server.introductions.one(id)) == before
    passes_on(bo, id, cy)
    expect statuses(cy) == [:waiting]
  })
}

test "a closed request's list is fixed, and the next request's starts empty" {
  play(() => {
    ForkAtAnn { ann, bo, cy, di, ed, flo } = fork_at_ann()
    id = asks_without(ann, [bo])
    if each(true, false) {
      ann.client.send(Server.requests.withdraw(id))
    } else {
      passes_on(di, id, ed)
      passes_on(ed, id, flo)
      flo.client.send(Server.introductions.advise(id, "Leave."))
    }

    expect adds(ann, id, cy) fails e and e.message == "This request is closed."
    expect removes(ann, id, bo) fails e and e.message == "This request is closed."
    expect names_on(ann, id) == ["Bo"]
    expect names_on(ann, ask_about_law(ann)).is_empty() and statuses(bo) == [:waiting]
  })
}

test "a list has up to five other members, each once" {
  play(() => {
    ForkAtAnn { ann, bo, cy, di, ed, flo } = fork_at_ann()
    id = asks_without(ann, [bo, flo])
    adds(ann, id, bo)
    removes(ann, id, ed)
    expect adds(ann, id, ann) fails e and e.message == yourself
    expect adds(ann, id, newcomer()) fails e and e.message == not_a_member
    expect names_on(ann, id) == ["Bo", "Flo"]

    for person in [cy, di, ed, bo] { adds(ann, id, person) }
    expect adds(ann, id, admitted("Gus")) fails e and e.message == too_many
    removes(ann, id, flo)
    expect names_on(ann, id) == ["Bo", "Cy", "Di", "Ed"]
  })
}

test "nobody else can change a list, not even its request's holder or an admin" {
  play(() => {
    ForkAtAnn { ann, bo, di, flo, .. } = fork_at_ann()
    (id, admin) = (asks_without(ann, [bo]), Graduate { id: "", client: invited("hal", :admin).0 })
    expect statuses(di) == [:waiting] and removes(admin, id, bo) fails e and e.kind is :forbidden
    save_profile(admin.client, Profile { class_year: 2015 })
    for other in [bo, di, admin] {
      expect removes(other, id, bo) fails e and e.kind is :not_found
      expect adds(other, id, flo) fails e and e.kind is :not_found
    }

    expect names_on(ann, id) == ["Bo"]
  })
}

test "someone stays on a list while they're disabled, and once they're enabled again" {
  play(() => {
    (ForkAtAnn { ann, bo, flo, .. }, admin) = (fork_at_ann(), signed_in("admin"))
    id = asks_without(ann, [bo, flo])
    admin.send(Server.people.set_disabled(bo.id, true))
    adds(ann, id, bo)
    expect names_on(ann, id) == ["Bo", "Flo"]
    admin.send(Server.people.set_disabled(bo.id, false))
    expect names_on(ann, id) == ["Bo", "Flo"] and is_refused_another_look(ann, id)

    admin.send(Server.people.set_disabled(flo.id, true))
    removes(ann, id, flo)
    expect names_on(ann, id) == ["Bo"]
  })
}

test "if a name is added as the request is passed to them, it's kept, and counts from then" {
  set_time_limit(120s)
  play(() => {
    ForkAtAnn { ann, bo, cy, .. } = fork_at_ann()
    id = ask_about_law(ann)
    has_reached = simulate(only: [], () => tasks.map_index(2, i => {
      if i == 0 {
        adds(ann, id, cy)
      } else {
        passes_on(bo, id, cy) catch refusal {
          expect refusal.message.contains("next person in the chain has changed")
        }
      }

      not statuses(cy).is_empty()
    }))

    // Whatever was true once the name had been added is still true.
    expect names_on(ann, id) == ["Cy"] and has_reached[0] == has_reached[1]
    expect statuses(bo) == [if has_reached[0] { :passed_on } else { :waiting }]
  })
}

test "of two names that are added at once, just one takes the last place" {
  set_time_limit(120s)
  play(() => {
    ForkAtAnn { ann, bo, cy, di, ed, flo } = fork_at_ann()
    (id, rivals) = (asks_without(ann, [bo, cy, di, ed]), [flo, admitted("Gus")])
    were_added = simulate(only: [], () => tasks.map_index(2, i => {
      adds(ann, id, rivals[i]) catch refusal {
        expect refusal.message == too_many
        return false
      }

      true
    }))

    expect were_added[0] != were_added[1]
    expect names_on(ann, id) == ["Bo", "Cy", "Di", "Ed", if were_added[0] { "Flo" } else { "Gus" }]
  })
}

// ## On the page

fn picks(tab: BrowserTab, box: Str, name: Str) {
  tab.type(box, name)
  wait(1s)
  tab.click("{name} · Class of 2015")
}

test "the forecast follows the names that are picked, and the request is kept from them"
    with test_tabs {
  play(() => {
    ForkAtAnn { ann, bo, di, .. } = fork_at_ann()
    (tab, name) = (filled_form(ann), each("Bo", "Cy"))
    expect tab.texts(css(".forecast")) == ["The nearest adviser is 1 introduction away."]
    picks(tab, "Keep it from", name)
    expect tab.texts(css(".forecast")) == ["The nearest adviser is 2 introductions away."]
    picks(tab, "Keep it from", "Flo")
    expect tab.has_text(css(".forecast"), "No chain leads to an adviser")
    tab.click("Remove: Flo · Class of 2015")
    expect tab.texts(css(".forecast")) == ["The nearest adviser is 2 introductions away."]

    id = sends(tab)
    expect names_on(ann, id) == [name] and statuses(bo).is_empty() and statuses(di) == [:waiting]
    ann.client.send(Server.requests.withdraw(id))
    expect names_on(ann, sends(filled_form(ann))).is_empty() and statuses(bo) == [:waiting]
  })
}

test "a request isn't sent while a name is typed and not picked" with test_tabs {
  play(() => {
    ForkAtAnn { ann, bo, .. } = fork_at_ann()
    tab = filled_form(ann)
    tab.type("Keep it from", "Bo")
    if each(true, false) { tab.press("enter") } else { tab.click("Send request") }
    expect tab.is_visible("Pick them from the suggestions, or clear this box.")
    expect statuses(bo).is_empty()
    tab.type("Keep it from", "")
    expect names_on(ann, sends(tab)).is_empty()
  })
}

test "after a reload, a form doesn't come back ready to send without its list" with test_tabs {
  play(() => {
    tab = filled_form(fork_at_ann().ann)
    picks(tab, "Keep it from", "Bo")
    wait(2s)
    tab.reload()
    expect tab.value("The details") == "" and tab.screen().contains("I'm unhappy.")
  })
}

test "the form offers only other members, says who each is, and refuses a sixth" with test_tabs {
  play(() => {
    ann = fork_at_ann().ann
    _ = admitted_with("Anna", Profile { class_year: 1999, occupation: "Editor", city: "York" })
    save_profile(joined("Annie"), Profile { class_year: 2015 })
    tab = filled_form(ann)
    for name in ["Bo", "Cy", "Di", "Ed", "Flo"] { picks(tab, "Keep it from", name) }
    tab.type("Keep it from", "ann")
    wait(1s)
    expect tab.texts(css("[role=option]")) == ["Anna · Class of 1999 · Editor · York"]
    tab.press("enter")
    expect tab.screen().contains("You can keep a request from up to 5 people.")
    expect names_on(ann, sends(tab)) == ["Bo", "Cy", "Di", "Ed", "Flo"]
  })
}

fn adds_on(tab: BrowserTab, name: Str) {
  picks(tab, "Add someone", name)
  wait(1s)
  tab.click("Add to the list")
}

test "an asker adds and removes names on a request's page, until it's withdrawn" with test_tabs {
  play(() => {
    ForkAtAnn { ann, bo, flo, .. } = fork_at_ann()
    id = asks_without(ann, [bo, flo])
    tab = ann.client.open_tab("/requests/{id}")
    expect names_shown(tab) == ["Bo", "Flo"]
    for name in ["Cy", "Bo", "Di", "Ed"] { adds_on(tab, name) }
    expect names_shown(tab) == ["Bo", "Flo", "Cy", "Di", "Ed"] and tab.value("Add someone") == ""
    _ = admitted("Gus")
    adds_on(tab, "Gus")
    expect tab.is_visible("You can keep a request from up to 5 people.")

    for name in ["Flo", "Cy", "Di", "Ed"] { tab.click("Take {name} off the list") }
    expect names_shown(tab) == ["Bo"] and names_on(ann, id) == ["Bo"]
    tab.click("Withdraw")
    tab.click("Withdraw it")
    expect names_shown(tab) == ["Bo"] and tab.count(css(".kept-from :is(button, input)")) == 0
    expect tab.has_text(css(".kept-from"), "it may be too late")
  })
}

// When each is added, Bo has agreed, Cy has declined, Di has it, and it hasn't reached Ed.
test "an asker who adds a name is warned in the same words, whomever the request has reached"
    with test_tabs {
  play(() => {
    ForkAtAnn { ann, bo, cy, .. } = fork_at_ann()
    id = ask_about_law(ann)
    passes_on(bo, id, cy)
    tab = ann.client.open_tab("/requests/{id}")
    expect chain_on(tab) == "You asked, Bo passed it on, An adviser has it now"
    expect tab.is_visible("Nobody is on the list.")
    name = each("Bo", "Cy", "Di", "Ed")
    if name != "Bo" { cy.client.send(Server.introductions.decline(id)) }
    adds_on(tab, name)
    expect tab.is_visible(
      "They're on the list, but it may be too late. The request may already have reached them."
    )

    tab.reload()
    expect names_shown(tab) == [name]
    expect tab.texts(css(".kept-from > p")) == [about_list, too_late]
  })
}

test "of two members who look the same, the one who is picked is added" with test_tabs {
  play(() => {
    ForkAtAnn { ann, bo, cy, .. } = fork_at_ann()
    corrects(signed_in("admin"), cy.id, "Bo", 2015)
    (id, place) = (ask_about_law(ann), each(0, 1))
    tab = ann.client.open_tab("/requests/{id}")
    tab.type("Add someone", "Bo")
    wait(1s)
    for _ in 0..place { tab.press("down") }
    tab.press("enter")
    tab.click("Add to the list")
    expect ann.client.send(Server.requests.one(id)).kept_from.map(it => it.id)
      == [[bo, cy][place].id]
  })
}
