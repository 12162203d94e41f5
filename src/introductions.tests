import tasks
import test_tabs { BrowserTab, css }
import server/scenarios { becomes_true, wait }
import ./circle
import ./main { play }
import ./requests
import ./testing/casts { ForkAtBo, ann_bo_and_cy, fork_at_bo }
import ./testing/pages { chain_on }
import ./testing/steps { ask_about_law, passes_on, progress_of, statuses }
import ./testing/users { Graduate, acquaint, admitted }

with scenarios

fn notes_read_by(graduate: Graduate, id: Str) -> List<Text> {
  graduate.client.send(Server.introductions.one(id)).notes.map(note => note.text)
}

test "a request goes round a refusal, gathers notes, and is answered" {
  play(() => {
    ForkAtBo { ann, bo, cy, di, flo } = fork_at_bo()
    id = ask_about_law(ann)
    expect statuses(bo) == [:waiting] and statuses(cy).is_empty()
    passes_on(bo, id, cy, "From Bo")
    cy.client.send(Server.introductions.decline(id))
    expect statuses(bo) == [:passed_on] and statuses(flo).is_empty()
    passes_on(di, id, flo, "From Di")
    flo.client.send(Server.introductions.advise(id, "Never too late."))

    answered = ann.client.send(Server.requests.one(id))
    expect answered.progress is :answered(advice) and advice.text == "Never too late."
    expect answered.agreed_on_this_chain.map(it => it.name) == ["Bo", "Di"]
    expect notes_read_by(flo, id) == ["From Bo", "From Di"] and notes_read_by(cy, id) == ["From Bo"]
    expect [bo, cy, di, flo].flat_map(statuses)
      == [:led_to_advice, :declined, :led_to_advice, :advised]
  })
}

test "nobody can see or decide a request before it reaches them, or decide twice" {
  play(() => {
    ForkAtBo { ann, bo, cy, .. } = fork_at_bo()
    id = ask_about_law(ann)
    for early in [ann, cy] {
      expect early.client.send(Server.introductions.one(id)) fails e and e.kind is :not_found
      expect early.client.send(Server.introductions.advise(id, "Yes")) fails e
        and e.kind is :not_found
      expect early.client.send(Server.introductions.decline(id)) fails e and e.kind is :not_found
      expect passes_on(early, id, cy) fails e and e.kind is :not_found
    }

    bo.client.send(Server.introductions.decline(id))
    expect passes_on(bo, id, cy) fails e and e.message == "You've already replied to this request."
    expect progress_of(ann, id) is :stuck
    expect ann.client.send(Server.requests.look_again(id)) fails e
      and e.message.contains("still no chain")
  })
}

test "only the adviser answers, and an answered request can't be withdrawn" {
  play(() => {
    ForkAtBo { ann, bo, cy, .. } = fork_at_bo()
    id = ask_about_law(ann)
    advising = Server.introductions.advise(id, "Yes")
    expect bo.client.send(advising) fails e and e.message.contains("asked to pass this on")
    passes_on(bo, id, cy)
    expect passes_on(cy, id, bo) fails e and e.message.contains("at the end of this chain")
    cy.client.send(advising)
    expect ann.client.send(Server.requests.withdraw(id)) fails e
      and e.message.contains("already been answered")
  })
}

test "a withdrawn request can still be read by its holder, who can no longer decide" {
  play(() => {
    (ann, bo, _) = ann_bo_and_cy()
    id = ask_about_law(ann)
    for _ in 0..2 { ann.client.send(Server.requests.withdraw(id)) }
    thread = bo.client.send(Server.introductions.one(id))
    expect thread.question.text == "Is it too late?" and thread.introduction.status == :withdrawn
    expect bo.client.send(Server.introductions.decline(id)) fails e
      and e.message == "This request has been withdrawn."
  })
}

test "a note that was written for one person isn't sent straight to another" {
  play(() => {
    ForkAtBo { ann, bo, cy, di, .. } = fork_at_bo()
    id = ask_about_law(ann)
    cy.client.send(Server.circle.set_known(bo.id, false))
    expect passes_on(bo, id, cy) fails e
      and e.message.contains("next person in the chain has changed")
    passes_on(bo, id, di)
    expect statuses(cy).is_empty() and statuses(di) == [:waiting]
  })
}

test "of an agreement, a refusal and a withdrawal at once, at most one decision counts" {
  play(() => {
    ForkAtBo { ann, bo, cy, .. } = fork_at_bo()
    id = ask_about_law(ann)
    replies = simulate(only: [], () => tasks.map_index(3, i => match i {
      0 => bo.client.post_call(Server.introductions.pass_on(id, Seen.of(some(cy.id)), "Hello"))
      1 => bo.client.post_call(Server.introductions.decline(id))
      else => ann.client.post_call(Server.requests.withdraw(id))
    }))

    expected: List<Status> = match (replies[0].status(), replies[1].status()) {
      (200, 400) => [:passed_on, :withdrawn]
      (400, 200) => [:declined]
      (400, 400) => [:withdrawn]
      else => panic("both counted, or the server failed")
    }

    expect statuses(bo) + statuses(cy) == expected and progress_of(ann, id) is :withdrawn
  })
}

test "a request is passed on once, even if the server crashes or its disk fails" {
  set_time_limit(120s)
  play(() => {
    ForkAtBo { ann, bo, cy, .. } = fork_at_bo()
    id = ask_about_law(ann)
    passing = Server.introductions.pass_on(id, Seen.of(some(cy.id)), "From Bo")
    same_call = bo.client.with_header("idempotency-key", "k1")
    _ = simulate(() => same_call.post_call(passing))
    same_call.send(passing)
    expect statuses(cy) == [:waiting] and notes_read_by(cy, id) == ["From Bo"]
  })
}

// ## The holder's page

test "a request is passed on, declined and answered through the page" with test_tabs {
  play(() => {
    ForkAtBo { ann, bo, cy, di, flo } = fork_at_bo()
    bos = bo.client.open_tab("/")
    expect bos.is_visible("Nobody is waiting for you.")
    id = ask_about_law(ann)
    expect becomes_true(15s, () => bos.texts(css(".received .badge")) == ["Pass it on?"])
    bos.click(css("a.tile"))
    expect chain_on(bos) == "Ann asked, You have it now, Cy is next"
    bos.type("Your note", " ")
    bos.click("Pass it on")
    expect bos.is_visible("Write something, in up to 5,000 characters.")
    bos.type("Your note", "We rowed together.")
    bos.click("Pass it on")
    expect chain_on(bos) == "Ann asked, You passed it on"

    cys = cy.client.open_tab("/introductions/{id}")
    cys.click("Decline")
    cys.click("Decline it")
    expect chain_on(cys) == "Ann asked, Bo passed it on, You declined"

    passes_on(di, id, flo, "Bo vouches for her.")
    flos = flo.client.open_tab("/")
    expect flos.texts(css(".received .badge")) == ["Your advice?"]
      and flos.has_text(css("a.tile"), "Through Di")
    flos.click(css("a.tile"))
    expect chain_on(flos) == "Ann asked, Bo passed it on, Di passed it on, You have it now"
    expect flos.texts(css(".prose"))
      == ["Is it too late?", "We rowed together.", "Bo vouches for her."]
    flos.type("Your advice", "Never too late.")
    flos.click("Send advice")
    expect flos.is_visible("Your advice has been sent.")
    bos.click("Home")
    expect becomes_true(15s, () => bos.texts(css(".received .badge")) == ["Led to advice"])
  })
}

// Whether both warnings are above the box for the note, and in ordinary type.
fn warns_above_note(tab: BrowserTab) -> Bool {
  tab.texts(css("form > p:not([class]):has(~ label textarea)"))
    .join(" ")
    .ends_with(
      "Others may read your note instead, so don't address anyone by name. Once you agree, you can't take it back, even by removing Ann from your circle."
    )
}

test "a holder is warned that others may read their note, and that agreeing is final"
    with test_tabs {
  play(() => {
    ForkAtBo { ann, bo, .. } = fork_at_bo()
    tab = bo.client.open_tab("/introductions/{ask_about_law(ann)}")
    expect tab.is_visible("Will you pass this on to Cy?") and warns_above_note(tab)
  })
}

test "a holder isn't told who is next if the request has to go to someone else first"
    with test_tabs {
  play(() => {
    (ForkAtBo { ann, bo, cy, .. }, fay) = (fork_at_bo(), admitted("Fay"))
    id = ask_about_law(ann)
    acquaint([ann, fay, bo])
    ann.client.send(Server.circle.set_known(bo.id, false))

    tab = bo.client.open_tab("/introductions/{id}")
    expect chain_on(tab) == "Ann asked, You have it now"
    expect tab.screen().contains("your note is kept for a later one") and warns_above_note(tab)
    tab.type("Your note", "We rowed together.")
    tab.click("Pass it on")
    expect statuses(fay) == [:waiting] and statuses(cy).is_empty()
  })
}

test "a holder is told if their note will go past their friend, who has already agreed"
    with test_tabs {
  play(() => {
    (ForkAtBo { ann, bo, cy, di, .. }, fay) = (fork_at_bo(), admitted("Fay"))
    id = ask_about_law(ann)
    passes_on(bo, id, cy)
    acquaint([ann, fay, bo])
    ann.client.send(Server.circle.set_known(bo.id, false))
    cy.client.send(Server.introductions.decline(id))

    tab = fay.client.open_tab("/introductions/{id}")
    expect chain_on(tab) == "Ann asked, You have it now, Bo has already agreed"
    expect tab.is_visible("Will you pass this on through Bo?") and warns_above_note(tab)
    expect tab.screen().contains("won't see your note. It goes straight to someone further along.")
    tab.type("Your note", "We rowed together.")
    tab.click("Pass it on")
    expect statuses(bo) == [:passed_on] and statuses(di) == [:waiting]
  })
}

// Rule 20 accepts that they can, so long as the page says so.
test "people are warned that a refusal, or being willing to advise, can be worked out"
    with test_tabs {
  play(() => {
    ForkAtBo { ann, bo, .. } = fork_at_bo()
    tab = bo.client.open_tab("/profile")
    expect tab.screen().contains("though any member may be able to work it out")
    tab.visit("/introductions/{ask_about_law(ann)}")
    tab.click("Decline")
    expect tab.has_text(css("dialog"), "though they may be able to work it out")
  })
}

test "a note is sent once, whatever the network does" with test_tabs {
  play(() => {
    ForkAtBo { ann, bo, cy, .. } = fork_at_bo()
    tab = bo.client.open_tab("/introductions/{ask_about_law(ann)}")
    tab.type("Your note", "We rowed together.")
    tab.set_network(each(:lost_request(1), :lost_reply(1), :repeat(5s)))
    tab.click("Pass it on")
    wait(45s)
    expect statuses(cy) == [:waiting] and not tab.screen().contains("already replied")
    expect tab.is_visible("You passed this on, and won't be asked about it again.")
  })
}

test "someone whose note is overtaken by a withdrawal is told so" with test_tabs {
  play(() => {
    ForkAtBo { ann, bo, cy, .. } = fork_at_bo()
    id = ask_about_law(ann)
    tab = bo.client.open_tab("/introductions/{id}")
    tab.type("Your note", "We rowed together.")
    tab.set_network(:late_request(2s))
    tab.click("Pass it on")
    ann.client.send(Server.requests.withdraw(id))
    expect becomes_true(15s, () => tab.screen().contains("This request has been withdrawn"))
    wait(10s)
    expect statuses(cy).is_empty() and not tab.is_visible("Pass it on")
  })
}
