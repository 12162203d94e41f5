import tasks
import server/scenarios
import ./circle
import ./main { play }
import ./requests
import ./testing/casts { ForkAtBo, fork_at_bo }
import ./testing/steps { ask_about_law, passes_on, progress_of, statuses }
import ./testing/users { Graduate }

with scenarios

fn notes_read_by(graduate: Graduate, id: Str) -> List<Text> {
  graduate.client.send(Server.introductions.one(id)).notes.map(note => note.text)
}

test "a request goes round a refusal, gathers notes, and is answered" {
  play(() => {
    ForkAtBo { ann, bo, cy, di, flo } = fork_at_bo()
    id = ask_about_law(ann)
    expect statuses(bo) == [:waiting] and statuses(cy).is_empty()
    passes_on(bo, id, cy, "From Bo")
    cy.client.send(Server.introductions.decline(id))
    expect statuses(bo) == [:passed_on] and statuses(flo).is_empty()
    passes_on(di, id, flo, "From Di")
    flo.client.send(Server.introductions.advise(id, "Never too late."))

    answered = ann.client.send(Server.requests.one(id))
    expect answered.progress is :answered(advice) and advice.text == "Never too late."
    expect answered.helpers.map(it => it.name) == ["Bo", "Di"]
    expect notes_read_by(flo, id) == ["From Bo", "From Di"] and notes_read_by(cy, id) == ["From Bo"]
    expect [bo, cy, di, flo].flat_map(statuses)
      == [:led_to_advice, :declined, :led_to_advice, :advised]
  })
}

test "nobody can see or decide a request before it reaches them, or decide twice" {
  play(() => {
    ForkAtBo { ann, bo, cy, .. } = fork_at_bo()
    id = ask_about_law(ann)
    for early in [ann, cy] {
      expect early.client.send(Server.introductions.one(id)) fails e and e.kind is :not_found
      expect early.client.send(Server.introductions.advise(id, "Yes")) fails e
        and e.kind is :not_found
      expect early.client.send(Server.introductions.decline(id)) fails e and e.kind is :not_found
      expect passes_on(early, id, cy) fails e and e.kind is :not_found
    }

    bo.client.send(Server.introductions.decline(id))
    expect passes_on(bo, id, cy) fails e and e.message == "You've already replied to this request."
    expect progress_of(ann, id) is :stuck
    expect ann.client.send(Server.requests.look_again(id)) fails e
      and e.message.contains("still no chain")
  })
}

test "only the adviser answers, and an answered request can't be withdrawn" {
  play(() => {
    ForkAtBo { ann, bo, cy, .. } = fork_at_bo()
    id = ask_about_law(ann)
    advising = Server.introductions.advise(id, "Yes")
    expect bo.client.send(advising) fails e and e.message.contains("asked to pass this on")
    passes_on(bo, id, cy)
    expect passes_on(cy, id, bo) fails e and e.message.contains("at the end of this chain")
    cy.client.send(advising)
    expect ann.client.send(Server.requests.withdraw(id)) fails e
      and e.message.contains("already been answered")
  })
}

test "a note that was written for one person isn't sent straight to another" {
  play(() => {
    ForkAtBo { ann, bo, cy, di, .. } = fork_at_bo()
    id = ask_about_law(ann)
    cy.client.send(Server.circle.set_known(bo.id, false))
    expect passes_on(bo, id, cy) fails e
      and e.message.contains("next person in the chain has changed")
    passes_on(bo, id, di)
    expect statuses(cy).is_empty() and statuses(di) == [:waiting]
  })
}

test "of an agreement, a refusal and a withdrawal at once, at most one decision counts" {
  play(() => {
    ForkAtBo { ann, bo, cy, .. } = fork_at_bo()
    id = ask_about_law(ann)
    replies = simulate(only: [], () => tasks.map_index(3, i => match i {
      0 => bo.client.post_call(Server.introductions.pass_on(id, Seen.of(some(cy.id)), "Hello"))
      1 => bo.client.post_call(Server.introductions.decline(id))
      else => ann.client.post_call(Server.requests.withdraw(id))
    }))

    expected: List<Status> = match (replies[0].status(), replies[1].status()) {
      (200, 400) => [:passed_on, :withdrawn]
      (400, 200) => [:declined]
      (400, 400) => [:withdrawn]
      else => panic("both counted, or the server failed")
    }

    expect statuses(bo) + statuses(cy) == expected and progress_of(ann, id) is :withdrawn
  })
}

test "a request is passed on once, even if the server crashes or its disk fails" {
  set_time_limit(120s)
  play(() => {
    ForkAtBo { ann, bo, cy, .. } = fork_at_bo()
    id = ask_about_law(ann)
    passing = Server.introductions.pass_on(id, Seen.of(some(cy.id)), "From Bo")
    same_call = bo.client.with_header("idempotency-key", "k1")
    _ = simulate(() => same_call.post_call(passing))
    same_call.send(passing)
    expect statuses(cy) == [:waiting] and notes_read_by(cy, id) == ["From Bo"]
  })
}
