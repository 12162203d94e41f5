import tasks
import test_tabs
import server/scenarios { kill, start, wait }
import ./introductions
import ./main { play }
import ./people
import ./requests
import ./testing/casts { ForkAtBo, ann_bo_and_cy, fork_at_bo }
import ./testing/steps { ask_about_law, is_refused_another_look, passes_on, progress_of, statuses }
import ./testing/users { acquaint, back_again, signed_in }

with scenarios

test "each person has a week of their own, even across a restart" with test_tabs {
  play(() => {
    ForkAtBo { ann, bo, cy, di, .. } = fork_at_bo()
    id = ask_about_law(ann)
    wait(72h)
    passes_on(bo, id, cy)
    tab = cy.client.open_tab("/introductions/{id}")
    expect tab.screen().contains("it moves on by itself on Mar 11, 2027")
    tab.close()
    wait(167h)
    expect statuses(cy) == [:waiting]

    kill()
    wait(2h)
    start([])
    wait(1m)
    expect statuses(cy) == [:moved_on] and statuses(di) == [:waiting]
    expect cy.client.send(Server.introductions.advise(id, "Sorry I'm late")) fails e
      and e.message == "This request has moved on without you."

    // Cy was asked, so it doesn't go back to her.
    wait(169h)
    expect progress_of(ann, id) is :stuck
  })
}

test "a request goes round someone who is disabled, and stops if its asker is" {
  play(() => {
    (ForkAtBo { ann, bo, cy, di, .. }, admin) = (fork_at_bo(), signed_in("admin"))
    passes_on(bo, ask_about_law(ann), cy)

    // The second call finds that Cy no longer holds it, and leaves it with Di.
    for _ in 0..2 { admin.send(Server.people.set_disabled(cy.id, true)) }
    wait(2s)
    expect statuses(di) == [:waiting]
    admin.send(Server.people.set_disabled(ann.id, true))
    wait(2s)
    expect statuses(di) == [:moved_on]
  })
}

test "an asker who is enabled again needs a new chain, without whoever had the request" {
  play(() => {
    ((ann, bo, cy), admin) = (ann_bo_and_cy(), signed_in("admin"))
    id = ask_about_law(ann)
    admin.send(Server.people.set_disabled(ann.id, true))
    wait(1m)
    admin.send(Server.people.set_disabled(ann.id, false))
    back = back_again(ann, "Ann")
    expect progress_of(back, id) is :stuck and statuses(bo) == [:moved_on]
    expect is_refused_another_look(back, id)

    acquaint([back, cy])
    back.client.send(Server.requests.look_again(id))
    expect statuses(cy) == [:waiting]
  })
}

test "someone who is enabled again is back in the chains" {
  play(() => {
    (ForkAtBo { ann, cy, .. }, admin) = (fork_at_bo(), signed_in("admin"))
    for (is_disabled, between) in [(true, 2), (false, 1)] {
      admin.send(Server.people.set_disabled(cy.id, is_disabled))
      expect ann.client.send(Server.requests.distance(:law)) == between
    }
  })
}

test "a request moves once if its holder answers just as they're disabled" {
  set_time_limit(120s)
  play(() => {
    (ForkAtBo { ann, bo, cy, di, .. }, admin) = (fork_at_bo(), signed_in("admin"))
    id = ask_about_law(ann)
    passes_on(bo, id, cy)
    replies = simulate(only: [], () => tasks.map_index(2, i => match i {
      0 => cy.client.post_call(Server.introductions.advise(id, "Never too late."))
      else => admin.post_call(Server.people.set_disabled(cy.id, true))
    }))

    wait(2s)
    expect replies[1].status() == 200
    if replies[0].status() == 200 {
      expect progress_of(ann, id) is :answered(_) and statuses(di).is_empty()
    } else {
      expect replies[0].status() == 401
      expect progress_of(ann, id) == :traveling(2) and statuses(di) == [:waiting]
    }
  })
}
