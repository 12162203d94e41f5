import test_tabs { css }
import server/scenarios { kill, start, wait }
import ./account { signed_in }
import ./introductions { Cast, cast, passes_on, statuses }
import ./main { play }
import ./people
import ./requests { ask_about_law, progress_of }

with scenarios

test "each person has a week of their own, even across a restart" with test_tabs {
  play(() => {
    Cast { ann, bo, cy, di, .. } = cast()
    id = ask_about_law(ann)
    wait(72h)
    passes_on(bo, id, cy)
    tab = cy.client.open_tab("/introductions/{id}")
    expect tab.screen().contains("it moves on by itself on Mar 11, 2027")
    tab.close()
    wait(167h)
    expect statuses(cy) == [:waiting]

    kill()
    wait(2h)
    start([])
    wait(1m)
    expect statuses(cy) == [:moved_on] and statuses(di) == [:waiting]
    expect cy.client.send(Server.introductions.advise(id, "Sorry I'm late")) fails e
      and e.message == "This request has moved on without you."

    // Cy was asked, so it doesn't go back to her.
    wait(169h)
    expect progress_of(ann, id) is :stuck
  })
}

test "a request goes round someone who is disabled, and stops if its asker is" {
  play(() => {
    (Cast { ann, bo, cy, di, .. }, admin) = (cast(), signed_in("admin"))
    passes_on(bo, ask_about_law(ann), cy)

    // The second call finds that Cy no longer holds it, and leaves it with Di.
    for _ in 0..2 { admin.send(Server.people.set_disabled(cy.id, true)) }
    wait(2s)
    expect statuses(di) == [:waiting]
    admin.send(Server.people.set_disabled(ann.id, true))
    wait(2s)
    expect statuses(di) == [:moved_on]
  })
}
