// The home page, which draws on requests, introductions and the circle.
import test_tabs { css }
import server/scenarios { wait }
import ./circle
import ./introductions
import ./main { play }
import ./requests
import ./testing/casts { ForkAtBo, ann_bo_and_cy, fork_at_bo }
import ./testing/steps { ask_about_law, passes_on }
import ./testing/users { sets_limit }

with scenarios, test_tabs

test "the home screen lists the latest first, and who has yet to be confirmed" {
  play(() => {
    ForkAtBo { ann, bo, cy, di, .. } = fork_at_bo()
    first = ann.client.send(Server.requests.ask(:law, "From Ann", "Hello"))
    _ = ann.client.send(Server.requests.ask(:arts, "In another field", "Hello"))
    _ = bo.client.send(Server.requests.ask(:law, "From Bo", "Hello"))
    wait(1m)
    passes_on(bo, first, cy)
    expect cy.client.open_tab("/").texts(css(".received h3")) == ["From Ann", "From Bo"]

    di.client.send(Server.circle.set_known(ann.id, true))
    ann.client.send(Server.circle.set_known(cy.id, true))
    tab = ann.client.open_tab("/")
    expect tab.texts(css(".asked h3")) == ["In another field", "From Ann"]
    expect tab.texts(css(".asked .badge")) == ["No chain left", "On its way"]
    expect tab.texts(css(".contacts strong")) == ["Di"]

    tab.click("Ask for advice")
    tab.type("Field", "Law")
    tab.click("an open request")
    expect tab.address() == "/requests/{first}"
  })
}

test "the home screen shows the five latest that came earlier, and the rest when asked" {
  play(() => {
    (ann, bo, cy) = ann_bo_and_cy()
    sets_limit(cy, 10)
    id = ask_about_law(ann)
    passes_on(bo, id, cy)
    cy.client.send(Server.introductions.advise(id, "Never too late."))
    for _ in 0..5 {
      wait(1m)
      bo.client.send(Server.requests.withdraw(ask_about_law(bo)))
    }

    (tab, badges) = (cy.client.open_tab("/"), css(".received .list .badge"))
    withdrawn = List.filled(5, Text("Withdrawn"))
    expect tab.is_visible("Came to you earlier") and tab.texts(badges) == withdrawn
    tab.click("Show all 6")
    expect tab.texts(badges) == withdrawn + ["Answered"]
  })
}
