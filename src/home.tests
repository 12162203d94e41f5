// The home page, which draws on requests, introductions and the circle.
import test_tabs { css }
import server/scenarios { wait }
import ./circle
import ./main { play }
import ./requests
import ./testing/casts { ForkAtBo, fork_at_bo }
import ./testing/steps { passes_on }

with scenarios, test_tabs

test "the home screen lists the latest first, and who has yet to be confirmed" {
  play(() => {
    ForkAtBo { ann, bo, cy, di, .. } = fork_at_bo()
    first = ann.client.send(Server.requests.ask(:law, "From Ann", "Hello"))
    _ = ann.client.send(Server.requests.ask(:arts, "In another field", "Hello"))
    _ = bo.client.send(Server.requests.ask(:law, "From Bo", "Hello"))
    wait(1m)
    passes_on(bo, first, cy)
    expect cy.client.open_tab("/").texts(css(".received h3")) == ["From Ann", "From Bo"]

    di.client.send(Server.circle.set_known(ann.id, true))
    ann.client.send(Server.circle.set_known(cy.id, true))
    tab = ann.client.open_tab("/")
    expect tab.texts(css(".asked h3")) == ["In another field", "From Ann"]
    expect tab.texts(css(".asked .badge")) == ["No chain left", "On its way"]
    expect tab.texts(css(".contacts strong")) == ["Di"]

    tab.click("Ask for advice")
    tab.type("Field", "Law")
    tab.click("an open request")
    expect tab.address() == "/requests/{first}"
  })
}
