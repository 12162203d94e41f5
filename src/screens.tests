// These follow requests through the page, and read back what each person is shown.
import test_tabs { BrowserTab, css }
import server/scenarios { becomes_true, wait }
import ./circle { acquaint }
import ./introductions { Cast, cast, passes_on, statuses }
import ./main { play }
import ./requests { ask_about_law }

with scenarios, test_tabs

fn chain_on(tab: BrowserTab) -> Text {
  (labels, captions) = (tab.texts(css(".chain strong")), tab.texts(css(".chain small")))
  List.filled_by(labels.size, i => Text("{labels[i]} {captions[i]}")).join(", ")
}

fn comes_to_show(tab: BrowserTab, chain: Str) -> Bool {
  becomes_true(15s, () => chain_on(tab) == chain)
}

test "an asker watches their request go round a refusal, and reads the answer" {
  play(() => {
    Cast { ann, bo, cy, di, ed } = cast()
    tab = ann.client.open_tab("/")
    tab.click("Ask for advice")
    tab.type("Field", "Design")
    expect tab.has_text(css(".forecast"), "No chain leads to an adviser")
    tab.type("Field", "Law")
    expect tab.texts(css(".forecast")) == ["The nearest adviser is 1 introduction away."]
    tab.type("Your question in a line", "Law at forty?")
    tab.type("The details", "Is it too late?")
    tab.click("Send request")
    expect chain_on(tab) == "You asked, Someone has it now, An adviser to come"

    id = ann.client.send(Server.requests.mine())[0].id
    passes_on(bo, id, cy)
    expect comes_to_show(tab, "You asked, Bo passed it on, An adviser has it now")
    expect not tab.screen().contains("An earlier chain")
    cy.client.send(Server.introductions.decline(id))
    expect comes_to_show(tab, "You asked, Bo passed it on, Someone has it now, An adviser to come")
    expect tab.screen().contains("An earlier chain didn't work out")
    passes_on(di, id, ed)
    ed.client.send(Server.introductions.advise(id, "Never too late."))
    expect comes_to_show(tab, "You asked, Bo passed it on, Di passed it on, Ed answered")
    expect tab.texts(css(".prose")) == ["Is it too late?", "Never too late."]
  })
}

test "an asker is told that no chain is left, looks again, and withdraws" {
  play(() => {
    Cast { ann, bo, ed, .. } = cast()
    bo.client.send(Server.introductions.decline(ask_about_law(ann)))
    tab = ann.client.open_tab("/")
    expect tab.texts(css(".tile .badge")) == ["No chain left"]
    tab.click(css("a.tile"))
    tab.click("Look again")
    expect tab.is_visible("There's still no chain to a willing adviser.")

    acquaint([ann, ed])
    tab.click("Look again")
    expect chain_on(tab) == "You asked, An adviser has it now"
    tab.click("Withdraw")
    tab.click("Withdraw it")
    tab.click("Home")
    expect tab.texts(css(".tile .badge")) == ["Withdrawn"] and statuses(ed) == [:withdrawn]
  })
}
