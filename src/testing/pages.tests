// Steps on the page, and words on it, that several files' scenes use.
import test_tabs { BrowserTab, css }
import ./users { Graduate }

pub fn sign_in_by_form(tab: BrowserTab, name: Str, password: Str) {
  tab.type("Email", "{name}@example.com")
  tab.type("Password", password)
  tab.click("Sign in")
}

// Opens the form for asking, and fills it in for a request in law.
pub fn filled_form(asker: Graduate) -> BrowserTab {
  tab = asker.client.open_tab("/ask")
  tab.type("Field", "Law")
  tab.type("Your question in a line", "Leaving?")
  tab.type("The details", "I'm unhappy.")
  tab
}

// Sends that form, and returns the new request's id.
pub fn sends(tab: BrowserTab) -> Text {
  tab.click("Send request")
  tab.address().strip_prefix("/requests/") else panic("it was sent")
}

// The names on the list, on a request's page.
pub fn names_shown(tab: BrowserTab) -> List<Text> { tab.texts(css(".kept-from li strong")) }

// The drawing of a chain, as in "You asked, Bo passed it on".
pub fn chain_on(tab: BrowserTab) -> Text {
  (labels, captions) = (tab.texts(css(".chain strong")), tab.texts(css(".chain small")))
  List.filled_by(labels.size, i => Text("{labels[i]} {captions[i]}")).join(", ")
}

pub const about_list =
  "This request won't be sent to anyone while they're on this list. Only you see it."

pub const too_late = "For a name that's added after asking, it may be too late. Anyone whom the request has already reached can still read it, and it can still go on through them. You're told this whether or not it has reached them."
