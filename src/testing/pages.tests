// Steps on the page, and words on it, that several files' scenes use.
import test_tabs { BrowserTab }

pub fn sign_in_by_form(tab: BrowserTab, name: Str, password: Str) {
  tab.type("Email", "{name}@example.com")
  tab.type("Password", password)
  tab.click("Sign in")
}

pub const about_list =
  "This request won't be sent to anyone while they're on this list. Only you see it."

pub const too_late = "For a name that's added after asking, it may be too late. Anyone whom the request has already reached can still read it, and it can still go on through them. You're told this whether or not it has reached them."
