// The example in README.md, step by step, in one tab. If you change one, change the other.
import test_tabs { BrowserTab, css, open_tab }
import server/scenarios { checkpoint }
import ./main { play }
import ./testing/pages { chain_on, sign_in_by_form }
import ./testing/users { mailed_code }

fn become(tab: BrowserTab, name: Str) {
  if tab.is_visible("Sign out") { tab.click("Sign out") }
  sign_in_by_form(tab, name, "a-password")
}

test "README.md's example goes from an empty server to advice, through one introduction"
    with scenarios, test_tabs {
  play(() => {
    tab = open_tab("/")
    for name in ["Ann", "Bo", "Cy"] {
      since = checkpoint()
      tab.click("Create an account")
      tab.type("Email", "{name.lower_ascii()}@example.com")
      tab.type("Name", name)
      tab.type("Password", "a-password")
      tab.click("Join")
      tab.type("Code", mailed_code(name, since))
      tab.click("Join")
      tab.type("Class of", "2015")
      if name == "Cy" {
        tab.type("Your fields", "Law")
        tab.click(css("[role=option]", text: "Law"))
        tab.click("I'm willing to give advice in my fields")
      }

      tab.click("Save profile")
      tab.click("Sign out")
    }

    become(tab, "admin")
    tab.click("Office")
    for name in ["Ann", "Bo", "Cy"] { tab.click("Admit {name}") }

    for name in ["ann", "cy"] {
      become(tab, name)
      tab.click("Directory")
      tab.click("I know Bo")
    }

    become(tab, "bo")
    for name in ["Ann", "Cy"] { tab.click("Confirm {name}") }

    become(tab, "ann")
    tab.click("Ask for advice")
    tab.type("Field", "Law")
    expect tab.is_visible("The nearest adviser is 1 introduction away.")
    tab.type("Your question in a line", "Law at forty?")
    tab.type("The details", "Is it too late?")
    tab.click("Send request")

    become(tab, "bo")
    tab.click(css("a.tile"))
    expect tab.is_visible("Will you pass this on to Cy?")
    tab.type("Your note", "We rowed together.")
    tab.click("Pass it on")

    become(tab, "cy")
    tab.click(css("a.tile"))
    expect tab.is_visible("We rowed together.")
    tab.type("Your advice", "Never too late.")
    tab.click("Send advice")

    become(tab, "ann")
    expect tab.texts(css(".tile .badge")) == ["Answered"]
    tab.click(css("a.tile"))
    expect chain_on(tab) == "You asked, Bo passed it on, Cy answered"
    expect tab.is_visible("Never too late.")
  })
}
