import test_tabs { BrowserTab, css }
import extra/data_table { Query }
import server/backend { fake_user }
import server/scenarios { wait }
import ./circle
import ./main { play }
import ./person { Person, Profile }
import ./testing/casts { ForkAtAnn, ann_bo_and_cy, fork_at_ann }
import ./testing/pages { filled_form, names_shown, sends }
import ./testing/steps { ask_about_law, names_on, statuses }
import ./testing/tables { network_of }
import ./testing/users { Graduate, acquaint, admitted, admitted_with, corrects, signed_in }

// These are parts of one another, of the class years, and of everyone's work and city. `plain` has
// no capitals or accents.
table Word | written: Str | plain: Str {
  ian      | "Ian"        | "ian"
  brian    | "Brian"      | "brian"
  lee      | "Lee"        | "lee"
  accented | "LÉE"        | "lee"
  leeson   | "Leeson"     | "leeson"
  year     | "1999"       | "1999"
  century  | "19"         | "19"
}

type Words = List<Word> where 1 <= it.size <= 3

table Gap  | written: Str {
  space    | " "
  spaces   | "  "
  no_break | "\u{a0}"
}

table Crowd | size: Int {
  one       | 1
  two       | 2
  page      | 25
  more      | 26
}

// Members who have the same name and class year.
data Namesakes { name: Words, gap: Gap, is_of_1999: Bool, crowd: Crowd }

fn Namesakes.year(self) -> Int {
  if @is_of_1999 { 1999 } else { 2015 }
}

fn written(words: [Word], gap: Gap) -> Text { words.map(it => it.written).join(gap.written) }
fn plain(words: [Word]) -> Text { words.map(it => it.plain).join(" ") }

// A member's id begins with their group's place in the list.
fn network_with(groups: [Namesakes]) -> State {
  var db = network_of("", "")
  for place, group in groups {
    profile = Profile { class_year: group.year(), occupation: "Physician", city: "Leeds" }
    member = Person { name: written(group.name, group.gap), profile, is_admitted: true }
    for i in 0..group.crowd.size { db.people.put("{place}-{i}", member) }
  }

  db
}

fn group_of(card: Card, groups: [Namesakes]) -> Namesakes {
  groups[card.id[..1].to_int() else panic("no word is in anyone else's name")]
}

fn Namesakes.match_each(self, typed: [Word]) -> Bool {
  typed.all(word => plain(@name).contains(word.plain) or word.plain == "{@year()}")
}

fn Namesakes.are_named_by(self, typed: [Word]) -> Bool {
  (name, year, text) = (plain(@name), @year(), plain(typed))
  text == name or text == "{name} {year}" or text == "{year} {name}"
}

test "just those who match each word are offered, or else it's said that more do" (
  groups: [Namesakes; 4],
  typed: Words,
  gap: Gap,
) {
  found = suggest(fake_user("a"), network_with(groups), written(typed, gap))
  matching = groups.filter(it => it.match_each(typed)).sum(it => it.crowd.size)
  expect found.cards.all(card => group_of(card, groups).match_each(typed))
  expect found.cards.size >= min(matching, 25) and found.has_more == (found.cards.size < matching)
}

// Rule 21
test "a whole name offers all who have it, ahead of anyone who has another" (
  groups: [Namesakes; 4],
) {
  wanted = groups[each(0, 3)]
  found = suggest(fake_user("a"), network_with(groups), written(wanted.name, :space))
  offered = found.cards.map(card => group_of(card, groups))

  // This holds whether or not an accent makes it another name.
  same = groups.filter(it => plain(it.name) == plain(wanted.name)).sum(it => it.crowd.size)
  expect offered.size >= same and offered[..same].all(it => plain(it.name) == plain(wanted.name))
  exact = groups.filter(it => it.name == wanted.name).sum(it => it.crowd.size)
  expect offered[..exact].all(it => it.name == wanted.name)
}

test "a whole name and a year offer all who have both, ahead of those who only match" (
  groups: [Namesakes; 4],
) {
  (name, year) = (groups[3].name, List<Word>.filled(1, :year))
  typed = each(name + year, year + name)
  found = suggest(fake_user("a"), network_with(groups), written(typed, :space))
  named = groups.filter(it => it.are_named_by(typed)).sum(it => it.crowd.size)
  expect found.cards.size >= named
  expect found.cards[..named].all(card => group_of(card, groups).are_named_by(typed))
}

test "nobody is offered to a newcomer, or for a search of over 4,000 bytes" {
  var db = network_of("", "")
  db.people.put("new", Person { name: "Someone", profile: Profile { class_year: 2015 } })
  _ = db.people.update("f", it => { it.is_disabled = true })
  expect suggest(fake_user("new"), db, "some") fails calls.CallError(e) and e.kind is :forbidden
  expect suggest(fake_user("a"), db, "o ".repeat(2_000)).cards.map(it => it.id)
    == ["b", "c", "d", "e"]
  expect suggest(fake_user("a"), db, "o".repeat(4_001)) fails calls.CallError(e)
    and e.kind is :invalid
}

// ## On the page

fn offered_for(tab: BrowserTab, box: Str, typed: Str) -> List<Text> {
  tab.type(box, typed)
  wait(1s)
  tab.texts(css("[role=option]"))
}

// Scenes make an address from a name, so this one joins as `handle`, and the office renames them.
fn admitted_as(name: Str, handle: Str, profile: Profile) -> Graduate {
  graduate = admitted_with(handle, profile)
  corrects(signed_in("admin"), graduate.id, name, profile.class_year)
  graduate
}

const more_match = "More members match than are shown. Try adding their class year."

// The words at the top of the suggestions. style.css draws them and a test can't read what it
// draws, so this reads what it's given, if there's room for a line above the first suggestion.
fn heading_of_suggestions(tab: BrowserTab) -> Text? {
  (list, first) =
    (tab.bounding_box(css("[role=listbox]")), tab.bounding_boxes(css("[role=option]"))[0])
  if first.y - list.y < 15.0 { return none }
  style = try tab.attribute(css(".picker"), "style")
  Text(style.split('"').list()[1])
}

test "typing a boss's name and pressing Enter keeps the request from him, and nobody else"
    with scenarios, test_tabs {
  play(() => {
    ForkAtAnn { ann, bo, .. } = fork_at_ann()
    _ = admitted_with("Abe", Profile { class_year: 2015, occupation: "Physician", city: "Leeds" })
    _ = admitted_as("Brian Leeson", "brian", Profile { class_year: 2015 })
    lawyer = Profile { class_year: 2015, fields: [:law], is_advising: true }
    ian = admitted_as("Ian Lee", "ian", lawyer)
    acquaint([ann, ian])

    tab = filled_form(ann)
    expect offered_for(tab, "Keep it from", "ian lee")
      == ["Ian Lee · Class of 2015", "Brian Leeson · Class of 2015"]
    tab.press("enter")
    expect names_on(ann, sends(tab)) == ["Ian Lee"]
    expect statuses(bo) == [:waiting] and statuses(ian).is_empty()

    found = ann.client.send(Server.circle.directory(Query { search: "physician Leeds" }))
    expect found.rows.map(it => it.card.name) == ["Abe"]
  })
}

test "both boxes offer a whole name ahead of a crowd, say that more match, and take a year"
    with scenarios, test_tabs {
  set_time_limit(120s)
  play(() => {
    ann = admitted("Ann")
    for i in 0..30 {
      _ = admitted_as("Brian Leeson", "brian{i}", Profile { class_year: 2015 })
    }

    for year in [1999, 2015] {
      _ = admitted_as("Ian Lee", "ian{year}", Profile { class_year: year })
    }

    on_page = ann.client.open_tab("/requests/{ask_about_law(ann)}")
    for (tab, box) in [(on_page, "Add someone"), (filled_form(ann), "Keep it from")] {
      offered = offered_for(tab, box, "Ian Lee")
      expect offered[..2].join(", ") == "Ian Lee · Class of 1999, Ian Lee · Class of 2015"
      expect offered.size == 25 and tab.is_visible(more_match)
      expect heading_of_suggestions(tab) == more_match
      expect offered_for(tab, box, "Ian Lee 1999") == ["Ian Lee · Class of 1999"]
      expect not tab.is_visible(more_match) and heading_of_suggestions(tab) is none
    }
  })
}

test "a name is found without its accents or punctuation, and a year only in full"
    with scenarios, test_tabs {
  play(() => {
    (ann, _, _) = ann_bo_and_cy()
    _ = admitted_as("Anne-Marie O'Neil", "anne", Profile { class_year: 2015 })
    _ = admitted_as("Marie Neil", "marie", Profile { class_year: 2015 })
    _ = admitted_as("Zoë Ray", "zoe", Profile { class_year: 1999 })
    tab = filled_form(ann)
    for (typed, expected) in [
      ("anne marie o’neil", "Anne-Marie O'Neil · Class of 2015"),
      ("marie neil", "Marie Neil · Class of 2015, Anne-Marie O'Neil · Class of 2015"),
      ("zoe", "Zoë Ray · Class of 1999"),
      ("1999", "Zoë Ray · Class of 1999"),
      ("199", ""),
    ] {
      expect offered_for(tab, "Keep it from", typed).join(", ") == expected
    }
  })
}

test "Enter takes the first suggestion under Add someone too" with scenarios, test_tabs {
  play(() => {
    (ann, _, _) = (admitted("Ann"), admitted("Brian"), admitted("Ian"))
    tab = ann.client.open_tab("/requests/{ask_about_law(ann)}")
    _ = offered_for(tab, "Add someone", "ian")
    tab.press("enter")
    tab.click("Add to the list")
    expect names_shown(tab) == ["Ian"]
  })
}
