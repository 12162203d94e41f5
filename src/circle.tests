import tasks
import test_tabs { css }
import server/backend { fake_user }
import server/scenarios { anonymous, becomes_true }
import ../share/career_fields { CareerField }
import ./main { play }
import ./people
import ./person { Person, Profile }
import ./testing/casts { ForkAtAnn, ann_bo_and_cy, fork_at_ann }
import ./testing/steps { ask_about_law, statuses }
import ./testing/tables { network_of }
import ./testing/users {
  Graduate, acquaint, admitted, admitted_with, id_of, joined, save_profile, signed_in,
}

with scenarios

fn relations(graduate: Graduate) -> List<Relation> {
  graduate.client.send(Server.circle.mine()).map(contact => contact.relation)
}

test "two people are acquainted once both have said so, and until one takes it back"
    with test_tabs {
  play(() => {
    (ann, bo) = (admitted("ann"), admitted("bo"))
    (anns, bos) = (ann.client.open_tab("/directory"), bo.client.open_tab("/circle"))
    expect bos.has_text(css("main"), "There's nobody here yet.")
    anns.click("I know bo")
    anns.click("Circle")
    expect anns.texts(css(".awaiting_them strong")) == ["bo"]

    expect becomes_true(15s, () => bos.texts(css(".awaiting_you strong")) == ["ann"])
    bos.click("Confirm ann")
    expect becomes_true(15s, () => anns.texts(css("h2")) == ["Confirmed 1"])

    bos.click("Remove ann")
    bos.click(css("dialog button", text: "Remove"))
    expect relations(ann) == [:awaiting_them] and relations(bo).is_empty()
  })
}

test "someone who is ignored isn't told, and can't ask again" {
  play(() => {
    (ann, bo) = (admitted("ann"), admitted("bo"))
    ann.client.send(Server.circle.set_known(bo.id, true))
    bo.client.send(Server.circle.set_known(ann.id, false))
    expect relations(ann) == [:awaiting_them]
    for is_known in [false, true] { ann.client.send(Server.circle.set_known(bo.id, is_known)) }
    expect relations(bo).is_empty()
  })
}

test "someone who was ignored is acquainted as soon as the other says that he knows her"
    with test_tabs {
  play(() => {
    ((_, bo, _), di) = (ann_bo_and_cy(), admitted("Di"))
    di.client.send(Server.circle.set_known(bo.id, true))
    bos = bo.client.open_tab("/circle")
    bos.click("Ignore Di")
    expect bos.texts(css("section strong")) == ["Ann", "Cy"]
    dis = di.client.open_tab("/circle")
    expect dis.texts(css("h2")) == ["Not confirmed yet 1"]
    expect dis.texts(css("section strong")) == ["Bo"]

    bos.click("Directory")
    bos.click("I know Di")
    expect relations(di) == [:acquainted]
    expect relations(bo) == [:acquainted, :acquainted, :acquainted]
  })
}

test "ignoring someone a second time, as from another tab, doesn't let them ask again" {
  play(() => {
    (ann, bo) = (admitted("ann"), admitted("bo"))
    for is_known in [true, false] {
      ann.client.send(Server.circle.set_known(bo.id, is_known))
      bo.client.send(Server.circle.set_known(ann.id, false))
    }

    ann.client.send(Server.circle.set_known(bo.id, true))
    expect relations(bo) == []
  })
}

test "taking back a slip doesn't hide the other person's later word" {
  play(() => {
    (ann, bo) = (admitted("ann"), admitted("bo"))
    for is_known in [true, false] { ann.client.send(Server.circle.set_known(bo.id, is_known)) }
    bo.client.send(Server.circle.set_known(ann.id, true))
    expect relations(ann) == [:awaiting_you]
  })
}

test "only members see the directory, are in it, and know each other" {
  play(() => {
    (ann, bo, cy, admin) = (admitted("ann"), joined("bo"), admitted("cy"), signed_in("admin"))
    save_profile(bo, Profile { class_year: 2015 })
    acquaint([ann, cy])
    admin.send(Server.people.set_disabled(cy.id, true))
    everyone = Server.circle.directory(Query {})
    expect ann.client.send(everyone).total == 0 and relations(ann) == [:away]
    expect anonymous().send(everyone) fails e and e.kind is :signed_out
    expect bo.send(everyone) fails e and e.kind is :forbidden
    expect bo.send(Server.circle.set_known(ann.id, true)) fails e and e.kind is :forbidden
    expect ann.client.send(Server.circle.set_known(id_of(admin, "bo"), true)) fails e
      and e.kind is :not_found
    expect ann.client.send(Server.circle.set_known(ann.id, true)) fails e and e.kind is :invalid
  })
}

test "the directory is searched, filtered and sorted" with test_tabs {
  play(() => {
    _ = admitted_with("Cy", Profile { class_year: 2001, city: "Málaga", fields: [:law] })

    _ = admitted_with("bo", Profile { class_year: 2020, fields: [:arts, :law] })
    _ = admitted_with("di", Profile { class_year: 2010, city: "Malaga" })
    tab = admitted("ann").client.open_tab("/directory")
    names = css("td strong")
    expect tab.texts(names) == ["bo", "Cy", "di"]
    expect tab.texts(css("td .badge")) == ["Arts and culture", "Law", "Law"]
    tab.visit("/directory?search=malaga")
    expect tab.texts(names) == ["Cy", "di"]
    tab.visit("/directory?sort=class")
    expect tab.texts(names) == ["Cy", "di", "bo"]
    tab.visit("/directory?filter=fields:law")
    expect tab.texts(names) == ["bo", "Cy"]
  })
}

// Fails the test unless the directory soon answers or refuses.
fn expect_quick(query: Query) {
  db = network_of("ab", "b")
  tasks.isolated(limits: tasks.Limits { cpu: :total(250ms) }, () => {
    _ = directory(fake_user("a"), db, query) catch calls.CallError(refusal) {
      if refusal.kind is not :invalid { fail refusal }
    }
  })
}

fn numbered(prefix: Str, count: Size, separator: Str) -> Text {
  List.filled_by(count, i => Text("{prefix}{i}")).join(separator)
}

test "a search for 30,000 different words doesn't keep the server busy" {
  expect_quick(Query { search: numbered("x", 30_000, " ") })
}

test "no part of the directory's query keeps the server busy, whatever its size" {
  count = each(100, 500, 3_000, 100_000)
  text = numbered(each("", "fields:", "-"), count, each(" ", ","))
  expect_quick(each(Query { search: text }, Query { filter: text }, Query { sort: text }))
}

test "the longest profile can be found by all its words, with every field checked" {
  var db = network_of("ab", "b")
  caption = "𠮷".repeat(100)
  profile = Profile { class_year: 2015, occupation: caption, city: caption, fields: [:law] }
  db.people.put("b", Person { name: caption, profile, is_admitted: true })
  query = Query {
    search: "{caption} 2015 {caption} {caption}",
    filter: CareerField.all.map(field => Text("fields:{field.name}")).join(","),
    sort: "-class",
  }

  expect directory(fake_user("a"), db, query).rows.map(it => it.card.id) == ["b"]
}

// ## Someone who is disabled

test "a disabled friend stays in a circle, and once removed isn't back in it when he's enabled"
    with test_tabs {
  play(() => {
    (ForkAtAnn { ann, bo, cy, di, ed, .. }, admin) = (fork_at_ann(), signed_in("admin"))
    admin.send(Server.people.set_disabled(bo.id, true))
    tab = ann.client.open_tab("/circle")
    expect tab.texts(css("h2")) == ["Confirmed 1", "Not in the network just now 1"]
    expect tab.texts(css("section strong")) == ["Di", "Bo"]
    tab.click("Remove Bo")
    tab.click(css("dialog button", text: "Remove"))
    expect tab.texts(css("section strong")) == ["Di"]

    expect ed.client.open_tab("/circle").texts(css("section strong")) == ["Di", "Flo"]
    for viewer in [ann, ed] {
      expect viewer.client.send(Server.circle.directory(Query { search: "Bo" })).total == 0
      expect viewer.client.send(Server.circle.set_known(bo.id, true)) fails e
        and e.message == "That person isn't in the network."
    }

    admin.send(Server.people.set_disabled(bo.id, false))
    _ = ask_about_law(ann)
    expect relations(ann) == [:acquainted] and statuses(di) == [:waiting]
    expect cy.client.send(Server.circle.mine()).map(it => (it.card.id, it.relation))
      == [(bo.id, :acquainted)]
  })
}

test "a disabled person is listed only for those who have said that they know them" {
  play(() => {
    (ann, bo, admin) = (admitted("ann"), admitted("bo"), signed_in("admin"))
    (anns_word, bos_word) = (each(true, false), each(true, false))
    bo.client.send(Server.circle.set_known(ann.id, bos_word))
    if anns_word { ann.client.send(Server.circle.set_known(bo.id, true)) }
    admin.send(Server.people.set_disabled(bo.id, true))
    expect relations(ann) == if anns_word { [:away] } else { [] }
    if not anns_word { return }

    ann.client.send(Server.circle.set_known(bo.id, false))
    expect relations(ann).is_empty()
    admin.send(Server.people.set_disabled(bo.id, false))
    expect relations(ann).is_empty()
  })
}
