// Each word of `pairs` is two people who know each other, and each person is one letter.
type Letters { pairs: Str, advisers: Str }

Letters is Network {
  fn has_link(self, from: Str, to: Str) -> Bool { @contacts_of(from).has(to) }
  fn is_adviser(self, person: Str) -> Bool { @advisers.contains(person) }

  fn contacts_of(self, person: Str) -> List<Text> {
    @pairs.words()
      .list()
      .filter(pair => pair.contains(person))
      .map(pair => pair.replace(person, ""))
  }
}

fn chain_in(pairs: Str, advisers: Str) -> Text? {
  shortest_chain(Letters { pairs, advisers }, "a").map(chain => chain.join(""))
}

test "the nearest adviser is found, even if a farther one is listed first" {
  expect chain_in("ab bc cd ae ef", "d f") == "aef"
  expect chain_in("ab bc cd ad", "d") == "ad"
}

test "a tie goes to the link that's listed first" { expect chain_in("ac ab bd cd", "d") == "acd" }

test "a search ends, with no chain, in a circle of friends that has no adviser" {
  expect chain_in("ab bc ca de", "e") is none
  expect chain_in("", "e") is none
}
