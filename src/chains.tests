// Each word of `pairs` is two people who know each other, and each person is one letter. Their
// load is how often they're in `loads`.
type SmallNetwork { pairs: Str, advisers: Str, loads: Str }

SmallNetwork is Network {
  fn has_link(self, from: Str, to: Str) -> Bool { @contacts_of(from).has(to) }
  fn is_adviser(self, person: Str) -> Bool { @advisers.contains(person) }
  fn load_of(self, person: Str) -> Int { @loads.bytes.count(letter => letter == person[0]) }

  fn contacts_of(self, person: Str) -> List<Text> {
    @pairs.words()
      .list()
      .filter(pair => pair.contains(person))
      .map(pair => pair.replace(person, ""))
  }
}

fn chain_in(pairs: Str, advisers: Str, loads: Str = "") -> Text? {
  shortest_chain(SmallNetwork { pairs, advisers, loads }, "a").map(chain => chain.join(""))
}

test "the nearest adviser is found, even if a farther one is listed first" {
  expect chain_in("ab bc cd ae ef", "d f") == "aef"
  expect chain_in("ab bc cd ad", "d") == "ad"
}

test "length comes first, and then the lowest sum of loads" {
  expect chain_in("ab bc ad", "c d", loads: "dddd") == "ad"
  expect chain_in("ab bd ac cd", "d", loads: "b") == "acd"
  expect chain_in("ab bc ad de", "c e", loads: "bbe") == "ade"
  expect chain_in("ab bc ad de", "c e", loads: "beee") == "abc"
  expect chain_in("ab bc ad de", "c e", loads: "bbccddd") == "ade"
}

test "a tie goes to the people who sort first, starting from the asker's end" {
  expect chain_in("ac ab bd cd", "d") == "abd"
  expect chain_in("ac cd ab be", "d e") == "abe"
  expect chain_in("ac cd ab be", "d e", loads: "bd") == "abe"
}

test "a search ends, with no chain, in a circle of friends that has no adviser" {
  expect chain_in("ab bc ca de", "e") is none
  expect chain_in("", "e") is none
}
