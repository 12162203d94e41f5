// Each word of `pairs` is two people who know each other, and each person is one letter.
fn chain_in(pairs: Str, advisers: Str) -> Text? {
  var network = Network {}
  for adviser in advisers.words() { network.advisers.add(adviser) }
  for pair in pairs.words() {
    network.links.get_or_insert(pair[..1], []).push(pair[1..])
    network.links.get_or_insert(pair[1..], []).push(pair[..1])
  }

  network.shortest_chain("a").map(chain => chain.join(""))
}

test "the nearest adviser is found, even if a farther one is listed first" {
  expect chain_in("ab bc cd ae ef", "d f") == "aef"
  expect chain_in("ab bc cd ad", "d") == "ad"
}

test "a tie goes to the link that's listed first" { expect chain_in("ac ab bd cd", "d") == "acd" }

test "a search ends, with no chain, in a circle of friends that has no adviser" {
  expect chain_in("ab bc ca de", "e") is none
  expect chain_in("", "e") is none
}
