// The search for a shortest chain. It knows nothing about requests or the store.

// A search only asks about the people whom it reaches, so a near adviser is found quickly however
// large the network is.
pub trait Network {
  // Whether one person could pass a request to the other.
  has_link(self, from: Str, to: Str) -> Bool
  is_adviser(self, person: Str) -> Bool

  // How much a person counts against a chain, among chains of the same length.
  load_of(self, person: Str) -> Size

  // Everyone to whom a person may have a link. A search skips those it has already reached, which
  // is quicker than testing each link.
  contacts_of(self, person: Str) -> List<Text>
    claim every friend: Text {
      if @has_link(person, friend) { result.has(friend) }
    }
}

// A path begins with the asker, and has a link from each person to the next.
pub spec fn is_path<N: Network>(network: N, asker: Str, people: [Text]) -> Bool {
  people.size > 0
    and people[0] == asker
    and every i in 1..people.size { network.has_link(people[i - 1], people[i]) }
}

// A chain is a path that ends at an adviser.
pub spec fn is_chain<N: Network>(network: N, asker: Str, people: [Text]) -> Bool {
  is_path(network, asker, people) and network.is_adviser(people[people.size - 1])
}

// A path, and the sum of its people's loads. Of two that are equally long the lesser is the better,
// so if their loads tie, it's the one whose people sort first.
data Route { load: Int, people: List<Text> }

Route is Ordered

// A ring is the people who are equally far from the asker, each with the best route to them.
type Ring = Map<Text, Route>

spec fn is_ring<N: Network>(network: N, asker: Str, ring: Ring, length: Int) -> Bool {
  every last, route in ring {
    is_path(network, asker, route.people)
      and route.people.size == length
      and route.people[length - 1] == last
  }
}

// Whether each of a person's links leads to someone who has been searched or is in the ring.
spec fn is_covered<N: Network>(network: N, person: Str, searched: Set<Text>, ring: Ring) -> Bool {
  every friend: Text {
    if network.has_link(person, friend) { searched.has(friend) or ring.has(friend) }
  }
}

// Searches outward from the asker, a ring at a time. Among chains of the same length, it takes the
// one whose loads add up to least, and then the one whose people sort first.
pub fn shortest_chain<N: Network>(network: N, asker: Str) -> List<Text>? {
  claim if result is some(chain) { is_chain(network, asker, chain) }
  claim every other: List<Text> {
    if is_chain(network, asker, other) { result is some(chain) and chain.size <= other.size }
  }

  var ring = Ring(), searched = Set<Text>(), length = 1
  ring[asker] = Route { load: network.load_of(asker), people: [asker] }
  while not ring.is_empty() {
    invariant length >= 1 and is_ring(network, asker, ring, length)
    invariant searched.has(asker) or ring.has(asker)
    invariant every person in searched { not network.is_adviser(person) }
    invariant every person in searched { is_covered(network, person, searched, ring) }
    invariant every path: List<Text> {
      if is_path(network, asker, path) {
        every i in 0..min(path.size, length - 1) { searched.has(path[i]) }
      }
    }

    if best_to_adviser(network, ring) is some(route) { return route.people }
    add_ring(edit searched, ring)
    ring = next_ring(network, ring, searched)
    length += 1
  }

  prove every path: List<Text> { not is_chain(network, asker, path) } by {
    if is_path(network, asker, path) { stays_inside(network, searched, asker, path, path.size - 1) }
  }

  none
}

fn add_ring(edit searched: Set<Text>, ring: Ring) {
  claim every person: Text {
    searched.has(person) == ((old searched).has(person) or ring.has(person))
  }

  for person, _ in ring { searched.add(person) }
}

fn best_to_adviser<N: Network>(network: N, ring: Ring) -> Route? {
  var best: Route? = none
  for person, route in ring {
    if best is some(rival) and rival <= route { continue }
    if network.is_adviser(person) { best = route }
  }

  best
}

// Gives each person in the next ring, with the best route to someone who has a link to them.
fn approaches<N: Network>(network: N, ring: Ring, searched: Set<Text>) -> Map<Text, Route> {
  var best = Map<Text, Route>()
  for person, route in ring {
    for friend in network.contacts_of(person) {
      if searched.has(friend) or (best.get(friend) is some(rival) and rival <= route) { continue }
      if network.has_link(person, friend) { best[friend] = route }
    }
  }

  best
}

fn next_ring<N: Network>(network: N, ring: Ring, searched: Set<Text>) -> Ring {
  claim every friend, longer in result {
    any person, route in ring {
      network.has_link(person, friend) and longer.people == route.people + [friend]
    }
  }

  claim every person, _ in ring { is_covered(network, person, searched, result) }

  var next = Ring()
  for friend, route in approaches(network, ring, searched) {
    next[friend] = Route {
      load: route.load + network.load_of(friend),
      people: route.people + [friend],
    }
  }

  next
}

// A path can't leave a group that has no link out of it.
proof fn stays_inside<N: Network>(network: N, group: Set<Text>, asker: Str, path: [Text], at: Int) {
  require is_path(network, asker, path) and group.has(asker) and 0 <= at < path.size
  require every person in group {
    every friend: Text {
      if network.has_link(person, friend) { group.has(friend) }
    }
  }

  claim group.has(path[at])

  if at > 0 { stays_inside(network, group, asker, path, at - 1) }
}
