// The search for a shortest chain. It knows nothing about requests or the store.

// A search only asks about the people whom it reaches, so a near adviser is found quickly however
// large the network is.
pub trait Network {
  // Whether one person could pass a request to the other.
  has_link(self, from: Str, to: Str) -> Bool
  is_adviser(self, person: Str) -> Bool

  // How much a person counts against a chain, among chains of the same length.
  load_of(self, person: Str) -> Int

  // Everyone to whom a person may have a link. A search skips those it has already reached, which
  // is quicker than testing each link.
  contacts_of(self, person: Str) -> List<Text>
    claim every friend: Text {
      if @has_link(person, friend) { result.has(friend) }
    }
}

// A path begins with the asker, and has a link from each person to the next.
pub spec fn is_path<N: Network>(network: N, asker: Str, people: [Text]) -> Bool {
  people.size > 0
    and people[0] == asker
    and every i in 1..people.size { network.has_link(people[i - 1], people[i]) }
}

// A chain is a path that ends at an adviser.
pub spec fn is_chain<N: Network>(network: N, asker: Str, people: [Text]) -> Bool {
  is_path(network, asker, people) and network.is_adviser(people[people.size - 1])
}

pub spec fn total_load<N: Network>(network: N, people: [Text]) -> Int {
  people.sum(person => network.load_of(person))
}

// Of two paths that are equally long, whether the first is at least as good.
pub spec fn is_as_good<N: Network>(network: N, one: [Text], other: [Text]) -> Bool {
  (load, other_load) = (total_load(network, one), total_load(network, other))
  load < other_load or (load == other_load and one <= other)
}

// A path, and the sum of its people's loads. Of two that are equally long the lesser is the better,
// so if their loads tie, it's the one whose people sort first.
data Route { load: Int, people: List<Text> }

Route is Ordered

// A ring is the people who are equally far from the asker, each with the best route to them.
type Ring = Map<Text, Route>

spec fn is_ring<N: Network>(network: N, asker: Str, ring: Ring, length: Int) -> Bool {
  every last, route in ring {
    is_path(network, asker, route.people)
      and route.people.size == length
      and route.people[length - 1] == last
      and route.load == total_load(network, route.people)
  }
}

// Whether the ring has the best of this length's paths to everyone who hasn't been searched.
spec fn has_best_routes<N: Network>(
  network: N,
  asker: Str,
  ring: Ring,
  searched: Set<Text>,
  length: Int,
) -> Bool {
  every path: List<Text> {
    if is_path(network, asker, path)
        and path.size == length
        and not searched.has(path[length - 1]) {
      ring.get(path[length - 1]) is some(route) and is_as_good(network, route.people, path)
    }
  }
}

// Whether each of a person's links leads to someone who has been searched or is in the ring.
spec fn is_covered<N: Network>(network: N, person: Str, searched: Set<Text>, ring: Ring) -> Bool {
  every friend: Text {
    if network.has_link(person, friend) { searched.has(friend) or ring.has(friend) }
  }
}

// Searches outward from the asker, a ring at a time. Among chains of the same length, it takes the
// one whose loads add up to least, and then the one whose people sort first.
pub fn shortest_chain<N: Network>(network: N, asker: Str) -> List<Text>? {
  claim if result is some(chain) { is_chain(network, asker, chain) }
  claim every other: List<Text> {
    if is_chain(network, asker, other) { result is some(chain) and chain.size <= other.size }
  }

  claim every other: List<Text> {
    if is_chain(network, asker, other) and result is some(chain) and chain.size == other.size {
      is_as_good(network, chain, other)
    }
  }

  var ring = Ring(), searched = Set<Text>(), length = 1
  ring[asker] = Route { load: network.load_of(asker), people: [asker] }
  while not ring.is_empty() {
    invariant length >= 1 and is_ring(network, asker, ring, length)
    invariant has_best_routes(network, asker, ring, searched, length)
    invariant searched.has(asker) or ring.has(asker)
    invariant every person in searched { not network.is_adviser(person) }
    invariant every person in searched { is_covered(network, person, searched, ring) }
    invariant every path: List<Text> {
      if is_path(network, asker, path) {
        every i in 0..min(path.size, length - 1) { searched.has(path[i]) }
      }
    }

    if best_to_adviser(network, ring) is some(found) {
      prove every other: List<Text> {
        if is_chain(network, asker, other) and other.size == length {
          is_as_good(network, found.people, other)
        }
      } by {
        prove not searched.has(other[length - 1])
        if ring.get(other[length - 1]) is some(route) {
          prove found <= route
          is_transitive(network, found.people, route.people, other)
        }
      }

      return found.people
    }

    spec inner = searched
    add_ring(edit searched, ring)
    best = approaches(network, ring, searched)
    next = next_ring(network, best)
    prove every path: List<Text> {
      if is_path(network, asker, path)
          and path.size == length + 1
          and not searched.has(path[length]) {
        next.get(path[length]) is some(route) and is_as_good(network, route.people, path)
      }
    } by {
      is_outdone(network, asker, ring, inner, searched, best, next, path, length)
    }

    ring = next
    length += 1
  }

  prove every path: List<Text> { not is_chain(network, asker, path) } by {
    if is_path(network, asker, path) { stays_inside(network, searched, asker, path, path.size - 1) }
  }

  none
}

fn add_ring(edit searched: Set<Text>, ring: Ring) {
  claim every person: Text {
    searched.has(person) == ((old searched).has(person) or ring.has(person))
  }

  for person, _ in ring { searched.add(person) }
}

fn best_to_adviser<N: Network>(network: N, ring: Ring) -> Route? {
  claim if result is some(best) {
    any person, route in ring { network.is_adviser(person) and route == best }
  }

  claim every person, route in ring {
    if network.is_adviser(person) { result is some(best) and best <= route }
  }

  var best: Route? = none
  for person, route in ring {
    if best is some(rival) and rival <= route { continue }
    if network.is_adviser(person) { best = route }
  }

  best
}

// Whether `best` has an approach as good as this route to each new friend of the person at its end.
spec fn is_matched<N: Network>(
  network: N,
  person: Str,
  route: Route,
  searched: Set<Text>,
  best: Map<Text, Route>,
) -> Bool {
  every friend: Text {
    if network.has_link(person, friend) and not searched.has(friend) {
      best.get(friend) is some(approach) and approach <= route
    }
  }
}

// Gives each person in the next ring, with the best route to someone who has a link to them.
fn approaches<N: Network>(network: N, ring: Ring, searched: Set<Text>) -> Map<Text, Route> {
  claim every friend, approach in result {
    any person, route in ring { network.has_link(person, friend) and approach == route }
  }

  claim every person, route in ring { is_matched(network, person, route, searched, result) }

  var best = Map<Text, Route>()
  for person, route in ring {
    invariant every done, its_route in ring {
      _rest.has(done) or is_matched(network, done, its_route, searched, best)
    }

    friends = network.contacts_of(person)
    spec earlier = best
    for at, friend in friends {
      invariant every kept, was in earlier { best.get(kept) is some(latest) and latest <= was }
      invariant every i in 0..at {
        if network.has_link(person, friends[i]) and not searched.has(friends[i]) {
          best.get(friends[i]) is some(approach) and approach <= route
        }
      }

      if searched.has(friend) or (best.get(friend) is some(rival) and rival <= route) { continue }
      if network.has_link(person, friend) { best[friend] = route }
    }
  }

  best
}

fn next_ring<N: Network>(network: N, best: Map<Text, Route>) -> Ring {
  claim is_one_step_on(network, best, result)

  var next = Ring()
  for friend, route in best {
    invariant every done, longer in next {
      best.get(done) is some(approach) and is_extension(network, approach, done, longer)
    }

    next[friend] = Route {
      load: route.load + network.load_of(friend),
      people: route.people + [friend],
    }
  }

  next
}

spec fn is_one_step_on<N: Network>(network: N, best: Map<Text, Route>, next: Ring) -> Bool {
  (every friend, _ in best { next.has(friend) }) and every friend, longer in next {
    best.get(friend) is some(approach) and is_extension(network, approach, friend, longer)
  }
}

spec fn is_extension<N: Network>(network: N, route: Route, friend: Text, longer: Route) -> Bool {
  longer.load == route.load + network.load_of(friend) and longer.people == route.people + [friend]
}

// Adding the same person to two paths leaves the better one better.
proof fn stays_as_good<N: Network>(network: N, one: [Text], other: [Text], friend: Text) {
  require one.size == other.size and is_as_good(network, one, other)

  claim is_as_good(network, one + [friend], other + [friend])
}

// A path to someone new comes through the ring, so the best approach to them is at least as good.
proof fn is_outdone<N: Network>(
  network: N,
  asker: Str,
  ring: Ring,
  inner: Set<Text>,
  searched: Set<Text>,
  best: Map<Text, Route>,
  next: Ring,
  path: [Text],
  length: Int,
) {
  require length >= 1 and is_ring(network, asker, ring, length)
  require has_best_routes(network, asker, ring, inner, length)
  require every person in inner { is_covered(network, person, inner, ring) }
  require every person: Text {
    searched.has(person) == (inner.has(person) or ring.has(person))
  }

  require every _, approach in best {
    any _, route in ring { approach == route }
  }

  require every person, route in ring { is_matched(network, person, route, searched, best) }
  require is_one_step_on(network, best, next)
  require is_path(network, asker, path)
    and path.size == length + 1
    and not searched.has(path[length])

  claim next.get(path[length]) is some(route) and is_as_good(network, route.people, path)

  start: List<Text> = path[..length]
  (person, friend) = (path[length - 1], path[length])
  prove network.has_link(person, friend) and not inner.has(person)
  prove is_path(network, asker, start) and start.size == length and start[length - 1] == person
  prove ring.has(person)
  prove best.has(friend)
  if ring.get(person) is some(route) and best.get(friend) is some(approach) {
    prove approach.people.size == length and approach.load == total_load(network, approach.people)
    prove approach <= route
    prove is_as_good(network, approach.people, route.people)
    is_transitive(network, approach.people, route.people, start)
    stays_as_good(network, approach.people, start, friend)
  }

  prove start + [friend] == path
}

proof fn is_transitive<N: Network>(network: N, one: [Text], two: [Text], three: [Text]) {
  require is_as_good(network, one, two) and is_as_good(network, two, three)

  claim is_as_good(network, one, three)
}

// A path can't leave a group that has no link out of it.
proof fn stays_inside<N: Network>(network: N, group: Set<Text>, asker: Str, path: [Text], at: Int) {
  require is_path(network, asker, path) and group.has(asker) and 0 <= at < path.size
  require every person in group {
    every friend: Text {
      if network.has_link(person, friend) { group.has(friend) }
    }
  }

  claim group.has(path[at])

  if at > 0 { stays_inside(network, group, asker, path, at - 1) }
}
