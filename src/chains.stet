// The search for a shortest chain. It knows nothing about requests or the store.

// `links` lists, for each person, those to whom they could pass a request.
pub data Network { links: Map<Text, List<Text>> = Map(), advisers: Set<Text> = Set() }

pub fn Network.new(pairs: [(Text, Text)], advisers: [Text]) -> Network {
  claim every person: Text { result.advisers.has(person) == advisers.has(person) }
  claim every from: Text {
    every to: Text { result.has_link(from, to) == pairs.has((from, to)) }
  }

  var network = Network { advisers: Set.of(advisers) }
  for at, pair in pairs {
    invariant every from: Text {
      every to: Text { network.has_link(from, to) == pairs[..at].has((from, to)) }
    }

    network.links.get_or_insert(pair.0, []).push(pair.1)
  }

  network
}

pub fn Network.has_link(self, from: Str, to: Str) -> Bool {
  @links.get(from) is some(friends) and friends.has(to)
}

// A path begins with the asker, and has a link from each person to the next.
pub spec fn Network.is_path(self, asker: Str, people: [Text]) -> Bool {
  people.size > 0
    and people[0] == asker
    and every i in 1..people.size { @has_link(people[i - 1], people[i]) }
}

// A chain is a path that ends at an adviser.
pub spec fn Network.is_chain(self, asker: Str, people: [Text]) -> Bool {
  @is_path(asker, people) and @advisers.has(people[people.size - 1])
}

// A ring is the people who are equally far from the asker, each with a path to them.
type Ring = Map<Text, List<Text>>

spec fn Network.is_ring(self, asker: Str, ring: Ring, length: Int) -> Bool {
  every last, path in ring {
    @is_path(asker, path) and path.size == length and path[length - 1] == last
  }
}

// Whether each of a person's links leads to someone who has been searched or is in the ring.
spec fn Network.is_covered(self, person: Str, searched: Set<Text>, ring: Ring) -> Bool {
  every friend: Text {
    if @has_link(person, friend) { searched.has(friend) or ring.has(friend) }
  }
}

// Searches outward from the asker, a ring at a time. Among chains of the same length, it takes the
// one whose links are listed first.
pub fn Network.shortest_chain(self, asker: Str) -> List<Text>? {
  claim if result is some(chain) { @is_chain(asker, chain) }
  claim every other: List<Text> {
    if @is_chain(asker, other) { result is some(chain) and chain.size <= other.size }
  }

  var ring = Ring(), searched = Set<Text>(), length = 1
  ring[asker] = [asker]
  while not ring.is_empty() {
    invariant length >= 1 and @is_ring(asker, ring, length)
    invariant searched.has(asker) or ring.has(asker)
    invariant every person in searched { not @advisers.has(person) }
    invariant every person in searched { @is_covered(person, searched, ring) }
    invariant every path: List<Text> {
      if @is_path(asker, path) {
        every i in 0..min(path.size, length - 1) { searched.has(path[i]) }
      }
    }

    for person, path in ring {
      if @advisers.has(person) { return path }
    }

    add_ring(edit searched, ring)
    ring = @next_ring(ring, searched)
    length += 1
  }

  prove every path: List<Text> { not @is_chain(asker, path) } by {
    if @is_path(asker, path) { stays_inside(self, searched, asker, path, path.size - 1) }
  }

  none
}

fn add_ring(edit searched: Set<Text>, ring: Ring) {
  claim every person: Text {
    searched.has(person) == ((old searched).has(person) or ring.has(person))
  }

  for person, _ in ring { searched.add(person) }
}

fn Network.next_ring(self, ring: Ring, searched: Set<Text>) -> Ring {
  claim every friend, longer in result {
    any person, path in ring { @has_link(person, friend) and longer == path + [friend] }
  }

  claim every person, _ in ring { @is_covered(person, searched, result) }

  var next = Ring()
  for person, path in ring {
    invariant every done, _ in ring { _rest.has(done) or @is_covered(done, searched, next) }

    friends = @links.get(person) else continue
    spec earlier = next
    for at, friend in friends {
      invariant every kept, _ in earlier { next.has(kept) }
      invariant every i in 0..at { searched.has(friends[i]) or next.has(friends[i]) }

      if not searched.has(friend) and not next.has(friend) { next[friend] = path + [friend] }
    }
  }

  next
}

// A path can't leave a group that has no link out of it.
proof fn stays_inside(network: Network, group: Set<Text>, asker: Str, path: [Text], at: Int) {
  require network.is_path(asker, path) and group.has(asker) and 0 <= at < path.size
  require every person in group {
    every friend: Text {
      if network.has_link(person, friend) { group.has(friend) }
    }
  }

  claim group.has(path[at])

  if at > 0 { stays_inside(network, group, asker, path, at - 1) }
}
