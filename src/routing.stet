// Chooses where a request goes next, from who knows whom and who has room today.
import ./chains { Network }
import ./history
import ./looks { Look }
import ./request { Request }
import ./state { State }

// Whether the request could still travel along these people, from its asker to an adviser.
pub fn is_open_chain(db: State, request: Request, people: [Text], now: Moment) -> Bool {
  claim result == remains(db, request, people, now)

  adviser = people.last() else return false
  people[0] == request.asker
    and db.is_line_of_friends(people)
    and people[1..].all(id => can_include(db, request, id, now))
    and db.advises(adviser, request.field)
    and request.can_ask(adviser)
}

// Someone who has agreed isn't asked again, so they need no room, and may be on the asker's list.
fn can_include(db: State, request: Request, id: Str, now: Moment) -> Bool {
  if not request.can_ask(id) { return request.can_go_through(id) }
  not request.kept_from.has(id) and db.has_room(id, now)
}

// What the spec calls a remaining chain. This doesn't use Request's own helpers, so that a slip in
// one of those can't hide a chain from the claims too.
pub spec fn remains(db: State, request: Request, people: [Text], now: Moment) -> Bool {
  people.size > 0
    and people[0] == request.asker
    and (every i in 1..people.size {
      db.are_acquainted(people[i - 1], people[i])
        and not request.left_out.has(people[i])
        and if is_new_to(request, people[i]) {
          not request.kept_from.has(people[i]) and db.is_known_to_have_room(people[i], now)
        } else {
          request.decisions.get(people[i]) is some(:agreed)
        }
    })
    and db.advises(people[people.size - 1], request.field)
    and is_new_to(request, people[people.size - 1])
}

spec fn is_new_to(request: Request, id: Str) -> Bool {
  id != request.asker and request.turns.get(id) is none
}

// Whether `moved` is on a shortest chain of those that remained for `was`, or is stuck with none.
pub spec fn is_on_shortest(db: State, was: Request, moved: Request, now: Moment) -> Bool {
  if moved.stage is :held(holder) {
    moved.turns.get(holder) is some(turn)
      and remains(db, was, turn.chain, now)
      and every other: List<Text> {
        if remains(db, was, other, now) { turn.chain.size <= other.size }
      }
  } else {
    moved.stage is :stuck and every other: List<Text> { not remains(db, was, other, now) }
  }
}

// Whether `moved` is still on the `planned` chain if that remained, and otherwise on a shortest
// one.
pub spec fn is_on_plan(
  db: State,
  was: Request,
  moved: Request,
  planned: [Text],
  now: Moment,
) -> Bool {
  if remains(db, was, planned, now) {
    moved.stage is :held(holder) and moved.turns.get(holder) is some(turn) and turn.chain == planned
  } else {
    is_on_shortest(db, was, moved, now)
  }
}

// All that a move changes: the next person in a remaining chain gets the request, or else nobody
// does. The proofs of `State.rules` are far quicker for starting from this.
spec fn is_one_move(db: State, was: Request, moved: Request, now: Moment) -> Bool {
  is_rest_kept = identical(moved, Request {
    ..was,
    stage: moved.stage,
    deadline: moved.deadline,
    turns: moved.turns,
    next_look: moved.next_look,
  })

  is_rest_kept
    and if moved.stage is :held(holder) {
      is_new_to(was, holder)
        and moved.deadline == now + 168h
        and moved.turns.get(holder) is some(turn)
        and remains(db, was, turn.chain, now)
        and turn.chain[turn.place] == holder
        and turn.asked_at == now
        and (every i in 1..turn.place { was.decisions.get(turn.chain[i]) is some(:agreed) })
        and every id: Text { id == holder or moved.turns.get(id) == was.turns.get(id) }
    } else {
      moved.stage is :stuck
        and identical(moved.turns, was.turns)
        and moved.next_look == Look { since: now }
    }
}

// Puts the request on the shortest chain that remains, or else marks it as stuck and begins its 30
// days of looks.
pub fn take_shortest(db: State, edit request: Request, now: Moment) {
  claim is_on_shortest(db, old request, request, now)
  claim is_one_move(db, old request, request, now)
  claim if history.is_ready_to_move(old request) { history.is_sound(request) }

  match shortest_chain(db, request, now) {
    some(chain) => request.send_along(chain, now)
    none => {
      request.stage = :stuck
      request.next_look = Look { since: now }
    }
  }
}

// Someone who agrees has been told who is next, so the request keeps to its chain even if a shorter
// one has appeared. It only leaves one that has broken, as when two people in it have parted, or
// someone in it has run out of room or been put on the asker's list.
pub fn agree(db: State, edit request: Request, holder: Str, now: Moment) {
  claim request.decisions.get(holder) is some(:agreed)
  claim (old request.turns).get(holder) is some(turn)
    and is_on_plan(
      db,
      Request { ..old request, decisions: request.decisions },
      request,
      turn.chain,
      now,
    )
  claim if history.is_sound(old request)
      and (old request).is_held_by(holder)
      and (old request.turns).get(holder) is some(turn)
      and not turn.is_adviser() {
    history.is_sound(request)
  }

  planned = request.turn_of(holder).chain
  request.decisions[holder] = :agreed
  follow_plan(db, edit request, planned, now)
}

fn follow_plan(db: State, edit request: Request, planned: [Text], now: Moment) {
  claim is_on_plan(db, old request, request, planned, now)
  claim is_one_move(db, old request, request, now)
  claim if history.is_ready_to_move(old request) { history.is_sound(request) }

  if is_open_chain(db, request, planned, now) {
    request.send_along(planned, now)
  } else {
    take_shortest(db, edit request, now)
  }
}

pub fn decline(db: State, edit request: Request, holder: Str, now: Moment) {
  claim if not (old request.decisions).has(holder) { is_on_shortest(db, old request, request, now) }
  claim if history.is_sound(old request) and (old request).is_held_by(holder) {
    history.is_sound(request)
  }

  // Their name is never used to introduce a request that they've turned down, nor is that of anyone
  // who was asked earlier and didn't agree.
  claim if request.stage is :held(next) and request.turns.get(next) is some(turn) {
    every i in 1..turn.chain.size {
      if (old request.turns).has(turn.chain[i]) {
        turn.chain[i] != holder and (old request.decisions).get(turn.chain[i]) is some(:agreed)
      }
    }
  }

  request.decisions[holder] = :declined
  take_shortest(db, edit request, now)
}

// The sum of the counts of those in a chain who are still to be asked.
spec fn load(db: State, request: Request, people: [Text], now: Moment) -> Int {
  people.sum(id => if is_new_to(request, id) { db.count_of(id, now) } else { 0 })
}

pub fn shortest_chain(db: State, request: Request, now: Moment) -> List<Text>? {
  claim if result is some(chain) { remains(db, request, chain, now) }
  claim every other: List<Text> {
    if remains(db, request, other, now) { result is some(chain) and chain.size <= other.size }
  }

  // A tie goes to the lowest load, and then to the ids that sort first, which are the oldest.
  claim every other: List<Text> {
    if remains(db, request, other, now) and result is some(chain) and chain.size == other.size {
      (own_load, other_load) = (load(db, request, chain, now), load(db, request, other, now))
      own_load < other_load or (own_load == other_load and chain <= other)
    }
  }

  network = Remaining { db, request, now }
  prove every people: List<Text> {
    if remains(db, request, people, now) {
      chains.total_load(network, people) == load(db, request, people, now)
    }
  } by {
    sum_same(
      people,
      id => network.load_of(id),
      id => if is_new_to(request, id) { db.count_of(id, now) } else { 0 },
    )
  }

  chains.shortest_chain(network, request.asker)
}

// The part of the network that a request can still use.
type Remaining { db: read State, request: read Request, now: Moment }

Remaining is Network {
  fn has_link(self, from: Str, to: Str) -> Bool {
    @db.are_acquainted(from, to) and can_include(@db, @request, to, @now)
  }

  fn is_adviser(self, person: Str) -> Bool {
    @db.advises(person, @request.field) and @request.can_ask(person)
  }

  fn load_of(self, person: Str) -> Int {
    if @request.can_ask(person) { @db.count_of(person, @now) } else { 0 }
  }

  fn contacts_of(self, person: Str) -> List<Text> {
    @db.knows.all().under(person).keys().map(key => key.1)
  }
}
