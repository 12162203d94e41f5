// Where a request has been, and where it is now. Its words are saved apart from this.
import ../share/career_fields { CareerField }
import ./looks { Look }

// After this much silence, a request moves on. Its holder hasn't declined, so the asker's next
// request may still reach them.
const time_to_decide = 24h * 7

// One person's being asked. `chain` is the one that the request was on at the time, from the asker
// to the adviser, and `place` is where they are in it.
pub data Turn { chain: List<Text>, place: Int, asked_at: Moment } where 1 <= place < chain.size

pub fn Turn.is_adviser(self) -> Bool { @place == @chain.size - 1 }

// The people between the asker and this person.
pub fn Turn.via(self) -> [Text] { @chain[1..@place] }

pub type Decision = agreed | declined | advised

// `held` and `answered` say by whom. A request is `stuck` if no chain is left.
pub type Stage = held(Text) | answered(Text) | stuck | withdrawn

// `turns` and `decisions` are by person, and only ever grow. `deadline` only counts while the
// request is held, and `next_look` while it's stuck. `left_out` is who had lately declined its
// asker in its field when it was made, and `kept_from` is its asker's own list of people whom it
// mustn't reach.
pub data Request {
  asker: Text,
  field: CareerField,
  asked_at: Moment,
  stage: Stage = :stuck,
  deadline: Moment? = none,
  turns: Map<Text, Turn> = Map(),
  decisions: Map<Text, Decision> = Map(),
  left_out: Set<Text> = Set(),
  next_look: Look? = none,
  kept_from: Set<Text> = Set(),
}

pub fn Request.turn_of(self, id: Str) -> Turn { @turns.get(id) else panic("they've been asked") }
pub fn Request.is_held_by(self, id: Str) -> Bool { @stage is :held(holder) and holder == id }
pub fn Request.is_open(self) -> Bool { @stage is :held(_) | :stuck }
pub fn Request.is_looking(self) -> Bool { @stage is :stuck and @next_look is not none }
pub fn Request.has_agreed(self, id: Str) -> Bool { @decisions.get(id) is some(:agreed) }

// Everyone who has agreed, on any chain. A Map keeps its order, so the first to agree comes first.
pub fn Request.agreed(self) -> List<Text> { @decisions.keys().filter(id => @has_agreed(id)) }

pub fn Request.can_ask(self, id: Str) -> Bool {
  id != @asker and not @turns.has(id) and not @left_out.has(id)
}

// Whether the request reached `id` by way of `helper`.
pub fn Request.came_through(self, id: Str, helper: Str) -> Bool {
  claim result
    == (@turns.get(id) is some(turn) and any i in 1..turn.place { turn.chain[i] == helper })

  @turns.has(id) and @turn_of(id).via().has(helper)
}

// Someone who has agreed can be in a later chain, since they needn't be asked again.
pub fn Request.can_go_through(self, id: Str) -> Bool {
  @can_ask(id) or (@has_agreed(id) and not @left_out.has(id))
}

// Gives the request to the first person in the chain who hasn't been asked.
pub fn Request.send_along(edit self, chain: [Text], now: Moment) {
  for place in 1..chain.size {
    invariant every earlier in 1..place { not @can_ask(chain[earlier]) }

    if @can_ask(chain[place]) {
      @turns[chain[place]] = Turn { chain, place, asked_at: now }
      @stage = :held(chain[place])
      @deadline = now + time_to_decide
      return
    }
  }

  panic("a chain ends at someone who hasn't been asked")
}
