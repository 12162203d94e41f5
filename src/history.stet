// What's true of every saved request, whichever release saved it. access.stet goes by a request's
// history, so who may read what is only as good as this.
import ./request { Request }

pub fn is_sound(saved: Request) -> Bool {
  has_sound_turns(saved) and has_sound_decisions(saved) and has_sound_stage(saved)
}

// Between one holder and the next, a request is as sound as one that's stuck.
pub spec fn is_ready_to_move(saved: Request) -> Bool {
  is_sound(Request { ..saved, stage: :stuck })
}

// It came to each person from its asker, by way of people who had all agreed.
fn has_sound_turns(saved: Request) -> Bool {
  saved.turns.all((id, turn) => {
    id != saved.asker
      and turn.chain[0] == saved.asker
      and turn.chain[turn.place] == id
      and turn.chain[1..turn.place].all(earlier => saved.decisions.get(earlier) is some(:agreed))
  })
}

fn has_sound_decisions(saved: Request) -> Bool {
  saved.decisions.all((id, decision) => {
    turn = saved.turns.get(id) else return false
    is_last = turn.place == turn.chain.size - 1
    match decision {
      :agreed => not is_last
      :advised => is_last and saved.stage is :answered(adviser) and adviser == id
      :declined => true
    }
  })
}

// A request that was left with someone who had decided, or with no deadline, would never move on.
fn has_sound_stage(saved: Request) -> Bool {
  match saved.stage {
    :held(holder) =>
      saved.turns.has(holder) and not saved.decisions.has(holder) and saved.deadline is not none
    :answered(adviser) => saved.decisions.get(adviser) is some(:advised)
    :stuck | :withdrawn => true
  }
}
