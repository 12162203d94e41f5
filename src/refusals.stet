// A refusal lasts. Nobody can tell whether two questions are the same, so for a while it covers all
// that its asker asks in that field.
import ../share/career_fields { CareerField }
import ./request { Request }
import ./request_rules
import ./state { State }

// This counts from when the request reached the person, and not from when they declined it.
const time_left_out = 24h * 30

// Gives a request that has reached nobody yet. Whom it leaves out is settled now, for its whole
// life.
pub fn new_request(
  db: State,
  asker: Str,
  field: CareerField,
  kept_from: Set<Text>,
  now: Moment,
) -> Request {
  claim identical(result, Request {
    asker,
    field,
    asked_at: now,
    left_out: result.left_out,
    kept_from,
  })

  claim request_rules.leaves_out_refusers(result, now, db)

  refusers = earlier_requests(db, asker, field).flat_map(it => recent_refusers(it, now))
  Request { asker, field, asked_at: now, left_out: Set.of(refusers), kept_from }
}

fn earlier_requests(db: State, asker: Str, field: CareerField) -> List<Request> {
  claim every found in result {
    found.asker == asker and found.field == field and any id: Text {
      db.requests.row(id) is some(saved) and identical(saved, found)
    }
  }

  claim every id: Text {
    if db.requests.row(id) is some(saved) and saved.asker == asker and saved.field == field {
      any found in result { identical(saved, found) }
    }
  }

  db.requests.all_with_key(it => it.asker, asker).values().filter(it => it.field == field)
}

fn recent_refusers(earlier: Request, now: Moment) -> List<Text> {
  claim every id: Text {
    result.has(id)
      == (earlier.decisions.get(id) is some(:declined)
        and earlier.turns.get(id) is some(turn)
        and now < turn.asked_at + time_left_out)
  }

  earlier.turns.keys().filter(id => {
    earlier.decisions.get(id) is some(:declined)
      and now < earlier.turn_of(id).asked_at + time_left_out
  })
}
