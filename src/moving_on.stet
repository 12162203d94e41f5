// A request doesn't wait forever for someone who is silent, or who has left.
import server/saved_state { Tx }
import ./notices
import ./request_rules
import ./routing
import ./state { State }

// This is the step for a request whose holder has run out of time.
pub fn skip_holder(edit db: State, edit tx: Tx, id: Str) {
  var saved = db.requests.get(id) else return
  if saved.stage is not :held(_) { return }
  routing.take_shortest(db, edit saved, tx.now)
  db.requests.put(id, saved)
  notices.tell_moved(edit tx, id, saved)
}

// Call this once someone has been disabled. The requests that they hold go round them, and their
// own stop, since no chain can begin with them now.
pub fn go_on_without(edit db: State, edit tx: Tx, leaver: Str) {
  for id in db.requests.all().keys() {
    invariant identical(db.people, old db.people) and identical(db.knows, old db.knows)
    invariant every key: Text {
      if db.requests.row(key) is some(now) {
        (old db.requests).row(key) is some(was)
          and request_rules.follows_acquaintances(was, now, old db)
      }
    }

    saved = db.requests.get(id) else continue
    if saved.asker == leaver or saved.is_held_by(leaver) { skip_holder(edit db, edit tx, id) }
  }
}
