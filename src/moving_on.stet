// A request doesn't wait forever for someone who is silent, or who has left.
import server/saved_state { Tx }
import ./notices
import ./routing
import ./state { State }

// This is the step for a request whose holder has run out of time.
pub fn skip_holder(edit db: State, edit tx: Tx, id: Str) {
  var saved = db.requests.get(id) else return
  if saved.stage is not :held(_) { return }
  routing.take_shortest(db, edit saved, tx.now)
  db.requests.put(id, saved)
  notices.tell_moved(edit tx, id, saved)
}

// Call this once someone has been disabled. The requests that they hold go round them, and their
// own stop, since no chain can begin with them now.
pub fn go_on_without(edit db: State, edit tx: Tx, leaver: Str) {
  received = db.requests.all_with_key(it => it.reached, leaver).keys()
  held = received.filter(id => db.requests.get(id) is some(saved) and saved.is_held_by(leaver))
  for id in held + db.requests.all_with_key(it => it.asker, leaver).keys() {
    skip_holder(edit db, edit tx, id)
  }
}
