// A request doesn't wait forever for someone who is silent, or who has left.
import server/saved_state { Tx }
import ./notices
import ./routing
import ./state { State }

// This is the step for a request whose holder has run out of time.
pub fn skip_holder(edit db: State, edit tx: Tx, id: Str) {
  var saved = db.requests.get(id) else return
  if saved.stage is not :held(_) { return }
  routing.take_shortest(db, edit saved, tx.now)
  db.requests.put(id, saved)
  notices.tell_moved(edit tx, id, saved)
}

// Call this once someone has been disabled. The requests that they hold go round them, and their
// own stop, since no chain can begin with them now.
pub fn go_on_without(edit db: State, edit tx: Tx, leaver: Str) {
  // Each request is routed from the same copy, so that none depends on what was done to another.
  original = copy db
  for id in original.requests.all().keys() {
    var saved = original.requests.get(id) else continue
    :held(holder) = saved.stage else continue
    if holder != leaver and saved.asker != leaver { continue }
    routing.take_shortest(original, edit saved, tx.now)
    db.requests.put(id, saved)
    notices.tell_moved(edit tx, id, saved)
  }
}
