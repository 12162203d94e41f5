// A request doesn't wait forever for someone who is silent, or who has left, or for its asker to
// look again.
import server/saved_state { Tx }
import ./notices
import ./request { Request }
import ./routing
import ./state { State }

// This is the step for a request whose holder has run out of time.
pub fn skip_holder(edit db: State, edit tx: Tx, id: Str) {
  var saved = db.requests.get(id) else return
  is_overdue = saved.deadline is some(deadline) and deadline <= tx.now
  if saved.stage is not :held(_) or not is_overdue { return }
  routing.take_shortest(db, edit saved, tx.now)
  db.requests.put(id, saved)
  notices.tell_moved(edit tx, id, saved)
}

// This is the step for a request that has no chain, and is due another look.
pub fn keep_looking(edit db: State, edit tx: Tx, id: Str) {
  saved = db.requests.get(id) else return
  look = saved.next_look else return
  if saved.stage is not :stuck or tx.now < look.time() { return }
  var moved = copy saved
  routing.take_shortest(db, edit moved, tx.now)
  if moved.stage is :stuck {
    db.requests.put(id, Request { ..saved, next_look: look.next_after(tx.now) })
  } else {
    db.requests.put(id, moved)
    notices.tell_moved(edit tx, id, moved)
  }
}

// Call this once someone has been disabled. The requests that they hold then go round them, and
// their own stop, since no chain can begin with them now. It only brings the deadlines forward, so
// that each search gets a change of its own.
pub fn go_on_without(edit db: State, leaver: Str, now: Moment) {
  for id in db.requests.all().keys() {
    saved = db.requests.get(id) else continue
    if saved.stage is :held(holder) and (holder == leaver or saved.asker == leaver) {
      db.requests.put(id, Request { ..saved, deadline: now })
    }
  }
}
