// What the server saves. Rows are held in memory, and each change is synced to a log on disk before
// the reply is sent.
part network

import server/members
import server/private_rows { Private }
import server/saved_state
import server/store
import ../share/career_fields { CareerField }
import ./history
import ./person { Person }
import ./request { Request }
import ./roles { Role }
import ./rules
import ./words { Message, Question }

pub type State {
  pub people: store.Table<Text, Person> = store.Table(),  // by account id

  // Who last sent each invitation, by the invited account's id. That account says whether it has
  // been accepted.
  pub inviters: store.Table<Text, Text, store.InMemory, InviterIndexes> = store.Table(),

  // Whether the first person says that they know the second.
  pub knows: store.Table<(Text, Text), Bool, store.InMemory, KnowsIndexes> = store.Table(),

  pub requests: store.Table<Text, Request, store.InMemory, RequestIndexes> = store.Table(),
  pub questions: store.Table<Text, Private<Question>> = store.Table(),  // by request id

  // By request id and author, since each person writes at most once about a request.
  pub messages: store.Table<(Text, Text), Private<Message>> = store.Table(),
}

pub State is store.Tables

pub data InviterIndexes { sender: store.Index<Text> }

pub InviterIndexes is store.Indexes<Text, Text> {
  fn add_keys(edit self, _invitee: Text, sender: Text) { @sender.add(sender) }
}

pub data KnowsIndexes { about: store.Index<Text> }

pub KnowsIndexes is store.Indexes<(Text, Text), Bool> {
  fn add_keys(edit self, key: (Text, Text), _is_known: Bool) { @about.add(key.1) }
}

pub data Looking {}

pub data RequestIndexes {
  asker: store.Index<Text>,
  reached: store.Index<Text>,
  reached_at: store.Index<(Text, Moment)>,
  deadline: store.Due,
  next_look: store.Due<Looking>,
}

pub RequestIndexes is store.Indexes<Text, Request> {
  fn add_keys(edit self, _id: Text, saved: Request) {
    claim every id: Text {
      @asker.has(id) == (id == saved.asker or (old @asker).has(id))
    }

    @asker.add(saved.asker)
    for id, turn in saved.turns {
      @reached.add(id)
      @reached_at.add((id, turn.asked_at))
    }

    if saved.stage is :held(_) { @deadline.add(saved.deadline) }
    if saved.stage is :stuck { @next_look.add(saved.next_look.map(look => look.time())) }
  }
}

pub const database = saved_state.Database<State>.new()

// Users sign in with an email address that they've shown is theirs. Their session is in a cookie.
pub const store_options: saved_state.Options = saved_state.Options {
  members: members.Options {
    token_transport: :cookie,
    names: :confirmed_emails,
    // Any admin can demote or disable another, so that one who leaves can be removed.
    top_role: Role.admin.rank(),
  },
}

pub State is saved_state.Stored {
  keeps_members = true
  keeps_jobs = true
  staff_role = Role.staff.rank()  // The lowest rank for an export that takes `Staff`.

  // This runs after every change, whichever mutation, job or sign-up made it. If a rule is broken,
  // nothing is saved.
  fn rules(before: State, after: State, edit tx: saved_state.Tx) {
    // A new table won't compile until it's listed here, as a reminder to give it rules.
    State { people: _, inviters: _, knows: _, requests: _, questions: _, messages: _ } = after
    rules.check_people(before, after, edit tx)
    rules.check_invitations(before, after, edit tx)
    rules.check_whom_requests_reach(before, after, edit tx)
    rules.check_who_decides(before, after, edit tx)
    rules.check_chains(before, after, edit tx)
    rules.check_words(before, after, edit tx)

    // Keep a `proved require` here. Without one, those in rules.stet would have to be proved of any
    // two states, and not of the changes that the routes and jobs make.
    if not tx.skips_proof {
      proved require if before.has_sound_histories() { after.has_sound_histories() }
    }
  }

  // This also runs at a start, on the rows that another release has saved.
  fn invariants(before: State, after: State, edit checks: saved_state.Checks) {
    are_sound = after.requests.all_changes(before.requests, (_, _, row) => {
      saved = row else return true
      history.is_sound(saved)
    })

    checks.guard_rule("a request's history is sound", are_sound)
    proved require if before.has_sound_histories() and checks.have_passed() {
      after.has_sound_histories()
    }
  }
}

pub spec fn State.has_sound_histories(self) -> Bool {
  every id: Text {
    if @requests.row(id) is some(saved) { history.is_sound(saved) }
  }
}

pub proof fn new_state_is_sound() { claim State {}.has_sound_histories() }
