// What the server saves, and the rules that it follows. Rows are held in memory, and each change is
// synced to a log on disk before the reply is sent.
part network

import server/members
import server/private_rows { Private }
import server/saved_state
import server/store
import ../share/career_fields { CareerField }
import ./history
import ./person { Person }
import ./request { Request }
import ./request_rules
import ./roles { Role }
import ./words { Message, Question }

pub type State {
  pub people: store.Table<Text, Person> = store.Table(),  // by account id

  // Who last sent each invitation, by the invited account's id. That account says whether it has
  // been accepted.
  pub inviters: store.Table<Text, Text, store.InMemory, InviterIndexes> = store.Table(),

  // Whether the first person says that they know the second.
  pub knows: store.Table<(Text, Text), Bool, store.InMemory, KnowsIndexes> = store.Table(),

  pub requests: store.Table<Text, Request, store.InMemory, RequestIndexes> = store.Table(),
  pub questions: store.Table<Text, Private<Question>> = store.Table(),  // by request id

  // By request id and author, since each person writes at most once about a request.
  pub messages: store.Table<(Text, Text), Private<Message>> = store.Table(),
}

pub State is store.Tables

pub data InviterIndexes { sender: store.Index<Text> }

pub InviterIndexes is store.Indexes<Text, Text> {
  fn add_keys(edit self, _invitee: Text, sender: Text) { @sender.add(sender) }
}

pub data KnowsIndexes { about: store.Index<Text> }

pub KnowsIndexes is store.Indexes<(Text, Text), Bool> {
  fn add_keys(edit self, key: (Text, Text), _is_known: Bool) { @about.add(key.1) }
}

pub data Looking {}

pub data RequestIndexes {
  asker: store.Index<Text>,
  reached: store.Index<Text>,
  reached_at: store.Index<(Text, Moment)>,
  deadline: store.Due,
  next_look: store.Due<Looking>,
}

pub RequestIndexes is store.Indexes<Text, Request> {
  fn add_keys(edit self, _id: Text, saved: Request) {
    claim every id: Text {
      @asker.has(id) == (id == saved.asker or (old @asker).has(id))
    }

    @asker.add(saved.asker)
    for id, turn in saved.turns {
      @reached.add(id)
      @reached_at.add((id, turn.asked_at))
    }

    if saved.stage is :held(_) { @deadline.add(saved.deadline) }
    if saved.stage is :stuck { @next_look.add(saved.next_look.map(look => look.time())) }
  }
}

pub const database = saved_state.Database<State>.new()

// Users sign in with an email address that they've shown is theirs. Their session is in a cookie.
pub const store_options: saved_state.Options = saved_state.Options {
  members: members.Options {
    token_transport: :cookie,
    names: :confirmed_emails,
    // Any admin can demote or disable another, so that one who leaves can be removed.
    top_role: Role.admin.rank(),
  },
}

pub State is saved_state.Stored {
  keeps_members = true
  keeps_jobs = true
  staff_role = Role.staff.rank()  // The lowest rank for an export that takes `Staff`.

  // This runs after every change, whichever mutation, job or sign-up made it. If a rule is broken,
  // nothing is saved.
  fn rules(before: State, after: State, edit tx: saved_state.Tx) {
    State { people, inviters, knows, requests, questions, messages } = after
    is_by_staff = tx.role >= Role.staff.rank()

    nobody_admitted = people.all_new_values(before.people, it => it.is_admitted, is_in => not is_in)
    kept_admissions = tx.keeps_rule("only staff can admit someone", nobody_admitted or is_by_staff)
    proved require kept_admissions

    nobody_switched = people.all_changes(before.people, (_, was, now) => {
      (was?.is_disabled else false) == (now?.is_disabled else false)
    })

    kept_disabling =
      tx.keeps_rule("only staff can disable or enable someone", nobody_switched or is_by_staff)
    proved require kept_disabling

    // This is only checked, since a proof can't follow what Stet's sign-in does to the accounts.
    // It reads `before` too, so that forgetting who sent an invitation doesn't count as ending it.
    leavers_have_none = people.all_changes(before.people, (id, _, now) => {
      now?.is_disabled != true or before.open_invitations(tx.members, id).is_empty()
    })

    senders_are_in = inviters.all_changes(before.inviters, (_, _, now) => {
      sender = now else return true
      people.get(sender)?.is_disabled == false
    })

    tx.guard_rule(
      "someone who is disabled has no invitation out",
      leavers_have_none and senders_are_in,
    )

    // Staff can correct or withdraw an invitation, whose person has no profile yet.
    same_people = people.all_changes(before.people, (_, was, now) => {
      earlier = was else return true
      keeps_place(earlier, now) or (is_by_staff and earlier.profile is none)
    })

    kept_same_people = tx.keeps_rule("a person keeps their admission and a profile", same_people)
    proved require kept_same_people

    names_stand = people.all_changes(before.people, (id, was, now) => {
      earlier = was else return true
      now?.name == earlier.name or is_by_office(tx, id) or (is_by_staff and earlier.profile is none)
    })

    kept_names_stand = tx.keeps_rule("only the office can change a name", names_stand)
    proved require kept_names_stand

    years_stand = people.all_changes(before.people, (id, was, now) => {
      earlier = was else return true
      is_fixed = earlier.is_admitted and earlier.profile is not none
      not is_fixed or now?.class_year() == earlier.class_year() or is_by_office(tx, id)
    })

    kept_years_stand =
      tx.keeps_rule("only the office can change a class year after admission", years_stand)
    proved require kept_years_stand

    only_own_profile = people.all_changes(before.people, (id, was, now) => {
      id == tx.user_id
        or was?.profile == now?.profile
        or (is_by_staff and person.is_same_but_for_year(was?.profile, now?.profile))
    })

    kept_only_own_profile =
      tx.keeps_rule("only you can change the rest of your profile", only_own_profile)
    proved require kept_only_own_profile

    only_own_word = knows.all_changes(before.knows, (key, _, _) => key.0 == tx.user_id)
    kept_only_own_word = tx.keeps_rule("only you can say whom you know", only_own_word)
    proved require kept_only_own_word

    noes_stand = knows.all_changes(before.knows, (_, was, now) => was != false or now is not none)
    kept_noes_stand =
      tx.keeps_rule("someone stays ignored until you say that you know them", noes_stand)
    proved require kept_noes_stand

    in_order = all_requests(before, after, request_rules.waits_for_agreement)
    kept_in_order = tx.keeps_rule(
      "a request reaches someone only after everyone before them has agreed",
      in_order,
    )
    proved require kept_in_order

    asked_once = all_requests(before, after, request_rules.asks_nobody_twice)
    kept_asked_once =
      tx.keeps_rule("nobody is asked about a request twice, or about their own", asked_once)
    proved require kept_asked_once

    stay_out = all_requests(before, after, request_rules.avoids_those_left_out)
    kept_stay_out = tx.keeps_rule(
      "a request never reaches, or goes through, someone whom it leaves out",
      stay_out,
    )
    proved require kept_stay_out

    stay_away = all_requests(before, after, request_rules.avoids_those_listed)
    kept_stay_away =
      tx.keeps_rule("a request never reaches someone while it's kept from them", stay_away)
    proved require kept_stay_away

    own_decisions = all_requests(
      before,
      after,
      (was, now) => request_rules.leaves_decision_to_holder(was, now, tx.user_id),
    )
    kept_own_decisions =
      tx.keeps_rule("only whoever has a request decides, and that's final", own_decisions)
    proved require kept_own_decisions

    sound_chains = all_requests(
      before,
      after,
      (was, now) => request_rules.follows_acquaintances(was, now, after),
    )
    kept_sound_chains =
      tx.keeps_rule("a chain runs through acquaintances to a willing adviser", sound_chains)
    proved require kept_sound_chains

    stays_closed = all_requests(before, after, request_rules.stays_closed)
    kept_stays_closed =
      tx.keeps_rule("an answered or withdrawn request goes no further", stays_closed)
    proved require kept_stays_closed

    own_lists = all_requests(
      before,
      after,
      (was, now) => request_rules.leaves_list_to_asker(was, now, tx.user_id),
    )
    kept_own_lists =
      tx.keeps_rule("only its asker changes a request's list, and that doesn't move it", own_lists)
    proved require kept_own_lists

    own_requests = requests.all_changes(before.requests, (_, was, now) => {
      now is some(saved) and request_rules.belongs_to_asker(was, saved, tx.user_id, after)
    })

    kept_own_requests =
      tx.keeps_rule("a member makes and withdraws only their own requests", own_requests)
    proved require kept_own_requests

    one_new_reader = all_requests(before, after, request_rules.shows_only_holder)
    kept_one_new_reader =
      tx.keeps_rule("only the person who gets a request gains a turn", one_new_reader)
    proved require kept_one_new_reader

    own_answers = all_requests(
      before,
      after,
      (was, now) => request_rules.leaves_answer_to_adviser(was, now, tx.user_id),
    )
    kept_own_answers =
      tx.keeps_rule("only the adviser who has a request can answer it", own_answers)
    proved require kept_own_answers

    not_taken =
      all_requests(before, after, (was, now) => request_rules.stays_with_holder(was, now, tx.now))
    kept_not_taken = tx.keeps_rule(
      "a request stays with its holder until they decide, it's withdrawn or their time is up",
      not_taken,
    )
    proved require kept_not_taken

    full_weeks = all_requests(
      before,
      after,
      (was, now) => request_rules.gives_holder_a_week(was, now, tx.now, after),
    )
    kept_full_weeks =
      tx.keeps_rule("a holder has a week, unless they or the asker have left", full_weeks)
    proved require kept_full_weeks

    words_are_fixed = questions.all_changes(
      before.questions,
      (_, was, now) => was is none and now?.owner == tx.user_id,
    )
      and messages.all_changes(
        before.messages,
        (key, was, now) => was is none and key.1 == tx.user_id and now?.owner == tx.user_id,
      )
    kept_words_are_fixed = tx.keeps_rule(
      "you write only in your own name, and what's sent isn't changed",
      words_are_fixed,
    )
    proved require kept_words_are_fixed

    have_words = requests.all_changes(before.requests, (id, was, now) => {
      now is some(saved) and request_rules.comes_with_words(id, was, saved, after)
    })

    kept_have_words = tx.keeps_rule(
      "a request has a question, an agreement has a note, and an answer has advice",
      have_words,
    )
    proved require kept_have_words

    if not tx.skips_proof {
      proved require if before.has_sound_histories() { after.has_sound_histories() }

      // A new request leaves out whoever has lately declined its asker in its field.
      proved require every id: Text {
        if requests.row(id) is some(made) and before.requests.row(id) is none {
          request_rules.leaves_out_refusers(made, tx.now, before)
        }
      }

      // A request takes the shortest chain that remains, and is only stuck if none is left.
      proved require request_rules.all_take_shortest_chains(before, after, tx.now)

      // One that's stuck is looked at again each day, for 30 days.
      proved require every id: Text {
        if requests.row(id) is some(saved) {
          request_rules.keeps_looking(before.requests.row(id), saved, tx.now, tx.user_id, before)
        }
      }

      // A request reaches only someone who has room, and is the only one to reach them in its
      // change.
      proved require every id: Text {
        every reached: Text {
          if request_rules.has_arrived(before, after, id, reached) {
            before.is_known_to_have_room(reached, tx.now)
              and requests.row(id)?.turns.get(reached)?.asked_at == tx.now
              and every other: Text {
                other == id or not request_rules.has_arrived(before, after, other, reached)
              }
          }
        }
      }
    }

    within_limits = all_requests(
      before,
      after,
      (was, now) => request_rules.keeps_within_limit(was, now, tx.now, after),
    )
    tx.guard_rule("a request never reaches someone who has no room", within_limits)
  }

  // This also runs at a start, on the rows that another release has saved.
  fn invariants(before: State, after: State, edit checks: saved_state.Checks) {
    are_sound = after.requests.all_changes(before.requests, (_, _, now) => {
      saved = now else return true
      history.is_sound(saved)
    })

    checks.guard_rule("a request's history is sound", are_sound)
    proved require if before.has_sound_histories() and checks.have_passed() {
      after.has_sound_histories()
    }
  }
}

pub spec fn State.has_sound_histories(self) -> Bool {
  every id: Text {
    if @requests.row(id) is some(saved) { history.is_sound(saved) }
  }
}

pub proof fn new_state_is_sound() { claim State {}.has_sound_histories() }

// Staff can't act as the office for themselves, unless they're an admin.
fn is_by_office(tx: saved_state.Tx, about: Str) -> Bool {
  tx.role >= if about == tx.user_id { Role.admin.rank() } else { Role.staff.rank() }
}

fn keeps_place(was: Person, now: Person?) -> Bool {
  now is some(saved)
    and (saved.is_admitted or not was.is_admitted)
    and (saved.profile is not none or was.profile is none)
}

// Tests each request that this change has added or edited. None may be removed.
fn all_requests(before: State, after: State, rule: fn(Request, Request) -> Bool) -> Bool {
  after.requests.all_changes(before.requests, (_, was, now) => {
    now is some(saved) and rule(request_rules.blank_if_new(was, saved), saved)
  })
}

// The accounts that `sender` was the last to invite, and whose invitations haven't been accepted.
pub fn State.open_invitations(
  self,
  accounts: members.Members,
  sender: Str,
) -> List<members.Member> {
  invitees = @inviters.all_with_key(it => it.sender, sender).keys()
  invitees.filter_map(id => accounts.get(id)).filter(account => account.invited)
}
