// The checks on every change to the tables, under the headings and numbers that NOTES.md gives its
// rules. `State.rules` calls each function here, and if a check fails, nothing is saved.
//
// There are three kinds of check:
// - `keeps_rule` runs at each save, and the `proved require` after it proves that it never fails.
//   Stet needs that to be a line of its own, with a name for the result.
// - `guard_rule` runs at each save, and isn't proved.
// - A `proved require` under `not tx.skips_proof` is proved, and never runs. The `if` lets off the
//   tests that break rules on purpose.
//
// Rules 17 to 21 are about what people are shown, which no check of a change can see. NOTES.md says
// where those are.
import server/saved_state { Tx }
import ./people
import ./people_rules
import ./person { Person }
import ./request { Request }
import ./request_rules
import ./state { State }

pub fn check_people(before: State, after: State, edit tx: Tx) {
  // Rule 1
  admissions = all_people(before, after, tx, people_rules.leaves_admitting_to_staff)
  kept_admissions = tx.keeps_rule("only staff can admit someone", admissions)
  proved require kept_admissions

  disabling = all_people(before, after, tx, people_rules.leaves_disabling_to_staff)
  kept_disabling = tx.keeps_rule("only staff can disable or enable someone", disabling)
  proved require kept_disabling

  places = all_people(before, after, tx, people_rules.keeps_place)
  kept_places = tx.keeps_rule("a person keeps their admission and a profile", places)
  proved require kept_places

  // Rule 2
  names = all_people(before, after, tx, people_rules.leaves_name_to_office)
  kept_names = tx.keeps_rule("only the office can change a name", names)
  proved require kept_names

  years = all_people(before, after, tx, people_rules.leaves_year_to_office)
  kept_years = tx.keeps_rule("only the office can change a class year after admission", years)
  proved require kept_years

  profiles = all_people(before, after, tx, people_rules.leaves_profile_to_owner)
  kept_profiles = tx.keeps_rule("only you can change the rest of your profile", profiles)
  proved require kept_profiles

  // Rule 3. That you can always take your word back is claimed in circle.stet.
  own_word = after.knows.all_changes(before.knows, (key, _, _) => key.0 == tx.user_id)
  kept_own_word = tx.keeps_rule("only you can say whom you know", own_word)
  proved require kept_own_word

  noes = after.knows.all_changes(before.knows, (_, was, saved) => was != false or saved is not none)
  kept_noes = tx.keeps_rule("someone stays ignored until you say that you know them", noes)
  proved require kept_noes
}

// Rule 4. A proof can't follow what Stet's sign-in does to the accounts, so this one has none.
pub fn check_invitations(before: State, after: State, edit tx: Tx) {
  // This reads `before`, so that forgetting who sent an invitation doesn't count as ending it.
  leavers_have_none = after.people.all_changes(before.people, (id, _, saved) => {
    saved?.is_disabled != true or people.open_invitations(before, tx.members, id).is_empty()
  })

  senders_are_in = after.inviters.all_changes(before.inviters, (_, _, saved) => {
    sender = saved else return true
    after.people.get(sender)?.is_disabled == false
  })

  tx.guard_rule(
    "someone who is disabled has no invitation out",
    leavers_have_none and senders_are_in,
  )
}

pub fn check_whom_requests_reach(before: State, after: State, edit tx: Tx) {
  // Rule 5
  in_order = all_requests(before, after, request_rules.waits_for_agreement)
  kept_in_order =
    tx.keeps_rule("a request reaches someone only after everyone before them has agreed", in_order)
  proved require kept_in_order

  one_reader = all_requests(before, after, request_rules.shows_only_holder)
  kept_one_reader = tx.keeps_rule("only the person who gets a request gains a turn", one_reader)
  proved require kept_one_reader

  // Rule 6
  asked_once = all_requests(before, after, request_rules.asks_nobody_twice)
  kept_asked_once =
    tx.keeps_rule("nobody is asked about a request twice, or about their own", asked_once)
  proved require kept_asked_once

  // Rule 7
  stay_out = all_requests(before, after, request_rules.avoids_those_left_out)
  kept_stay_out =
    tx.keeps_rule("a request never reaches, or goes through, someone whom it leaves out", stay_out)
  proved require kept_stay_out

  if not tx.skips_proof {
    proved require every id: Text {
      if after.requests.row(id) is some(made) and before.requests.row(id) is none {
        request_rules.leaves_out_refusers(made, tx.now, before)
      }
    }
  }

  // Rule 8. Who can be on a list is claimed in kept_from_list.stet.
  stay_away = all_requests(before, after, request_rules.avoids_those_listed)
  kept_stay_away =
    tx.keeps_rule("a request never reaches someone while it's kept from them", stay_away)
  proved require kept_stay_away

  own_lists = all_requests(
    before,
    after,
    (was, saved) => request_rules.leaves_list_to_asker(was, saved, tx.user_id),
  )
  kept_own_lists =
    tx.keeps_rule("only its asker changes a request's list, and that doesn't move it", own_lists)
  proved require kept_own_lists

  // Rule 9. A request reaches only someone who has room, and is the only one to reach them in its
  // change. That takes their count as given, so a guard also counts their requests.
  if not tx.skips_proof {
    proved require every id: Text {
      every reached: Text {
        if request_rules.has_arrived(before, after, id, reached) {
          before.is_known_to_have_room(reached, tx.now)
            and after.requests.row(id)?.turns.get(reached)?.asked_at == tx.now
            and every other: Text {
              other == id or not request_rules.has_arrived(before, after, other, reached)
            }
        }
      }
    }
  }

  within_limits = all_requests(
    before,
    after,
    (was, saved) => request_rules.keeps_within_limit(was, saved, tx.now, after),
  )
  tx.guard_rule("a request never reaches someone who has no room", within_limits)
}

pub fn check_who_decides(before: State, after: State, edit tx: Tx) {
  // Rule 10
  own_requests = after.requests.all_changes(before.requests, (_, was, row) => {
    row is some(saved) and request_rules.belongs_to_asker(was, saved, tx.user_id, after)
  })

  kept_own_requests =
    tx.keeps_rule("a member makes and withdraws only their own requests", own_requests)
  proved require kept_own_requests

  closed = all_requests(before, after, request_rules.stays_closed)
  kept_closed = tx.keeps_rule("an answered or withdrawn request goes no further", closed)
  proved require kept_closed

  // Rule 11
  own_decisions = all_requests(
    before,
    after,
    (was, saved) => request_rules.leaves_decision_to_holder(was, saved, tx.user_id),
  )
  kept_own_decisions =
    tx.keeps_rule("only whoever has a request decides, and that's final", own_decisions)
  proved require kept_own_decisions

  own_answers = all_requests(
    before,
    after,
    (was, saved) => request_rules.leaves_answer_to_adviser(was, saved, tx.user_id),
  )
  kept_own_answers = tx.keeps_rule("only the adviser who has a request can answer it", own_answers)
  proved require kept_own_answers

  // Rule 12
  not_taken =
    all_requests(before, after, (was, saved) => request_rules.stays_with_holder(was, saved, tx.now))
  kept_not_taken = tx.keeps_rule(
    "a request stays with its holder until they decide, it's withdrawn or their time is up",
    not_taken,
  )
  proved require kept_not_taken

  full_weeks = all_requests(
    before,
    after,
    (was, saved) => request_rules.gives_holder_a_week(was, saved, tx.now, after),
  )
  kept_full_weeks =
    tx.keeps_rule("a holder has a week, unless they or the asker have left", full_weeks)
  proved require kept_full_weeks
}

pub fn check_chains(before: State, after: State, edit tx: Tx) {
  // Rule 13
  sound_chains = all_requests(
    before,
    after,
    (was, saved) => request_rules.follows_acquaintances(was, saved, after),
  )
  kept_sound_chains =
    tx.keeps_rule("a chain runs through acquaintances to a willing adviser", sound_chains)
  proved require kept_sound_chains

  if not tx.skips_proof {
    // Rule 14
    proved require request_rules.all_take_shortest_chains(before, after, tx.now)

    // Rule 15
    proved require every id: Text {
      if after.requests.row(id) is some(saved) {
        request_rules.keeps_looking(before.requests.row(id), saved, tx.now, tx.user_id, before)
      }
    }
  }
}

// Rule 16
pub fn check_words(before: State, after: State, edit tx: Tx) {
  own_questions = after.questions.all_changes(before.questions, (_, was, saved) => {
    was is none and saved?.owner == tx.user_id
  })

  own_messages = after.messages.all_changes(before.messages, (key, was, saved) => {
    was is none and key.1 == tx.user_id and saved?.owner == tx.user_id
  })

  kept_own_words = tx.keeps_rule(
    "you write only in your own name, and what's sent isn't changed",
    own_questions and own_messages,
  )
  proved require kept_own_words

  have_words = after.requests.all_changes(before.requests, (id, was, row) => {
    row is some(saved) and request_rules.comes_with_words(id, was, saved, after)
  })

  kept_have_words = tx.keeps_rule(
    "a request has a question, an agreement has a note, and an answer has advice",
    have_words,
  )
  proved require kept_have_words
}

// Tests each person whom this change has added, edited or removed.
fn all_people(
  before: State,
  after: State,
  tx: Tx,
  rule: fn(Str, Person?, Person?, Tx) -> Bool,
) -> Bool {
  after.people.all_changes(before.people, (id, was, saved) => rule(id, was, saved, tx))
}

// Tests each request that this change has added or edited. None may be removed.
fn all_requests(before: State, after: State, rule: fn(Request, Request) -> Bool) -> Bool {
  after.requests.all_changes(before.requests, (_, was, row) => {
    row is some(saved) and rule(request_rules.blank_if_new(was, saved), saved)
  })
}
