// What the people in a scene do with a request, and what they see of it.
import calls { Seen }
import server/scenarios { Reply }
import ../introductions { Status }
import ../requests { Progress }
import ../words { Prose }
import ./users { Graduate, acquaint }

pub fn ask_about_law(asker: Graduate) -> Text {
  asker.client.send(Server.requests.ask(:law, "Law at forty?", "Is it too late?"))
}

pub fn asks_without(asker: Graduate, people: [Graduate]) -> Text {
  asker.client.send(Server.requests.ask(:law, "Leaving?", "I'm unhappy.", people.map(it => it.id)))
}

pub fn adds(asker: Graduate, id: Str, person: Graduate) {
  asker.client.send(Server.requests.set_kept_from(id, person.id, true))
}

pub fn passes_on(holder: Graduate, id: Str, to: Graduate, note: Prose = "A good friend.") {
  holder.client.send(Server.introductions.pass_on(id, Seen.of(some(to.id)), note))
}

// Returns the reply to the adviser's refusal, which is what two_worlds asks for.
pub fn ask_and_be_declined(asker: Graduate, friend: Graduate, adviser: Graduate) -> Reply {
  acquaint([asker, friend, adviser])
  id = ask_about_law(asker)
  passes_on(friend, id, adviser)
  reply = adviser.client.post_call(Server.introductions.decline(id))
  expect reply.status() == 200
  reply
}

pub fn latest_request(asker: Graduate) -> Text { asker.client.send(Server.requests.mine())[0].id }

pub fn progress_of(asker: Graduate, id: Str) -> Progress {
  asker.client.send(Server.requests.one(id)).progress
}

pub fn names_on(asker: Graduate, id: Str) -> List<Text> {
  asker.client.send(Server.requests.one(id)).kept_from.map(card => card.name)
}

pub fn is_refused_another_look(asker: Graduate, id: Str) -> Bool {
  asker.client.send(Server.requests.look_again(id)) catch refusal {
    return refusal.message == "There's still no chain to a willing adviser."
  }

  false
}

pub fn statuses(graduate: Graduate) -> List<Status> {
  graduate.client.send(Server.introductions.mine()).map(it => it.status)
}
