// Mail that tells someone to look at the app. It has a link, and nothing that anyone wrote.
import error
import json { Json }
import smtp
import server/jobs
import server/mail
import server/members
import server/saved_state { Tx }
import ./mail_settings { Mailer }
import ./request { Request }
import ./state { database }

type News = admitted | asked | answered | stuck | thanked

table News.subject(self) -> Str {
  :admitted => "You've been admitted to Pass Along"
  :asked    => "A request for advice is waiting for you"
  :answered => "An adviser has written back"
  :stuck    => "No chain is left for your request"
  :thanked  => "Someone you helped has sent their thanks"
}

data Notice { to: Text, news: News, request_id: Text = "" }
Notice is Json { is_saved = true }

data Notices {}

Notices is jobs.Queue {
  name = "notices"
  Value = Notice
}

pub fn tell_admitted(edit tx: Tx, id: Str) { add(edit tx, Notice { to: id, news: :admitted }) }

// Call this in the change that moves a request.
pub fn tell_moved(edit tx: Tx, request_id: Str, moved: Request) {
  match moved.stage {
    :held(holder) => add(edit tx, Notice { to: holder, news: :asked, request_id })
    :answered(_) => add(edit tx, Notice { to: moved.asker, news: :answered, request_id })
    :stuck if tx.user_id != moved.asker =>
      add(edit tx, Notice { to: moved.asker, news: :stuck, request_id })
    :stuck | :withdrawn => {}
  }
}

pub fn tell_thanked(edit tx: Tx, request_id: Str, answered: Request) {
  :answered(adviser) = answered.stage else return
  for helper in answered.turn_of(adviser).chain[1..] {
    add(edit tx, Notice { to: helper, news: :thanked, request_id })
  }
}

fn add(edit tx: Tx, notice: Notice) { Notices {}.add(edit tx, notice.to, notice) }

// A notice has to outlast an outage of 30 days, and then wait for its next try.
const time_to_keep_trying = 24h * 31

// Sends notices until the server stops. account_mail.stet logs what's wrong with the settings.
pub fn send_all() {
  (mailer, site_url) = (mail_settings.mailer(), mail_settings.site_url()) catch _ { return }
  options = jobs.Options { give_up: :after(time_to_keep_trying) }
  Notices {}.run_calls(database, :one_peer, job => attempt(mailer, site_url, job), options: options)
}

fn attempt(mailer: Mailer, site_url: Href, job: jobs.Job<Notice>) {
  reader = database.members().get(job.value.to) else return
  match fate_of(job, reader) {
    :send => send(mailer, site_url, job, reader.name)
    :wait => fail jobs.again_in(10m)
    :drop => {}
  }
}

type Fate = send | wait | drop

fn fate_of(job: jobs.Job<Notice>, reader: members.Member) -> Fate {
  if not job.value.is_still_true() { return :drop }
  if not reader.disabled { return :send }

  // Nobody is mailed while they're disabled. But if the relay has held this up, they may be enabled
  // again by the time that it's back.
  was_held_up = not job.last_error.is_empty()
  if was_held_up and Clock.now() < job.added_at + time_to_keep_trying { :wait } else { :drop }
}

fn send(mailer: Mailer, site_url: Href, job: jobs.Job<Notice>, to: Str) {
  notice = job.value
  address = smtp.Address.parse_international(to) else fail jobs.give_up(error.other("bad address"))
  email = smtp.Mail {
    sender: smtp.Mailbox { name: "Pass Along", address: mailer.sender },
    to: [smtp.Mailbox { name: "", address }],
    subject: notice.news.subject(),
    text: "{notice.news.subject()}.\n\n{notice.link(site_url)}\n",
  }

  jobs.require_sent(mail.try_send_smtp(mailer.relay, job.idempotency_key, email))
}

// A request may have moved again while the relay was down.
fn Notice.is_still_true(self) -> Bool {
  saved = database.state().requests.get(@request_id)
  match @news {
    :admitted | :answered | :thanked => true
    :asked => saved?.is_held_by(@to) == true
    :stuck => saved?.stage is some(:stuck)
  }
}

fn Notice.link(self, site_url: Href) -> Href {
  match @news {
    :admitted => "{site_url}/"
    :asked | :thanked => "{site_url}/introductions/{@request_id}"
    :answered | :stuck => "{site_url}/requests/{@request_id}"
  }
}
