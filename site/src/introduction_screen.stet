// A request as it's seen by someone whom it has reached.
import locale
import widgets/relative_time { RelativeTime }
import ../../src/account
import ../../src/introductions { Introduction, Status, Thread }
import ./chain_view { ChainView, Stop, named_stop }
import ./decision_forms { AdviceForm, PassOnForm }
import ./layout { Shell }
import ./person_views { LetterView, PersonLine }

view IntroductionScreen(id: Text) at "/introductions/{id}" in Shell {
  live thread = await Server.introductions.one(id)
  live me = await Server.account.me()
  live introduction = @thread.introduction

  <title>{@introduction.subject}</title>
  <div class="stack reading">
    <hgroup>
      <h1>{@introduction.subject}</h1>
      <p>"{@introduction.field.label} · {origin(@introduction)}"</p>
    </hgroup>
    <ChainView stops={stops_of(@thread, @me.name)}/>
    <LetterView letter={@thread.question}/>
    for note in @thread.notes key note.author.id { <LetterView letter={note} class="note"/> }
    if @thread.own_words is some(own_words) { <LetterView letter={own_words} class="note"/> }
    if @thread.thanks is some(thanks) { <LetterView letter={thanks} class="reply"/> }
    if @introduction.status != :waiting {
      <p class="alert" role="status">{explain(@introduction.status)}</p>
    } else if @introduction.is_adviser {
      <AdviceForm introduction={@introduction}/>
    } else {
      <PassOnForm introduction={@introduction} next={@thread.next}/>
    }
    if @introduction.deadline is some(deadline) {
      <p class="muted">
        "If you do nothing, it moves on by itself on {locale.date_time(deadline)}."
      </p>
    }
  </div>
}

pub view WaitingRow(introduction: Introduction) {
  <li>
    <a class="card tile urgent" href="/introductions/{introduction.id}">
      <h3>{introduction.subject}</h3>
      <div class="row">
        <span class="badge primary">
          if introduction.is_adviser { "Your advice?" } else { "Pass it on?" }
        </span>
        <small class="muted">
          "{introduction.field.label} · "
          if introduction.sender is some(sender) { "Through {sender} · " }
          <RelativeTime at={introduction.received_at} is_past={true}/>
        </small>
      </div>
      <PersonLine card={introduction.asker}/>
    </a>
  </li>
}

pub view PastRow(introduction: Introduction) {
  <li>
    <div>
      <a href="/introductions/{introduction.id}">{introduction.subject}</a>
      <small>{origin(introduction)}</small>
    </div>
    <span class="badge" class.success={introduction.status is :advised | :led_to_advice}>
      {label(introduction.status)}
    </span>
  </li>
}

fn origin(introduction: Introduction) -> Text {
  sender = introduction.sender else return "From {introduction.asker.name}"
  "From {introduction.asker.name}, through {sender}"
}

table label(status: Status) -> Str {
  :waiting       => "Waiting"
  :passed_on     => "Passed on"
  :led_to_advice => "Led to advice"
  :advised       => "Answered"
  :declined      => "Declined"
  :moved_on      => "Moved on"
  :withdrawn     => "Withdrawn"
}

table explain(status: Status) -> Str {
  :waiting       => "This is waiting for you."
  :passed_on     => "You passed this on, and won't be asked about it again."
  :led_to_advice => "Your introduction worked. An adviser has written back."
  :advised       => "Your advice has been sent."
  :declined      => "You declined this, and won't be asked about it again."
  :moved_on      => "This request has moved on, so there's nothing for you to do."
  :withdrawn     => "This request has been withdrawn, so there's nothing for you to do."
}

fn stops_of(thread: Thread, own_name: Str) -> List<Stop> {
  status = thread.introduction.status
  var stops: List<Stop> = [named_stop(thread.question.author.name, "asked")]
  for note in thread.notes { stops.push(named_stop(note.author.name, "passed it on")) }
  stops.push(Stop {
    name: own_name,
    label: "You",
    caption: own_caption(status),
    reach: if status == :waiting { :here } else { :passed },
  })

  if thread.next is some(next) {
    caption = if next.has_agreed { "has already agreed" } else { "is next" }
    stops.push(named_stop(next.card.name, caption, reach: :ahead))
  }

  stops
}

table own_caption(status: Status) -> Str {
  :waiting                     => "have it now"
  :passed_on or :led_to_advice => "passed it on"
  :advised                     => "answered"
  :declined                    => "declined"
  :moved_on or :withdrawn      => "were asked"
}
