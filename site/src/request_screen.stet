// A request as its asker follows it.
import widgets/dialog
import widgets/relative_time { RelativeTime }
import ../../src/account
import ../../src/cards { Card }
import ../../src/requests { OwnRequest, Progress }
import ./chain_view { ChainView, Stop, named_stop }
import ./kept_from { KeptFromList }
import ./layout { Shell }
import ./person_views { LetterView, PersonLine }

view RequestScreen(id: Text) at "/requests/{id}" in Shell {
  live request = await Server.requests.one(id)
  live me = await Server.account.me()

  <title>{@request.subject}</title>
  <div class="stack reading">
    <hgroup>
      <h1>{@request.subject}</h1>
      <p>"{@request.field.label} · You asked " <TimeSince at={@request.asked_at}/></p>
    </hgroup>
    <p class="prose">{@request.details}</p>
    match @request.progress {
      :traveling(_) => {
        <div class="card"><ChainView stops={stops_of(@request, @me.name)}/></div>
        <p class="muted" role="status">
          if @request.is_rerouted { "An earlier chain didn't work out, so it's on a new one. " }
          "Each person has a week to decide, and you'll see their name if they say yes."
        </p>
        <div><WithdrawButton id={id}/></div>
      }
      :answered(advice) => {
        <div class="card"><ChainView stops={stops_of(@request, @me.name)}/></div>
        <LetterView letter={advice} class="reply"/>
        if @request.thanks is some(thanks) {
          <LetterView letter={thanks} class="note"/>
        } else {
          <ThanksForm id={id}/>
        }
      }
      :stuck => <NoChain id={id} is_looking={@request.is_looking}/>
      :withdrawn => <p class="alert">"You withdrew this request, so it won't reach anyone else."</p>
    }
    <PassedOnBy cards={@request.agreed_on_any_chain}/>
    <KeptFromList request={@request}/>
  </div>
}

// The drawing has only the current chain, and this has those in earlier ones too.
view PassedOnBy(cards: List<Card>) {
  if cards.is_empty() { return }
  <div class="card stack passed-on">
    <h2>"Passed on by"</h2>
    <ol class="list">
      for card in cards { <li><PersonLine card={card}/></li> }
    </ol>
  </div>
}

// For its first minute RelativeTime says "now", which reads badly after a verb.
view TimeSince(at: Moment) {
  var is_recent = Clock.now() < at + 1m

  task grow_old {
    run while @is_recent

    await sleep(at + 1m - Clock.now())
    @is_recent = false
  }

  if @is_recent { "just now" } else { <RelativeTime at={at} is_past={true}/> }
}

view ThanksForm(id: Text) {
  <form class="card" on.submit={await Server.requests.thank(id, form)}>
    <label>"Say thank you" <textarea name="thanks" required></textarea></label>
    <p class="muted">"Everyone in this chain will read it."</p>
    <footer><button class="primary">"Send thanks"</button></footer>
  </form>
}

// These words never depend on why there's no chain.
view NoChain(id: Text, is_looking: Bool) {
  <div class="card stack">
    <h2>"No chain is left"</h2>
    <p>
      "No chain of confirmed acquaintances can take this to a willing adviser just now. People may only be busy, and more chains open as you "
      <a href="/directory">"add people you know"</a>
      ". Nobody who has seen it will be asked again."
    </p>
    <p role="status">
      if is_looking {
        "The app is still looking. It tries once a day for 30 days, and sends your request on if it finds a chain."
      } else {
        "The app has stopped looking, but you can look again at any time."
      }
    </p>
    <div class="row">
      <button class="primary" on.click={await Server.requests.look_again(id)}>"Look again"</button>
      <WithdrawButton id={id}/>
    </div>
  </div>
}

view WithdrawButton(id: Text) {
  <button
    on.click={
      is_sure = await dialog.confirm(
        "Withdraw this request?",
        detail: "It won't reach anyone else, and can't be reopened.",
        accept: "Withdraw it",
        is_destructive: true,
      )
      if is_sure { await Server.requests.withdraw(id) }
    }
  >
    "Withdraw"
  </button>
}

pub view RequestRow(request: OwnRequest, own_name: Str) {
  <li>
    <a class="card tile" href="/requests/{request.id}">
      <h3>{request.subject}</h3>
      <div class="row">
        <ProgressBadge progress={request.progress}/>
        <small class="muted">
          "{request.field.label} · " <RelativeTime at={request.asked_at} is_past={true}/>
        </small>
      </div>
      if request.progress is :traveling(_) | :answered(_) {
        <ChainView stops={stops_of(request, own_name)} is_small={true}/>
      }
    </a>
  </li>
}

view ProgressBadge(progress: Progress) {
  match progress {
    :traveling(_) => <span class="badge primary">"On its way"</span>
    :answered(_) => <span class="badge success">"Answered"</span>
    :stuck => <span class="badge warning">"No chain left"</span>
    :withdrawn => <span class="badge">"Withdrawn"</span>
  }
}

fn stops_of(request: OwnRequest, own_name: Str) -> List<Stop> {
  var stops: List<Stop> = [Stop { name: own_name, label: "You", caption: "asked", reach: :passed }]
  for helper in request.agreed_on_this_chain { stops.push(named_stop(helper.name, "passed it on")) }
  match request.progress {
    :answered(advice) => stops.push(named_stop(advice.author.name, "answered"))
    :traveling(people_left) => for step in 1..=people_left {
      stops.push(blank_stop(step, people_left))
    }
    :stuck | :withdrawn => {}
  }

  stops
}

fn blank_stop(step: Int, people_left: Int) -> Stop {
  label = if step == people_left { "An adviser" } else { "Someone" }
  if step == 1 {
    Stop { label, caption: "has it now", reach: :here }
  } else {
    Stop { label, caption: "to come", reach: :ahead }
  }
}
