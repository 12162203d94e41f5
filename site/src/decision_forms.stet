// What someone can do with a request that's waiting for them.
import calls
import icons { Icon }
import widgets/dialog
import ../../src/introductions { Introduction, Next }

pub view PassOnForm(introduction: Introduction, next: Next?) {
  live asker = introduction.asker.name
  live decision = calls.deciding_on(next.map(it => Text(it.card.id)))

  <form
    class="card urgent"
    on.submit={await Server.introductions.pass_on(introduction.id, @decision.seen, form)}
  >
    if next is some(friend) and friend.has_agreed {
      <h2>"Will you pass this on through {friend.card.name}?"</h2>
      <p>
        "{friend.card.name} has already agreed, so won't see your note. It goes straight to someone further along."
      </p>
    } else if next is some(friend) {
      <h2>"Will you pass this on to {friend.card.name}?"</h2>
    } else {
      <h2>"Will you pass this on?"</h2>
      <p>
        "The chain through you has just broken. If you agree, your note is kept for a later one."
      </p>
    }
    <p>"Others may read your note instead, so don't address anyone by name."</p>
    <p>"Once you agree, you can't take it back, even by removing {@asker} from your circle."</p>
    <label>
      "Your note"
      <textarea
        name="note"
        rows="4"
        required
        placeholder="How this came to you, and why it's worth their time."
      ></textarea>
    </label>
    <p class="muted">
      "The people after you will read your note, and {@asker} won't. If this chain doesn't work out, it may go to someone else you know."
    </p>
    <footer>
      <DeclineButton introduction={introduction}/>
      <button class="primary"><Icon name={icons.forward}/>"Pass it on"</button>
    </footer>
  </form>
}

pub view AdviceForm(introduction: Introduction) {
  live asker = introduction.asker.name

  <form class="card urgent" on.submit={await Server.introductions.advise(introduction.id, form)}>
    <h2>"Will you advise {@asker}?"</h2>
    <label>"Your advice" <textarea name="advice" rows="8" required></textarea></label>
    <p class="muted">
      "Only {@asker} will read this. If you're happy to talk more, say how to reach you."
    </p>
    <footer>
      <DeclineButton introduction={introduction}/>
      <button class="primary"><Icon name={icons.send}/>"Send advice"</button>
    </footer>
  </form>
}

view DeclineButton(introduction: Introduction) {
  <button
    type="button"
    on.click={
      is_sure = await dialog.confirm(
        "Decline this request?",
        detail: "We'll look for another chain. We won't tell {introduction.asker.name} who declined, though they may be able to work it out.",
        accept: "Decline it",
      )
      if is_sure { await Server.introductions.decline(introduction.id) }
    }
  >
    "Decline"
  </button>
}
