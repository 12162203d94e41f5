// The proofs cover only the calls that return. This follows A's request while the network changes
// under it, and fails if a fair call is refused or panics.
import calls
import tasks
import server/backend { Now, fake_user }
import server/saved_state { fake_tx }
import ./introductions
import ./moving_on
import ../share/career_fields { CareerField }
import ./person { Profile }
import ./requests
import ./state { State }
import ./profiles
import ./testing/slow_search { every_chain, slow_shortest }
import ./testing/tables { Choice, Initial, add_crowd, choose, network_of, noon, set_limit }

type Upset =
  | calm
  | meet(Initial, Initial)
  | part(Initial, Initial)
  | offer(Initial, Bool)
  | leave(Initial)
  | come_back(Initial)

fn upset_network(edit db: State, upset: Upset) {
  match upset {
    :calm => {}
    :meet(one, other) => {
      db.knows.put((one.name, other.name), true)
      db.knows.put((other.name, one.name), true)
    }
    :part(one, other) => db.knows.remove((one.name, other.name))
    :offer(who, is_advising) => _ = db.people.update(who.name, it => {
      it.profile = Profile { class_year: 2015, fields: [:law], is_advising }
    })
    :leave(who) => _ = db.people.update(who.name, it => { it.is_disabled = true })
    :come_back(who) => _ = db.people.update(who.name, it => { it.is_disabled = false })
  }
}

fn members(db: State) -> List<Text> { db.people.all().keys().filter(id => db.is_member(id)) }

// Finds whom it's waiting for as they would, by opening everything in every inbox.
fn holders(db: State, now: Now) -> List<Text> {
  members(db).filter(id => {
    inbox = introductions.mine(fake_user(id), db)
    inbox.any(
      it => introductions.one(fake_user(id), db, now, it.id).introduction.status == :waiting
    )
  })
}

// Replaces everyone's acquaintances, so that a new chain often crosses an old one.
fn rewire(edit db: State, links: [(Initial, Initial)]) {
  for key in db.knows.all().keys() { db.knows.remove(key) }
  for (one, other) in links { upset_network(edit db, :meet(one, other)) }
}

test "a note goes where its writer was told that it would" (
  networks: [[(Initial, Initial); 7]; 4],
) {
  var db = network_of("ab bc cd de ef", "f"), tx = fake_tx("a", noon)
  id = requests.ask(edit db, edit tx, :law, "Law", "How?")
  for links in networks {
    rewire(edit db, links)
    writer = holders(db, noon).first() else return
    told = introductions.one(fake_user(writer), db, noon, id).next
    choose(edit db, id, writer, :help, noon)

    var line = List<Text>()
    for reader in holders(db, noon) {
      line =
        introductions.one(fake_user(reader), db, noon, id).notes.map(it => it.author.id) + [reader]
    }

    onward = line.find(writer).map(place => (line[place + 1], place + 2 < line.size))
    expect told.map(it => (it.card.id, it.has_agreed)) == onward
  }
}

test "a request travels safely through a network that keeps changing" (
  links: [(Initial, Initial); 3],
  steps: [(Upset, Choice); 8],
) {
  extra = links.map(((one, other)) => "{one.name}{other.name}").join(" ")
  var db = network_of("ab bc cd be ef {extra}", "d f"), now = noon, tx = fake_tx("a", noon)
  id = requests.ask(edit db, edit tx, :law, "Law", "How?")
  var asked: List<Text> = ["a"], helpers = List<Text>()
  for (upset, choice) in steps {
    upset_network(edit db, upset)
    now += 168h
    waiting = holders(db, now)
    expect waiting.size <= 1
    if waiting.first() is some(holder) {
      notes = introductions.one(fake_user(holder), db, now, id).notes
      expect not asked.has(holder) and notes.all(note => helpers.has(note.author.id))
      asked.push(holder)
      if choice == :help { helpers.push(holder) }
      choose(edit db, id, holder, choice, now)
      expect not holders(db, now).has(holder)
    } else if db.is_member("a") and requests.one(fake_user("a"), db, id).progress is :stuck {
      tx = fake_tx("a", now)
      requests.look_again(edit db, edit tx, id) catch calls.CallError(refusal) {
        expect refusal.message == "There's still no chain to a willing adviser."
      }
    } else {
      tx = fake_tx("", now)
      moving_on.skip_holder(edit db, edit tx, id)  // Its holder may have left.
    }

    if db.is_member("a") {
      own = requests.one(fake_user("a"), db, id)
      expect own.agreed_on_this_chain.all(card => helpers.has(card.id))
      advised_by = if own.progress is :answered(advice) { advice.author.id } else { "" }
      expect own.agreed_on_any_chain.map(card => card.id) == helpers.filter(it => it != advised_by)
    }
  }
}

// One request of a series. It's made after a pause, and withdrawn if its holders' choices run out.
// Before each choice, its asker may put a name on its list or take one off.
type Round {
  is_by_b: Bool,
  is_in_arts: Bool,
  pause: Pause,
  picked: Initial?,
  list_changes: [(Initial, Bool)?; 3],
  choices: [Choice; 3],
}

table Pause | length: Duration {
  short     | 48h
  near      | 720h - 1ms
  enough    | 720h
}

data Refusal { asker: Text, field: CareerField, person: Text, reached_at: Moment }

// Everyone's limit, and each time that a request has reached someone.
data Tally { limits: Map<Text, Int>, arrivals: List<(Text, Moment)> = [] }

fn Tally.count(self, person: Str, now: Moment) -> Int {
  @arrivals.count(((reached, time)) => reached == person and now - time < 24h * 30)
}

// Those who have no room, apart from any who have agreed.
fn Tally.full(self, helpers: Str, now: Moment) -> Text {
  @limits
    .filter((id, limit) => @count(id, now) >= limit and not helpers.contains(id))
    .keys()
    .join("")
}

// The sum of the counts of those in a chain who are still to be asked.
fn Tally.load(self, chain: Str, helpers: Str, now: Moment) -> Int {
  @limits.keys()
    .filter(id => chain[1..].contains(id) and not helpers.contains(id))
    .sum(id => @count(id, now))
}

type SmallLimit = Int where 0 <= it <= 3

test "each of a series of requests takes the best chain of those that refusals, limits and lists leave" (
  links: [(Initial, Initial); 3],
  lowered: [(Initial, SmallLimit)?; 2],
  rounds: [Round; 6],
) {
  extra = links.map(((one, other)) => "{one.name}{other.name}").join(" ")
  pairs: Text = "ab bc ad de ef {extra}"
  var db = network_of(pairs, ""), now = noon, refusals = List<Refusal>()
  for adviser in ["c", "f"] {
    profile = Profile { class_year: 2015, fields: [:arts, :law], is_advising: true }
    _ = db.people.update(adviser, it => { it.profile = profile })
  }

  var tally = Tally { limits: Map.of(Initial.all, it => (Text(it.name), 5)) }
  for (who, limit) in lowered.filter_map(it => it) {
    set_limit(edit db, who.name, limit)
    tally.limits[who.name] = limit
  }

  for round in rounds {
    now += round.pause.length
    asker: Text = if round.is_by_b { "b" } else { "a" }
    field: CareerField = if round.is_in_arts { :arts } else { :law }
    var unwilling = refusals
      .filter(it => it.asker == asker and it.field == field and now - it.reached_at < 24h * 30)
      .map(it => it.person)
      .join("")

    var listed = List<Text>()
    if round.picked is some(who) and who.name != asker { listed.push(who.name) }

    forecast = requests.distance(fake_user(asker), db, now, field, listed)
    expect forecast.map(between => between + 2)
      == slow_shortest(pairs, "cf", unwilling + tally.full("", now) + listed.join(""), asker)

    var tx = fake_tx(asker, now), helpers = "", has_unlisted = false, plan: Text? = none
    id = requests.ask(edit db, edit tx, field, "Hello", "How?", listed)
    for step in 0..=round.choices.size {
      saved = db.requests.get(id) else panic("it was saved")
      avoided = unwilling
        + tally.full(helpers, now)
        + listed.filter(it => not helpers.contains(it)).join("")
      best = every_chain(pairs, "cf", avoided, asker)
        .min_by(chain => (chain.size, tally.load(chain, helpers, now), copy chain))
      :held(holder) = saved.stage else {
        expect saved.stage is :answered(_) or best is none
        break
      }

      // Taking a name off may open a better chain, which an agreement doesn't switch to.
      taken = saved.turn_of(holder).chain.join("")
      is_plan_whole =
        plan is some(planned) and not planned[1..].bytes.any(it => avoided.bytes.has(it))
      expect taken == if is_plan_whole { plan } else { best }
      tally.arrivals.push((holder, now))
      expect profiles.load(fake_user(holder), db, now).count == tally.count(holder, now)

      choice = round.choices.get(step) else break
      if round.list_changes[step] is some((who, is_kept)) and who.name != asker {
        requests.set_kept_from(edit db, edit tx, id, who.name, is_kept)
        if listed.has(who.name) and not is_kept { has_unlisted = true }
        listed.retain(it => it != who.name)
        if is_kept { listed.push(who.name) }
      }

      plan = if has_unlisted and choice == :help { some(taken) } else { none }
      if choice == :decline {
        refusals.push(Refusal { asker, field, person: holder, reached_at: now })
      }

      if choice == :stay_silent { now += 168h }
      if choice == :help { helpers.add(holder) } else { unwilling.add(holder) }
      choose(edit db, id, holder, choice, now)
    }

    if db.requests.get(id)?.is_open() == true { requests.withdraw(edit db, edit tx, id) }
  }
}

// Each kind of call is made, and each way of moving a request. The crowd is just past the last
// adviser, so no search has a reason to enter it.
test "a request's whole journey takes no longer for members who are farther than its advisers" {
  var crowded = network_of("ab bc bd be ef", "c d f")
  add_crowd(edit crowded, "f")
  refusal = each(Choice.decline, Choice.stay_silent)
  progress = tasks.isolated(limits: tasks.Limits { cpu: :total(5ms) }, () => {
    var db = copy crowded, tx = fake_tx("a", noon)
    upset_network(edit db, :part(:a, :b))
    id = requests.ask(edit db, edit tx, :law, "Law", "How?")
    upset_network(edit db, :meet(:a, :b))
    expect requests.distance(fake_user("a"), db, noon, :law) == 1
    requests.look_again(edit db, edit tx, id)

    upset_network(edit db, :part(:c, :b))
    for week, choice in [:help, refusal, :help, :help] {
      some(:held(holder)) = db.requests.get(id)?.stage else panic("a chain is left")
      choose(edit db, id, holder, choice, noon + 168h * week)
    }

    requests.mine(fake_user("a"), db)[0].progress
  })

  expect progress is :answered(advice) and advice.author.id == "f"
}
