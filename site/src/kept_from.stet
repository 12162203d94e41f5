// The list of people whom a request is kept from.
import widgets/combobox { MultiSelect, Option, SearchableSelect }
import widgets/toasts
import ../../share/kept_from_limit { max_kept_from }
import ../../src/name_search { Suggestions }
import ../../src/requests { OwnRequest }
import ./person_views { PersonLine, describe }

// Finds members by name. That reads every member, so it waits for a pause in the typing, and isn't
// a live query, which would run again after each change that anyone makes.
helper member_search() {
  var words = ""
  var found: Suggestions? = none

  // Two members may share a name.
  pub live options = @found.map(it => it.cards.map(card => Option {
    value: card.id,
    label: "{card.name} · {describe(card)}",
  }))

  pub live has_more = @found?.has_more == true
  pub live is_under_way = not @words.is_blank()

  pub fn look_for(typed: Str) { @words = typed }

  task search {
    restart on @words

    @found = none
    if @words.is_blank() { return }
    await sleep(200ms)
    @found = await Server.name_search.suggest(@words)
  }
}

// This has a CSS string's quotes, since a style can't be given those by interpolation.
const more_match: Literal = `"More members match than are shown. Try adding their class year."`

// Goes round a box for finding members. The suggestions can cover either side of their box, and
// Stet's pickers take no heading, so style.css draws `--heading` at the top of them. Screen readers
// get the same words from MoreMatch.
view Picker(has_more: Bool, children: view()) {
  <div class="picker" class.has-more={has_more} style.--heading={more_match}>children()</div>
}

view MoreMatch(has_more: Bool) {
  <small class="sr-only" role="status">
    if has_more { {more_match.replace(`"`, "")} }
  </small>
}

// This is part of the form for asking. A name that's typed and not picked stops the form, since
// the request could otherwise go straight to that person.
pub view KeptFromPicker(edit picked: List<Option>) {
  live search = member_search()

  fn choose(options: [Option]) {
    if options.size > max_kept_from {
      toasts.show("You can keep a request from up to {max_kept_from} people.", kind: :warning)
    } else {
      @picked = options
    }
  }

  <Picker has_more={@search.has_more}>
    <label for="kept-from">"Keep it from"</label>
    <MultiSelect
      id="kept-from"
      name="kept_from"
      placeholder="Search by name"
      aria-describedby="kept-from-hint"
      chosen={@picked}
      options={@search.options}
      no_options="No member matches that."
      on.search={@search.look_for(value)}
      on.change={choose(value)}
    />
    <MoreMatch has_more={@search.has_more}/>
    if @search.is_under_way {
      <input
        type="hidden"
        name="kept_from"
        form-problem="Pick them from the suggestions, or clear this box."
      />
    }
    <small id="kept-from-hint" class="muted">
      "Optional. Pick up to {max_kept_from} members whom this mustn't reach, such as your boss. You needn't know them, and nobody else is shown the list."
    </small>
  </Picker>
}

// This is part of a request's page. Its warnings never depend on whom the request has reached, or
// an asker could add names to learn who had it or had declined.
pub view KeptFromList(request: OwnRequest) {
  live is_open = request.progress is :traveling(_) | :stuck

  if not @is_open and request.kept_from.is_empty() { return }
  <div class="card stack kept-from">
    <h2>"Kept from"</h2>
    <p>
      if @is_open {
        "This request won't be sent to anyone while they're on this list. Only you see it."
      } else {
        "This request is closed, so its list is fixed. Only you see it."
      }
    </p>
    if request.kept_from.is_empty() {
      <p class="muted">"Nobody is on the list."</p>
    } else {
      <ul class="list">
        for card in request.kept_from {
          <li>
            <PersonLine card={card}/>
            if @is_open {
              <button
                class="small"
                aria-label="Take {card.name} off the list"
                on.click={await Server.requests.set_kept_from(request.id, card.id, false)}
              >
                "Take off"
              </button>
            }
          </li>
        }
      </ul>
    }
    if @is_open { <AddNameForm id={request.id}/> }
    <p class="muted">
      "For a name that's added after asking, it may be too late. Anyone whom the request has already reached can still read it, and it can still go on through them. You're told this whether or not it has reached them."
    </p>
  </div>
}

view AddNameForm(id: Text) {
  live search = member_search()

  fn add(person: Text) {
    await Server.requests.set_kept_from(id, person, true)
    toasts.show(
      "They're on the list, but it may be too late. The request may already have reached them.",
      kind: :warning,
    )
  }

  <form
    on.submit={
      // allow(unchecked-edit): This only adds a name, and the field starts blank.
      await add(form)
      form.reset()
    }
  >
    <Picker has_more={@search.has_more}>
      <label for="person">"Add someone"</label>
      <SearchableSelect
        id="person"
        name="person"
        placeholder="Search by name"
        options={@search.options}
        no_options="No member matches that."
        on.search={@search.look_for(value)}
        mode={:auto_highlight}
        required
      />
      <MoreMatch has_more={@search.has_more}/>
    </Picker>
    <div><button>"Add to the list"</button></div>
  </form>
}
