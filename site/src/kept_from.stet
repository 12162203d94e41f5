// The list of people whom a request is kept from.
import extra/data_table { Query }
import widgets/combobox { MultiSelect, Option }
import widgets/toasts
import ../../share/list_size { max_kept_from }
import ../../src/circle
import ./person_views { describe }

// Finds members as the directory does. That reads every member, so it waits for a pause in the
// typing, and isn't a live query, which would run again after each change that anyone makes.
helper member_search() {
  var words = ""
  var found: List<Option>? = none
  pub live options = @found
  pub live is_under_way = not @words.is_blank()

  pub fn look_for(typed: Str) { @words = typed }

  task search {
    restart on @words

    @found = none
    if @words.is_blank() { return }
    await sleep(200ms)
    page = await Server.circle.directory(Query { search: @words })

    // Two members may share a name.
    @found = page.rows.map(it => Option {
      value: it.card.id,
      label: "{it.card.name} · {describe(it.card)}",
    })
  }
}

const pick_or_clear = "Pick them from the suggestions, or clear this box."

// This is part of the form for asking. A name that's typed and not picked stops the form, since
// the request could otherwise go straight to that person.
pub view KeptFromPicker(edit picked: List<Option>) {
  live search = member_search()

  fn choose(options: [Option]) {
    if options.size > max_kept_from {
      toasts.show("You can keep a request from up to {max_kept_from} people.", kind: :warning)
    } else {
      @picked = options
    }
  }

  <div class="picker">
    <label for="kept-from">"Keep it from"</label>
    <MultiSelect
      id="kept-from"
      name="kept_from"
      placeholder="Search by name"
      aria-describedby="kept-from-hint"
      chosen={@picked}
      options={@search.options}
      no_options="No member matches that."
      on.search={@search.look_for(value)}
      on.change={choose(value)}
    />
    if @search.is_under_way {
      <input type="hidden" name="kept_from" form-problem={pick_or_clear}/>
    }
    <small id="kept-from-hint" class="muted">
      "Optional. Pick up to {max_kept_from} members whom this mustn't reach, such as your boss. You needn't know them, and nobody else is shown the list."
    </small>
  </div>
}
