// Where a person says who they are, and what they can advise on.
import editing { Draft }
import text_search
import widgets/combobox { MultiSelect, Option }
import widgets/toasts
import ../../share/career_fields { CareerField }
import ../../src/account
import ../../src/person { OwnFields, Profile, RequestLimit }
import ../../src/profiles
import ./layout { Field, Shell }

view ProfileScreen() at "/profile" in Shell {
  live profile = await Server.profiles.mine()
  live me = await Server.account.me()

  <title>"Your profile"</title>
  <div class="stack reading">
    <hgroup>
      <h1>"Your profile"</h1>
      <p>"Other members see this in the directory, and beside anything that you send."</p>
    </hgroup>
    <ProfileForm profile={@profile} is_member={@me.standing == :member}/>
  </div>
}

pub view ProfileForm(profile: Profile?, is_member: Bool = false) {
  var draft = Draft.of(profile)
  live fixed_year = if is_member { profile?.class_year } else { none }

  // A year that was typed just before they were admitted would have every save refused.
  task restore_year {
    restart on @fixed_year

    if @fixed_year is some(year) { @draft.class_year.set(year) }
  }

  <form
    class="card"
    edits={edit @draft}
    key={1}
    on.submit={
      await Server.profiles.save(form)
      toasts.show("Your profile is saved.", kind: :success)
    }
  >
    <div class="columns" style.--column-width="10rem">
      if @fixed_year is some(year) {
        <div class="hinted">
          <Field label="Class of" value="{year}" readonly aria-describedby="year-hint"/>
          <small id="year-hint" class="muted">
            "To change your class year, ask the alumni office."
          </small>
        </div>
      } else {
        <Field
          label="Class of"
          placeholder="The year you graduated"
          inputmode="numeric"
          value={edit @draft.class_year}
          required
        />
      }
      <Field label="City" value={edit @draft.city}/>
    </div>
    <Field label="What you do" placeholder="Editor at Harbor Books" value={edit @draft.occupation}/>
    <FieldPicker chosen={edit @draft.fields}/>
    <label>
      <input type="checkbox" role="switch" checked={edit @draft.is_advising}/>
      "I'm willing to give advice in my fields"
    </label>
    <p class="muted">
      "This choice isn't shown to others, though any member may be able to work it out. Requests only come through people you know, and you can decline any of them."
    </p>
    <LimitField limit={edit @draft.limit}/>
    <footer><button class="primary">"Save profile"</button></footer>
  </form>
}

view LimitField(edit limit: Draft<RequestLimit>) {
  live load = Server.profiles.load()

  <Field
    id="limit"
    label="The most requests that may reach you in 30 days"
    inputmode="numeric"
    value={edit @limit}
    required
  />
  if @load is some(load) {
    <p class="count">
      "{load.count.with_noun("request has", "requests have")} reached you in the last 30 days."
    </p>
  }
  <p class="muted">
    "Choose from 0 to 50, where 0 is a break. You keep any request that you have, and can still ask for advice. Nobody else is shown your limit or your count, though others may be able to work them out."
  </p>
}

view FieldPicker(edit chosen: Draft<OwnFields>) {
  var search = ""
  live matches = CareerField.all.filter(field => text_search.contains(field.label, @search))

  fn choose(options: [Option]) {
    match OwnFields.of(options.filter_map(option => CareerField.from_name(option.value))) {
      some(fields) => @chosen.set(fields)
      none => toasts.show("Choose up to five fields.", kind: :warning)
    }
  }

  <div class="picker" form-part={edit @chosen}>
    <label for="fields">"Your fields"</label>
    <MultiSelect
      id="fields"
      placeholder="Add a field"
      chosen={@chosen.filter_map(field => field.value()).map(option_for)}
      options={@matches.map(option_for)}
      on.search={@search = value}
      on.change={choose(value)}
    />
  </div>
}

fn option_for(field: CareerField) -> Option { Option { value: field.name, label: field.label } }
