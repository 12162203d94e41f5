// The form that starts a request.
import icons { Icon }
import router
import tab
import widgets/combobox { Option }
import ../../share/career_fields { CareerField }
import ../../src/circle
import ../../src/requests
import ./kept_from { KeptFromPicker }
import ./layout { Field, Shell }

view AskScreen() at "/ask" in Shell {
  live earlier = await Server.requests.mine()
  var field: CareerField? = none
  var picked = List<Option>()
  live already_open =
    @earlier.first_where(it => it.field == @field and it.progress is :traveling(_) | :stuck)

  <title>"Ask for advice"</title>
  <div class="stack reading">
    <hgroup>
      <h1>"Ask for advice"</h1>
      <p>
        "We'll find the shortest chain from you to an adviser, and show your request to the first person in it."
      </p>
    </hgroup>
    <form
      class="card"
      on.submit={
        // allow(unchecked-edit): This only adds a request, and no field starts from a saved value.
        id = await Server.requests.ask(form)
        router.push("/requests/{id}")
      }
    >
      <label>
        "Field"
        <select name="field" value={edit @field} required>
          <option value="">"Choose a field"</option>
          for choice in CareerField.all { <option value={choice.name}>{choice.label}</option> }
        </select>
      </label>
      <KeptFromPicker picked={edit @picked}/>
      <div role="status" class="forecast">
        if @already_open is some(open) {
          <p class="alert warning">
            <span>
              "You already have "
              <a href="/requests/{open.id}">"an open request"</a>
              " in this field."
            </span>
          </p>
        } else if @field is some(field) {
          kept_from = @picked.map(it => it.value)
          <Forecast key={(field, copy kept_from)} field={field} kept_from={kept_from}/>
        }
      </div>
      <p class="muted">
        "Anyone who declined a request of yours in the same field is left out of this one, if that request reached them less than 30 days ago."
      </p>
      <Field label="Your question in a line" name="subject" required autocomplete="off"/>
      <label>
        "The details"
        <textarea
          name="details"
          rows="7"
          required
          placeholder="Where you are now, and what would help most."
        ></textarea>
      </label>
      <p class="muted">"Everyone it reaches will read this, with your name and profile."</p>
      <footer><button class="primary"><Icon name={icons.send}/>"Send request"</button></footer>
    </form>
  </div>
}

view Forecast(field: CareerField, kept_from: List<Text>) {
  live circle = Server.circle.mine()
  var forecast: Int?? = none

  // The query takes the time, so as a live value it would search the network every two seconds.
  task refresh {
    run while tab.visible and @circle is not none
    restart on @circle

    loop {
      // The layout reports an outage, and the next round tries again.
      @forecast = some(await Server.requests.distance(field, kept_from)) catch _ { none }
      await sleep(30s)
    }
  }

  between = @forecast else return

  <p class="alert" class.warning={between is none}>
    <Icon name={icons.waypoints}/>
    match between {
      none => "No chain leads to an adviser in this field yet. You can save your request, and the app will keep looking for 30 days."
      some(0) => "Someone in your own circle advises in this field."
      some(
        count
      ) => "The nearest adviser is {count.with_noun("introduction", "introductions")} away."
    }
  </p>
}
