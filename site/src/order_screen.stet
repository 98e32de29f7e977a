// Where a scientist puts a comparison together, and sees which run it would go in.
import calls
import router
import widgets/toasts
import ../../src/catalog
import ../../src/order_form
import ../../src/orders { Choice }
import ../../src/runs
import ./design_picker { DesignPicker }
import ./forecast_panel { ForecastPanel }
import ./layout { Field, Shell }

// `like` is an earlier comparison to start from. `designs` has the code names that were ticked in
// the catalog, one to a line.
view OrderScreen(like: Int? = none, designs: Text = "") at "/order" in Shell {
  live entries = await Server.catalog.list()
  live unfinished = await Server.runs.unfinished()
  live start = await Server.order_form.starting_point(like, designs)
  var candidates = @start.choice.candidates
  var references = @start.choice.references
  live latest =
    Server.order_form.forecast(Choice { candidates: @candidates, references: @references })
  live forecast = calls.keep_previous(@latest)

  <title>"Order a comparison"</title>
  <header>
    <hgroup>
      <h1>"Order a comparison"</h1>
      <p>"Choose the designs to test, and the references to measure them against."</p>
    </hgroup>
  </header>

  // allow(unchecked-edit): An earlier title is only a suggestion, and this adds a new comparison.
  <form
    class="order"
    on.submit={
      number = await Server.orders.place(form)
      toasts.show("Comparison #{number} has been ordered.", kind: :success)
      router.push("/comparisons/{number}")
    }
  >
    <div class="stack">
      <Field
        label="Title"
        name="title"
        value={@start.title}
        placeholder="HER2 affinity, round 3"
        required
        autofocus
      />
      <DesignPicker
        name="candidates"
        label="Designs to test"
        kind={:candidate}
        chosen={edit @candidates}
        entries={@entries}
        unfinished={@unfinished}
      />
      <DesignPicker
        name="references"
        label="References"
        kind={:reference}
        chosen={edit @references}
        entries={@entries}
        unfinished={@unfinished}
      />
      <label>
        "Notes (optional)"
        <textarea name="notes" rows="3"></textarea>
      </label>
      <small class="muted">"Only you and the lab managers can read the title and notes."</small>
    </div>
    <aside class="card stack">
      <h2>"Where it would go"</h2>
      if @latest.failure is some(problem) {
        <p class="alert danger">{problem.message}</p>
      } else if @forecast.value is some(known) and known.design_count > 0 {
        <ForecastPanel forecast={known}/>
      } else {
        <p class="muted">"Choose some designs to see which run has room, and what you'd share."</p>
      }
      <button class="primary">"Place order"</button>
    </aside>
  </form>
}
