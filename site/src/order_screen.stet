// Where a scientist puts a comparison together, and sees which run it would go in.
import drafts
import editing { Draft }
import router
import widgets/toasts
import ../../share/terms { Title }
import ../../src/catalog
import ../../src/order_checks { Choice }
import ../../src/order_form
import ../../src/orders { NewOrder }
import ../../src/runs
import ./design_picker { DesignPicker }
import ./forecast_panel { ForecastCard }
import ./layout { Field, Shell }

// `like` is an earlier comparison to start from. `designs` has the code names that were ticked in
// the catalog, one to a line.
view OrderScreen(like: Int? = none, designs: Text = "") at "/order" in Shell {
  live entries = await Server.catalog.list()
  live unfinished = await Server.runs.unfinished()
  live start = await Server.order_form.starting_point(like, designs)
  var draft = Draft<NewOrder>.blank().preset((edit new) => {
    if Title.of(@start.title) is some(title) { new.about.title.set(title) }
    new.choice.set(@start.choice)
  })

  live choice = @draft.choice.value() else Choice {}

  <title>"Order a comparison"</title>
  <header>
    <hgroup>
      <h1>"Order a comparison"</h1>
      <p>"Choose the designs to test, and the references to measure them against."</p>
    </hgroup>
  </header>

  <form
    class="order"
    edits={edit @draft}
    key={1}
    on.submit={
      number = await Server.orders.place(form)
      toasts.show("Comparison #{number} has been ordered.", kind: :success)
      router.push("/comparisons/{number}")
    }
  >
    <div class="stack">
      <Field
        label="Title"
        value={edit @draft.about.title}
        placeholder="HER2 affinity, round 3"
        required
        autofocus
      />
      <DesignPicker
        name="candidates"
        label="Designs to test"
        kind={:candidate}
        codes={edit @draft.choice.candidates}
        entries={@entries}
        unfinished={@unfinished}
      />
      <DesignPicker
        name="references"
        label="References"
        kind={:reference}
        codes={edit @draft.choice.references}
        entries={@entries}
        unfinished={@unfinished}
      />
      <label>
        "Notes (optional)"
        <textarea rows="3" value={edit @draft.about.notes}></textarea>
      </label>
      <small class="muted">"Only you and the lab managers can read the title and notes."</small>
      <drafts.Autosave name="order"/>
    </div>
    <ForecastCard
      choice={@choice}
      entries={@entries}
      unfinished={@unfinished}
      hint="Choose some designs to see which run has room, and what you'd share."
    >
      <button class="primary">"Place order"</button>
    </ForecastCard>
  </form>
}
