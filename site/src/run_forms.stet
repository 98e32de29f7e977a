// The dialogs in which a manager opens a run and changes its plan.
import editing { Draft }
import widgets/toasts
import ../../src/production
import ../../src/runs { Summary }
import ./layout { Field, FormButtons, FormDialog }

pub view NewRun(suggested_tubes: Int, on.close) {
  <FormDialog title="Open a run" on.close={on.close()}>
    // allow(unchecked-edit): The number of tubes is only a suggestion, and this adds a new run.
    <form
      on.submit={
        number = await Server.production.open(form)
        toasts.show("Run {number} is open.", kind: :success)
        on.close()
      }
    >
      <div class="pair">
        <Field label="Start date" name="starts" type="date" required autofocus/>
        <Field
          label="Number of tubes"
          name="capacity"
          inputmode="numeric"
          value="{suggested_tubes}"
          required
        />
      </div>
      <Field label="Label (optional)" name="label" placeholder="HEK293, 4 mL"/>
      <p class="muted">"The number of tubes can't be changed later."</p>
      <FormButtons save="Open run" on.cancel={on.close()}/>
    </form>
  </FormDialog>
}

pub view PlanEditor(run: Summary, on.close) {
  var draft = Draft.of(run.plan)

  <FormDialog title="Edit run {run.number}" on.close={on.close()}>
    <form
      edits={edit @draft}
      key={run.number}
      on.submit={
        await Server.production.replan(run.number, form)
        on.close()
      }
    >
      <Field label="Start date" type="date" value={edit @draft.starts} required/>
      <Field label="Label (optional)" value={edit @draft.label}/>
      <p class="muted">"Comparisons that are in this run stay in it."</p>
      <FormButtons save="Save" on.cancel={on.close()}/>
    </form>
  </FormDialog>
}
