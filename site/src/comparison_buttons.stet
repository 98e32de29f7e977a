// What can be done to a comparison once it's ordered.
import calls
import drafts
import editing { Draft }
import icons { Icon }
import locale
import widgets/dialog
import ../../src/comparisons { Detail }
import ../../src/orders
import ../../src/restoring
import ../../src/runs { Summary }
import ./layout { Field, FormButtons, FormDialog }
import ./losses { remake_with }
import ./parts { tubes }

pub view ComparisonButtons(comparison: Detail, run: Summary?) {
  live decision = calls.deciding_on(comparison.standing)
  var is_editing = false

  action cancel() {
    skip if running

    is_sure = await dialog.confirm(
      "Cancel this comparison?",
      detail: effect_of_canceling(comparison.standing.number, run),
      accept: "Yes, cancel it",
      decline: "Keep it",
      is_destructive: true,
    )
    if is_sure { await Server.orders.cancel(@decision.seen) }
  }

  if comparison.is_mine {
    <button class="ghost" on.click={@is_editing = true}><Icon name={icons.pencil}/>"Edit"</button>
  }
  <a class="button ghost" href="/order?like={comparison.standing.number}">
    <Icon name={icons.repeat}/>"Order again"
  </a>
  if comparison.is_mine and comparison.lost.any(code => remake_with(comparison, code) is none) {
    <a class="button primary" href="/comparisons/{comparison.standing.number}/remake">
      <Icon name={icons.rotate_ccw}/>"Order a remake"
    </a>
  }
  if comparison.may_cancel {
    <button on.click={cancel()}><Icon name={icons.x}/>"Cancel comparison"</button>
  }
  if @is_editing {
    <DescriptionEditor comparison={comparison} on.close={@is_editing = false}/>
  }
}

fn effect_of_canceling(number: Int, placed_in: Summary?) -> Text {
  run = placed_in else return "It will lose its place on the waiting list."
  own = run.tubes.filter(tube => tube.needed_by.has(number))
  shared = own.count(tube => tube.needed_by.size > 1)
  freed = "This frees {tubes(own.size - shared)} in run {run.number}."
  if shared == 0 {
    freed
  } else {
    "{freed} {tubes(shared)} that others need will stay in place."
  }
}

// The button that undoes a cancellation, or else why there's none.
pub view RestoreButton(number: Int) {
  live offer = Server.restoring.offer(number)

  match @offer {
    some(:until(deadline)) => <button
      class="primary screen-only"
      on.click={await Server.restoring.restore(number)}
    >
      <Icon name={icons.undo_2}/>
      <span>"Restore " <small>"until {locale.date_time(deadline)}"</small></span>
    </button>
    some(:withheld(reason)) => <span class="muted screen-only">{reason}</span>
    none => {}
  }
}

view DescriptionEditor(comparison: Detail, on.close) {
  var draft = Draft.of(comparison.about)

  <FormDialog title="Edit the title and notes" on.close={on.close()}>
    <form
      edits={edit @draft}
      key={comparison.standing.number}
      on.submit={
        await Server.orders.describe(comparison.standing.number, form)
        on.close()
      }
    >
      <Field label="Title" value={edit @draft.title} required/>
      <label>"Notes" <textarea rows="3" value={edit @draft.notes}></textarea></label>
      <drafts.Autosave name="description"/>
      <FormButtons save="Save" on.cancel={on.close()}/>
    </form>
  </FormDialog>
}
