// What a manager can do to the tubes that they've ticked in a locked run's tube list.
import calls
import icons { Icon }
import widgets/dialog
import widgets/toasts
import ../../src/failures
import ../../src/runs { Summary }
import ./layout { Field, FormButtons, FormDialog }
import ./parts { tubes }

// `ticked` has tubes' numbers.
pub view FailureButtons(run: Summary, ticked: List<Int>, on.done) {
  live marked = run.failures.filter(it => ticked.has(it.number))
  live decision = calls.deciding_on(@marked)
  var is_marking = false

  action take_back() {
    skip if running

    marks = @marked.size.with_noun("mark", "marks")
    if await dialog.confirm(
      "Take back {marks}?",
      detail: "{tubes(@marked.size)} will no longer count as failed. No remake is canceled.",
      accept: "Yes, take back",
    ) {
      await Server.failures.take_back(run.number, @decision.seen)
      toasts.show("Took back {marks}.", kind: :success)
      await on.done()
    }
  }

  <div class="row screen-only">
    <small class="muted">
      if ticked.is_empty() { "Tick tubes to mark them" } else { "{tubes(ticked.size)} ticked" }
    </small>
    if not run.failures.is_empty() {
      <button class="ghost" disabled={@marked.is_empty()} on.click={take_back()}>
        <Icon name={icons.undo_2}/>"Take back marks"
      </button>
    }
    <button disabled={ticked.is_empty()} on.click={@is_marking = true}>
      <Icon name={icons.circle_x}/>"Mark as failed"
    </button>
  </div>
  if @is_marking {
    <FormDialog title="Mark {tubes(ticked.size)} as failed" on.close={@is_marking = false}>
      <form
        on.submit={
          await Server.failures.mark(run.number, ticked, form)
          toasts.show("Marked {tubes(ticked.size)} as failed.", kind: :success)
          @is_marking = false
          await on.done()
        }
      >
        <Field label="Reason (optional)" name="reason" placeholder="No expression" autofocus/>
        <p class="muted">"The whole lab will see the reason, and that you marked it."</p>
        if not @marked.is_empty() {
          <p class="alert warning">
            "This replaces the reason on {tubes(@marked.size)} already marked."
          </p>
        }
        <FormButtons save="Mark {tubes(ticked.size)}" on.cancel={@is_marking = false}/>
      </form>
    </FormDialog>
  }
}
