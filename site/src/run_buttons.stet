// What a manager can do to a run, which depends on its stage.
import calls
import icons { Icon }
import router
import widgets/dialog
import widgets/toasts
import ../../src/production
import ../../src/runs { Summary }
import ./parts
import ./run_forms { PlanEditor }

pub view ManagerButtons(run: Summary) {
  live decision = calls.deciding_on(run.stamp)
  var is_editing = false

  action delete() {
    skip if running

    if await dialog.confirm(
      "Delete run {run.number}?",
      accept: "Delete run",
      is_destructive: true,
    ) {
      await Server.production.delete(run.number)
      router.replace("/runs")
    }
  }

  action lock() {
    skip if running

    detail = "It has {parts.tubes(run.tubes.size)} to make, with {run.capacity - run.tubes.size} left empty. Nobody will be able to add to it or cancel, and it can't be unlocked."
    if await dialog.confirm("Lock run {run.number}?", detail: detail, accept: "Lock tube list") {
      await Server.production.lock(@decision.seen)
      toasts.show("Run {run.number} is locked.", kind: :success)
    }
  }

  action complete() {
    skip if running

    detail = "Its scientists will see that their proteins are ready. This can't be undone."
    if await dialog.confirm(
      "Is run {run.number} complete?",
      detail: detail,
      accept: "It's complete",
    ) {
      await Server.production.complete(run.number)
      toasts.show("Run {run.number} is complete.", kind: :success)
    }
  }

  if not run.tubes.is_empty() {
    <button class="ghost wide-only" on.click={Window.print()}>
      <Icon name={icons.printer}/>"Print"
    </button>
    <a class="button ghost" href="/sheets/runs/{run.number}" download="">
      <Icon name={icons.download}/>"CSV for spreadsheets"
    </a>
    <a class="button ghost" href="/sheets/runs/{run.number}/instruments" download="">
      <Icon name={icons.download}/>"CSV for instruments"
    </a>
  }
  if run.stage is :open {
    <button class="ghost" on.click={@is_editing = true}><Icon name={icons.pencil}/>"Edit"</button>
    if run.tubes.is_empty() {
      <button class="ghost" on.click={delete()}><Icon name={icons.trash}/>"Delete"</button>
    } else {
      <button class="primary" on.click={lock()}><Icon name={icons.lock}/>"Lock run"</button>
    }
  }
  if run.stage is :locked {
    <button class="primary" on.click={complete()}><Icon name={icons.check}/>"Mark complete"</button>
  }
  if @is_editing { <PlanEditor run={run} on.close={@is_editing = false}/> }
}
