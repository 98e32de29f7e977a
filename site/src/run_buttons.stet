// What a manager can do to a run, which depends on its stage.
import calls
import icons { Icon }
import router
import widgets/dialog
import widgets/toasts
import ../../src/production
import ../../src/runs { Summary }
import ./parts
import ./run_forms { PlanEditor }

pub view ManagerButtons(run: Summary) {
  live decision = calls.deciding_on(run.stamp)
  var is_editing = false

  action delete() {
    skip if running

    if await dialog.confirm(
      "Delete run {run.number}?",
      accept: "Delete run",
      is_destructive: true,
    ) {
      await Server.production.delete(run.number)
      router.replace("/runs")
    }
  }

  action lock() {
    skip if running

    detail = "It has {parts.tubes(run.tubes.size)} to make, with {run.capacity - run.tubes.size} left empty. Nobody will be able to add to it or cancel, and it can't be unlocked."
    if await dialog.confirm("Lock run {run.number}?", detail: detail, accept: "Lock tube list") {
      await Server.production.lock(@decision.seen)
      toasts.show("Run {run.number} is locked.", kind: :success)
    }
  }

  action complete() {
    skip if running

    // If someone changes the count while the question is open, it's asked again.
    var failed = run.failures.size
    loop {
      is_sure = await dialog.confirm(
        "Is run {run.number} complete?",
        detail: "{effect_of_completing(failed)} This can't be undone.",
        accept: "It's complete",
      )
      if not is_sure { return }

      latest = await Server.runs.one(run.number)
      if latest.failures.size == failed { break }
      failed = latest.failures.size
    }

    await Server.production.complete(run.number)
    toasts.show("Run {run.number} is complete.", kind: :success)
  }

  if not run.tubes.is_empty() {
    <button class="ghost wide-only" on.click={Window.print()}>
      <Icon name={icons.printer}/>"Print"
    </button>
    <a class="button ghost" href="/sheets/runs/{run.number}" download="">
      <Icon name={icons.download}/>"CSV for spreadsheets"
    </a>
    <a class="button ghost" href="/sheets/runs/{run.number}/instruments" download="">
      <Icon name={icons.download}/>"CSV for instruments"
    </a>
  }
  if run.stage is :open {
    <button class="ghost" on.click={@is_editing = true}><Icon name={icons.pencil}/>"Edit"</button>
    if run.tubes.is_empty() {
      <button class="ghost" on.click={delete()}><Icon name={icons.trash}/>"Delete"</button>
    } else {
      <button class="primary" on.click={lock()}><Icon name={icons.lock}/>"Lock run"</button>
    }
  }
  if run.stage is :locked {
    <button class="primary" on.click={complete()}><Icon name={icons.check}/>"Mark complete"</button>
  }
  if @is_editing { <PlanEditor run={run} on.close={@is_editing = false}/> }
}

fn effect_of_completing(failed: Int) -> Text {
  if failed == 0 {
    return "No tube is marked as failed, so its scientists will see that their proteins are ready."
  }

  "{failed.with_noun("tube is", "tubes are")} marked as failed. Each comparison with a failed tube will be Incomplete, and the rest will be Ready."
}
