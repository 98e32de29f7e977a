// One run, with what a manager can do to it.
import icons { Icon }
import router
import widgets/dialog
import ../../src/account
import ../../src/production
import ../../src/runs { Summary }
import ./layout { Shell }
import ./parts { StageBadge }
import ./run_forms { PlanEditor }

view RunScreen(number: Int) at "/runs/{number}" in Shell {
  live me = await Server.account.me()
  live run = await Server.runs.one(number)

  <title>"Run {number}"</title>
  <header>
    <hgroup>
      <div class="row">
        <h1>"Run {number}"</h1>
        <StageBadge stage={@run.stage} starts={@run.plan.starts}/>
      </div>
      <p>{parts.plan_text(@run.plan)}</p>
    </hgroup>
    if @me.is_manager { <ManagerButtons run={@run}/> }
  </header>
}

view ManagerButtons(run: Summary) {
  var is_editing = false

  action delete() {
    skip if running

    if await dialog.confirm(
      "Delete run {run.number}?",
      accept: "Delete run",
      is_destructive: true,
    ) {
      await Server.production.delete(run.number)
      router.replace("/runs")
    }
  }

  if run.stage is :open {
    <button class="ghost" on.click={@is_editing = true}><Icon name={icons.pencil}/>"Edit"</button>
    if run.tubes.is_empty() {
      <button class="ghost" on.click={delete()}><Icon name={icons.trash}/>"Delete"</button>
    }
  }
  if @is_editing { <PlanEditor run={run} on.close={@is_editing = false}/> }
}
