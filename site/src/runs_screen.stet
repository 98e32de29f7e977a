// Every production run, in the order that they're filled.
import icons { Icon }
import ../../src/account
import ../../src/runs { Summary }
import ./layout { Shell }
import ./parts { StageBadge }
import ./run_forms { NewRun }

view RunsScreen() at "/runs" in Shell {
  live me = await Server.account.me()
  live board = await Server.runs.board()
  var is_opening = false

  <title>"Production runs"</title>
  <header>
    <hgroup>
      <h1>"Production runs"</h1>
      <p>"Each comparison goes, whole, in the earliest open run that has room for it."</p>
    </hgroup>
    if @me.is_manager {
      <button class="primary" on.click={@is_opening = true}>
        <Icon name={icons.plus}/>"Open a run"
      </button>
    }
  </header>
  <section id="open">
    <h2>"Taking orders"</h2>
    if @board.open.is_empty() { <p class="empty">"No run is open."</p> }
    <ul class="cards">
      for run in @board.open { <RunCard run={run}/> }
    </ul>
  </section>
  if @is_opening { <NewRun on.close={@is_opening = false}/> }
}

view RunCard(run: Summary) {
  <li class="card">
    <div class="row">
      <h3><a class="card-link" href="/runs/{run.number}">"Run {run.number}"</a></h3>
      <span class="end"><StageBadge stage={run.stage} starts={run.plan.starts}/></span>
    </div>
    <p class="muted">{parts.plan_text(run.plan)}</p>
    <p class="foot">"{run.tubes.size} of {run.capacity} tubes"</p>
  </li>
}
