// Runs at a glance, each with its rack.
import ../../src/runs { Summary }
import ./parts { StageBadge }
import ./rack_view { RackView }

pub view RunCards(listed: List<Summary>) {
  <ul class="cards">
    for run in listed {
      <li class="card">
        <div class="card-head">
          <h3><a class="card-link" href="/runs/{run.number}">"Run {run.number}"</a></h3>
          <StageBadge stage={run.stage} starts={run.plan.starts}/>
        </div>
        <p class="muted">{parts.plan_text(run.plan)}</p>
        <RackView run={run} is_small={true}/>
        <p class="foot">
          <strong>"{run.tubes.size} of {run.capacity} tubes"</strong>
          if run.tubes_saved > 0 {
            <span class="muted">" · {run.tubes_saved} saved by sharing"</span>
          }
          if not run.failures.is_empty() {
            <span class="danger">" · {run.failures.size} failed"</span>
          }
        </p>
      </li>
    }
  </ul>
}
