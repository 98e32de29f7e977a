// A run's tubes, drawn from above as they stand in the rack.
import ../../src/runs { FailedTube, Summary, Tube }
import ./parts

// With a `focus`, the tubes of every other comparison are faded.
pub view RackView(run: Summary, focus: Int? = none, is_small: Bool = false) {
  live by_number = Map.of(run.tubes, tube => (tube.number, copy tube))
  live failed = Map.of(run.failures, it => (it.number, copy it))
  live failed_count = if run.failures.is_empty() { "" } else { ", and {run.failures.size} failed" }

  <div
    class="rack"
    class.small-rack={is_small}
    class.dense={run.capacity > 96}
    role="img"
    aria-label="{run.tubes.size} of the {run.capacity} tubes in run {run.number} are taken{@failed_count}"
  >
    for number in 1..=run.capacity {
      if @by_number.get(number) is some(tube) {
        <span
          class="well {tube.kind.name}"
          class.shared={tube.needed_by.size > 1}
          class.failed={@failed.has(number)}
          class.faded={focus is some(comparison) and not tube.needed_by.has(comparison)}
          data-tip={if @failed.get(number) is some(it) { failure_tip(it) } else { tip(tube) }}
        >
          if not is_small { <span>"{number}"</span> }
        </span>
      } else {
        <span class="well vacant">
          if not is_small { "{number}" }
        </span>
      }
    }
  </div>
}

fn tip(tube: Tube) -> Text {
  if tube.needed_by.size > 1 {
    "{tube.design}, shared by {tube.needed_by.size}"
  } else {
    tube.design
  }
}

fn failure_tip(failure: FailedTube) -> Text {
  why = if failure.reason.is_empty() { "" } else { " ({failure.reason})" }
  "{failure.design} failed{why}. {parts.marking_text(failure)}"
}

pub view RackLegend(has_failed: Bool = false) {
  <ul class="legend">
    <li><span class="well candidate"></span>"Candidate"</li>
    <li><span class="well reference"></span>"Reference"</li>
    <li><span class="well shared"></span>"Shared"</li>
    <li><span class="well vacant"></span>"Empty"</li>
    if has_failed { <li><span class="well failed"></span>"Failed"</li> }
  </ul>
}

// A made-up rack, for the sign-in screen.
pub view Illustration() {
  <div class="rack" aria-hidden="true">
    for i in 0..36 {
      if i >= 27 {
        <span class="well vacant"></span>
      } else if i % 7 >= 5 {
        <span class="well reference shared"></span>
      } else {
        <span class="well candidate"></span>
      }
    }
  </div>
}
