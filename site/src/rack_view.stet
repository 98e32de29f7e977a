// A run's tubes, drawn from above as they stand in the rack.
import ../../src/runs { Summary, Tube }

// With a `focus`, the tubes of every other comparison are faded.
pub view RackView(run: Summary, focus: Int? = none, is_small: Bool = false) {
  live by_number = Map.of(run.tubes, tube => (tube.number, copy tube))

  <div
    class="rack"
    class.small-rack={is_small}
    class.dense={run.capacity > 96}
    role="img"
    aria-label="{run.tubes.size} of the {run.capacity} tubes in run {run.number} are taken"
  >
    for number in 1..=run.capacity {
      if @by_number.get(number) is some(tube) {
        <span
          class="well {tube.kind.name}"
          class.shared={tube.needed_by.size > 1}
          class.faded={focus is some(comparison) and not tube.needed_by.has(comparison)}
          data-tip={tip(tube)}
        >
          if not is_small { "{number}" }
        </span>
      } else {
        <span class="well vacant">
          if not is_small { "{number}" }
        </span>
      }
    }
  </div>
}

fn tip(tube: Tube) -> Text {
  if tube.needed_by.size > 1 {
    "{tube.design}, shared by {tube.needed_by.size}"
  } else {
    tube.design
  }
}

pub view RackLegend() {
  <ul class="legend">
    <li><span class="well candidate"></span>"Candidate"</li>
    <li><span class="well reference"></span>"Reference"</li>
    <li><span class="well shared"></span>"Shared"</li>
    <li><span class="well vacant"></span>"Empty"</li>
  </ul>
}

// A made-up rack, for the sign-in screen.
pub view Illustration() {
  <div class="rack" aria-hidden="true">
    for i in 0..36 {
      if i >= 27 {
        <span class="well vacant"></span>
      } else if i % 7 >= 5 {
        <span class="well reference shared"></span>
      } else {
        <span class="well candidate"></span>
      }
    }
  </div>
}
