// Which of a comparison's tubes failed and why, which candidates that has cost it, and which
// of them are being remade.
import ../../src/comparisons { Detail, Remake, Sample }
import ./parts { StatusBadge, tubes }

pub fn has_failed_tube(comparison: Detail) -> Bool {
  comparison.samples.any(it => it.failure is not none)
}

pub view Losses(comparison: Detail) {
  live failed = comparison.samples.filter(it => it.failure is not none)

  <div id="losses" class="alert danger full">
    <div>
      <strong>"{tubes(@failed.size)} failed."</strong>
      <ul>
        for reason, codes in by_reason(@failed) key reason {
          <li>
            <span class="code">{codes.join(", ")}</span>
            if reason.is_empty() { ": No reason was given." } else { ": {reason}" }
          </li>
        }
      </ul>
      <p class="lost">
        "Lost: " <span class="code">{comparison.lost.join(", ")}</span> "."
        if @failed.any(it => it.kind is :reference) {
          " A candidate is only measured against the references from its own run."
        }
      </p>
    </div>
  </div>
}

// Hundreds of tubes can fail for one reason.
fn by_reason(samples: [Sample]) -> Map<Text, List<Text>> {
  var codes = Map<Text, List<Text>>()
  for sample in samples {
    if sample.failure is some(reason) { codes.get_or_insert(reason, []).push(sample.code) }
  }

  codes
}

pub view Remakes(remakes: List<Remake>) {
  <section id="remakes">
    <h2>"Remakes"</h2>
    <ul class="list">
      for remake in remakes {
        <li>
          <div>
            <a href="/comparisons/{remake.number}">"Remake #{remake.number}"</a>
            <small class="code">{remake.candidates.join(", ")}</small>
          </div>
          <StatusBadge status={remake.status}/>
        </li>
      }
    </ul>
  </section>
}

// The remake that has this candidate, leaving out canceled ones.
pub fn remake_with(comparison: Detail, code: Str) -> Int? {
  comparison.remakes.first_where(
    it => it.status is not :canceled and it.candidates.has(code)
  )?.number
}
