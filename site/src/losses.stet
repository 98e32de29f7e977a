// Which of a comparison's tubes failed and why, and which candidates that has cost it.
import ../../src/comparisons { Detail, Sample }
import ./parts { tubes }

pub view Losses(comparison: Detail) {
  live failed = comparison.samples.filter(it => it.failure is not none)

  <div id="losses" class="alert danger full">
    <div>
      <strong>"{tubes(@failed.size)} failed."</strong>
      <ul>
        for reason, codes in by_reason(@failed) key reason {
          <li>
            <span class="code">{codes.join(", ")}</span>
            if reason.is_empty() { ": No reason was given." } else { ": {reason}" }
          </li>
        }
      </ul>
      <p class="lost">
        "Lost: " <span class="code">{comparison.lost.join(", ")}</span> "."
        if @failed.any(it => it.kind is :reference) {
          " A candidate is only measured against the references from its own run."
        }
      </p>
    </div>
  </div>
}

// Hundreds of tubes can fail for one reason.
fn by_reason(samples: [Sample]) -> Map<Text, List<Text>> {
  var codes = Map<Text, List<Text>>()
  for sample in samples {
    if sample.failure is some(reason) { codes.get_or_insert(reason, []).push(sample.code) }
  }

  codes
}
