// Marking a run's tubes as failed, and taking marks back.
import calls { Seen }
import unicode
import server/backend { Staff, Tx }
import /share/terms { Reason }
import ./access
import ./lab/failure { Failure }
import ./lab/run { Run }
import ./runs { FailedTube }
import ./state { State }

spec fn design_in(run: Run, tube: Int) -> Text? {
  if 1 <= tube <= run.rack.slots.size { run.rack.slots[tube - 1]?.design } else { none }
}

// Returns the designs in these tubes, or says which of them has none.
fn designs_in(number: Int, run: Run, tubes: [Int]) -> Set<Text> {
  claim succeeds == every tube in tubes { design_in(run, tube) is not none }
  claim if succeeds {
    every code: Text {
      result.has(code) == any tube in tubes { design_in(run, tube) == code }
    }
  }

  var codes = Set<Text>()
  for tube in tubes {
    if tube < 1 or tube > run.rack.slots.size {
      fail calls.invalid("Run {number} has no tube {tube}.")
    }

    filled = run.rack.slots[tube - 1] else fail calls.invalid("Tube {tube} is empty.")
    _ = codes.add(filled.design)
  }

  codes
}

fn put_marks(edit db: State, number: Int, codes: [Text], failure: Failure) {
  claim identical(db, State { ..old db, failures: db.failures })
  claim every other: Int, code: Text {
    db.failures.row((other, code))
      == if other == number and codes.has(code) {
        some(failure)
      } else {
        (old db).failures.row((other, code))
      }
  }

  for code in codes { db.failures.put((number, code), failure) }
}

// Marks all of these tubes, or none. A mark that one of them already has is replaced.
export mutation mark(
  staff: Staff,
  edit db: State,
  edit tx: Tx,
  number: Int,
  tubes: List<Int>,
  reason: Reason,
) {
  claim succeeds
    == ((old db).runs.row(number) is some(run)
      and run.stage is not :open
      and not tubes.is_empty()
      and every tube in tubes { design_in(run, tube) is not none })

  // Those tubes are marked, and no other mark is added, changed or removed.
  claim if succeeds and db.runs.row(number) is some(run) {
    every other: Int, code: Text {
      if other == number and any tube in tubes { design_in(run, tube) == code } {
        db.failures.row((other, code))
          == Failure { reason: unicode.trim(reason), marked_by: tx.user_id, marked_at: tx.now }
      } else {
        db.failures.row((other, code)) == (old db).failures.row((other, code))
      }
    }
  }

  // So it cancels no remake and adds nothing to one, and changes nothing that was locked.
  claim identical(db, State { ..old db, failures: db.failures })

  run = access.run(db, access.manager(staff), number)
  if run.stage is :open {
    fail calls.invalid("Lock run {number} before you mark its tubes as failed.")
  }

  if tubes.is_empty() { fail calls.invalid("Choose at least one tube.") }

  // allow(slow-guard): It counts up to 200 characters.
  failure = Failure { reason: unicode.trim(reason), marked_by: tx.user_id, marked_at: tx.now }
  put_marks(edit db, number, designs_in(number, run, tubes).keys(), failure)
}

// `seen` has the marks in the order of their tubes. A newer mark on one of those isn't taken back.
export mutation take_back(staff: Staff, edit db: State, number: Int, seen: Seen<List<FailedTube>>) {
  claim if succeeds {
    every other: Int, code: Text {
      if other == number and any it in seen.value { it.design == code } {
        db.failures.row((other, code)) is none
      } else {
        db.failures.row((other, code)) == (old db).failures.row((other, code))
      }
    }
  }

  claim identical(db, State { ..old db, failures: db.failures })

  manager = access.manager(staff)
  marked = runs.failures_of(db, manager, number, access.run(db, manager, number).rack)
  chosen = Set.of(seen.value.map(it => it.number))
  seen.check_unchanged(marked.filter(it => chosen.has(it.number)))
  for it in seen.value { db.failures.remove((number, it.design)) }
}
