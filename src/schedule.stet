// Which run each comparison goes in.
part turns

import server/private_rows { Private }
import ./lab/comparison { Comparison, Purpose }
import ./lab/rack {
  Designs, Tube, adding_makes_no_room, holds_other_than, keeps_tubes, room_is_what_others_leave,
  serves,
}
import ./lab/run { Run }
import ./state { State, has_room }

// Runs are filled by start date, and those of one day in the order that they were opened.
pub fn earliest_with_room(runs: [(Int, Run)], designs: Designs) -> (Int, Run)? {
  claim (result is none) == runs.all(((_, run)) => not run.takes(designs))
  claim if result is some((number, chosen)) {
    runs.has((number, chosen)) and chosen.takes(designs) and every (other_number, other) in runs {
      if other.takes(designs) {
        chosen.starts < other.starts or (chosen.starts == other.starts and number <= other_number)
      }
    }
  }

  runs.filter(((_, run)) => run.takes(designs)).min_by(((number, run)) => (run.starts, number))
}

// Placing a comparison takes no tube from anyone, and only changes the tubes of an open run.
pub spec fn only_adds_tubes(before: State, after: State) -> Bool {
  every number: Int {
    if before.runs.row(number) is some(was) {
      after.runs.row(number) is some(now)
        and keeps_tubes(was.rack.slots, now.rack.slots)
        and now == Run { ..was, rack: now.rack }
        and (was.stage is :open or now == was)
    } else {
      after.runs.row(number) is none
    }
  }
}

spec fn places_only_whole(before: State, after: State) -> Bool {
  every number: Int {
    if after.comparisons.row(number) is some(now) {
      before.comparisons.row(number) == now or after.is_whole(number, now)
    }
  }
}

// All that happens to a comparison is that it moves from the waiting list into an open run.
spec fn only_moves_waiting(before: State, after: State) -> Bool {
  every number: Int {
    identical(after.comparisons.row(number), before.comparisons.row(number))
      or (before.comparisons.row(number) is some(was)
        and was.place is :waiting
        and after.comparisons.row(number) is some(now)
        and now.place is :in_run(run)
        and identical(now, Comparison { ..was, place: now.place })
        and before.runs.row(run)?.stage == :open)
  }
}

spec fn is_earliest(db: State, chosen: Int, designs: Designs) -> Bool {
  db.runs.row(chosen) is some(run) and has_room(run, designs) and every number: Int {
    if db.runs.row(number) is some(other) and has_room(other, designs) {
      run.starts < other.starts or (run.starts == other.starts and chosen <= number)
    }
  }
}

// The comparison is whole in the earliest run that had room for it, or waits because none had.
pub spec fn is_placed_earliest(before: State, after: State, number: Int) -> Bool {
  after.comparisons.row(number) is some(now) and match now.place {
    :in_run(chosen) => after.is_whole(number, now) and is_earliest(before, chosen, now.designs)
    :waiting => before.has_no_room_for(now.designs)
    :canceled(_, _) => false
  }
}

// No run that comes before a comparison's own has room for it.
spec fn passes_over_no_run(db: State, number: Int) -> Bool {
  if db.comparisons.row(number) is some(it) and it.place is :in_run(chosen) {
    every other: Int {
      if db.runs.row(other) is some(run) and has_room(run, it.designs) {
        comes_first(db, chosen, other)
      }
    }
  }
}

pub proof fn placing_makes_no_room(before: State, after: State) {
  require only_adds_tubes(before, after)
  claim every number: Int, designs: Designs {
    if before.runs.row(number) is some(was)
        and after.runs.row(number) is some(now)
        and has_room(now, designs) {
      has_room(was, designs)
    }
  } by {
    if before.runs.row(number) is some(was) and after.runs.row(number) is some(now) {
      adding_makes_no_room(was.rack, now.rack, designs)
    }
  }
}

// Puts a waiting comparison, whole, in the earliest run with room. If there's none, it waits on.
pub fn try_to_place(edit db: State, number: Int) {
  claim only_adds_tubes(old db, db)
  claim places_only_whole(old db, db)
  claim only_moves_waiting(old db, db)
  claim if (old db).has_right_tubes() { db.has_right_tubes() }
  claim adds_tubes_only_for(old db, db, number)

  // Whoever had all of their tubes still has them.
  claim every other: Int, comparison: Comparison {
    if (old db).is_whole(other, comparison) { db.is_whole(other, comparison) }
  }

  claim if (old db).comparisons.row(number)?.place == :waiting {
    is_placed_earliest(old db, db, number)
  }

  claim every other: Int {
    other == number or identical(db.comparisons.row(other), (old db).comparisons.row(other))
  }

  var comparison = db.comparisons.get(number) else return
  if comparison.place is not :waiting { return }

  (run_number, chosen) = earliest_with_room(db.open_runs(), comparison.designs) else return
  var run = copy chosen
  run.rack.book(number, comparison.designs)
  proof state.adding_splits_nothing(chosen, run)
  comparison.place = :in_run(run_number)
  db.runs.put(run_number, run)
  db.comparisons.put(number, comparison)
  proof state.booking_keeps_right_tubes(old db, db, number, run_number)
}

// Saves a new or restored comparison, and places it if a run has room. Nobody who is waiting would
// fit anywhere, so this jumps no queue.
pub fn admit(edit db: State, number: Int, take comparison: Comparison) {
  proved require db.comparisons.row(number)?.place is none | some(:canceled(_, _))
  proved require if db.has_right_tubes() { not comparison.designs.is_empty() }
  claim if (old db).is_valid() { db.is_valid() }

  db.comparisons.put(number, Comparison { ..comparison, place: :waiting })
  spec waiting = db
  prove if (old db).has_right_tubes() { db.has_right_tubes() }
  try_to_place(edit db, number)
  proof placing_makes_no_room(waiting, db)
}

// Admits a comparison under the next number, which it returns.
pub fn admit_new(
  edit db: State,
  take comparison: Comparison,
  take purpose: Private<Purpose>,
) -> Int {
  proved require comparison.place is :waiting and not comparison.designs.is_empty()

  db.last_comparison += 1
  number = db.last_comparison
  if db.comparisons.has(number) { panic("a number is never used again") }
  db.purposes.insert(number, purpose)
  admit(edit db, number, comparison)
  number
}

// Every change that makes room ends with this, so that no new order can get there first.
pub fn place_waiting(edit db: State) {
  claim only_adds_tubes(old db, db)
  claim places_only_whole(old db, db)
  claim only_moves_waiting(old db, db)
  claim if (old db).has_right_tubes() { db.has_right_tubes() }
  claim every number: Int {
    if (old db).is_canceled(number) { db.is_canceled(number) }
  }

  // Nobody who fits is left waiting, and each has its turn: remakes first, and the oldest first.
  claim db.leaves_nobody_waiting()
  claim every number: Int {
    if (old db).comparisons.row(number)?.place == :waiting {
      had_its_turn(old db, db, number) and passes_over_no_run(db, number)
    }
  }

  queue = db.waiting_numbers()
  for done, number in queue {
    invariant places_only_whole(old db, db)
    invariant if (old db).has_right_tubes() { db.has_right_tubes() }
    invariant every ahead in queue[..done] {
      if db.comparisons.row(ahead) is some(it) and it.place is :waiting {
        db.has_no_room_for(it.designs)
      }
    }

    invariant every ahead in queue[..done] { had_its_turn(old db, db, ahead) }
    invariant every ahead in queue[..done] { passes_over_no_run(db, ahead) }
    invariant every later in queue[done..] { all_are_ahead_of(later, old db, db) }
    invariant every later in queue[done..] { db.comparisons.row(later)?.place == :waiting }

    spec earlier = db
    proof turn_has_the_room_thats_left(old db, db, number)
    try_to_place(edit db, number)
    proof placing_makes_no_room(earlier, db)
    proof turn_leaves_earlier_turns(old db, earlier, db, number)
    proof turn_is_ahead_of_later_turns(old db, earlier, db, number)
  }
}
