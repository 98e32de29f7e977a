// How all the rows agree with one another. state.stet proves that a server only starts on rows
// that are valid, and that every mutation keeps them so. None of this runs.
part of state

pub spec fn State.is_valid(self) -> Bool { @has_right_tubes() and @leaves_nobody_waiting() }

pub spec fn State.has_right_tubes(self) -> Bool {
  opaque
  @has_no_empty_order() and @splits_no_comparison() and @wastes_no_tube()
}

pub proof fn new_state_is_valid() { claim State {}.is_valid() }

pub spec fn State.has_no_empty_order(self) -> Bool {
  every number: Int {
    if @comparisons.row(number) is some(comparison) { not comparison.designs.is_empty() }
  }
}

pub spec fn State.splits_no_comparison(self) -> Bool {
  every number: Int {
    if @comparisons.row(number) is some(it) and it.place is :in_run(run) {
      has_all_tubes(@runs.row(run), number, it.designs)
    }
  }
}

pub spec fn has_all_tubes(run: Run?, number: Int, designs: [Text]) -> Bool {
  opaque
  run is some(it) and every design in designs { has_tube_for(it.rack.slots, number, design) }
}

pub spec fn State.wastes_no_tube(self) -> Bool {
  every run: Int, number: Int, design: Text {
    if makes_for(@runs.row(run), number, design) {
      needs_from(@comparisons.row(number), run, design)
    }
  }
}

pub spec fn makes_for(run: Run?, number: Int, design: Str) -> Bool {
  opaque
  run is some(it) and has_tube_for(it.rack.slots, number, design)
}

pub spec fn needs_from(comparison: Comparison?, run: Int, design: Str) -> Bool {
  comparison is some(it) and it.place == :in_run(run) and it.designs.has(design)
}

// This repeats `Run.takes` on purpose, so that a slip there doesn't change what's claimed too.
pub spec fn has_room(run: Run, designs: Designs) -> Bool {
  run.stage is :open and run.rack.has_room_for(designs)
}

pub spec fn State.has_no_room_for(self, designs: Designs) -> Bool {
  every number: Int {
    if @runs.row(number) is some(run) { not has_room(run, designs) }
  }
}

pub spec fn State.leaves_nobody_waiting(self) -> Bool {
  every number: Int {
    if @comparisons.row(number) is some(it) and it.place is :waiting {
      @has_no_room_for(it.designs)
    }
  }
}

// ## Why each change keeps them so

spec fn differ_only_in(before: State, after: State, number: Int, run: Int?) -> Bool {
  (every other: Int {
    other == number or identical(after.comparisons.row(other), before.comparisons.row(other))
  })
    and every other: Int {
      other == run or identical(after.runs.row(other), before.runs.row(other))
    }
}

pub proof fn adding_splits_nothing(was: Run, now: Run) {
  require keeps_tubes(was.rack.slots, now.rack.slots)
  claim every number: Int, designs: Designs {
    if has_all_tubes(was, number, designs) { has_all_tubes(now, number, designs) }
  }

  prove every number: Int, design: Text {
    if has_tube_for(was.rack.slots, number, design) { has_tube_for(now.rack.slots, number, design) }
  }
}

pub proof fn booking_keeps_right_tubes(before: State, after: State, number: Int, run: Int) {
  require differ_only_in(before, after, number, run)
  require before.comparisons.row(number) is some(order)
    and order.place is :waiting
    and after.comparisons.row(number) == Comparison { ..order, place: :in_run(run) }
    and before.runs.row(run) is some(was)
    and after.runs.row(run) is some(now)
    and keeps_tubes(was.rack.slots, now.rack.slots)
    and adds_only(was.rack.slots, now.rack.slots, number, order.designs)
    and every design in order.designs { has_tube_for(now.rack.slots, number, design) }
  claim if before.has_right_tubes() { after.has_right_tubes() }

  if not before.has_right_tubes() { return }
  (some(order), some(was), some(now)) =
    (before.comparisons.row(number), before.runs.row(run), after.runs.row(run)) else return
  adding_splits_nothing(was, now)
  prove every other: Int, design: Text {
    if has_tube_for(now.rack.slots, other, design) {
      has_tube_for(was.rack.slots, other, design) or (other == number and order.designs.has(design))
    }
  }

  prove every other: Int, design: Text {
    if makes_for(after.runs.row(run), other, design) {
      makes_for(before.runs.row(run), other, design)
        or (other == number and order.designs.has(design))
    }
  }

  prove after.has_no_empty_order()
  prove after.splits_no_comparison()
  prove after.wastes_no_tube()
}

pub proof fn canceling_keeps_right_tubes(before: State, after: State, number: Int, run: Int?) {
  require differ_only_in(before, after, number, run)
  require before.comparisons.row(number) is some(order)
    and after.comparisons.row(number) is some(canceled)
    and canceled.designs == order.designs
    and canceled.place is :canceled(_, _)
    and order.place == (if run is some(it) { :in_run(it) } else { :waiting })
  require if run is some(it) {
    before.runs.row(it) is some(was)
      and after.runs.row(it) is some(now)
      and every other: Int, design: Text {
        has_tube_for(now.rack.slots, other, design)
          == (other != number and has_tube_for(was.rack.slots, other, design))
      }
  }

  claim if before.has_right_tubes() { after.has_right_tubes() }

  if not before.has_right_tubes() { return }
  if run is some(it) {
    prove every other: Int, design: Text {
      if makes_for(after.runs.row(it), other, design) {
        other != number and makes_for(before.runs.row(it), other, design)
      }
    }

    prove every other: Int, designs: Designs {
      if other != number and has_all_tubes(before.runs.row(it), other, designs) {
        has_all_tubes(after.runs.row(it), other, designs)
      }
    }
  }

  prove after.has_no_empty_order()
  prove after.splits_no_comparison()
  prove after.wastes_no_tube()
}

pub proof fn opening_keeps_right_tubes(before: State, after: State, run: Int) {
  require identical(after.comparisons, before.comparisons)
  require every other: Int {
    other == run or identical(after.runs.row(other), before.runs.row(other))
  }

  require before.runs.row(run) is none and after.runs.row(run) is some(now) and now.rack.is_empty()
  claim if before.has_right_tubes() { after.has_right_tubes() }

  if not before.has_right_tubes() { return }
  prove every number: Int, design: Text { not makes_for(after.runs.row(run), number, design) }
  prove every number: Int, designs: Designs {
    not has_all_tubes(before.runs.row(run), number, designs)
  }

  prove after.has_no_empty_order()
  prove after.splits_no_comparison()
  prove after.wastes_no_tube()
}
