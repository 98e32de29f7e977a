// What it means for the waiting list to go in turn, and the lemmas that prove it. It's said in
// terms of the tubes before and after, and not of the order that a loop takes. None of this runs.
part of schedule

// A waiting comparison only has to give way to the tubes that were there already, and to those
// that went to one that goes before it.
spec fn is_ahead_of(db: State, number: Int, was: Run, slot: Tube?) -> Bool {
  slot is some(tube)
    and (was.rack.has(tube.design) or tube.needed_by.any(other => db.goes_before(other, number)))
}

spec fn had_room_in_turn(
  before: State,
  after: State,
  run: Int,
  number: Int,
  designs: Designs,
) -> Bool {
  before.runs.row(run) is some(was)
    and after.runs.row(run) is some(now)
    and was.stage is :open
    and designs.size + now.rack.slots.count(
      slot => holds_other_than(slot, designs) and is_ahead_of(before, number, was, slot)
    ) <= now.rack.slots.size
}

// It got the earliest run that had room in its turn, and still waits only if none had. So a later
// comparison never takes the room that it would have had.
spec fn had_its_turn(before: State, after: State, number: Int) -> Bool {
  after.comparisons.row(number) is some(now) and match now.place {
    :in_run(chosen) => had_room_in_turn(before, after, chosen, number, now.designs)
      and every run: Int {
        if had_room_in_turn(before, after, run, number, now.designs) {
          comes_first(before, chosen, run)
        }
      }
    :waiting => every run: Int {
      not had_room_in_turn(before, after, run, number, now.designs)
    }
    :canceled(_, _) => false
  }
}

spec fn comes_first(db: State, first: Int, second: Int) -> Bool {
  db.runs.row(first) is some(a)
    and db.runs.row(second) is some(b)
    and (a.starts < b.starts or (a.starts == b.starts and first <= second))
}

// ## Why it holds

spec fn adds_tubes_only_for(before: State, after: State, number: Int) -> Bool {
  every run: Int {
    if before.runs.row(run) is some(was) and after.runs.row(run) is some(now) {
      every i, slot in now.rack.slots {
        if slot is some(tube) {
          every other in tube.needed_by { other == number or serves(was.rack.slots[i], other) }
        }
      }
    }
  }
}

spec fn all_are_ahead_of(number: Int, before: State, after: State) -> Bool {
  every run: Int {
    if before.runs.row(run) is some(was) and after.runs.row(run) is some(now) {
      every slot in now.rack.slots { slot is none or is_ahead_of(before, number, was, slot) }
    }
  }
}

// At the start of a comparison's turn, every tube is ahead of it.
proof fn turn_has_the_room_thats_left(start: State, now: State, number: Int) {
  require only_adds_tubes(start, now), all_are_ahead_of(number, start, now)
  claim every run: Int, designs: Designs {
    had_room_in_turn(start, now, run, number, designs)
      == (now.runs.row(run) is some(it) and has_room(it, designs))
  } by {
    if start.runs.row(run) is some(was) and now.runs.row(run) is some(it) {
      room_is_what_others_leave(it.rack, designs)
      count_same(
        it.rack.slots,
        slot => holds_other_than(slot, designs),
        slot => holds_other_than(slot, designs) and is_ahead_of(start, number, was, slot),
      )
    }
  }
}

proof fn counts_agree(xs: [Tube?], ys: [Tube?], test: fn(Tube?) -> Bool) {
  require xs.size == ys.size, every i in 0..xs.size { test(xs[i]) == test(ys[i]) }
  claim xs.count(test) == ys.count(test)

  if xs.size > 0 { counts_agree(xs[..xs.size - 1], ys[..ys.size - 1], test) }
}

// What a comparison takes isn't ahead of itself, or of one that goes before it.
proof fn turn_leaves_earlier_turns(start: State, before: State, after: State, placed: Int) {
  require only_adds_tubes(start, before),
    only_adds_tubes(before, after),
    adds_tubes_only_for(before, after, placed)
  claim every run: Int, number: Int, designs: Designs {
    if not start.goes_before(placed, number) {
      had_room_in_turn(start, after, run, number, designs)
        == had_room_in_turn(start, before, run, number, designs)
    }
  } by {
    if start.runs.row(run) is some(first)
        and before.runs.row(run) is some(was)
        and after.runs.row(run) is some(now) {
      prove every i in 0..was.rack.slots.size {
        is_ahead_of(start, number, first, was.rack.slots[i])
          == is_ahead_of(start, number, first, now.rack.slots[i])
      }

      counts_agree(
        was.rack.slots,
        now.rack.slots,
        slot => holds_other_than(slot, designs) and is_ahead_of(start, number, first, slot),
      )
    }
  }
}

// What a comparison takes is ahead of every one that goes after it.
proof fn turn_is_ahead_of_later_turns(start: State, before: State, after: State, placed: Int) {
  require only_adds_tubes(start, before),
    only_adds_tubes(before, after),
    adds_tubes_only_for(before, after, placed)
  claim every later: Int {
    if start.goes_before(placed, later) and all_are_ahead_of(later, start, before) {
      all_are_ahead_of(later, start, after)
    }
  } by {
    prove every run: Int {
      if start.runs.row(run) is some(first)
          and before.runs.row(run) is some(was)
          and after.runs.row(run) is some(now) {
        every i, slot in now.rack.slots {
          if slot is some(tube) { is_ahead_of(start, later, first, slot) }
        }
      }
    } by {
      if start.runs.row(run) is some(first)
          and before.runs.row(run) is some(was)
          and after.runs.row(run) is some(now) {
        prove every i, slot in now.rack.slots {
          if slot is some(tube) { was.rack.slots[i] is not none or tube.needed_by[0] == placed }
        }
      }
    }
  }
}
