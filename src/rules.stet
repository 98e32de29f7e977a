// What each of the rules in state.stet means, under the same headings and in the same order. They
// compare the data before a change and after it.
part of state

fn is_manager(tx: Tx) -> Bool { tx.role >= Role.manager.rank() }
fn is_let_in(tx: Tx) -> Bool { tx.role >= Role.scientist.rank() }

// ## People

fn sets_own_name(before: State, after: State, tx: Tx) -> Bool {
  after.names.all_changes(before.names, (id, _, _) => is_manager(tx) or id == tx.user_id)
}

// ## The catalog

fn may_change_catalog(before: State, after: State, tx: Tx) -> Bool {
  after.designs.all_changes(before.designs, (_, _, _) => is_manager(tx))
}

// These two are only about a new design, since an older one may have been ordered, and has to stay.
fn adds_legible_codes(before: State, after: State) -> Bool {
  after.designs.all_changes(before.designs, (code, was, _) => was is not none or is_legible(code))
}

fn adds_plain_hyphens(before: State, after: State) -> Bool {
  after.designs.all_changes(
    before.designs,
    (code, was, _) => was is not none or not has_odd_dash(code),
  )
}

// ## Runs

// A scientist's order changes a run's tubes, and nothing else about it.
fn may_change_runs(before: State, after: State, tx: Tx) -> Bool {
  after.runs.all_changes(before.runs, (_, old_run, new_run) => {
    is_manager(tx)
      or (old_run is some(was) and new_run is some(now) and Run { ..was, rack: now.rack } == now)
  })
}

fn keeps_run_sizes(before: State, after: State) -> Bool {
  after.runs.all_changes(before.runs, (_, old_run, new_run) => {
    (some(was), some(now)) = (old_run, new_run) else return true
    now.rack.slots.size == was.rack.slots.size
  })
}

fn stages_advance(before: State, after: State) -> Bool {
  after.runs.all_changes(before.runs, (_, old_run, new_run) => {
    match (old_run?.stage, new_run?.stage) {
      (none, some(:open)) | (some(:open), none) => true
      (some(:open), some(:locked)) | (some(:locked), some(:complete)) => true
      (was, now) => was == now
    }
  })
}

// Each time is set by the change that reaches its stage, and by no other.
fn records_times(before: State, after: State, tx: Tx) -> Bool {
  after.runs.all_changes(before.runs, (_, old_run, new_run) => {
    now = new_run else return true
    reached = if old_run?.stage == now.stage { none } else { some(now.stage) }
    now.locked_at == (if reached == :locked { some(tx.now) } else { old_run?.locked_at })
      and now.completed_at
        == (if reached == :complete { some(tx.now) } else { old_run?.completed_at })
  })
}

fn locks_filled_runs(before: State, after: State) -> Bool {
  after.runs.all_changes(before.runs, (_, old_run, new_run) => {
    (some(was), some(now)) = (old_run, new_run) else return true
    was.stage is not :open or now.stage is :open or now.rack.slots.any(slot => slot is not none)
  })
}

// ## Locked runs

fn keeps_locked_runs(before: State, after: State) -> Bool {
  after.runs.all_changes(before.runs, (_, old_run, new_run) => {
    was = old_run else return true
    was.stage is :open or new_run?.rack == was.rack
  })
}

// Another rule keeps a design that has been ordered in the catalog, so this is about edits.
fn keeps_locked_proteins(before: State, after: State) -> Bool {
  after.designs.all_changes(before.designs, (code, was, now) => {
    if was is none or now is none { return true }
    locked = before.locked_runs_with(code)
    locked.all(run => after.protein_in(run, code) == before.protein_in(run, code))
  })
    and after.locked_proteins.all_changes(before.locked_proteins, ((run, code), was, now) => {
      was is none
        and now == before.protein_in(run, code)
        and before.runs.read(run, it => it.stage) is some(:locked | :complete)
    })
}

fn keeps_locked_plans(before: State, after: State) -> Bool {
  after.runs.all_changes(before.runs, (_, old_run, new_run) => {
    was = old_run else return true
    was.stage is :open or (new_run?.starts == was.starts and new_run?.label == was.label)
  })
}

fn State.is_in_locked_run(self, comparison: Comparison?) -> Bool {
  comparison?.place is some(:in_run(number))
    and @runs.read(number, run => run.stage) is some(:locked | :complete)
}

// This goes by the comparison's own row, so it doesn't depend on what the run's tubes say.
fn keeps_locked_orders(before: State, after: State) -> Bool {
  after.comparisons.all_changes(before.comparisons, (_, was, now) => {
    not before.is_in_locked_run(was) and not before.is_in_locked_run(now)
  })
}

// ## Failed tubes

fn may_mark(before: State, after: State, tx: Tx) -> Bool {
  after.failures.all_changes(before.failures, (_, _, changed) => {
    failure = changed else return is_manager(tx)
    is_manager(tx) and failure.marked_by == tx.user_id and failure.marked_at == tx.now
  })
}

fn marks_locked_tubes(before: State, after: State) -> Bool {
  after.failures.all_changes(before.failures, ((number, code), _, now) => {
    now is none
      or before.runs.read(number, run => run.stage is not :open and run.rack.has(code)) == true
  })
}

// ## Ordering

fn orders_for_self(before: State, after: State, tx: Tx) -> Bool {
  after.comparisons.all_new_values(
    before.comparisons,
    comparison => comparison.scientist_id,
    id => id == tx.user_id and is_let_in(tx),
  )
}

fn describes_own(before: State, after: State, tx: Tx) -> Bool {
  after.purposes.all_changes(before.purposes, (number, _, purpose) => {
    is_let_in(tx)
      and purpose?.owner == tx.user_id
      and after.comparisons.get(number)?.scientist_id == tx.user_id
  })
}

// The only way to another run is to be canceled, and then restored by a later change.
fn keeps_orders(before: State, after: State) -> Bool {
  after.comparisons.all_changes(before.comparisons, (_, old_order, new_order) => {
    was = old_order else return true
    now = new_order else return false
    Comparison { ..was, place: now.place } == now and match was.place {
      :waiting => true
      :in_run(_) => now.place is :canceled(_, _)
      :canceled(_, _) => now.place is not :canceled(_, _)
    }
  })
}

// Returns the comparison if this change orders it or restores it.
fn ordered_or_restored(was: Comparison?, now: Comparison?) -> Comparison? {
  if was?.place is none | some(:canceled(_, _)) { now } else { none }
}

// The catalog may change afterwards, so this is only about a new or restored comparison.
fn orders_whats_offered(before: State, after: State) -> Bool {
  after.comparisons.all_changes(before.comparisons, (_, old_order, new_order) => {
    order = ordered_or_restored(old_order, new_order) else return true
    order.designs.all(code => {
      kind: Kind = if order.references.has(code) { :reference } else { :candidate }
      after.designs.get(code) is some(design) and design.kind == kind and not design.is_retired
    })
  })
}

fn orders_within_limit(before: State, after: State) -> Bool {
  after.comparisons.all_changes(before.comparisons, (_, old_order, new_order) => {
    order = ordered_or_restored(old_order, new_order) else return true
    before.pending_count(order.scientist_id) < max_pending
  })
}

// ## Canceling and restoring

fn may_act_on(comparison: Comparison, tx: Tx) -> Bool {
  is_let_in(tx) and (tx.user_id == comparison.scientist_id or is_manager(tx))
}

fn may_cancel(before: State, after: State, tx: Tx) -> Bool {
  after.comparisons.all_changes(before.comparisons, (_, _, changed) => {
    comparison = changed else return true
    :canceled(by, at) = comparison.place else return true
    by == tx.user_id and at == tx.now and may_act_on(comparison, tx)
  })
}

fn may_restore(before: State, after: State, tx: Tx) -> Bool {
  after.comparisons.all_changes(before.comparisons, (_, old_order, _) => {
    was = old_order else return true
    :canceled(by, at) = was.place else return true
    by == tx.user_id and tx.now <= at + time_to_restore and may_act_on(was, tx)
  })
}

// An edit records nothing for a canceled comparison, so a design with no row may have changed.
fn restores_whats_on_record(before: State, after: State) -> Bool {
  after.comparisons.all_changes(before.comparisons, (number, old_order, _) => {
    was = old_order else return true
    was.place is not :canceled(_, _) or before.has_all_on_record(number, was)
  })
}

// ## Tubes and placing

pub fn State.is_canceled(self, number: Int) -> Bool {
  @comparisons.get(number)?.place is some(:canceled(_, _))
}

// Whether each comparison that needed this tube still has it, or has been canceled.
fn State.keeps_tube(self, was: Tube?, now: Tube?) -> Bool {
  tube = was else return true
  tube.needed_by.all(
    number => @is_canceled(number) or (holds(now, tube.design) and serves(now, number))
  )
}

// Checking a run's tubes against its comparisons is slow when many share it. A change that leaves
// the tubes alone, as a lock does, can't set them at odds, and mustn't run out of time on that.
fn has_same_tubes(old_run: Run?, new_run: Run?) -> Bool {
  old_run is some(was) and new_run is some(now) and now.rack == was.rack
}

// The next rule, said of all the runs at once. `cancel` and `restore` claim this, since the prover
// doesn't otherwise find that they keep the rule.
pub spec fn leaves_needed_tubes(before: State, after: State) -> Bool {
  opaque
  every run: Int {
    if before.runs.row(run) is some(was) {
      after.runs.row(run) is some(now)
        and now.rack.slots.size == was.rack.slots.size
        and every i, slot in was.rack.slots { after.keeps_tube(slot, now.rack.slots[i]) }
    }
  }
}

fn keeps_needed_tubes(before: State, after: State) -> Bool {
  claim if leaves_needed_tubes(before, after) { result }

  after.runs.all_changes(before.runs, (_, old_run, new_run) => {
    if has_same_tubes(old_run, new_run) { return true }
    was = old_run else return true
    now = new_run else return was.rack.is_empty()
    now.rack.slots.size == was.rack.slots.size and every i in 0..was.rack.slots.size {
      after.keeps_tube(was.rack.slots[i], now.rack.slots[i])
    }
  })
}

pub fn State.is_whole(self, number: Int, comparison: Comparison) -> Bool {
  claim result
    == if comparison.place is :in_run(run) {
      has_all_tubes(@runs.row(run), number, comparison.designs)
    } else {
      true
    }

  :in_run(run_number) = comparison.place else return true
  run = @runs.get(run_number) else return false
  comparison.designs.all(design => has_tube_for(run.rack.slots, number, design))
}

fn places_whole(before: State, after: State) -> Bool {
  after.comparisons.all_changes(before.comparisons, (number, _, changed) => {
    after.is_whole(number, changed else return true)
  })
}

fn places_earliest(before: State, after: State) -> Bool {
  after.comparisons.all_changes(before.comparisons, (_, _, changed) => {
    comparison = changed else return true
    :in_run(number) = comparison.place else return true
    run = after.runs.get(number) else return false
    after.open_runs().all(((other_number, other)) => {
      (other.starts, other_number) >= (run.starts, number) or not other.takes(comparison.designs)
    })
  })
}

// ## Remakes
// These are about a new remake, and `remakes_once` is about a restored one too. From then on,
// `keeps_orders` lets it be placed, canceled or restored, and nothing else.

fn new_remake(was: Comparison?, now: Comparison?) -> (Int, Comparison)? {
  (none, some(remake)) = (was, now) else return none
  (try remake.remake_of, remake)
}

fn remakes_own(before: State, after: State) -> Bool {
  after.comparisons.all_changes(before.comparisons, (_, was, now) => {
    (original, remake) = new_remake(was, now) else return true
    before.comparisons.get(original)?.scientist_id == remake.scientist_id
  })
}

fn remakes_whats_lost(before: State, after: State) -> Bool {
  after.comparisons.all_changes(before.comparisons, (_, was, now) => {
    (number, remake) = new_remake(was, now) else return true
    original = before.comparisons.get(number) else return false
    lost = before.lost_by(original)
    remake.references == original.references and remake.candidates().all(code => lost.has(code))
  })
}

// No other remake of this original has one of its candidates, unless that was canceled.
pub fn State.is_only_remake_of(self, number: Int, original: Int, remake: Comparison) -> Bool {
  claim result == every other: Int, code: Text {
    if other != number and remake.designs.has(code) and not remake.references.has(code) {
      not is_remaking(@comparisons.row(other), original, code)
    }
  }

  candidates = remake.candidates()
  @standing_remakes_of(original).all(((other_number, other)) => {
    other_number == number or candidates.all(code => not other.designs.has(code))
  })
}

pub spec fn is_remaking(comparison: Comparison?, original: Int, code: Str) -> Bool {
  comparison is some(it)
    and it.remake_of == original
    and it.place is not :canceled(_, _)
    and it.designs.has(code)
}

fn remakes_once(before: State, after: State) -> Bool {
  after.comparisons.all_changes(before.comparisons, (number, was, now) => {
    remake = ordered_or_restored(was, now) else return true
    original = remake.remake_of else return true
    after.is_only_remake_of(number, original, remake)
  })
}

// ## The record of what was ordered
// ordered_recipes.stet says when a record is made.

// No edit goes unrecorded, and no record is changed, removed or wrongly made.
fn keeps_ordered_recipes(before: State, after: State) -> Bool {
  edits_leave_records(before, after)
    and after.ordered_recipes.all_changes(before.ordered_recipes, ((number, code), was, now) => {
      (none, some(record)) = (was, now) else return false
      may_record(before, after, number, code, record)
    })
}

// After the lock, `keeps_locked_proteins` holds what's made still, so no record is needed.
fn edits_leave_records(before: State, after: State) -> Bool {
  after.designs.all_changes(before.designs, (code, old_design, new_design) => {
    (some(was), some(now)) = (old_design, new_design) else return true
    (now.target == was.target and now.format == was.format)
      or before.pending_with(code).all(number => after.ordered_recipes.has((number, code)))
  })
}

// An edit or a cancellation records what the catalog had, for a comparison that was waiting or
// scheduled. A new comparison only has records if it's a remake, and `remakes_as_ordered` says
// what's in those.
fn may_record(before: State, after: State, number: Int, code: Str, record: Recipe) -> Bool {
  if before.comparisons.has(number) {
    before.designs.get(code) is some(design)
      and record.target == design.target
      and record.format == design.format
      and before.is_pending(number)
  } else {
    after.is_remake(number)
  }
}

fn remakes_as_ordered(before: State, after: State) -> Bool {
  after.comparisons.all_changes(before.comparisons, (number, was, now) => {
    (original, remake) = new_remake(was, now) else return true
    remake.designs.all(code => {
      after.ordered_recipes.get((number, code)) == before.recipe_as_ordered(original, code)
    })
  })
}

// ## Sizes and numbers

// This is a rule and not an invariant, so that the limit can be lowered without refusing old rows.
fn sizes_are_in_range(before: State, after: State) -> Bool {
  after.runs.all_new_values(before.runs, run => run.rack.slots.size, size => 2 <= size <= max_tubes)
    and after.comparisons.all_new_values(
      before.comparisons,
      order => order.designs.size,
      size => size <= max_tubes,
    )
}

// A new row's number is above every earlier one, even a deleted run's. So a lower number is older.
fn numbers_go_up(before: State, after: State) -> Bool {
  after.last_run >= before.last_run
    and after.last_comparison >= before.last_comparison
    and after.runs.all_changes(before.runs, (number, was, _) => {
      was is not none or number > before.last_run
    })
    and after.comparisons.all_changes(before.comparisons, (number, was, _) => {
      was is not none or number > before.last_comparison
    })
}

// ## Invariants: tubes and places
// Each of these can be broken from two tables, so it looks at the changes to both. valid.stet says
// the same of all the rows at once.

fn State.are_whole_in(self, run: Int) -> Bool {
  claim result == every number: Int {
    if @comparisons.row(number) is some(it) and it.place == :in_run(run) {
      has_all_tubes(@runs.row(run), number, it.designs)
    }
  }

  placed = @comparisons.all_with_key(it => it.run, run).to_list()
  placed.all(((number, comparison)) => @is_whole(number, comparison))
}

fn comparisons_are_whole(before: State, after: State) -> Bool {
  claim if after.splits_no_comparison() { result }

  places_whole(before, after) and after.runs.all_changes(before.runs, (run, was, now) => {
    has_same_tubes(was, now) or after.are_whole_in(run)
  })
}

fn State.needs_every_tube(self, run_number: Int) -> Bool {
  claim result == every number: Int, design: Text {
    if makes_for(@runs.row(run_number), number, design) {
      needs_from(@comparisons.row(number), run_number, design)
    }
  }

  run = @runs.get(run_number) else return true
  placed = @comparisons.all_with_key(it => it.run, run_number).to_map()
  prove every slot in run.rack.slots {
    if slot is some(tube) {
      every number in tube.needed_by { makes_for(@runs.row(run_number), number, tube.design) }
    }
  }

  run.rack.slots.all(slot => {
    tube = slot else return true
    tube.needed_by.all(number => placed.get(number) is some(it) and it.designs.has(tube.design))
  })
}

fn tubes_are_needed(before: State, after: State) -> Bool {
  claim if after.wastes_no_tube() { result }

  after.runs.all_changes(before.runs, (number, was, now) => {
    has_same_tubes(was, now) or after.needs_every_tube(number)
  })
    and after.comparisons.all_old_rows(before.comparisons, was => {
      :in_run(number) = was.place else return true
      after.needs_every_tube(number)
    })
}

fn State.has_run_for(self, designs: Designs) -> Bool {
  claim result == not @has_no_room_for(designs)

  @open_runs().any(((_, run)) => run.takes(designs))
}

fn State.has_someone_waiting_for(self, run: Run) -> Bool {
  claim result == any number: Int {
    @comparisons.row(number) is some(it) and it.place is :waiting and has_room(run, it.designs)
  }

  if run.stage is not :open { return false }  // So a long waiting list can't hold up a lock.
  @comparisons
    .all_with_key(it => it.waiting, true)
    .to_list()
    .any(((_, it)) => run.takes(it.designs))
}

fn nobody_waits_needlessly(before: State, after: State) -> Bool {
  claim if after.leaves_nobody_waiting() { result }

  after.comparisons.all_changes(before.comparisons, (_, _, changed) => {
    comparison = changed else return true
    comparison.place is not :waiting or not after.has_run_for(comparison.designs)
  })
    and after.runs.all_changes(before.runs, (_, _, changed) => {
      not after.has_someone_waiting_for(changed else return true)
    })
}

// ## Invariants: comparisons and their numbers

fn orders_are_in_catalog(before: State, after: State) -> Bool {
  after.comparisons.all_new_values(
    before.comparisons,
    comparison => comparison.designs,
    codes => codes.all(code => after.designs.has(code)),
  )
    and after.designs.all_changes(before.designs, (code, _, changed) => {
      changed is not none or after.comparisons.count_by(it => it.design, code) == 0
    })
}

fn orders_are_comparable(before: State, after: State) -> Bool {
  after.comparisons.all_new_values(
    before.comparisons,
    order => (copy order.designs, copy order.references),
    ((designs, references)) => designs.any(code => not references.has(code))
      and not references.is_empty()
      and references.all(code => designs.has(code)),
  )
}

fn purposes_have_owners(before: State, after: State) -> Bool {
  after.comparisons.all_changes(before.comparisons, (number, was, now) => {
    was?.scientist_id == now?.scientist_id or after.purposes.get(number)?.owner == now?.scientist_id
  })
    and after.purposes.all_changes(before.purposes, (number, _, now) => {
      now?.owner == after.comparisons.get(number)?.scientist_id
    })
}

fn numbers_are_counted(before: State, after: State) -> Bool {
  after.runs.all_changes(before.runs, (number, was, _) => {
    was is not none or number <= after.last_run
  })
    and after.comparisons.all_changes(before.comparisons, (number, was, _) => {
      was is not none or number <= after.last_comparison
    })
}

// ## Invariants: the rows that a release starts on

// A start compares the rows with an empty State. The three invariants about tubes and places then
// test them all too, but the prover can't tell that, so this walks them plainly.
fn starts_valid(before: State, after: State) -> Bool {
  claim if after.is_valid() { result }
  claim if result and before.runs.size() == 0 and before.comparisons.size() == 0 {
    after.is_valid()
  }

  if before.runs.size() > 0 or before.comparisons.size() > 0 { return true }
  after.runs.all().keys().all(run => after.needs_every_tube(run))
    and after.comparisons.all().to_list().all(((number, it)) => {
      not it.designs.is_empty()
        and after.is_whole(number, it)
        and not (it.place is :waiting and after.has_run_for(it.designs))
    })
}
