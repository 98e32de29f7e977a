// What each of the rules in state.stet means. They compare the data before a change and after it.
part of state

// ## Who may change what

fn is_manager(tx: Tx) -> Bool { tx.role >= Role.manager.rank() }

fn sets_own_name(before: State, after: State, tx: Tx) -> Bool {
  after.names.all_changes(before.names, (id, _, _) => is_manager(tx) or id == tx.user_id)
}

fn may_change_catalog(before: State, after: State, tx: Tx) -> Bool {
  after.designs.all_changes(before.designs, (_, _, _) => is_manager(tx))
}

// A scientist's order changes a run's tubes, and nothing else about it.
fn may_change_runs(before: State, after: State, tx: Tx) -> Bool {
  after.runs.all_changes(before.runs, (_, old_run, new_run) => {
    is_manager(tx)
      or (old_run is some(was) and new_run is some(now) and Run { ..was, rack: now.rack } == now)
  })
}

// ## How a run may change

fn keeps_run_sizes(before: State, after: State) -> Bool {
  after.runs.all_changes(before.runs, (_, old_run, new_run) => {
    (some(was), some(now)) = (old_run, new_run) else return true
    now.rack.slots.size == was.rack.slots.size
  })
}
