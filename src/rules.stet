// The rules that every change to the saved data has to pass. If one is broken, nothing is saved.
// Those with a `proved require` are also proved for every mutation, including any that's added
// later.
part of state

fn is_manager(tx: Tx) -> Bool { tx.role >= Role.manager.rank() }

fn catalog_rules(before: State, after: State, edit tx: Tx) {
  by_manager = after.designs.all_changes(before.designs, (_, _, _) => is_manager(tx))
  kept_by_manager = tx.keeps_rule("only a manager changes the catalog", by_manager)
  proved require kept_by_manager
}

fn run_rules(before: State, after: State, edit tx: Tx) {
  by_manager = after.runs.all_changes(before.runs, (_, old_run, new_run) => {
    is_manager(tx)
      or (old_run is some(was) and new_run is some(now) and Run { ..was, rack: now.rack } == now)
  })

  kept_by_manager = tx.keeps_rule("only a manager opens, plans, locks or deletes a run", by_manager)
  proved require kept_by_manager

  same_size = after.runs.all_changes(before.runs, (_, old_run, new_run) => {
    was = old_run else return true
    new_run is none or new_run?.rack.slots.size == was.rack.slots.size
  })

  kept_same_size = tx.keeps_rule("a run's number of tubes is fixed", same_size)
  proved require kept_same_size
}
