// These tests break each rule on purpose. The mutations never do, so nothing else would notice if a
// rule were weakened or removed.

import time
import ./lab/rack { Rack }

const a_design = Design { kind: :candidate, target: "", format: "", notes: "" }

fn starting_state() -> State {
  var lab = State {}
  lab.designs.insert("A", a_design)
  lab.runs.insert(1, Run { starts: time.date(Moment.epoch()), label: "", rack: Rack(4) })
  lab
}

// Returns the name of the rule that this edit breaks, if it breaks one.
fn broken_rule(user_id: Str, role: Role, make_edit: fn(edit State)) -> Text? {
  before = starting_state()
  var after = copy before, tx = saved_state.fake_tx(user_id, Moment.epoch(), role.rank())
  make_edit(edit after)
  saved_state.run_rules(before, after, edit tx)
  tx.broken_rule.map(rule => "{rule.text()}")
}

test "only a manager can set someone else's name" {
  expect broken_rule("ann", :newcomer, lab => lab.names.put("ann", "Ann")) is none
  expect broken_rule("meg", :manager, lab => lab.names.put("ann", "Ann")) is none
  expect broken_rule("bo", :scientist, lab => lab.names.put("ann", "Ann"))
    == "only a manager can set someone else's name"
}

test "only a manager changes the catalog" {
  expect broken_rule("meg", :manager, lab => lab.designs.put("Z", a_design)) is none
  expect broken_rule("ann", :scientist, lab => lab.designs.put("Z", a_design))
    == "only a manager changes the catalog"
}

fn edit_run(edit lab: State, number: Int, change: fn(edit Run)) {
  expect lab.runs.update(number, change)
}

test "only a manager opens, plans, locks or deletes a run" {
  rule = "only a manager opens, plans, locks or deletes a run"
  expect broken_rule("meg", :manager, lab => edit_run(edit lab, 1, it => { it.label = "CHO" }))
    is none
  expect broken_rule("ann", :scientist, lab => edit_run(edit lab, 1, it => { it.label = "CHO" }))
    == rule
  expect broken_rule("ann", :scientist, lab => lab.runs.remove(1)) == rule
}

test "a run's number of tubes is fixed" {
  expect broken_rule("meg", :manager, lab => edit_run(edit lab, 1, it => { it.rack = Rack(5) }))
    == "a run's number of tubes is fixed"
}
