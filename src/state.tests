// These tests break each rule on purpose. The mutations never do, so nothing else would notice if a
// rule were weakened or removed.

const a_design = Design { kind: :candidate, target: "", format: "", notes: "" }

fn starting_state() -> State {
  var lab = State {}
  lab.designs.insert("A", a_design)
  lab
}

// Returns the name of the rule that this edit breaks, if it breaks one.
fn broken_rule(user_id: Str, role: Role, make_edit: fn(edit State)) -> Text? {
  before = starting_state()
  var after = copy before, tx = saved_state.fake_tx(user_id, Moment.epoch(), role.rank())
  make_edit(edit after)
  saved_state.run_rules(before, after, edit tx)
  tx.broken_rule.map(rule => "{rule.text()}")
}

test "only a manager can set someone else's name" {
  expect broken_rule("ann", :newcomer, lab => lab.names.put("ann", "Ann")) is none
  expect broken_rule("meg", :manager, lab => lab.names.put("ann", "Ann")) is none
  expect broken_rule("bo", :scientist, lab => lab.names.put("ann", "Ann"))
    == "only a manager can set someone else's name"
}

test "only a manager changes the catalog" {
  expect broken_rule("meg", :manager, lab => lab.designs.put("Z", a_design)) is none
  expect broken_rule("ann", :scientist, lab => lab.designs.put("Z", a_design))
    == "only a manager changes the catalog"
}
