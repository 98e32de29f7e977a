// These tests break each rule on purpose. The mutations never do, so nothing else would notice if a
// rule were weakened or removed. The headings are those of state.stet.

import time
import /share/terms { Stage }
import ./lab/rack { Rack }

const a_design = Design { kind: :candidate, target: "", format: "", notes: "" }

fn comparison_of(scientist_id: Str, designs: rack.Designs, place: comparison.Place) -> Comparison {
  Comparison { scientist_id, designs, references: ["R"], ordered_at: Moment.epoch(), place }
}

// Run 1 is full, with Ann's comparison 1 and Bo's comparison 2, which share R. Run 2 is empty.
fn starting_state() -> State {
  var lab = State { last_run: 2 }
  for code in ["A", "B", "C", "D"] { lab.designs.insert(code, a_design) }
  lab.designs.insert("R", Design { ..a_design, kind: :reference })
  for number in 1..=2 {
    lab.runs.insert(number, Run { starts: time.date(Moment.epoch()), label: "", rack: Rack(3) })
  }

  book(edit lab, 1, "ann", ["A", "R"], run: 1)
  book(edit lab, 2, "bo", ["B", "R"], run: 1)
  lab
}

fn edit_run(edit lab: State, number: Int, change: fn(edit Run)) {
  expect lab.runs.update(number, change)
}

fn book(edit lab: State, number: Int, scientist_id: Str, designs: rack.Designs, run: Int) {
  lab.comparisons.put(number, comparison_of(scientist_id, designs, :in_run(run)))
  lab.purposes.put(number, Private(scientist_id, Purpose { title: "Affinity" }))
  lab.last_comparison = number
  edit_run(edit lab, run, it => if it.rack.has_room_for(designs) { it.rack.book(number, designs) })
}

fn cancel(edit lab: State, number: Int, by: Str) {
  expect lab.comparisons.update(number, it => { it.place = :canceled(by: by, at: Moment.epoch()) })
  edit_run(edit lab, 1, it => it.rack.release(number))
}

// Returns the name of the rule that this edit breaks, if it breaks one. `stage` is run 1's.
fn broken_rule(user_id: Str, role: Role, stage: Stage = :open, make_edit: fn(edit State)) -> Text? {
  var before = starting_state()
  edit_run(edit before, 1, it => { it.stage = stage })
  broken_rule_from(before, user_id, role, make_edit)
}

fn broken_rule_from(before: State, user_id: Str, role: Role, make_edit: fn(edit State)) -> Text? {
  var after = copy before, tx = saved_state.fake_tx(user_id, Moment.epoch(), role.rank())
  make_edit(edit after)
  saved_state.run_rules(before, after, edit tx)
  tx.broken_rule.map(rule => "{rule.text()}")
}

fn passes(rule: fn(State, State) -> Bool, make_edit: fn(edit State)) -> Bool {
  var after = starting_state()
  make_edit(edit after)
  rule(starting_state(), after)
}

// ## People

test "only a manager can set someone else's name" {
  expect broken_rule("ann", :newcomer, lab => lab.names.put("ann", "Ann")) is none
  expect broken_rule("meg", :manager, lab => lab.names.put("ann", "Ann")) is none
  expect broken_rule("bo", :scientist, lab => lab.names.put("ann", "Ann"))
    == "only a manager can set someone else's name"
}

// ## The catalog

test "only a manager changes the catalog" {
  expect broken_rule("meg", :manager, lab => lab.designs.put("Z", a_design)) is none
  expect broken_rule("ann", :scientist, lab => lab.designs.put("Z", a_design))
    == "only a manager changes the catalog"
}

test "a code name has no hidden characters" {
  expect broken_rule("meg", :manager, lab => lab.designs.put("A\u{200b}", a_design))
    == "a code name has no hidden characters"

  // One that an earlier release listed can still be retired.
  var before = starting_state()
  before.designs.put("A\u{200b}", a_design)
  retired = Design { ..a_design, is_retired: true }
  expect broken_rule_from(before, "meg", :manager, lab => lab.designs.put("A\u{200b}", retired))
    is none
}

test "a code name has no dash but the plain hyphen" {
  code = "KES\u{2013}101"
  expect broken_rule("meg", :manager, lab => lab.designs.put(code, a_design))
    == "a code name has no dash but the plain hyphen"

  // One that an earlier release listed can still be edited and ordered.
  var before = starting_state()
  before.designs.put(code, a_design)
  edited = Design { ..a_design, format: "Fab" }
  expect broken_rule_from(before, "meg", :manager, lab => lab.designs.put(code, edited)) is none
  expect broken_rule_from(
    before,
    "ann",
    :scientist,
    lab => book(edit lab, 3, "ann", [code, "R"], run: 2),
  ) is none
}

// ## Runs

fn reach(edit run: Run, stage: Stage) {
  if stage == run.stage { return }
  run.stage = stage
  if stage is :locked { run.locked_at = Moment.epoch() }
  if stage is :complete { run.completed_at = Moment.epoch() }
}

test "only a manager opens, plans, locks or deletes a run" {
  rule = "only a manager opens, plans, locks or deletes a run"
  expect broken_rule("meg", :manager, lab => edit_run(edit lab, 1, it => { it.label = "CHO" }))
    is none
  expect broken_rule("ann", :scientist, lab => edit_run(edit lab, 1, it => { it.label = "CHO" }))
    == rule
  expect broken_rule("ann", :scientist, lab => lab.runs.remove(2)) == rule
}

test "a run's number of tubes is fixed" {
  expect broken_rule("meg", :manager, lab => edit_run(edit lab, 2, it => { it.rack = Rack(5) }))
    == "a run's number of tubes is fixed"
}

test "a run goes from open to locked to complete" {
  (from, to) = (each(Stage.all), each(Stage.all))
  broken =
    broken_rule("meg", :manager, from, lab => edit_run(edit lab, 1, it => reach(edit it, to)))
  is_allowed = Int(to) == Int(from) or Int(to) == Int(from) + 1
  expect broken
    == if is_allowed { none } else { some("a run goes from open to locked to complete") }
}

test "a run keeps the times when it was locked and completed" {
  (now, other) = (some(Moment.epoch()), some(Moment.epoch() + 1h))
  (from, to, locked_at, completed_at) = each<(Stage, Stage, Moment?, Moment?)>(
    (:open, :open, now, none),
    (:open, :locked, none, none),
    (:open, :locked, other, none),
    (:open, :locked, now, now),
    (:locked, :locked, now, none),
    (:locked, :complete, none, none),
    (:locked, :complete, now, now),
    (:complete, :complete, none, now),
  )
  broken = broken_rule("meg", :manager, from, lab => edit_run(edit lab, 1, it => {
    it = Run { ..it, stage: to, locked_at, completed_at }
  }))

  expect broken == "a run keeps the times when it was locked and completed"
}

test "an empty run isn't locked" {
  expect broken_rule("meg", :manager, lab => edit_run(edit lab, 2, it => reach(edit it, :locked)))
    == "an empty run isn't locked"
}

// ## Locked runs

test "a locked run's tube list never changes" {
  stage = each(Stage.locked, Stage.complete)
  rule = "a locked run's tube list never changes"
  expect broken_rule("ann", :scientist, stage, lab => cancel(edit lab, 1, by: "ann")) == rule
  expect broken_rule("ann", :scientist, stage, lab => book(edit lab, 3, "ann", ["B", "R"], run: 1))
    == rule
}

test "a locked tube's kind, target and format never change" {
  (stage, code) = (each(Stage.all), each("A", "C"))
  edited = each(
    Design { ..a_design, kind: :reference },
    Design { ..a_design, target: "EGFR" },
    Design { ..a_design, format: "IgG1" },
  )
  broken = broken_rule("meg", :manager, stage, lab => {
    if stage is :open { lab.ordered_recipes.put((1, "A"), a_design.recipe()) }
    lab.designs.put(code, edited)
  })

  rule = "a locked tube's kind, target and format never change"
  expect broken == if stage is :open or code == "C" { none } else { some(rule) }

  retired = Design { ..a_design, notes: "Unstable", is_retired: true }
  expect broken_rule("meg", :manager, stage, lab => lab.designs.put(code, retired)) is none
}

test "what's kept for a locked run is what it had, and stays" {
  (stage, rule) = (each(Stage.all), "a locked tube's kind, target and format never change")
  (had, edited) = (a_design.protein(), Design { ..a_design, format: "IgG1" })
  broken = broken_rule("meg", :manager, stage, lab => {
    lab.locked_proteins.put((1, "A"), had)
    lab.designs.put("A", edited)
  })

  expect broken == if stage is :open { some(rule) } else { none }
  expect broken_rule(
    "meg",
    :manager,
    stage,
    lab => lab.locked_proteins.put((1, "A"), edited.protein()),
  ) == rule

  var before = starting_state()
  edit_run(edit before, 1, it => { it.stage = :locked })
  before.locked_proteins.put((1, "A"), edited.protein())
  expect broken_rule_from(before, "meg", :manager, lab => lab.locked_proteins.remove((1, "A")))
    == rule
  expect broken_rule_from(before, "meg", :manager, lab => lab.locked_proteins.put((1, "A"), had))
    == rule
}

test "a locked run's start date and label never change" {
  (stage, later) = (each(Stage.all), time.date(Moment.epoch() + 24h))
  changes_label = each(true, false)
  broken = broken_rule("meg", :manager, stage, lab => edit_run(edit lab, 1, it => {
    if changes_label { it.label = "CHO" } else { it.starts = later }
  }))

  rule = "a locked run's start date and label never change"
  expect broken == if stage is :open { none } else { some(rule) }
}

// These leave the tubes alone, so the rule about a locked run's tube list doesn't see them.
test "no comparison joins or leaves a locked run" {
  (number, place) =
    each<(Int, comparison.Place)>((1, :canceled(by: "ann", at: Moment.epoch())), (3, :in_run(1)))
  broken = broken_rule("ann", :scientist, each(Stage.locked, Stage.complete), lab => {
    lab.comparisons.put(number, comparison_of("ann", ["A", "R"], place))
  })

  expect broken == "no comparison joins or leaves a locked run"
}

// Checking each of these comparisons against each tube would take hours, and a request has 10 s.
test "a lock is checked in no time, however many share the run" {
  var before = starting_state()
  numbers = List.filled_by(100_000, i => i + 3)
  for number in numbers {
    before.comparisons.put(number, comparison_of("bo", ["C", "R"], :in_run(2)))
  }

  (c, r) = (Tube { design: "C", needed_by: numbers }, Tube { design: "R", needed_by: numbers })
  edit_run(edit before, 2, it => { it.rack = Rack { slots: [c, r, none] } })
  expect broken_rule_from(
    before,
    "meg",
    :manager,
    lab => edit_run(edit lab, 2, it => reach(edit it, :locked)),
  ) is none
}

// ## Failed tubes

const a_mark = Failure { reason: "", marked_by: "meg", marked_at: Moment.epoch() }

// Run 1 is locked, and the tube of this design is marked.
fn after_failure_of(code: Str) -> State {
  var lab = starting_state()
  edit_run(edit lab, 1, it => { it.stage = :locked })
  lab.failures.put((1, code), a_mark)
  lab
}

test "only a manager marks a tube, in their own name, or takes a mark back" {
  rule = "only a manager marks a tube, in their own name, or takes a mark back"
  (before, role) = (after_failure_of("A"), each(Role.scientist, Role.manager))
  expected = if role is :manager { none } else { some(rule) }
  expect broken_rule_from(before, "meg", role, lab => lab.failures.put((1, "B"), a_mark))
    == expected
  expect broken_rule_from(before, "meg", role, lab => lab.failures.remove((1, "A"))) == expected

  forged = each(
    Failure { ..a_mark, marked_by: "max" },
    Failure { ..a_mark, marked_at: Moment.epoch() + 1h },
  )
  expect broken_rule_from(before, "meg", role, lab => lab.failures.put((1, "A"), forged)) == rule
}

test "only a filled tube of a locked or complete run is marked" {
  (stage, run, code) = (each(Stage.all), each(1, 3), each("A", "C"))
  rule = "only a filled tube of a locked or complete run is marked"
  expect broken_rule("meg", :manager, stage, lab => lab.failures.put((run, code), a_mark))
    == if stage is not :open and run == 1 and code == "A" { none } else { some(rule) }
}

// ## Ordering

test "nobody orders in someone else's name, or before they're let in" {
  rule = "nobody orders in someone else's name"
  expect broken_rule("ann", :scientist, lab => book(edit lab, 3, "ann", ["C", "R"], run: 2)) is none
  expect broken_rule("meg", :manager, lab => book(edit lab, 3, "ann", ["C", "R"], run: 2)) == rule
  expect broken_rule("mal", :newcomer, lab => book(edit lab, 3, "mal", ["C", "R"], run: 2)) == rule
}

test "only its scientist describes a comparison" {
  purpose = Private(each("ann", "meg"), Purpose { title: "Binding" })
  expect broken_rule("meg", :manager, lab => lab.purposes.put(1, purpose))
    == "only its scientist describes a comparison"
}

test "an order never changes, or moves to another run" {
  changed = each(
    comparison_of("ann", ["B", "R"], :in_run(1)),
    comparison_of("ann", ["A", "R"], :in_run(2)),
    comparison_of("ann", ["A", "R"], :waiting),
    Comparison { ..comparison_of("ann", ["A", "R"], :in_run(1)), remake_of: 2 },
  )
  expect broken_rule("ann", :scientist, lab => lab.comparisons.put(1, changed))
    == "an order never changes, or moves to another run"
}

test "a design is only ordered as the kind that it is, and not once it's retired" {
  (code, listed) = each(
    ("C", Design { ..a_design, is_retired: true }),
    ("C", Design { ..a_design, kind: :reference }),
    ("R", Design { ..a_design, kind: :reference, is_retired: true }),
    ("R", a_design),
  )
  var before = starting_state()
  before.designs.put(code, listed)
  expect broken_rule_from(
    before,
    "ann",
    :scientist,
    lab => book(edit lab, 3, "ann", ["C", "R"], run: 2),
  ) == "a design is only ordered as the kind that it is, and not once it's retired"

  // What was ordered earlier isn't held to the catalog as it is now.
  expect broken_rule_from(before, "ann", :scientist, lab => cancel(edit lab, 1, by: "ann")) is none
}

test "nobody orders while they have 500 comparisons waiting or in open runs" {
  (more, stage, by) = (each(498, 499), each(Stage.all), each("ann", "bo"))
  var before = starting_state()
  edit_run(edit before, 1, it => { it.stage = stage })
  gone = comparison_of("ann", ["A", "R"], :canceled(by: "ann", at: Moment.epoch()))
  before.comparisons.put(3, gone)
  for i in 0..more {
    before.comparisons.put(4 + i, comparison_of("ann", ["A", "B", "C", "R"], :waiting))
  }

  // Ann's comparison 1 only counts while run 1 is open.
  is_full = by == "ann" and more == 499 and stage is :open
  rule = "nobody orders while they have 500 comparisons waiting or in open runs"
  expect broken_rule_from(
    before,
    by,
    :scientist,
    lab => book(edit lab, 600, by, ["C", "R"], run: 2),
  ) == if is_full { some(rule) } else { none }
}

// ## Canceling and restoring

test "only its scientist or a manager cancels a comparison" {
  expect broken_rule("ann", :scientist, lab => cancel(edit lab, 1, by: "ann")) is none
  expect broken_rule("meg", :manager, lab => cancel(edit lab, 1, by: "meg")) is none
  named = each("ann", "bo")
  expect broken_rule("bo", :scientist, lab => cancel(edit lab, 1, by: named))
    == "only its scientist or a manager cancels a comparison"
}

test "a cancellation has the time when it was made" {
  broken = broken_rule("ann", :scientist, lab => {
    cancel(edit lab, 1, by: "ann")
    expect lab.comparisons.update(1, it => { it.place = :canceled("ann", Moment.epoch() + 1h) })
  })

  expect broken == "only its scientist or a manager cancels a comparison"
}

test "someone who is no longer let in can't cancel or describe what they ordered" {
  expect broken_rule("ann", :newcomer, lab => cancel(edit lab, 1, by: "ann"))
    == "only its scientist or a manager cancels a comparison"
  purpose = Private("ann", Purpose { title: "Binding" })
  expect broken_rule("ann", :newcomer, lab => lab.purposes.put(1, purpose))
    == "only its scientist describes a comparison"
}

// Ann's comparison 1 has been canceled, this long before the epoch.
fn after_cancellation(by: Str = "ann", ago: Duration = 0s) -> State {
  var lab = starting_state()
  lab.comparisons.put(1, comparison_of("ann", ["A", "R"], :canceled(by, Moment.epoch() - ago)))
  edit_run(edit lab, 1, it => it.rack.release(1))
  for code in ["A", "R"] { lab.ordered_recipes.put((1, code), a_design.recipe()) }
  lab
}

fn restore(edit lab: State, number: Int = 1, run: Int = 1) {
  expect lab.comparisons.update(number, it => { it.place = :in_run(run) })
  edit_run(edit lab, run, it => it.rack.book(number, ["A", "R"]))
}

test "only whoever canceled a comparison restores it, within 7 days" {
  (by, ago) = (each("ann", "meg"), each(168h, 168h + 1ms))
  (user, role, may_see_it) = each(
    ("ann", Role.scientist, true),
    ("ann", Role.newcomer, false),
    ("meg", Role.manager, true),
    ("meg", Role.scientist, false),
  )
  rule = "only whoever canceled a comparison restores it, within 7 days"
  expect broken_rule_from(after_cancellation(by, ago), user, role, lab => restore(edit lab))
    == if user == by and may_see_it and ago == 168h { none } else { some(rule) }
}

test "a comparison is only restored if all that it ordered is on record" {
  var before = after_cancellation()
  before.ordered_recipes.remove((1, each("A", "R")))
  expect broken_rule_from(before, "ann", :scientist, lab => restore(edit lab))
    == "a comparison is only restored if all that it ordered is on record"
}

test "restoring changes nothing that was ordered, and a cancellation isn't given more time" {
  restored = comparison_of("ann", ["A", "R"], :in_run(1))
  changed = each(
    Comparison { ..restored, designs: ["B", "R"] },
    Comparison { ..restored, references: ["A"] },
    Comparison { ..restored, ordered_at: Moment.epoch() + 1h },
    Comparison { ..restored, place: :canceled("ann", Moment.epoch()) },
  )
  before = after_cancellation(ago: 1h)
  expect broken_rule_from(before, "ann", :scientist, lab => lab.comparisons.put(1, changed))
    == "an order never changes, or moves to another run"
}

test "a restored comparison is held to the catalog and to the limit of 500, as a new one is" {
  var retired = after_cancellation(), full = after_cancellation(by: "meg")
  retired.designs.put("A", Design { ..a_design, is_retired: true })
  expect broken_rule_from(retired, "ann", :scientist, lab => restore(edit lab))
    == "a design is only ordered as the kind that it is, and not once it's retired"

  for i in 0..500 {
    full.comparisons.put(3 + i, comparison_of("ann", ["A", "B", "C", "R"], :waiting))
  }

  expect broken_rule_from(full, "meg", :manager, lab => restore(edit lab))
    == "nobody orders while they have 500 comparisons waiting or in open runs"
}

// ## Tubes and placing

test "a tube that's still needed stays in place" {
  (b, r) = (Tube { design: "B", needed_by: [2] }, Tube { design: "R", needed_by: [2] })
  wrong = each(Rack { slots: [none, none, b] }, Rack { slots: [r, none, b] })
  broken = broken_rule("ann", :scientist, lab => {
    cancel(edit lab, 1, by: "ann")
    edit_run(edit lab, 1, it => { it.rack = wrong })
  })

  expect broken == "a tube that's still needed stays in place"
}

test "a comparison is placed whole" {
  broken = broken_rule("ann", :scientist, lab => {
    book(edit lab, 3, "ann", ["C", "R"], run: 2)
    lab.comparisons.put(3, comparison_of("ann", ["C", "D", "R"], :in_run(2)))
  })

  expect broken == "a comparison is placed whole"
}

test "a comparison goes in the earliest run with room" {
  expect broken_rule("ann", :scientist, lab => book(edit lab, 3, "ann", ["B", "R"], run: 2))
    == "a comparison goes in the earliest run with room"
}

// ## Remakes

// Books a remake of Ann's comparison 1 in run 2.
fn remake(
  edit lab: State,
  number: Int,
  scientist_id: Str,
  designs: rack.Designs,
  references: List<Text> = ["R"],
) {
  book(edit lab, number, scientist_id, designs, run: 2)
  expect lab.comparisons.update(number, it => {
    it = Comparison { ..it, references, remake_of: 1 }
  })

  for code in designs { lab.ordered_recipes.put((number, code), a_design.recipe()) }
}

test "only its scientist remakes a comparison" {
  (by, role) = each(("ann", Role.scientist), ("bo", Role.scientist), ("meg", Role.manager))
  expect broken_rule_from(after_failure_of("A"), by, role, lab => remake(edit lab, 3, by, [
    "A", "R",
  ])) == if by == "ann" { none } else { some("only its scientist remakes a comparison") }
}

test "a remake has only lost candidates, and all of the original's references" {
  rule = "a remake has only lost candidates, and all of the original's references"
  (failed, code) = (each("A", "B", "R"), each("A", "B"))
  var before = after_failure_of(failed)
  expect broken_rule_from(before, "ann", :scientist, lab => remake(edit lab, 3, "ann", [code, "R"]))
    == if code == "A" and failed != "B" { none } else { some(rule) }

  before.designs.put("S", Design { ..a_design, kind: :reference })
  expect broken_rule_from(
    before,
    "ann",
    :scientist,
    lab => remake(edit lab, 3, "ann", ["A", "S"], ["S"]),
  ) == rule
}

test "a candidate isn't in two of a comparison's remakes" {
  rule = "a candidate isn't in two of a comparison's remakes"
  var before = after_failure_of("A")
  expect broken_rule_from(before, "ann", :scientist, lab => {
    for number in 3..=4 { remake(edit lab, number, "ann", ["A", "R"]) }
  }) == rule

  remake(edit before, 3, "ann", ["A", "R"])
  expect broken_rule_from(before, "ann", :scientist, lab => remake(edit lab, 4, "ann", ["A", "R"]))
    == rule

  gone = comparison_of("ann", ["A", "R"], :canceled(by: "ann", at: Moment.epoch()))
  before.comparisons.put(3, Comparison { ..gone, remake_of: 1 })
  edit_run(edit before, 2, it => it.rack.release(3))
  expect broken_rule_from(before, "ann", :scientist, lab => remake(edit lab, 4, "ann", ["A", "R"]))
    is none
}

test "a remake isn't restored while another has its candidate" {
  var before = after_failure_of("A")
  remake(edit before, 3, "ann", ["A", "R"])
  expect before.comparisons.update(3, it => { it.place = :canceled("ann", Moment.epoch()) })
  edit_run(edit before, 2, it => it.rack.release(3))
  expect broken_rule_from(before, "ann", :scientist, lab => restore(edit lab, 3, run: 2)) is none

  remake(edit before, 4, "ann", ["A", "R"])
  expect broken_rule_from(before, "ann", :scientist, lab => restore(edit lab, 3, run: 2))
    == "a candidate isn't in two of a comparison's remakes"
}

// ## The record of what was ordered

test "the target and format that were ordered stay on record" {
  rule = "the target and format that were ordered stay on record"
  edited = each(Design { ..a_design, target: "EGFR" }, Design { ..a_design, format: "IgG1" })

  // Comparison 1 is scheduled and comparison 3 is waiting, and both have A.
  var before = starting_state()
  before.comparisons.put(3, comparison_of("bo", ["A", "B", "C", "R"], :waiting))
  kept_for = each<List<Int>>([], [1], [3], [1, 3])
  broken = broken_rule_from(before, "meg", :manager, lab => {
    for number in kept_for { lab.ordered_recipes.put((number, "A"), a_design.recipe()) }
    lab.designs.put("A", edited)
  })

  expect broken == if kept_for.size == 2 { none } else { some(rule) }
}

test "what's on record as ordered is what the catalog had before the lock, and stays" {
  rule = "the target and format that were ordered stay on record"
  had = a_design.recipe()
  other = each(Recipe { ..had, target: "EGFR" }, Recipe { ..had, format: "IgG1" })
  expect broken_rule("meg", :manager, lab => lab.ordered_recipes.put((1, "A"), other)) == rule
  expect broken_rule("meg", :manager, :locked, lab => lab.ordered_recipes.put((1, "A"), had))
    == rule

  var before = starting_state()
  before.ordered_recipes.put((1, "A"), other)
  expect broken_rule_from(before, "meg", :manager, lab => lab.ordered_recipes.remove((1, "A")))
    == rule
  expect broken_rule_from(before, "meg", :manager, lab => lab.ordered_recipes.put((1, "A"), had))
    == rule
}

test "a remake counts as ordered with its original's targets and formats" {
  rule = "a remake counts as ordered with its original's targets and formats"
  var before = after_failure_of("A")
  (had, kept) = (Recipe { target: "HER2", format: "Fab" }, each("theirs", "the catalog's", "none"))
  if each(false, true) {
    before.ordered_recipes.put((1, "R"), had)
  } else {
    before.locked_proteins.put((1, "R"), Protein {
      kind: :reference,
      target: "HER2",
      format: "Fab",
    })
  }

  broken = broken_rule_from(before, "ann", :scientist, lab => {
    remake(edit lab, 3, "ann", ["A", "R"])
    if kept == "theirs" { lab.ordered_recipes.put((3, "R"), had) }
    if kept == "none" { lab.ordered_recipes.remove((3, "R")) }
  })

  expect broken == if kept == "theirs" { none } else { some(rule) }

  // Any other new order has what's in the catalog.
  expect broken_rule_from(before, "ann", :scientist, lab => {
    book(edit lab, 3, "ann", ["A", "R"], run: 2)
    lab.ordered_recipes.put((3, "R"), had)
  }) == "the target and format that were ordered stay on record"
}

// ## Sizes and numbers

test "a run has 2 to 384 tubes, and no comparison needs more" {
  size: Size = each(1, 2, 384, 385)
  broken = broken_rule("meg", :manager, lab => {
    lab.last_run = 3
    lab.runs.put(3, Run { starts: time.date(Moment.epoch()), label: "", rack: Rack(size) })
  })

  rule = "a run has 2 to 384 tubes, and no comparison needs more"
  expect broken == if size is 2 | 384 { none } else { some(rule) }

  large = comparison_of("bo", rack.Designs(List.filled_by(size, i => "X{i}")), :waiting)
  expect passes(sizes_are_in_range, lab => lab.comparisons.put(3, large)) == (size != 385)
}

test "a number is never used again" {
  rule = "a number is never used again"
  var before = starting_state()
  deleted = before.runs.get(2) else never
  before.runs.remove(2)
  expect broken_rule_from(before, "meg", :manager, lab => lab.runs.put(2, deleted)) == rule
  expect broken_rule_from(before, "meg", :manager, lab => { lab.last_run = 1 }) == rule
  expect broken_rule_from(before, "meg", :manager, lab => { lab.last_comparison = 1 }) == rule
  expect broken_rule("ann", :scientist, lab => {
    book(edit lab, 0, "ann", ["C", "R"], run: 2)
    lab.last_comparison = 3
  }) == rule
}

// ## Invariants

test "a comparison is never split" {
  expect not passes(comparisons_are_whole, lab => book(edit lab, 3, "ann", ["C", "R"], run: 1))
  expect not passes(comparisons_are_whole, lab => edit_run(edit lab, 1, it => it.rack.release(2)))
  expect not passes(comparisons_are_whole, lab => lab.runs.remove(1))
}

test "no tube is made that nobody needs" {
  spare = Rack { slots: [Tube { design: "C", needed_by: [1] }, none, none] }
  expect not passes(tubes_are_needed, lab => edit_run(edit lab, 2, it => { it.rack = spare }))
  gone = comparison_of("ann", ["A", "R"], :canceled(by: "ann", at: Moment.epoch()))
  expect not passes(tubes_are_needed, lab => lab.comparisons.put(1, gone))
}

test "nobody waits while a run has room" {
  (small, large) =
    (comparison_of("bo", ["C", "R"], :waiting), comparison_of("bo", ["A", "B", "C", "R"], :waiting))
  expect not passes(nobody_waits_needlessly, lab => lab.comparisons.put(3, small))
  expect passes(nobody_waits_needlessly, lab => lab.comparisons.put(3, large))

  var before = starting_state()
  before.comparisons.put(3, large)
  var after = copy before
  after.runs.put(3, Run { starts: time.date(Moment.epoch()), label: "", rack: Rack(4) })
  expect not nobody_waits_needlessly(before, after)
}

test "what was ordered is in the catalog" {
  expect passes(orders_are_in_catalog, lab => lab.designs.remove("D"))
  expect not passes(orders_are_in_catalog, lab => lab.designs.remove("A"))
  expect not passes(orders_are_in_catalog, lab => book(edit lab, 3, "ann", ["Z", "R"], run: 2))
}

test "a comparison has a candidate and a reference, and its references are among its designs" {
  good = comparison_of("bo", ["C", "R"], :waiting)
  expect passes(orders_are_comparable, lab => lab.comparisons.put(3, good))

  bad = each(
    Comparison { ..good, designs: ["R"] },
    Comparison { ..good, references: [] },
    Comparison { ..good, references: ["R", "R2"] },
  )
  expect not passes(orders_are_comparable, lab => lab.comparisons.put(3, bad))
}

test "a comparison has a title, which is private to its scientist" {
  broken = broken_rule("ann", :scientist, lab => {
    book(edit lab, 3, "ann", ["C", "R"], run: 2)
    lab.purposes.remove(3)
  })

  expect broken == "a comparison has a title, which is private to its scientist"
  expect not passes(purposes_have_owners, lab => lab.purposes.remove(1))
  stolen = Private("bo", Purpose { title: "Mine" })
  expect not passes(purposes_have_owners, lab => lab.purposes.put(1, stolen))
}

test "every number has been counted" {
  (run, order) =
    (starting_state().runs.get(2) else never, comparison_of("bo", ["C", "R"], :waiting))
  expect not passes(numbers_are_counted, lab => lab.runs.put(3, run))
  expect not passes(numbers_are_counted, lab => lab.comparisons.put(3, order))
  expect passes(numbers_are_counted, lab => book(edit lab, 3, "bo", ["C", "R"], run: 2))
}

test "the rows agree at the start" {
  expect starts_valid(State {}, starting_state())

  var lab = starting_state()
  match each(0..4) {
    0 => lab.runs.remove(1)
    1 => lab.comparisons.remove(1)
    2 => lab.comparisons.put(3, comparison_of("bo", ["C", "R"], :waiting))
    else => lab.comparisons.put(3, comparison_of("bo", [], :in_run(2)))
  }

  expect not starts_valid(State {}, lab)
}

// The tests above call the invariants by name, and would pass if one were left out of the list.
test "each invariant is checked when a change is saved" {
  (order, rule) = each(
    (comparison_of("ann", ["C", "R"], :waiting), "nobody waits while a run has room"),
    (
      Comparison { ..comparison_of("ann", ["A", "B", "C", "D"], :waiting), references: [] },
      "a comparison has a candidate and a reference, and its references are among its designs",
    ),
    (comparison_of("ann", ["A", "B", "C", "R"], :waiting), "every number has been counted"),
  )
  broken = broken_rule("ann", :scientist, lab => {
    lab.comparisons.put(3, order)
    lab.purposes.put(3, Private("ann", Purpose { title: "Binding" }))
  })

  expect broken == rule

  spare = Rack { slots: [Tube { design: "C", needed_by: [1] }, none, none] }
  expect broken_rule("meg", :manager, lab => edit_run(edit lab, 2, it => { it.rack = spare }))
    == "no tube is made that nobody needs"
  expect broken_rule("meg", :manager, lab => lab.designs.remove("A"))
    == "what was ordered is in the catalog"
}
