import calls { Edit }
import tasks
import test_tabs { css }
import server/scenarios { TestClient, becomes_true, kill, start, wait }
import ./comparisons { Description }
import ./main { play }
import ./runs
import ./production
import ./catalog
import ./test_lab {
  Lab, cancel_as, differences_in, edit_design, lab_with_shared_run, lock_run, locked_lab, mark_as,
  new_lab, open_run, order, outcome, remake, rows, standing, tubes_in, unmark_as, waiting_list,
}
import ./orders

with scenarios

fn designs_in(scientist: TestClient, number: Int) -> Text {
  scientist.send(Server.comparisons.one(number)).samples.map(it => copy it.code).join(" ")
}

// Run 1 is complete, and B has failed.
fn lab_without_b() -> Lab {
  lab = locked_lab()
  mark_as(lab.manager, [2], "No expression")
  lab.manager.send(Server.production.complete(1))
  lab
}

test "only its scientist remakes a comparison, and only what it has lost" {
  play(() => {
    Lab { manager, ann, bo, .. } = lab_without_b()
    for other in [bo, manager] {
      expect remake(other, 1, "B") fails e and e.kind is :forbidden
    }

    for (codes, refusal) in [
      ("A", "Comparison #1 hasn't lost A."),
      ("B D", "Comparison #1 hasn't lost D."),
      ("B B", "A design is listed twice."),
      ("", "Choose at least one design to test."),
    ] {
      expect remake(ann, 1, codes) fails e and e.message == refusal
    }

    expect remake(bo, 2, "B") == 4 and designs_in(bo, 4) == "B R1 R2"
    expect standing(ann, 4) fails e and e.kind is :forbidden
  })
}

test "a remake starts with its original's title and notes, and then has its own" {
  play(() => {
    ann = lab_without_b().ann
    (first, noted) =
      (Description { title: "Affinity" }, Description { title: "SPR", notes: "37 °C" })
    _ = ann.send(Server.orders.describe(1, Edit.of(first, noted)))
    expect ann.send(Server.comparisons.one(remake(ann, 1, "B"))).about == noted
    _ = ann.send(Server.orders.describe(4, Edit.of(noted, first)))
    expect ann.send(Server.comparisons.one(1)).about == noted
  })
}

test "a candidate is in one remake at a time, and if that loses it too, is remade from there" {
  play(() => {
    Lab { manager, ann, .. } = lab_without_b()
    cancel_as(ann, remake(ann, 1, "B"))
    expect remake(ann, 1, "B") == 5
    expect remake(ann, 5, "B") fails e and e.message == "Comparison #5 hasn't lost B."

    lock_run(manager, open_run(manager, 2, day: 11))
    mark_as(manager, [1], run: 2)
    expect remake(ann, 1, "B") fails e and e.message == "B is already in remake #5."
    expect remake(ann, 5, "B") == 6 and designs_in(ann, 6) == "B R1"
  })
}

test "a remake is refused if a design is retired or has changed kind, and names it" {
  play(() => {
    Lab { manager, bo, .. } = lab_without_b()
    (code, other_kind) = each(("B", terms.Kind.reference), ("R2", terms.Kind.candidate))
    manager.send(Server.catalog.set_retired(code, true))
    expect remake(bo, 2, "B") fails e and e.message == "{code} has been retired."
    manager.send(Server.catalog.set_retired(code, false))
    edit_design(manager, code, it => { it.kind = other_kind })
    expect remake(bo, 2, "B") fails e and e.message == "{code} is listed as a {other_kind.name}."
  })
}

test "of two requests at once to remake a candidate, just one is accepted" {
  play(() => {
    Lab { manager, ann, .. } = lab_without_b()
    _ = open_run(manager, 4, day: 11)
    simulate(only: [], () => {
      refused = tasks.map_index(2, _ => remake(ann, 1, "B") fails _)
      expect refused[0] != refused[1]
      expect ann.send(Server.comparisons.mine()).size == 2 and tubes_in(ann, 2) == "B R1 - -"
    })
  })
}

test "a remake that races the taking back of its mark is ordered whole, or not at all" {
  play(() => {
    Lab { manager, ann, .. } = lab_without_b()
    _ = open_run(manager, 2, day: 11)
    simulate(only: [], () => {
      refused = tasks.map_index(2, i => if i == 0 {
        remake(ann, 1, "B") fails _
      } else {
        unmark_as(manager, [2]) fails _
      })

      expect not refused[1] and outcome(ann, 1) == "Ready"
      expect tubes_in(ann, 2) == if refused[0] { "- -" } else { "B R1" }
    })
  })
}

// ## Waiting

test "waiting remakes go first, oldest first, and one that doesn't fit holds up nobody" {
  play(() => {
    Lab { manager, ann, bo, cy } = lab_without_b()
    mark_as(manager, [1, 3])
    (_, _) = (order(cy, "C D against R2"), order(cy, "D against R1"))
    (_, _, _) = (remake(bo, 2, "B"), remake(ann, 1, "C"), remake(ann, 1, "A"))
    expect waiting_list(cy) == [6, 7, 8, 4, 5]

    expect tubes_in(cy, open_run(manager, 2, day: 11)) == "C R1"
    cancel_as(ann, 7)
    expect tubes_in(cy, 2) == "A R1"
    cancel_as(ann, 8)
    expect tubes_in(cy, 2) == "D R1" and waiting_list(cy) == [6, 4]

    // It would fit if it could take the tubes of a comparison that's placed.
    expect remake(ann, 1, "A") == 9 and waiting_list(cy) == [6, 9, 4]
    expect tubes_in(cy, 2) == "D R1"
  })
}

test "the waiting list has remakes first, labeled, and keeps their titles private" with test_tabs {
  play(() => {
    Lab { ann, cy, .. } = lab_without_b()
    (_, _) = (order(cy, "C D against R2"), remake(ann, 1, "B"))
    tab = cy.open_tab("/runs")
    expect tab.texts(css("#waiting li"))
      == ["Ann's comparison Remake #5 · Ann · 2 designs", "Binding #4 · Cy · 3 designs"]
  })
}

// ## Targets and formats

fn new_format(code: Str, made: Str) -> Difference {
  Difference { code, aspect: :format, ordered: "IgG1", made }
}

test "a remake counts as ordered as its original was, however often it's edited and remade" {
  play(() => {
    Lab { manager, ann, .. } = lab_with_shared_run()
    edit_design(manager, "B", it => { it.format = "Fab" })
    lock_run(manager, 1)
    mark_as(manager, [2])
    edit_design(manager, "R1", it => { it.format = "VHH" })
    both = [new_format("B", "Fab"), new_format("R1", "VHH")]
    expect differences_in(ann, remake(ann, 1, "B", both)) == both
      and differences_in(ann, 1) == both[..1]

    lock_run(manager, open_run(manager, 2, day: 11))
    mark_as(manager, [1], run: 2)
    edit_design(manager, "B", it => { it.format = "IgG1" })
    expect differences_in(ann, remake(ann, 4, "B", both)) == both[1..]
      and differences_in(ann, 4) == both

    edit_design(manager, "B", it => { it.format = "" })
    edit_design(manager, "R1", it => { it.format = "IgG1" })
    expect differences_in(ann, 5) == [new_format("B", "")]
  })
}

test "a remake is refused if it would differ in a way that its scientist wasn't told" {
  play(() => {
    Lab { manager, ann, .. } = lab_without_b()
    edit_design(manager, "A", it => { it.format = "Fab" })
    edit_design(manager, "R1", it => { it.format = "VHH" })
    for told in [List<Difference>(), [new_format("R1", "Fab")]] {
      expect remake(ann, 1, "B", told) fails e and e.code == "changed_elsewhere"
    }

    expect remake(ann, 1, "B", [new_format("R1", "VHH")]) == 4
  })
}

// ## Through the page

test "a remake and its original link to each other, and the original says what's in which"
    with test_tabs {
  play(() => {
    Lab { manager, ann, .. } = lab_without_b()
    mark_as(manager, [4])
    cancel_as(ann, remake(ann, 1, "B"))
    (_, _) = (remake(ann, 1, "A C"), remake(ann, 1, "B"))
    tab = ann.open_tab("/")
    expect tab.texts(css("#under-way .foot"))[0]
      == "#6 · Remake of #1 · No open run has room for it yet"
    expect rows(tab)[0] == "Affinity Remake of #1 | Canceled | B | Mar 1, 2027"

    tab.visit("/comparisons/5")
    tab.click("Remake of #1")
    remakes: List<Text> = [
      "Remake #4 B Canceled",
      "Remake #5 A, C Waiting for room",
      "Remake #6 B Waiting for room",
    ]
    expect tab.texts(css("#remakes li")) == remakes
    expect tab.texts(css("tbody td:last-child"))
      == ["Lost In #5", "Failed Lost In #6", "Lost In #5", "Failed"]

    unmark_as(manager, [2, 4])
    tab.reload()
    expect tab.texts(css("hgroup .badge")) == ["Ready"] and tab.texts(css("#remakes li")) == remakes
    tab.click("Remake #6")
    expect tab.address() == "/comparisons/6"
  })
}

test "the form starts with all that can be remade, says where it would go, and orders it"
    with test_tabs {
  play(() => {
    Lab { manager, ann, cy, .. } = lab_without_b()
    mark_as(manager, [4])
    (_, _) = (open_run(manager, 4, day: 11), order(cy, "D against R1"))
    tab = ann.open_tab("/comparisons/1")
    tab.click("Order a remake")
    expect ["A", "B", "C"].all(code => tab.is_checked(code))
    expect tab.texts(css(".too-full")) == ["Run 2 has 2 tubes left, and this needs 3 there."]

    tab.click("Untick all")
    expect tab.is_disabled("Order remake")
    tab.click("B")
    expect tab.has_text(css(".forecast"), "Run 2") and tab.texts(css(".forecast dd")) == ["1", "1"]
    tab.click("Order remake")
    expect tab.address() == "/comparisons/5" and tubes_in(ann, 2) == "D R1 B -"

    manager.send(Server.catalog.set_retired("C", true))
    tab.click("Remake of #1")
    tab.click("Order a remake")
    expect tab.texts(css("#lost li"))
      == ["A", "B B is already in remake #5.", "C C has been retired."]
    expect ["A", "B", "C"].map(code => tab.is_checked(code)) == [true, false, false]
    tab.click("Order remake")
    expect designs_in(ann, 6) == "A R1"
  })
}

test "a remake is only offered to its scientist, while there's something to remake" with test_tabs {
  play(() => {
    Lab { manager, ann, bo, cy } = lab_without_b()
    _ = remake(bo, 2, "B")
    for (person, number) in [(manager, 1), (bo, 2), (bo, 4), (cy, 3)] {
      expect not person.open_tab("/comparisons/{number}").is_visible("Order a remake")
    }

    expect manager.open_tab("/comparisons/1/remake")
      .is_visible("Only the scientist who ordered it can order a remake.")
    expect cy.open_tab("/comparisons/1/remake").is_visible("That's someone else's comparison.")
    tab = bo.open_tab("/comparisons/4/remake")
    expect tab.is_visible("This comparison has lost no candidate.")
      and tab.is_disabled("Order remake")

    manager.send(Server.catalog.set_retired("R1", true))
    form = ann.open_tab("/comparisons/1/remake")
    expect form.texts(css("aside .alert")) == ["R1 has been retired."]
    form.click("Order remake")
    expect form.has_text(css(".form-error, .field-error"), "R1 has been retired.")
  })
}

test "a candidate that stops being lost while it's ticked is refused, and can be unticked"
    with test_tabs {
  play(() => {
    Lab { manager, ann, .. } = lab_without_b()
    mark_as(manager, [1, 3])
    tab = ann.open_tab("/comparisons/1/remake")
    tab.click("C")
    unmark_as(manager, [1])
    expect becomes_true(15s, () => tab.is_visible("Comparison #1 hasn't lost A."))
    tab.click("Order remake")
    expect tab.texts(css(".form-error")) == ["Comparison #1 hasn't lost A."]

    tab.click("A")
    tab.click("Order remake")
    expect designs_in(ann, 4) == "B R1"
  })
}

test "the form tells of each difference in what's ticked, and a new one stops the order once"
    with test_tabs {
  play(() => {
    Lab { manager, ann, .. } = lab_without_b()
    mark_as(manager, [1])
    edit_design(manager, "A", it => { it.target = "" })
    tab = ann.open_tab("/comparisons/1/remake")
    expect tab.texts(css("#differences li"))
      == ["A was ordered with target HER2 and would be made with no target."]
    tab.click("A")
    expect tab.count(css("#differences")) == 0

    edit_design(manager, "R1", it => { it.format = "Fab" })
    wait(each(0s, 15s))
    tab.click("Order remake")
    expect becomes_true(15s, () => tab.count(css("#differences")) == 1)
    expect tab.texts(css("#differences li"))
      == ["R1 was ordered with format IgG1 and would be made with format Fab."]
    expect ann.send(Server.comparisons.mine()).size == 1
    tab.click("Order remake")
    expect differences_in(ann, 4) == [new_format("R1", "Fab")]
  })
}

test "a manager marks all of the largest run at once, and all of it is remade" with test_tabs {
  set_time_limit(2m)
  play(() => {
    Lab { manager, ann, .. } = new_lab()
    codes = List.filled_by(383, i => terms.CodeName("X{i}"))
    manager.send(Server.catalog.add(codes, catalog.Details { kind: :candidate }))
    (run, _) = (open_run(manager, 384, day: 10), order(ann, "{codes.join(" ")} against R1"))
    lock_run(manager, run)
    theirs = manager.open_tab("/runs/1")
    theirs.click(css("thead input"))
    theirs.click("Mark as failed")
    theirs.click("Mark 384 tubes")
    expect theirs.count(css(".rack .failed")) == 384

    tab = ann.open_tab("/comparisons/1")
    tab.click("Order a remake")
    tab.click("Order remake")
    expect designs_in(ann, 2) == designs_in(ann, 1)
  })
}

// ## One long story
// Each step starts where the one before it left the lab. The test at the end takes them in order.

fn marked_in_lists(lab: Lab) -> List<Int> {
  lists = [lab.ann, lab.bo, lab.cy].flat_map(it => it.send(Server.comparisons.mine()))
  lists.filter(it => it.has_failed_tube).map(it => it.number)
}

fn csv_files(manager: TestClient) -> List<Text> {
  ["/sheets/runs/1", "/sheets/runs/1/instruments"].map(path => copy manager.get(path).body)
}

fn b_fails(lab: Lab) {
  Lab { manager, ann, bo, cy } = lab
  expect mark_as(manager, [2]) fails e and e.kind is :invalid
  lock_run(manager, 1)
  locked = csv_files(manager)
  expect mark_as(manager, [2, 7]) fails e and e.kind is :invalid
  expect mark_as(ann, [2]) fails e and e.kind is :forbidden
  expect marked_in_lists(lab).is_empty()

  mark_as(manager, [2], "No expression")
  for (scientist, number) in [(ann, 1), (bo, 2)] {
    expect outcome(scientist, number) == "In production B"
    expect scientist.open_tab("/comparisons/{number}").texts(css("#losses li"))
      == ["B: No expression"]
  }

  expect marked_in_lists(lab) == [1, 2]
  tab = manager.open_tab("/runs/1")
  tab.click("Mark complete")
  expect tab.has_text(css("dialog"), "1 tube is marked as failed.")
  tab.click("It's complete")
  expect [outcome(ann, 1), outcome(bo, 2), outcome(cy, 3)]
    == ["Incomplete B", "Incomplete B", "Ready"]
  expect csv_files(manager) == locked
  expect cy.send(Server.catalog.list())[..2].map(it => (it.tubes_failed, it.tubes_made))
    == [(0, 1), (1, 1)]
}

fn b_is_remade(lab: Lab) {
  Lab { manager, ann, bo, cy } = lab
  expect order(cy, "C D against R2") == 4
  for other in [bo, manager] {
    expect remake(other, 1, "B") fails e and e.kind is :forbidden
  }

  expect remake(ann, 1, "A") fails e and e.message == "Comparison #1 hasn't lost A."
  expect remake(ann, 1, "B") == 5 and designs_in(ann, 5) == "B R1" and waiting_list(cy) == [5, 4]
  expect remake(ann, 1, "B") fails e and e.message == "B is already in remake #5."

  expect tubes_in(cy, open_run(manager, 3, day: 11)) == "B R1 -" and waiting_list(cy) == [4]
  expect remake(bo, 2, "B") == 6 and designs_in(bo, 6) == "B R1 R2" and tubes_in(cy, 2) == "B R1 R2"
}

fn a_remake_is_canceled_and_ordered_again(lab: Lab) {
  ann = lab.ann
  cancel_as(ann, 5)
  expect ann.send(Server.runs.one(2)).tubes.map(it => copy it.needed_by) == [[6], [6], [6]]
  refused = tasks.map_index(2, _ => remake(ann, 1, "B") fails _)
  expect refused[0] != refused[1] and standing(ann, 7).run == 2 and tubes_in(ann, 2) == "B R1 R2"
  expect outcome(ann, 1) == "Incomplete B"
  expect rows(ann.open_tab("/comparisons/1"))[1].ends_with("Failed Lost In #7")
}

fn a_reference_fails(lab: Lab) {
  Lab { manager, ann, bo, cy } = lab
  seventh = ann.send(Server.comparisons.one(7))
  mark_as(manager, [4])
  expect [outcome(ann, 1), outcome(bo, 2), outcome(cy, 3)]
    == ["Incomplete A B C", "Incomplete B D", "Ready"]
  expect ann.send(Server.comparisons.one(7)) == seventh

  manager.send(Server.catalog.set_retired("C", true))
  expect remake(ann, 1, "A C") fails e and e.message == "C has been retired."
  expect remake(ann, 1, "A") == 8 and designs_in(ann, 8) == "A R1" and waiting_list(cy) == [8, 4]
  manager.send(Server.catalog.set_retired("R2", true))
  expect remake(bo, 2, "D") fails e and e.message == "R2 has been retired."
  manager.send(Server.catalog.set_retired("R2", false))
}

fn the_marks_are_taken_back(lab: Lab) {
  Lab { manager, ann, bo, cy } = lab
  remakes = [6, 7, 8].map(number => manager.send(Server.comparisons.one(number)))
  unmark_as(manager, [4])
  for restarts in [false, true] {
    if restarts {
      kill()
      start([])
    }

    expect outcome(ann, 1) == "Incomplete B" and outcome(bo, 2) == "Incomplete B"
    expect remake(bo, 2, "D") fails e and e.message == "Comparison #2 hasn't lost D."
    expect waiting_list(cy) == [8, 4]
  }

  unmark_as(manager, [2])
  expect outcome(ann, 1) == "Ready"
    and outcome(bo, 2) == "Ready"
    and marked_in_lists(lab).is_empty()
  expect [6, 7, 8].map(number => manager.send(Server.comparisons.one(number))) == remakes
}

fn a_remake_is_remade(lab: Lab) {
  Lab { manager, ann, cy, .. } = lab
  expect tubes_in(cy, open_run(manager, 2, day: 12)) == "A R1" and standing(ann, 8).run == 3
  lock_run(manager, 3)
  edit_design(manager, "A", it => { it.format = "Fab" })
  mark_as(manager, [1], run: 3)

  tab = ann.open_tab("/comparisons/8")
  tab.click("Order a remake")
  expect tab.texts(css("#differences li"))
    == ["A was ordered with format IgG1 and would be made with format Fab."]
  tab.click("Order remake")
  expect tab.address() == "/comparisons/9" and waiting_list(cy) == [9, 4]
  expect tab.texts(css("#differences li"))
    == ["A was ordered with format IgG1 and is being made with format Fab."]
  for original in [8, 1] {
    tab.click("Remake of #{original}")
    expect tab.address() == "/comparisons/{original}" and tab.count(css("#differences")) == 0
  }

  expect ann.send(Server.comparisons.mine()).filter(it => it.differs).map(it => it.number) == [9]
}

test "tubes fail, and what was lost is remade, canceled and lost again" with test_tabs {
  play(() => {
    lab = lab_with_shared_run()
    b_fails(lab)
    b_is_remade(lab)
    a_remake_is_canceled_and_ordered_again(lab)
    a_reference_fails(lab)
    the_marks_are_taken_back(lab)
    a_remake_is_remade(lab)
  })
}
