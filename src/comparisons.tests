import test_tabs { css }
import server/scenarios { TestClient, becomes_true, kill, start, wait }
import ./main { play }
import ./production
import ./test_lab {
  Lab, cancel_as, edit_design, lock_run, new_lab, open_run, order, rows, tubes_in,
}

with scenarios, test_tabs

test "a scientist's first screen has their own comparisons, and where each stands" {
  play(() => {
    Lab { manager, ann, bo, .. } = new_lab()
    tab = ann.open_tab("/")
    expect tab.is_visible("You have nothing on order.")
    for day, title in ["Made", "Being made"] {
      (run, _) = (open_run(manager, 3, day: 10 + day), order(ann, "A B against R1", title))
      lock_run(manager, run)
    }

    manager.send(Server.production.complete(1))
    cancel_as(ann, order(ann, "C against R2", "Dropped"))
    (_, _, _) = (
      open_run(manager, 3, day: 20),
      order(ann, "D against R2", "Placed"),
      order(bo, "D against R2", "Bo's"),
    )
    _ = order(ann, "A B C D E F G H against R1", "Large")

    tab.reload()
    expect tab.texts(css("#under-way h3")) == ["Large", "Placed", "Being made"]
    expect tab.texts(css("#under-way .badge")) == ["Waiting for room", "Scheduled", "In production"]
    expect tab.texts(css("#under-way .foot")) == [
      "#6 · No open run has room for it yet",
      "#4 · Run 3 · Start date Mar 20, 2027",
      "#2 · Run 2 · Start date Mar 11, 2027",
    ]
    expect tab.texts(css(".codes.reference")) == ["R1", "R2", "R1"] and tab.is_visible("+3 more")
    expect tab.texts(css("#open h3")) == ["Run 3"]
    expect rows(tab)
      == ["Dropped | Canceled | C | Mar 1, 2027", "Made | Ready | 1 | A, B | Mar 1, 2027"]
  })
}

test "a comparison's screen follows it from the waiting list until it's ready" {
  play(() => {
    Lab { manager, ann, bo, .. } = new_lab()
    (_, _) = (order(bo, "C against R2"), order(ann, "A B against R2"))
    tab = ann.open_tab("/comparisons/2")
    expect rows(tab)
      == ["A | Candidate | HER2 | IgG1", "B | Candidate | HER2 | IgG1", "R2 | Reference"]

    run = open_run(manager, 5, day: 10)
    expect becomes_true(15s, () => tab.is_visible("Scheduled"))
    expect rows(tab) == [
      "A | Candidate | HER2 | IgG1 | 3",
      "B | Candidate | HER2 | IgG1 | 4",
      "R2 | Reference | 2 · shared with 1 other",
    ]
    expect tab.texts(css(".rack .faded")) == ["1"] and tab.count(css(".steps .done")) == 2

    tab.close()
    wait(24h)
    lock_run(manager, run)
    wait(24h)
    manager.send(Server.production.complete(run))
    later = ann.open_tab("/comparisons/2")
    expect later.texts(css(".steps small"))
      == ["Mar 1, 2027", "Start date Mar 10, 2027", "Mar 2, 2027", "Mar 3, 2027"]
    expect not later.is_visible("Cancel comparison")
  })
}

test "a scientist renames a comparison, and is told what canceling it will free" {
  play(() => {
    Lab { manager, ann, bo, .. } = new_lab()
    (_, _, _) =
      (open_run(manager, 5, day: 10), order(ann, "A B against R1"), order(bo, "C against R1"))
    tab = ann.open_tab("/comparisons/1")
    tab.click("Edit")
    tab.type("Title", "Affinity")
    tab.type("Notes", "For SPR")
    tab.click("Save")
    expect tab.texts(css("h1, .notes")) == ["Affinity", "For SPR"]
    expect not manager.open_tab("/comparisons/1").is_visible("Edit")
    expect bo.open_tab("/comparisons/1").is_visible("That's someone else's comparison.")

    tab.click("Cancel comparison")
    expect tab.is_visible(
      "This frees 2 tubes in run 1. 1 tube that others need will stay in place."
    )
    tab.click("Yes, cancel it")
    expect tab.is_visible("Ann canceled this on Mar 1, 2027.")
  })
}

test "a cancellation that's overtaken by the lock is refused, with the reason" {
  play(() => {
    Lab { manager, ann, .. } = new_lab()
    (run, _) = (open_run(manager, 5, day: 10), order(ann, "A against R1"))
    tab = ann.open_tab("/comparisons/1")
    tab.click("Cancel comparison")
    tab.set_network(:late_request(2s))
    tab.click("Yes, cancel it")
    lock_run(manager, run)
    expect becomes_true(
      15s,
      () => tab.is_visible("Its run has been locked, so it's too late to cancel."),
    )
    expect tab.texts(css(".badge")) == ["In production"]
  })
}

test "a manager cancels a scientist's comparison while it's waiting" {
  play(() => {
    Lab { manager, ann, .. } = new_lab()
    tab = manager.open_tab("/comparisons/{order(ann, "A against R1")}")
    tab.click("Cancel comparison")
    expect tab.is_visible("It will lose its place on the waiting list.")
    tab.click("Yes, cancel it")
    expect ann.open_tab("/comparisons/1").is_visible("Admin canceled this on Mar 1, 2027.")
  })
}

// ## When what's being made isn't what was ordered

// What a comparison's screen says has changed, and how many are marked in its scientist's list.
fn notices_and_marks(scientist: TestClient, number: Int) -> (List<Text>, Int) {
  tab = scientist.open_tab("/comparisons/{number}")
  expect tab.texts(css("h1")) == ["Binding"]
  lines = tab.texts(css("#differences li"))
  tab.visit("/")
  marks = tab.count(css(".badge", text: "Differs from order"))
  tab.close()
  (lines, marks)
}

fn format_notice(ordered: Str, made: Str) -> Text {
  "A was ordered with format {ordered} and is being made with format {made}."
}

test "a scientist is told of an edit to what they ordered, for as long as it differs" {
  play(() => {
    Lab { manager, ann, bo, .. } = new_lab()
    _ = open_run(manager, 8, day: 10)
    _ = order(ann, "A against R1")
    edit_design(manager, "A", it => { it.format = "Fab" })
    _ = order(bo, "A against R1")
    expect notices_and_marks(ann, 1) == ([format_notice("IgG1", "Fab")], 1)
    expect notices_and_marks(bo, 2) == ([], 0)
    expect tubes_in(ann, 1) == "A R1 - - - - - -"

    edit_design(manager, "A", it => { it.format = "scFv" })
    expect notices_and_marks(ann, 1) == ([format_notice("IgG1", "scFv")], 1)
    expect notices_and_marks(bo, 2) == ([format_notice("Fab", "scFv")], 1)

    edit_design(manager, "A", it => { it.format = "IgG1" })
    expect notices_and_marks(ann, 1) == ([], 0)
    expect notices_and_marks(bo, 2) == ([format_notice("Fab", "IgG1")], 1)
  })
}

test "from the lock on, a notice goes by the locked tube list" {
  play(() => {
    Lab { manager, ann, bo, .. } = new_lab()
    _ = open_run(manager, 8, day: 10)
    _ = order(ann, "A against R1")
    edit_design(manager, "A", it => { it.format = "Fab" })
    _ = order(bo, "A against R1")
    edit_design(manager, "A", it => { it.format = "IgG1" })

    lock_run(manager, 1)
    edit_design(manager, "A", it => { it.format = "VHH" })
    edit_design(manager, "R1", it => { it.target = "" })
    expect notices_and_marks(ann, 1) == ([], 0)
      and notices_and_marks(bo, 2) == ([format_notice("Fab", "IgG1")], 1)

    kill()
    start([])
    expect notices_and_marks(ann, 1) == ([], 0)
      and notices_and_marks(bo, 2) == ([format_notice("Fab", "IgG1")], 1)

    manager.send(Server.production.complete(1))
    expect notices_and_marks(ann, 1) == ([], 0)
    expect notices_and_marks(bo, 2)
      == (["A was ordered with format Fab and was made with format IgG1."], 1)
  })
}

test "a waiting comparison has a notice of a target that was empty, until it's canceled" {
  play(() => {
    Lab { manager, ann, .. } = new_lab()
    _ = open_run(manager, 8, day: 10)
    _ = order(ann, "A against R1")
    lock_run(manager, 1)
    edit_design(manager, "R1", it => { it.target = "" })

    waiting = order(ann, "A against R1")
    edit_design(manager, "R1", it => { it.notes = "A new lot" })
    edit_design(manager, "A", it => { it.kind = :reference })
    expect notices_and_marks(ann, waiting) == ([], 0)

    edit_design(manager, "R1", it => { it.target = "Myc" })
    expect notices_and_marks(ann, waiting)
      == (["R1 was ordered with no target and is being made with target Myc."], 1)

    cancel_as(ann, waiting)
    expect notices_and_marks(ann, waiting) == ([], 0)
  })
}
