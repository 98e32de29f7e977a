import test_tabs { css }
import time
import server/scenarios { TestClient, becomes_true, kill, start, wait }
import /share/terms
import ./main { play }
import ./production
import ./test_accounts { invited }
import ./test_lab {
  Lab, cancel_as, edit_design, lab_with_shared_run, lock_run, locked_lab, mark_as, marks_on,
  open_run, order, outcome, rows, unmark_as,
}

with scenarios

fn marks(member: TestClient) -> List<Text> {
  member.send(Server.runs.one(1)).failures.map(it => {
    "{it.number} {it.design} ({it.reason}) {it.marked_by} {time.date(it.marked_at)}"
  })
}

test "only a manager marks tubes, once they're locked, and marks all of them or none" {
  play(() => {
    Lab { manager, ann, .. } = lab_with_shared_run()
    expect mark_as(manager, [2]) fails e
      and e.message == "Lock run 1 before you mark its tubes as failed."

    lock_run(manager, 1)
    for (tube, refusal) in [
      (7, "Tube 7 is empty."),
      (9, "Run 1 has no tube 9."),
      (0, "Run 1 has no tube 0."),
    ] {
      expect mark_as(manager, [2, tube]) fails e and e.message == refusal
    }

    expect mark_as(manager, []) fails e and e.message == "Choose at least one tube."
    expect mark_as(manager, [2], run: 2) fails e and e.kind is :not_found
    expect mark_as(ann, [2]) fails e and e.kind is :forbidden
    expect marks(ann).is_empty()

    mark_as(manager, [2], "No expression")
    expect unmark_as(ann, [2]) fails e and e.kind is :forbidden
    expect marks(ann) == ["2 B (No expression) Admin 2027-03-01"]
  })
}

test "a mark can be replaced or taken back, even once the run is complete" {
  play(() => {
    Lab { manager, cy, .. } = locked_lab()
    mark_as(manager, [5, 2, 4, 2], " No expression ")
    if each(false, true) { manager.send(Server.production.complete(1)) }
    wait(24h)
    (meg, _) = invited("meg", :manager)
    mark_as(meg, [4, 6])
    unmark_as(meg, [5, 6])
    kill()
    start([])
    expect marks(cy) == ["2 B (No expression) Admin 2027-03-01", "4 R1 () meg 2027-03-02"]
  })
}

test "a mark isn't taken back from a screen that hasn't shown it" {
  play(() => {
    manager = locked_lab().manager
    mark_as(manager, [1, 2], "Cloudy")
    (both, first) = (marks_on(manager, [1, 2]), marks_on(manager, [1]))
    mark_as(manager, [2], "No expression")
    expect manager.send(Server.failures.take_back(1, both)) fails e
      and e.code == "changed_elsewhere"
    expect marks(manager).size == 2

    manager.send(Server.failures.take_back(1, first))
    expect marks(manager) == ["2 B (No expression) Admin 2027-03-01"]
  })
}

expect Reason.of("é".repeat(200)) is not none and Reason.of("a".repeat(201)) is none

fn as_locked(manager: TestClient) -> (List<u8>, List<u8>, runs.Stamp) {
  (
    manager.get("/sheets/runs/1").body.bytes,
    manager.get("/sheets/runs/1/instruments").body.bytes,
    copy manager.send(Server.runs.one(1)).stamp,
  )
}

test "a mark changes neither the tube list nor either CSV file" {
  play(() => {
    manager = locked_lab().manager
    locked = as_locked(manager)
    mark_as(manager, [2], "No expression")
    expect as_locked(manager) == locked
    manager.send(Server.production.complete(1))
    expect as_locked(manager) == locked
  })
}

// ## On a run's screen

test "a manager ticks tubes and marks them, and the whole lab sees who, when and why"
    with test_tabs {
  play(() => {
    Lab { manager, cy, .. } = lab_with_shared_run()
    tab = manager.open_tab("/runs/1")
    expect not tab.is_visible("Mark as failed") and not tab.is_visible("Select 2")
    tab.click("Lock run")
    tab.click("Lock tube list")
    expect tab.is_disabled("Mark as failed")

    for tube in [2, 4] { tab.click("Select {tube}") }
    tab.click("Mark as failed")
    tab.type("Reason (optional)", "x".repeat(201))
    tab.click("Mark 2 tubes")
    expect tab.is_visible("Keep the reason to 200 characters.")
    tab.type("Reason (optional)", "No expression")
    tab.click("Mark 2 tubes")
    expect tab.is_disabled("Mark as failed")

    theirs = cy.open_tab("/runs/1")
    who = "Marked by Admin, Mar 1, 2027, 9:00 AM"
    expect rows(theirs)[..2] == [
      "1 | A | Candidate | HER2 | IgG1 | #1 Ann",
      "2 | B | Candidate | HER2 | IgG1 | #1 Ann, #2 Bo | Failed No expression {who}",
    ]
    expect theirs.texts(css(".rack .failed")) == ["2", "4"]
    expect theirs.attribute(css(".rack .failed", text: "4"), "data-tip")
      == "R1 failed (No expression). {who}"
    expect theirs.texts(css(".stats dd")) == ["6 of 8", "3", "4", "2"]
    expect not theirs.is_visible("Mark as failed") and not theirs.is_visible("Select 2")
    theirs.click("Runs")
    expect theirs.texts(css("#locked .foot")) == ["6 of 8 tubes · 4 saved by sharing · 2 failed"]
  })
}

test "a manager replaces a reason, and takes back the marks among the ticked tubes" with test_tabs {
  play(() => {
    manager = locked_lab().manager
    mark_as(manager, [2, 4], "No expression")
    tab = manager.open_tab("/runs/1")
    for tube in [1, 2] { tab.click("Select {tube}") }
    tab.click("Mark as failed")
    expect tab.is_visible("This replaces the reason on 1 tube already marked.")
    tab.click("Mark 2 tubes")
    expect manager.send(Server.runs.one(1)).failures.map(it => copy it.reason)
      == ["", "", "No expression"]

    for tube in [4, 3, 1] { tab.click("Select {tube}") }
    tab.click("Take back marks")
    expect tab.is_visible("Take back 2 marks?")
    tab.click("Yes, take back")
    expect tab.texts(css(".rack .failed")) == ["2"] and tab.is_disabled("Take back marks")
  })
}

test "a mark that another manager has just replaced is only taken back at a second press"
    with test_tabs {
  play(() => {
    manager = locked_lab().manager
    mark_as(manager, [2], "Cloudy")
    tab = manager.open_tab("/runs/1")
    tab.click("Select 2")
    mark_as(invited("meg", :manager).0, [2], "No expression")
    expect becomes_true(15s, () => tab.screen().contains("No expression"))
    for marks_left in [1, 0] {
      tab.click("Take back marks")
      tab.click("Yes, take back")
      expect marks(manager).size == marks_left
    }
  })
}

test "before completing a run, a manager is told how many tubes are marked" with test_tabs {
  play(() => {
    manager = locked_lab().manager
    tab = manager.open_tab("/runs/1")
    tab.click("Mark complete")
    expect tab.has_text(css("dialog"), "No tube is marked as failed")

    mark_as(manager, [2], "No expression")
    tab.click("It's complete")
    expect tab.has_text(css("dialog"), "1 tube is marked as failed.")
    expect manager.send(Server.runs.one(1)).stage is :locked

    tab.press("escape")
    expect becomes_true(15s, () => tab.count(css(".rack .failed")) == 1)
    tab.click("Mark complete")
    expect tab.has_text(css("dialog"), "1 tube is marked as failed.")
    tab.click("It's complete")
    expect manager.send(Server.runs.one(1)).stage is :complete
  })
}

// ## What a scientist sees

fn outcomes(lab: Lab) -> List<Text> {
  [outcome(lab.ann, 1), outcome(lab.bo, 2), outcome(lab.cy, 3)]
}

test "a candidate is lost with its own tube, or with any of its comparison's references" {
  play(() => {
    lab = locked_lab()
    mark_as(lab.manager, [2])
    expect outcomes(lab) == ["In production B", "In production B", "In production"]
    lab.manager.send(Server.production.complete(1))
    expect outcomes(lab) == ["Incomplete B", "Incomplete B", "Ready"]
    expect cancel_as(lab.ann, 1) fails e
      and e.message == "Its run has been locked, so it's too late to cancel."

    mark_as(lab.manager, [6])
    expect outcomes(lab) == ["Incomplete B", "Incomplete B D", "Incomplete D"]
    unmark_as(lab.manager, [2, 6])
    expect outcomes(lab) == ["Ready", "Ready", "Ready"]
  })
}

test "what's lost goes by the kinds that each comparison ordered, and by its own run" {
  play(() => {
    lab = lab_with_shared_run()
    edit_design(lab.manager, "B", it => { it.kind = :reference })
    _ = order(lab.cy, "A C against B")
    lock_run(lab.manager, 1)
    (_, _) = (open_run(lab.manager, 2, day: 11), order(lab.cy, "D against R1"))
    lock_run(lab.manager, 2)

    mark_as(lab.manager, [2])
    mark_as(lab.manager, [2], run: 2)
    expect outcomes(lab) == ["In production B", "In production B", "In production"]
    expect outcome(lab.cy, 4) == "In production A C" and outcome(lab.cy, 5) == "In production D"
  })
}

test "a comparison is marked at once, says what failed and why, and isn't called Ready"
    with test_tabs {
  play(() => {
    Lab { manager, ann, cy, .. } = locked_lab()
    tab = ann.open_tab("/")
    mark_as(manager, [2], "No expression")
    expect becomes_true(15s, () => tab.is_visible("Has a failed tube"))
    expect tab.texts(css("#under-way .badge")) == ["In production", "Has a failed tube"]
    expect cy.open_tab("/").texts(css("#under-way .badge")) == ["In production"]

    tab.click("Affinity")
    expect tab.texts(css("#losses li")) == ["B: No expression"]
    expect tab.texts(css("#losses .lost")) == ["Lost: B."]
    expect not tab.screen().contains("Ready")

    mark_as(manager, [1, 4])
    manager.send(Server.production.complete(1))
    tab.reload()
    expect tab.texts(css("#losses li")) == ["A, R1: No reason was given.", "B: No expression"]
    expect tab.has_text(css("#losses .lost"), "Lost: A, B, C. A candidate is only measured against")
    expect rows(tab) == [
      "A | Candidate | HER2 | IgG1 | 1 | Failed Lost",
      "B | Candidate | HER2 | IgG1 | 2 · shared with 1 other | Failed Lost",
      "C | Candidate | HER2 | IgG1 | 3 | Lost",
      "R1 | Reference | EGFR | IgG1 | 4 · shared with 1 other | Failed",
    ]
    expect tab.is_visible("Incomplete") and not tab.screen().contains("Ready")

    tab.click("Comparisons")
    expect rows(tab) == ["Affinity Has a failed tube | Incomplete | 1 | A, B, C | Mar 1, 2027"]
    expect tab.is_visible("You have nothing on order.")
  })
}
