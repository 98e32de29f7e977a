import test_tabs { css }
import server/scenarios { becomes_true, wait }
import ./main { play, rows }
import ./orders { cancel_as, order, stocked_lab }
import ./production { lock_run, open_run }

with scenarios, test_tabs

test "a scientist's first screen has their own comparisons, and where each stands" {
  play(() => {
    (manager, ann, bo) = stocked_lab()
    tab = ann.open_tab("/")
    expect tab.is_visible("You have nothing on order.")
    for day, title in ["Made", "Being made"] {
      (run, _) = (open_run(manager, 3, day: 10 + day), order(ann, "A B R1", title))
      lock_run(manager, run)
    }

    manager.send(Server.production.complete(1))
    cancel_as(ann, order(ann, "C R2", "Dropped"))
    (_, _, _) =
      (open_run(manager, 3, day: 20), order(ann, "D R2", "Placed"), order(bo, "D R2", "Bo's"))
    _ = order(ann, "A B C D E F G H R1", "Large")

    tab.reload()
    expect tab.texts(css("#under-way h3")) == ["Large", "Placed", "Being made"]
    expect tab.texts(css("#under-way .badge")) == ["Waiting for room", "Scheduled", "In production"]
    expect tab.texts(css("#under-way .foot")) == [
      "#6 · No open run has room for it yet",
      "#4 · Run 3 · Start date Mar 20, 2027",
      "#2 · Run 2 · Start date Mar 11, 2027",
    ]
    expect tab.texts(css(".codes.reference")) == ["R1", "R2", "R1"] and tab.is_visible("+3 more")
    expect tab.texts(css("#open h3")) == ["Run 3"]
    expect rows(tab)
      == ["Dropped | Canceled | C | Mar 1, 2027", "Made | Ready | 1 | A, B | Mar 1, 2027"]
  })
}

test "a comparison's screen follows it from the waiting list until it's ready" {
  play(() => {
    (manager, ann, bo) = stocked_lab()
    (_, _) = (order(bo, "C R1"), order(ann, "A B R1"))
    tab = ann.open_tab("/comparisons/2")
    expect rows(tab) == ["A | Candidate | HER2", "B | Candidate | HER2", "R1 | Reference"]

    run = open_run(manager, 5, day: 10)
    expect becomes_true(15s, () => tab.is_visible("Scheduled"))
    expect rows(tab) == [
      "A | Candidate | HER2 | 3",
      "B | Candidate | HER2 | 4",
      "R1 | Reference | 2 · shared with 1 other",
    ]
    expect tab.texts(css(".rack .faded")) == ["1"] and tab.count(css(".steps .done")) == 2

    tab.close()
    wait(24h)
    lock_run(manager, run)
    wait(24h)
    manager.send(Server.production.complete(run))
    later = ann.open_tab("/comparisons/2")
    expect later.texts(css(".steps small"))
      == ["Mar 1, 2027", "Start date Mar 10, 2027", "Mar 2, 2027", "Mar 3, 2027"]
    expect not later.is_visible("Cancel comparison")
  })
}

test "a scientist renames a comparison, and is told what canceling it will free" {
  play(() => {
    (manager, ann, bo) = stocked_lab()
    (_, _, _) = (open_run(manager, 5, day: 10), order(ann, "A B R1"), order(bo, "C R1"))
    tab = ann.open_tab("/comparisons/1")
    tab.click("Edit")
    tab.type("Title", "Affinity")
    tab.type("Notes", "For SPR")
    tab.click("Save")
    expect tab.texts(css("h1, .notes")) == ["Affinity", "For SPR"]
    expect not manager.open_tab("/comparisons/1").is_visible("Edit")
    expect bo.open_tab("/comparisons/1").is_visible("That's someone else's comparison.")

    tab.click("Cancel comparison")
    expect tab.is_visible(
      "This frees 2 tubes in run 1. 1 tube that others need will stay in place."
    )
    tab.click("Yes, cancel it")
    expect tab.is_visible("ann canceled this on Mar 1, 2027.")
  })
}

test "a cancellation that's overtaken by the lock is refused, with the reason" {
  play(() => {
    (manager, ann, _) = stocked_lab()
    (run, _) = (open_run(manager, 5, day: 10), order(ann, "A R1"))
    tab = ann.open_tab("/comparisons/1")
    tab.click("Cancel comparison")
    tab.set_network(:late_request(2s))
    tab.click("Yes, cancel it")
    lock_run(manager, run)
    expect becomes_true(
      15s,
      () => tab.is_visible("Its run has been locked, so it's too late to cancel."),
    )
    expect tab.texts(css(".badge")) == ["In production"]
  })
}

test "a manager cancels a scientist's comparison while it's waiting" {
  play(() => {
    (manager, ann, _) = stocked_lab()
    tab = manager.open_tab("/comparisons/{order(ann, "A R1")}")
    tab.click("Cancel comparison")
    expect tab.is_visible("It will lose its place on the waiting list.")
    tab.click("Yes, cancel it")
    expect ann.open_tab("/comparisons/1").is_visible("Admin canceled this on Mar 1, 2027.")
  })
}
