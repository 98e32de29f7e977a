import test_tabs { css }
import server/scenarios { becomes_true, kill, start, wait }
import ./catalog { Details }
import ./comparisons
import ./main { play }
import ./test_accounts { invited, signed_in }
import ./test_lab {
  Lab, cancel_as, edit_design, lock_run, look_at, march, new_lab, open_run, order, standing,
  tubes_in,
}

with scenarios

test "a manager opens runs, which are listed by date, and moves one and deletes it" with test_tabs {
  play(() => {
    manager = signed_in("admin")
    _ = open_run(manager, 8, day: 10)
    tab = manager.open_tab("/runs")
    tab.click("Open a run")
    tab.type("Start date", "2027-03-05")
    tab.type("Number of tubes", "1")
    tab.click("Open run")
    expect tab.is_visible("A run has from 2 to 384 tubes.")
    tab.type("Number of tubes", "12")
    tab.click("Open run")
    expect tab.texts(css("#open h3")) == ["Run 2", "Run 1"]

    tab.click("Run 2")
    tab.click("Edit")
    tab.type("Start date", "2027-03-10")
    tab.type("Label (optional)", "CHO")
    tab.click("Save")
    expect tab.is_visible("Start date Mar 10, 2027 · CHO")
    tab.click("Runs")
    expect tab.texts(css("#open h3")) == ["Run 1", "Run 2"]

    tab.click("Run 2")
    tab.click("Delete")
    tab.click("Delete run")
    expect tab.texts(css("#open h3")) == ["Run 1"]
    expect open_run(manager, 8, day: 10) == 3
  })
}

test "a run can't be set to a day that has passed, and is overdue once its own has" with test_tabs {
  play(() => {
    _ = open_run(signed_in("admin"), 8, day: 2)
    wait(52h)
    manager = signed_in("admin")
    expect open_run(manager, 8, day: 2) fails e and e.message == "That day has passed."
    expect manager.send(Server.production.replan(1, Edit.of(march(2), march(1)))) fails e
      and e.message == "That day has passed."

    _ = manager.send(Server.production.replan(1, Edit.of(march(2), Plan {
      ..march(2),
      label: "Late",
    })))

    _ = open_run(manager, 8, day: 3)
    expect manager.open_tab("/runs").texts(css("#open .badge")) == ["Open, overdue", "Open"]
  })
}

test "an overdue run is still the first to take an order" with test_tabs {
  play(() => {
    Lab { manager, ann, .. } = new_lab()
    (_, _) = (open_run(manager, 4, day: 10), open_run(manager, 4, day: 20))
    wait(24h * 11)
    expect ann.open_tab("/runs/1").texts(css("hgroup .badge")) == ["Open, overdue"]
    expect standing(ann, order(ann, "A against R1")).run == 1
    expect tubes_in(ann, 1) == "A R1 - -" and tubes_in(ann, 2) == "- - - -"
  })
}

test "a run can be opened for a day that has ended in UTC, until it has ended everywhere" {
  play(() => {
    manager = signed_in("admin")
    opening = Server.production.open(8, Plan { starts: time.Date.of(2027, 2, 28) else never })
    expect manager.send(opening) == 1
    wait(3h)
    expect manager.send(opening) fails e and e.message == "That day has passed."
  })
}

test "a scientist is offered no way to manage a run, and is refused one" with test_tabs {
  play(() => {
    (_, (ann, _)) = (open_run(signed_in("admin"), 8, day: 2), invited("ann"))
    expect not ann.open_tab("/runs").is_visible("Open a run")
    expect not ann.open_tab("/runs/1").is_visible("Edit")
    expect open_run(ann, 8, day: 2) fails e and e.kind is :forbidden
    expect lock_run(ann, 1) fails e and e.kind is :forbidden
    expect ann.send(Server.production.complete(1)) fails e and e.kind is :forbidden
    expect ann.send(Server.production.delete(1)) fails e and e.kind is :forbidden
    expect ann.send(Server.production.replan(1, Edit.of(march(2), march(3)))) fails e
      and e.kind is :forbidden
  })
}

// ## Locking and completing

test "a locked run takes no order, even one that it has every tube for, and loses none" {
  play(() => {
    Lab { manager, ann, bo, .. } = new_lab()
    (run, first) = (open_run(manager, 4, day: 10), order(ann, "A against R1"))
    lock_run(manager, run)
    expect standing(bo, order(bo, "A against R1")).status is :waiting
    expect cancel_as(each(ann, manager), first) fails e
      and e.message == "Its run has been locked, so it's too late to cancel."
    expect manager.send(Server.production.replan(run, Edit.of(march(10), march(11)))) fails e
      and e.message == "Run 1 is already locked."
    expect tubes_in(ann, run) == "A R1 - -" and standing(ann, first).status is :in_production
  })
}

test "a run is locked once it has tubes, and then completed, each just once" {
  play(() => {
    Lab { manager, ann, .. } = new_lab()
    run = open_run(manager, 4, day: 10)
    completing = Server.production.complete(run)
    expect lock_run(manager, run) fails e
      and e.message == "Run 1 is empty, so there's nothing to lock."
    first = order(ann, "A against R1")
    expect manager.send(completing) fails e
      and e.message == "Lock run 1 before you mark it complete."

    lock_run(manager, run)
    manager.send(completing)
    expect standing(ann, first).status is :ready
    expect manager.send(completing) fails e and e.message == "Run 1 is already complete."
    expect lock_run(manager, run) fails e and e.message == "Run 1 is already complete."
  })
}

test "a run isn't locked if its tube list has changed since the manager saw it" {
  play(() => {
    Lab { manager, ann, bo, .. } = new_lab()
    (run, _) = (open_run(manager, 4, day: 10), order(ann, "A against R1"))
    seen = look_at(manager, run)
    _ = order(bo, each("B against R1", "A against R1"))
    expect manager.send(Server.production.lock(seen)) fails e and e.code == "changed_elsewhere"
  })
}

test "a lock is refused after a change that leaves the tubes and the count of comparisons alone" {
  play(() => {
    Lab { manager, ann, bo, .. } = new_lab()
    (run, _, bos) =
      (open_run(manager, 4, day: 10), order(ann, "A against R1"), order(bo, "A against R1"))
    seen = look_at(manager, run)
    match each("order", "format", "target", "kind", "date") {
      "order" => {
        cancel_as(bo, bos)
        _ = order(bo, "A against R1")
      }
      "format" => edit_design(manager, "A", it => { it.format = "Fab" })
      "target" => edit_design(manager, "R1", it => { it.target = "HER2" })
      "kind" => edit_design(manager, "A", it => { it.kind = :reference })
      else => _ = manager.send(Server.production.replan(run, Edit.of(march(10), march(11))))
    }

    expect tubes_in(ann, run) == "A R1 - -" and ann.send(Server.runs.orders_in(run)).size == 2
    expect manager.send(Server.production.lock(seen)) fails e and e.code == "changed_elsewhere"
    lock_run(manager, run)
    expect ann.send(Server.runs.one(run)).stage is :locked
  })
}

test "a lock goes through if the tube list is as it was seen, whatever has happened since" {
  play(() => {
    Lab { manager, ann, bo, .. } = new_lab()
    (run, _) = (open_run(manager, 4, day: 10), order(ann, "A against R1"))
    seen = look_at(manager, run)
    cancel_as(bo, order(bo, "B against R1"))
    edit_design(manager, "A", it => { it.notes = "Unstable" })
    edit_design(manager, "B", it => { it.format = "Fab" })
    kill()
    start([])
    manager.send(Server.production.lock(seen))
    expect ann.send(Server.runs.one(run)).stage is :locked
  })
}

test "if a comparison is replaced while a manager confirms, they have to lock again"
    with test_tabs {
  play(() => {
    Lab { manager, ann, bo, .. } = new_lab()
    (run, _, bos) =
      (open_run(manager, 4, day: 10), order(ann, "A against R1"), order(bo, "A against R1"))
    tab = manager.open_tab("/runs/1")
    tab.click("Lock run")
    cancel_as(bo, bos)
    _ = order(bo, "A against R1")
    expect becomes_true(15s, () => tab.is_visible("#1 Ann, #3 Bo"))
    tab.click("Lock tube list")
    expect ann.send(Server.runs.one(run)).stage is :open

    tab.click("Lock run")
    tab.click("Lock tube list")
    expect ann.send(Server.runs.one(run)).stage is :locked
  })
}

type Few = Int where 1 <= it <= 8

test "the request for a lock is no larger, whatever joins the run" (sharers: Few, designs: Few) {
  play(() => {
    Lab { manager, ann, bo, .. } = new_lab()
    (run, _) = (open_run(manager, 10, day: 10), order(ann, "A against R1"))
    before = manager.new_call(Server.production.lock(look_at(manager, run)))
    for _ in 0..sharers {
      _ = order(bo, "{"A B C D E F G H ".first_bytes(2 * designs)}against R1")
    }

    after = manager.new_call(Server.production.lock(look_at(manager, run)))
    expect after.body.size == before.body.size
  })
}

test "a change to the catalog shows in an open run's tube list, and not in a locked one's" {
  play(() => {
    Lab { manager, ann, .. } = new_lab()
    (locked, made) = (open_run(manager, 4, day: 10), order(ann, "A against R1"))
    lock_run(manager, locked)
    if each(false, true) { manager.send(Server.production.complete(locked)) }
    (open, _) = (open_run(manager, 4, day: 20), order(ann, "A against R1"))
    sheet = copy manager.get("/sheets/runs/{locked}").body

    first = Details { kind: :candidate, target: "HER2", format: "IgG1" }
    second = Details { kind: :reference, target: "EGFR", format: "Fab" }
    _ = manager.send(Server.catalog.update("A", Edit.of(first, second)))
    _ = manager.send(Server.catalog.update("A", Edit.of(second, Details {
      ..second,
      format: "VHH",
    })))

    tubes = [locked, open].map(run => copy ann.send(Server.runs.one(run)).tubes[0])
    expect tubes.map(it => "{it.kind.name} {it.target} {it.format}")
      == ["candidate HER2 IgG1", "reference EGFR VHH"]
    expect manager.get("/sheets/runs/{locked}").body == sheet
    sample = copy ann.send(Server.comparisons.one(made)).samples[0]
    expect sample.target == "HER2" and sample.format == "IgG1"
  })
}
