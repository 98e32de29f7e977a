import server/scenarios { anonymous }
import ./catalog
import ./lab/design { Design }
import ./main { play }
import ./production
import ./test_accounts { joined }
import ./test_lab {
  Lab, anns_change, cancel_as, lock_run, mark_as, new_lab, new_order, open_run, order, remake,
  restore_as, standing, state_with_two_designs, tubes_in,
}

with scenarios

test "a comparison goes whole in the earliest run with room, where shared designs are free" {
  play(() => {
    Lab { manager, ann, bo, .. } = new_lab()
    (late, early) = (open_run(manager, 5, day: 20), open_run(manager, 5, day: 10))
    _ = order(ann, "A B against R1")
    _ = order(bo, "C D against R2")    // Two tubes are left in the early run, and this needs three.
    _ = order(bo, "B E F against R1")  // This has four designs, and needs only two.
    _ = order(ann, "A F against R1")   // The early run is full, and has all of these.
    expect tubes_in(ann, early) == "A B R1 E F"
    expect tubes_in(ann, late) == "C D R2 - -"
  })
}

test "an earlier run is chosen even if a later one would need fewer new tubes" {
  play(() => {
    Lab { manager, ann, bo, .. } = new_lab()
    late = open_run(manager, 4, day: 20)
    _ = order(ann, "A against R1")
    (early, same_day) = (open_run(manager, 4, day: 10), open_run(manager, 4, day: 10))
    _ = order(bo, "A against R1")
    expect [late, early, same_day].map(run => tubes_in(ann, run))
      == ["A R1 - -", "A R1 - -", "- - - -"]
  })
}

test "waiting comparisons move into a new run oldest first, past one that doesn't fit" {
  play(() => {
    Lab { manager, ann, bo, .. } = new_lab()
    for codes in ["A B C D against R1", "E F against R1", "G H against R1", "G against R1"] {
      _ = order(ann, codes)
    }

    expect tubes_in(bo, open_run(manager, 4, day: 10)) == "E F R1 G"
    expect tubes_in(bo, open_run(manager, 8, day: 20)) == "A B C D R1 G H -"
  })
}

// No mutation lists such a name now, so this builds the rows that an earlier release would have.
test "a design that's already listed with an en dash or a blank can be ordered" {
  code = each("KES\u{2013}101", "KES-7\u{2800}", "\u{2800}")
  var db = state_with_two_designs(code), tx = anns_change()
  expect place(edit db, edit tx, new_order("{code} against R1")) == 1
}

test "each mistake in an order is explained, and takes no tube" {
  play(() => {
    Lab { manager, ann, .. } = new_lab()
    run = open_run(manager, 8, day: 10)
    manager.send(Server.catalog.set_retired("H", true))
    (codes, reason) = each(
      ("against R1", "Choose at least one design to test."),
      ("A B against", "Choose at least one reference to measure against."),
      ("A A against R1", "A design is listed twice."),
      ("A Z against R1", "Z isn't in the catalog."),
      ("A H against R1", "H has been retired."),
    )
    expect order(ann, codes) fails e and e.message == reason

    expect order(ann, "R1 against A") fails e and e.message == "R1 is listed as a reference."
    expect order(ann, "A ".repeat(385) + "against") fails e
      and e.message == "No run has more than 384 tubes."
    expect order(joined("mal"), "A against R1") fails e and e.kind is :forbidden
    expect order(anonymous(), "A against R1") fails e and e.kind is :signed_out
    expect tubes_in(ann, run) == "- - - - - - - -"
  })
}

test "at 500 comparisons, an order, a remake and a restoring are each refused, and say whose" {
  set_time_limit(2m)
  play(() => {
    Lab { manager, ann, .. } = new_lab()
    (_, _) = (open_run(manager, 4, day: 10), order(ann, "A against R1"))
    lock_run(manager, 1)
    mark_as(manager, [1])
    for _ in 0..500 { _ = order(ann, "B against R1") }
    cancel_as(ann, 2)
    _ = order(ann, "B against R1")

    rest = "500 comparisons waiting or scheduled. Cancel one, or wait for a run to be locked."
    expect order(ann, "B against R1") fails e
      and e.code == "too_many_orders"
      and e.message == "You have {rest}"
    expect remake(ann, 1, "A") fails e
      and e.code == "too_many_orders"
      and e.message == "You have {rest}"
    expect restore_as(ann, 2) fails e
      and e.code == "too_many_orders"
      and e.message == "Ann has {rest}"
  })
}

test "what a comparison relies on can't be removed" {
  play(() => {
    Lab { manager, ann, .. } = new_lab()
    (run, _) = (open_run(manager, 2, day: 10), order(ann, "A against R1"))
    expect manager.send(Server.production.delete(run)) fails e
      and e.message == "Run 1 has comparisons in it, so it can't be deleted."
    seen = Seen.of(copy manager.send(Server.catalog.list())[0])
    expect manager.send(Server.catalog.remove(seen)) fails e
      and e.message == "A has been ordered, so it stays on record. Retire it instead."
  })
}

// ## Canceling

test "a cancellation leaves the tubes that others need in place, and empties the rest" {
  play(() => {
    Lab { manager, ann, bo, .. } = new_lab()
    run = open_run(manager, 6, day: 10)
    (first, second) = (order(ann, "A B against R1"), order(bo, "B C against R1"))
    cancel_as(ann, first)
    expect tubes_in(bo, run) == "- B R1 C - -"
    expect cancel_as(ann, first) fails e and e.message == "That has already been canceled."

    cancel_as(manager, second)
    expect tubes_in(bo, run) == "- - - - - -"
    expect bo.send(Server.comparisons.one(second)).cancellation?.by == "Admin"
  })
}

test "the room that a cancellation makes goes to someone waiting, and nobody else moves" {
  play(() => {
    Lab { manager, ann, bo, .. } = new_lab()
    (early, late) = (open_run(manager, 3, day: 10), open_run(manager, 2, day: 20))
    (first, _) = (order(ann, "A B against R1"), order(bo, "C against R2"))
    (dropped, waiting) = (order(bo, "D against R1"), order(bo, "E against R1"))
    as_it_was = standing(bo, waiting)
    cancel_as(bo, dropped)
    cancel_as(ann, first)
    expect tubes_in(bo, early) == "E R1 -" and tubes_in(bo, late) == "C R2"

    // Bo may only have wanted to cancel because of the wait.
    expect bo.send(Server.orders.cancel(Seen.of(as_it_was))) fails e
      and e.code == "changed_elsewhere"
  })
}

test "canceling puts what was ordered on record, and keeps a record that's already there" {
  var db = state_with_two_designs(), tx = anns_change()
  ordered = db.designs.get("A") else never
  number = place(edit db, edit tx, new_order("A against R1"))
  db.ordered_recipes.put((number, "A"), ordered.recipe())
  db.designs.put("A", Design { ..ordered, format: "IgG1" })

  cancel(edit db, edit tx, Seen.of(Standing { number, status: :waiting, run: none }))
  for code in ["A", "R1"] {
    expect db.ordered_recipes.get((number, code)) == ordered.recipe()
  }
}

test "a scientist can't read, cancel or describe another's comparison" {
  play(() => {
    Lab { manager, ann, bo, .. } = new_lab()
    number = order(ann, "A against R1")
    expect standing(bo, number) fails e and e.message == "That's someone else's comparison."
    expect bo.send(Server.orders.cancel(Seen.of(standing(ann, number)))) fails e
      and e.kind is :forbidden

    change = Edit.of(Description { title: "Binding" }, Description { title: "Mine" })
    expect each(bo, manager).send(Server.orders.describe(number, change)) fails e
      and e.kind is :forbidden
  })
}
