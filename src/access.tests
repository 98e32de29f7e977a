import calls { Edit, Seen }
import server/access_test { Customer }
import server/scenarios { anonymous }
import server/two_worlds
import ./catalog { Details, Entry }
import ./comparisons { Description }
import ./main { play }
import ./orders
import ./order_form
import ./runs
import ./people
import ./test_accounts { invited, joined, signed_in }
import ./test_lab {
  Lab, cancel_as, lock_run, mark_as, new_lab, new_order, open_run, order, remake, restore_as,
  unmark_as,
}

// This fails if a user can see or change what's another's, or use what's only for managers. It
// finds each export by itself. What the whole lab shares is listed here.
test "each route keeps users apart" with scenarios {
  set_time_limit(5m)
  access_test.run(play, set_up_users, [
    :shared("/_calls/account/join"),
    :shared("/_calls/reset/*"),
    :shared("/_calls/catalog/list"),
    :shared("/_calls/runs/*"),
    :shared("/_calls/order_form/forecast"),
    :shared_input("/_calls/orders/*", "candidates"),
    :shared_input("/_calls/orders/*", "references"),
    :shared_input("/_calls/remakes/*", "candidates"),
    :shared_input("/_calls/remakes/*", "code"),
  ])
}

// The test above lets a `:shared` route send anything. This one plays a scene twice, changing only
// a secret, and fails if any route then sends an outsider something different.
test "only a manager can tell what a scientist's email address is" with scenarios {
  set_time_limit(5m)
  two_worlds.run(play, worlds => {
    Lab { manager, bo, .. } = new_lab()
    _ = worlds.secretly_either(
      owner: manager,
      outsiders: [bo, anonymous()],
      () => manager.post_call(Server.people.invite("Di", "di@example.com", :scientist)),
      () => manager.post_call(Server.people.invite("Di", "diana@example.com", :scientist)),
    )
    _ = order(bo, "A against R1")
    expect lock_run(bo, open_run(manager, 4, day: 10)) fails _
    expect mark_as(bo, [1]) fails _ and unmark_as(bo, [1]) fails _
    (early, lost) = (open_run(manager, 2, day: 5), order(bo, "A against R1"))
    lock_run(manager, early)
    mark_as(manager, [1], run: early)
    remade = remake(bo, lost, "A")
    cancel_as(bo, remade)
    restore_as(bo, remade)
    expect bo.send(Server.catalog.remove(Seen.of(copy bo.send(Server.catalog.list())[1]))) fails _
  })
}

test "another scientist can't tell what a comparison's title or notes are" with scenarios {
  set_time_limit(5m)
  two_worlds.run(play, worlds => {
    Lab { manager, ann, bo, .. } = new_lab()
    _ = open_run(manager, 4, day: 10)

    // The first of these is placed, and the second waits.
    for codes in ["A against R1", "B C D E against R1"] {
      _ = worlds.secretly_either(
        owner: ann,
        outsiders: [bo, anonymous()],
        () => ann.post_call(Server.orders.place(new_order(codes, "Binding"))),
        () => ann.post_call(Server.orders.place(new_order(codes, "Heat", notes: "Patent"))),
      )
    }

    _ = order(bo, "A against R1")

    // A remake has a copy of the first one's title and notes.
    lock_run(manager, 1)
    mark_as(manager, [1])
    expect remake(bo, 1, "A") fails _
    (_, _) = (remake(ann, 1, "A"), remake(bo, 3, "A"))
    cancel_as(ann, 2)
    expect restore_as(bo, 2) fails _
  })
}

// List what a lower role may use after `except`, so that a route that's added later is refused too.
const only_for_admins = """
  /_calls/people/* except /_calls/people/list /_calls/people/invite /_calls/people/withdraw
  /_calls/people/set_disabled /_calls/people/let_in
  """

const only_for_the_lab = """
  /_calls/* except /_calls/account/* /_calls/reset/* /_calls/session /_calls/sign_out
  """

// This is called for each of two users, on one server. If the test can't make an export work, it
// prints a line to add here, and a release waits for that.
fn set_up_users(name: Str) -> Customer {
  ((user, _), signed_out, admin) = (invited(name), joined("old-{name}"), signed_in("admin"))
  expect signed_out.post("/_calls/sign_out", "").status() == 204
  ((clerk, _), (leaver, leaver_id)) =
    (invited("clerk-{name}", :manager), invited("left-{name}", :manager))
  newcomer = joined("new-{name}")

  // The catalog and the runs belong to the whole lab, so nobody's name is put in those.
  codes = "C{name.size} D{name.size} against R{name.size} RR{name.size}"
  admin.send(Server.catalog.add(["C{name.size}", "D{name.size}"], Details { kind: :candidate }))
  admin.send(Server.catalog.add(["R{name.size}", "RR{name.size}"], Details { kind: :reference }))
  typo = Entry {
    code: "Typo",
    details: Details { kind: :candidate },
    is_retired: false,
    times_ordered: 0,
  }

  admin.send(Server.catalog.add(["Typo"], typo.details))
  mended = Details { kind: :reference, target: "HER2", format: "Fab", notes: "Misspelled" }
  _ = admin.send(Server.catalog.update("Typo", Edit.of(typo.details, mended)))
  admin.send(Server.catalog.remove(Seen.of(Entry { ..typo, details: mended })))
  _ = open_run(admin, 8, day: 10)
  about = Description { title: "{name}'s title" }
  number = order(user, codes, title: about.title)
  _ = user.send(Server.orders.describe(number, Edit.of(about, Description {
    ..about,
    notes: "{name}'s notes",
  })))

  _ = user.send(Server.order_form.starting_point(number))

  // The test opens runs of its own too, so this may go in one of those.
  _ = open_run(admin, 4, day: 5)
  lost = order(user, codes, title: "{name}'s loss")
  run = user.send(Server.runs.holding(lost)) else panic("a run had room")
  lock_run(admin, run.number)
  mark_as(admin, run.tubes.map(tube => tube.number), run: run.number)
  _ = remake(user, lost, "C{name.size} D{name.size}")
  dropped = order(user, codes, title: "{name}'s second thought")
  cancel_as(user, dropped)
  restore_as(user, dropped)
  cancel_as(user, dropped)
  _ = order(leaver, codes, title: "left-{name}'s title")
  Customer {
    people: [user],
    staff: [copy admin, copy clerk],  // They may see every user's data.
    staff_only: [
      "/sheets/*",
      "/_calls/people/*",
      "/_calls/production/*",
      "/_calls/failures/*",
      "/_calls/catalog/* except /_calls/catalog/list",
    ],
    refused: [
      (signed_out, "/_calls/account/me"),
      (newcomer, only_for_the_lab),
      (clerk, only_for_admins),
    ],
    leavers: [(leaver, admin.new_call(Server.people.set_disabled(leaver_id, true)))],
  }
}
