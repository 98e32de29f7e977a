// A table's search finds the words that its rows show.
import test_tabs { BrowserTab, css }
import server/scenarios { TestClient }
import ./main { play }
import ./people
import ./production
import ./test_accounts { id_of, joined }
import ./test_lab {
  Lab, cancel_as, edit_design, lab_with_lookalikes, lock_run, mark_as, open_run, order, remake,
}

with scenarios, test_tabs

// What `selector` finds in the rows that a search lists.
fn found(tab: BrowserTab, search: Str, selector: Str) -> List<Text> {
  tab.type("Search", search)
  tab.texts(css("tbody {selector}"))
}

// Bo is a lab manager, Cy is disabled, Di is invited and Ed is waiting. Returns the admin.
fn admin_of_every_role() -> TestClient {
  admin = lab_with_lookalikes().manager
  admin.send(Server.people.set_role(id_of(admin, "Bo"), :manager))
  admin.send(Server.people.set_disabled(id_of(admin, "Cy"), true))
  admin.send(Server.people.invite("Di", "di@example.com", :scientist))
  _ = joined("Ed")
  admin
}

test "people are found by their role or status, and designs by being retired" {
  play(() => {
    tab = admin_of_every_role().open_tab("/people")
    expect ["Lab manager", "disabled", "Invited", "Waiting"].map(words => {
      found(tab, words, "td:first-child").join(" ")
    }) == ["Bo", "Cy", "Di", "Ed"]

    tab.visit("/catalog")
    expect found(tab, "Retired", ".code") == ["KES-2"]
  })
}

// #1 is Incomplete, and #2 is a canceled remake of it.
fn lab_with_a_remake() -> Lab {
  lab = lab_with_lookalikes()
  Lab { manager, ann, .. } = lab
  _ = order(ann, "A against R1", "Binding")
  lock_run(manager, 1)
  mark_as(manager, [1])
  manager.send(Server.production.complete(1))
  cancel_as(ann, remake(ann, 1, "A"))
  lab
}

test "finished comparisons are found by their badges" {
  play(() => {
    tab = lab_with_a_remake().ann.open_tab("/")
    (first, second) = ("Binding Has a failed tube", "Binding Remake of #1")
    expect found(tab, "Remake", "td:first-child") == [second]
    expect found(tab, "failed", "td:first-child") == [first]
    expect found(tab, "Binding", "td:first-child") == [second, first]
  })
}

// ## Whatever a row shows

// Reads each row's roles, kinds, statuses and badges off the screen, and searches for them. Returns
// them all, so that a test can tell that it has tried what it meant to.
fn check_finds_each_label(tab: BrowserTab) -> List<Text> {
  var labels = Set<Text>()
  for i, row in found(tab, "", "tr") {
    for label in found(tab, "", "tr:nth-child({i + 1}) :is(.badge, .kind, .row)") {
      for search in [label, label.upper_ascii(), label.lower_ascii()] {
        expect found(tab, search, "tr").has(row)
      }

      labels.add(label)
    }
  }

  labels.keys().sorted()
}

test "each person is found by all that their Role cell shows, and still by their role's name" {
  play(() => {
    admin = admin_of_every_role()
    admin.send(Server.people.invite("Flo", "flo@example.com", :manager))
    tab = admin.open_tab("/people")
    expect check_finds_each_label(tab) == [
      "Admin",
      "Disabled",
      "Invited",
      "Lab manager",
      "Lab manager Invited",
      "Scientist",
      "Scientist Invited",
      "Waiting to be let in Let in",
    ]
    expect found(tab, "scientist", "td:first-child").sorted() == ["Ann", "Cy", "Di"]
    expect found(tab, "newcomer", "td:first-child") == ["Ed"]
  })
}

test "each design is found by its kind and its badge, and still by its name and target" {
  play(() => {
    tab = lab_with_lookalikes().ann.open_tab("/catalog")
    expect check_finds_each_label(tab) == ["Candidate", "Reference", "Retired"]
    expect found(tab, "kes-2 her2", ".code") == ["KES-2", "KES-20"]
  })
}

test "each finished comparison is found by its status and its badges, and still by its designs" {
  play(() => {
    Lab { manager, ann, .. } = lab_with_a_remake()
    (run, _) = (open_run(manager, 2, day: 20), order(ann, "KES-40 against R1", "Yield"))
    edit_design(manager, "KES-40", it => { it.format = "Fab" })
    lock_run(manager, run)
    manager.send(Server.production.complete(run))
    tab = ann.open_tab("/")
    expect check_finds_each_label(tab) == [
      "Canceled", "Differs from order", "Has a failed tube", "Incomplete", "Ready", "Remake of #1",
    ]
    expect found(tab, each("kes-40", "3 yield"), "a") == ["Yield"]
  })
}
