// A table's search finds the words that its rows show.
import test_tabs { BrowserTab, css }
import server/scenarios { TestClient }
import ./account { joined }
import ./failures { mark_as }
import ./main { play }
import ./order_form { lookalike_lab }
import ./orders { cancel_as, order }
import ./people { invited }
import ./production { lock_run }
import ./remakes { remake }

with scenarios, test_tabs

// What `selector` finds in the rows that a search lists.
fn found(tab: BrowserTab, search: Str, selector: Str) -> List<Text> {
  tab.type("Search", search)
  tab.texts(css("tbody {selector}"))
}

// Bo is a lab manager, Cy is disabled, Di is invited and Ed is waiting. Returns the admin.
fn staffed_lab() -> TestClient {
  (admin, _) = lookalike_lab()
  _ = invited("Bo", :manager)
  admin.send(Server.people.set_disabled(invited("Cy").1, true))
  admin.send(Server.people.invite("Di", "di@example.com", :scientist))
  _ = joined("Ed")
  admin
}

test "people are found by their role or status, and designs by being retired" {
  play(() => {
    tab = staffed_lab().open_tab("/people")
    expect ["Lab manager", "disabled", "Invited", "Waiting"].map(words => {
      found(tab, words, "td:first-child").join(" ")
    }) == ["Bo", "Cy", "Di", "Ed"]

    tab.visit("/catalog")
    expect found(tab, "Retired", ".code") == ["KES-2"]
  })
}

// #1 is Incomplete, and #2 is a canceled remake of it. Returns the manager and their scientist.
fn lab_with_a_remake() -> (TestClient, TestClient) {
  (manager, ann) = lookalike_lab()
  _ = order(ann, "A R1", "Binding")
  lock_run(manager, 1)
  mark_as(manager, [1])
  manager.send(Server.production.complete(1))
  cancel_as(ann, remake(ann, 1, "A"))
  (manager, ann)
}

test "finished comparisons are found by their badges" {
  play(() => {
    tab = lab_with_a_remake().1.open_tab("/")
    (first, second) = ("Binding Has a failed tube", "Binding Remake of #1")
    expect found(tab, "Remake", "td:first-child") == [second]
    expect found(tab, "failed", "td:first-child") == [first]
    expect found(tab, "Binding", "td:first-child") == [second, first]
  })
}
