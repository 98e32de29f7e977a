// An order has exactly the designs that its scientist typed, pasted or picked.
import test_tabs { BrowserTab, css }
import server/scenarios { TestClient }
import /share/terms { CodeName }
import ./account { signed_in }
import ./catalog { Details }
import ./main { play }
import ./orders { tubes_in }
import ./people { invited }
import ./production { open_run }

with scenarios, test_tabs

// Some of these code names are parts of others. KES-2 is retired, and run 1 is open.
// Returns the manager and a scientist.
pub fn lookalike_lab() -> (TestClient, TestClient) {
  manager = signed_in("admin")
  candidates: List<CodeName> = ["A", "B", "KES-1", "KES-10", "KES-2", "KES-20", "KES-30", "KES-40"]
  manager.send(Server.catalog.add(candidates, Details { kind: :candidate, target: "HER2" }))
  manager.send(Server.catalog.add(["R1", "R10", "KES-3"], Details { kind: :reference }))
  manager.send(Server.catalog.set_retired("KES-2", true))
  _ = open_run(manager, 24, day: 10)
  (manager, invited("Ann").0)
}

fn titled_form(scientist: TestClient) -> BrowserTab {
  tab = scientist.open_tab("/order")
  tab.type("Title", "Binding")
  tab
}

fn enter(tab: BrowserTab, list: Str, typed: Str) {
  tab.type(list, typed)
  tab.press("enter")
}

fn suggestion(code: Str) -> Text { css("[role=option] .code", text: code) }

// Each of their comparisons, newest first, as in "A B against R1".
fn ordered(scientist: TestClient) -> List<Text> {
  scientist.send(Server.comparisons.mine()).map(it => {
    "{it.candidates.join(" ")} against {it.references.join(" ")}"
  })
}

test "Enter takes a name that can't be ordered as it's typed, and not one that's like it" {
  play(() => {
    (_, ann) = lookalike_lab()
    (typed, refusal) = each(
      ("KES-2", "KES-2 has been retired."),
      ("KES-3", "KES-3 is listed as a reference."),
      ("KES-4", "KES-4 isn't in the catalog."),
      ("HER2", "HER2 isn't in the catalog."),
    )
    tab = titled_form(ann)
    enter(tab, "References", "R1")
    enter(tab, "Designs to test", typed)
    tab.click("Place order")
    expect ordered(ann) == [] and tab.texts(css(".field-error")) == [refusal]
  })
}

test "a name that's entered twice is ordered once" {
  play(() => {
    (_, ann) = lookalike_lab()
    tab = titled_form(ann)
    for typed in ["KES-1", "kes-1"] { enter(tab, "Designs to test", typed) }
    for typed in ["R1", "R1"] { enter(tab, "References", typed) }
    tab.click("Place order")
    expect ordered(ann) == ["KES-1 against R1"] and tubes_in(ann, 1).starts_with("KES-1 R1 - ")
  })
}

test "a suggestion is chosen by the arrow keys and Enter, or by a click" {
  play(() => {
    (_, ann) = lookalike_lab()
    tab = titled_form(ann)
    enter(tab, "References", "R1")
    tab.type("Designs to test", "KES-4")
    tab.press(each("down", "up"))
    tab.press("enter")
    tab.type("Designs to test", "KES-3")
    tab.click(suggestion("KES-30"))
    tab.click("Place order")
    expect ordered(ann) == ["KES-40 KES-30 against R1"]
  })
}
