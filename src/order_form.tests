// The order form, through the page. typing.tests has what it shares with the other long forms.
import test_tabs { BrowserTab, css }
import server/scenarios { TestClient, becomes_true, wait }
import /share/terms { CodeName, Kind }
import ./catalog { Details }
import ./main { play }
import ./test_lab {
  Lab, lab_with_lookalikes, lock_run, locked_lab, mark_as, new_lab, open_run, order, tubes_in,
}

with scenarios, test_tabs

fn titled_form(scientist: TestClient) -> BrowserTab {
  tab = scientist.open_tab("/order")
  tab.type("Title", "Binding")
  tab
}

fn fill_in(tab: BrowserTab, candidates: Str, references: Str) {
  tab.type("Title", "Affinity")
  tab.type("Designs to test", "{candidates},")
  tab.type("References", "{references},")
}

fn enter(tab: BrowserTab, list: Str, typed: Str) {
  tab.type(list, typed)
  tab.press("enter")
}

fn suggestion(code: Str) -> Text { css("[role=option] .code", text: code) }

// Each of their comparisons, newest first, as in "A B against R1".
fn ordered(scientist: TestClient) -> List<Text> {
  scientist.send(Server.comparisons.mine()).map(it => {
    "{it.candidates.join(" ")} against {it.references.join(" ")}"
  })
}

// ## Where it would go

test "the order form shows where a comparison would go and why, and it goes there" {
  play(() => {
    Lab { manager, ann, bo, .. } = new_lab()
    (_, _, _) =
      (open_run(manager, 4, day: 10), open_run(manager, 6, day: 20), open_run(manager, 9, day: 30))
    (_, _) = (order(bo, "A B against R1"), order(bo, "C D against R1"))
    tab = ann.open_tab("/")
    tab.click("Order a comparison")
    fill_in(tab, "c, D, E", "R1")
    expect tab.has_text(css(".forecast"), "Run 2 · Start date Mar 20, 2027")
    expect tab.texts(css(".forecast dd")) == ["1", "3"]
    expect tab.texts(css(".already .code")) == ["C", "D", "R1"]
    expect tab.texts(css(".too-full")) == ["Run 1 has 1 tube left, and this needs 3 there."]

    tab.click("Place order")
    expect tab.address() == "/comparisons/3" and tubes_in(ann, 2) == "C D R1 E - -"
    tab.click("Order again")
    expect tab.value("Title") == "Affinity"
      and tab.texts(css(".chip .code")) == ["C", "D", "E", "R1"]
    expect tab.texts(css(".forecast dd")) == ["0", "4"]
  })
}

test "the order form warns of a wait, and of a design that's retired meanwhile" {
  play(() => {
    Lab { manager, ann, .. } = new_lab()
    tab = ann.open_tab("/order")
    fill_in(tab, "A", "R1")
    expect tab.has_text(css(".forecast"), "No open run has room for all of it.")

    manager.send(Server.catalog.set_retired("A", true))
    tab.click("Place order")
    expect tab.texts(css(".field-error")) == ["A has been retired."]
    expect tab.count(css(".picker.candidate .field-error")) == 1
    expect tab.value("Title") == "Affinity" and ann.send(Server.comparisons.mine()).is_empty()
  })
}

test "Order again strikes through a design that's been retired, and says so until it's removed" {
  play(() => {
    Lab { manager, ann, .. } = new_lab()
    (_, _) = (open_run(manager, 4, day: 10), order(ann, "A B against R1"))
    manager.send(Server.catalog.set_retired("B", true))
    tab = ann.open_tab("/comparisons/1")
    tab.click("Order again")
    expect tab.value("Title") == "Binding" and tab.texts(css(".chip .code")) == ["A", "B", "R1"]
    expect tab.texts(css(".chip .unknown")) == ["B"]
    expect tab.texts(css("aside > :is(h2, p)")) == ["Where it would go", "B has been retired."]

    tab.click("Remove: B")
    expect tab.texts(css(".forecast strong")) == ["Run 1"]
    expect tab.texts(css(".forecast dd")) == ["0", "2"] and tab.count(css("aside .alert")) == 0
  })
}

test "a form with nothing chosen says what to choose, in place of a forecast" {
  play(() => {
    lab = locked_lab()
    mark_as(lab.manager, [4])
    tab = lab.ann.open_tab("/order")
    card = css("aside > *")
    hint = "Choose some designs to see which run has room, and what you'd share."
    expect tab.texts(card) == ["Where it would go", hint, "Place order"]

    // A remake always has its references, so it has a forecast or a problem to leave out.
    if each(false, true) { lab.manager.send(Server.catalog.set_retired("R1", true)) }
    tab.visit("/comparisons/1/remake")
    expect not tab.screen().contains("Choose some")
    tab.click("Untick all")
    expect tab.texts(card) == [
      "Where it would go",
      "Choose some lost candidates to see which run has room.",
      "Order remake",
    ]
  })
}

test "a form's forecast follows the runs and the catalog, and comes back after an outage" {
  play(() => {
    lab = locked_lab()
    mark_as(lab.manager, [4])
    tab = lab.ann.open_tab(each("/order?like=1", "/comparisons/1/remake"))
    expect tab.has_text(css("aside"), "No open run has room")
    _ = open_run(lab.manager, 8, day: 20)
    expect becomes_true(15s, () => tab.texts(css(".forecast dd")) == ["4", "0"])

    tab.set_network(:lost_reply(1000), only: "order_form/forecast")
    _ = order(lab.bo, "D against R1")
    expect becomes_true(1m, () => tab.has_text(css("aside"), "The server can't be reached."))
    tab.set_network(:ok)
    expect becomes_true(15s, () => tab.texts(css(".forecast dd")) == ["3", "1"])

    lab.manager.send(Server.catalog.set_retired("R1", true))
    expect becomes_true(15s, () => tab.texts(css("aside .alert")) == ["R1 has been retired."])
  })
}

// ## Sending it

test "one click places an order whose last name is still in its field, or says why not" {
  set_time_limit(3m)
  play(() => {
    ann = lab_with_lookalikes().ann
    pause = each(0s, 5s)
    for (references, list, left) in [
      ("", "References", "r1"),
      ("R1,", "Designs to test", "B"),
      ("R1,", "Designs to test", "KES-2"),
    ] {
      tab = titled_form(ann)
      enter(tab, "Designs to test", "A")
      tab.type("References", references)
      tab.type(list, left)
      wait(pause)
      tab.click("Place order")
      expect tab.texts(css(".field-error, .form-error"))
        == if left == "KES-2" { ["KES-2 has been retired."] } else { [] }
      tab.close()
    }

    expect ordered(ann) == ["A B against R1", "A against R1"]
  })
}

test "an order that's half filled in is still there after a look at the catalog" {
  play(() => {
    ann = new_lab().ann
    tab = ann.open_tab("/order")
    fill_in(tab, "A, B", "R1")
    tab.click("Catalog")
    tab.back()
    expect tab.texts(css(".chip .code")) == ["A", "B", "R1"] and tab.value("Title") == "Affinity"
  })
}

test "a comparison is ordered once, whatever the network does" {
  play(() => {
    ann = new_lab().ann
    tab = ann.open_tab("/order")
    fill_in(tab, "A", "R1")
    tab.set_network(each(:lost_request(1), :lost_reply(1), :repeat(5s)))
    tab.click("Place order")
    wait(45s)
    expect ann.send(Server.comparisons.mine()).size == 1 and tab.address() == "/comparisons/1"
  })
}

// ## The two lists
// An order has exactly the designs that its scientist typed, pasted or picked.

test "the pickers offer what can be ordered, and say what's already in a run" {
  play(() => {
    Lab { manager, ann, bo, .. } = new_lab()
    manager.send(Server.catalog.add(["R10", "AR3", "R3"], Details { kind: :reference }))
    manager.send(Server.catalog.set_retired("R2", true))
    (locked, _) = (open_run(manager, 4, day: 10), order(bo, "A against R1 R3"))
    lock_run(manager, locked)
    (_, _) = (open_run(manager, 4, day: 20), order(bo, "A against R1"))
    tab = ann.open_tab("/order")
    tab.type("References", "r")
    expect tab.texts(css("[role=option] .code")) == ["AR3", "R1", "R3", "R10"]
    expect tab.texts(css("[role=option] .badge")) == ["Already in run 2"]
    tab.type("References", "r3")
    tab.press("enter")
    expect tab.texts(css(".chip .code")) == ["R3"]
  })
}

test "a pasted code name is taken for the design that the catalog would take it for" {
  play(() => {
    Lab { manager, ann, .. } = new_lab()
    listed: List<CodeName> = ["i2", "İ2", "Straße", "Müller"]
    manager.send(Server.catalog.add(listed, Details { kind: :candidate }))
    tab = ann.open_tab("/order")
    fill_in(tab, "İ2, I2, STRASSE, Mu\u{308}ller", "r1")
    expect tab.texts(css(".chip .code")) == ["İ2", "i2", "Straße", "Müller", "R1"]
  })
}

test "Enter takes a name that can't be ordered as it's typed, and not one that's like it" {
  play(() => {
    ann = lab_with_lookalikes().ann
    (typed, refusal) = each(
      ("KES-2", "KES-2 has been retired."),
      ("KES-3", "KES-3 is listed as a reference."),
      ("KES-4", "KES-4 isn't in the catalog."),
      ("HER2", "HER2 isn't in the catalog."),
    )
    tab = titled_form(ann)
    enter(tab, "References", "R1")
    enter(tab, "Designs to test", typed)
    tab.click("Place order")
    expect ordered(ann) == [] and tab.texts(css(".field-error")) == [refusal]
  })
}

test "a name that's entered twice is ordered once" {
  play(() => {
    ann = lab_with_lookalikes().ann
    tab = titled_form(ann)
    for typed in ["KES-1", "kes-1"] { enter(tab, "Designs to test", typed) }
    for typed in ["R1", "R1"] { enter(tab, "References", typed) }
    tab.click("Place order")
    expect ordered(ann) == ["KES-1 against R1"] and tubes_in(ann, 1).starts_with("KES-1 R1 - ")
  })
}

test "a suggestion is chosen by the arrow keys and Enter, or by a click" {
  play(() => {
    ann = lab_with_lookalikes().ann
    tab = titled_form(ann)
    enter(tab, "References", "R1")
    tab.type("Designs to test", "KES-4")
    tab.press(each("down", "up"))
    tab.press("enter")
    tab.type("Designs to test", "KES-3")
    tab.click(suggestion("KES-30"))
    tab.click("Place order")
    expect ordered(ann) == ["KES-40 KES-30 against R1"]
  })
}

// ## Any way of filling in a list

// Whole names, parts of names, a target and nothing. A name is shown as the catalog writes it.
table Typed     | text: Str | shown: Str {
  on_offer      | "KES-1"   | "KES-1"
  in_lower_case | " kes-1 " | "KES-1"
  a_reference   | "r1"      | "R1"
  retired       | "kes-2"   | "KES-2"
  either_kind   | "KES-3"   | "KES-3"
  part          | "1"       | "1"
  target        | "her2"    | "her2"
  nothing       | ""        | ""
}

type Ending =
  | enter
  | comma
  | leave
  | paste
  | hover_and_enter
  | arrow_and_comma
  | arrow_and_leave
  | arrow_retype_and_enter
  | arrow_to_first
  | arrow_to_last
  | click_last

type Entries = List<(Typed, Ending)> where 1 <= it.size <= 6

// Returns the code name that this asks for, or "" for none.
fn ask_for(tab: BrowserTab, list: Str, typed: Typed, ending: Ending) -> Text {
  tab.click(list)
  if ending is :paste { tab.paste(list, "{typed.text}\n") } else { tab.type(list, typed.text) }
  offered = tab.texts(css("[role=option] .code"))
  match ending {
    :paste => {}
    :comma => tab.press(",")
    :leave => tab.focus("Title")
    _ if offered.is_empty() => tab.press(",")
    :enter => tab.press("enter")
    :hover_and_enter => {
      tab.hover(suggestion(offered[0]))
      tab.press("enter")
    }
    :arrow_and_comma => for key in ["down", ","] { tab.press(key) }
    :arrow_and_leave => for key in ["down", "tab"] { tab.press(key) }
    :arrow_retype_and_enter => for key in ["down", "x", "backspace", "enter"] { tab.press(key) }
    :arrow_to_first => {
      for key in ["down", "enter"] { tab.press(key) }
      return offered[0]
    }
    :arrow_to_last => {
      for key in ["up", "enter"] { tab.press(key) }
      return offered[offered.size - 1]
    }
    :click_last => {
      tab.click(suggestion(offered[offered.size - 1]))
      return offered[offered.size - 1]
    }
  }

  Text(typed.shown)
}

fn check_orders_what_was_asked(kind: Kind, entries: [(Typed, Ending)]) {
  Lab { manager, ann, .. } = lab_with_lookalikes()
  (list, other_list, other) = match kind {
    :candidate => ("Designs to test", "References", "R10")
    :reference => ("References", "Designs to test", "B")
  }

  tab = titled_form(ann)
  tab.type(other_list, "{other},")
  tab.press("escape")
  var asked = List<Text>()
  for (typed, ending) in entries {
    code = ask_for(tab, list, typed, ending)
    if not code.is_empty() and not asked.has(code) { asked.push(code) }
    expect tab.texts(css(".{kind.name} .chip .code")) == asked
  }

  tab.press_in("Place order", "enter")
  on_offer =
    manager.send(Server.catalog.list()).filter(it => it.details.kind == kind and not it.is_retired)
  if asked.is_empty() or asked.any(code => not on_offer.any(it => it.code == code)) {
    expect ordered(ann) == [] and tab.count(css(".{kind.name} .field-error")) == 1
  } else {
    expect ordered(ann) == match kind {
      :candidate => ["{asked.join(" ")} against {other}"]
      :reference => ["{other} against {asked.join(" ")}"]
    }
  }
}

test "an order has just what was typed, pasted or picked, or is refused" (
  kind: Kind,
  entries: Entries,
) {
  set_time_limit(3m)
  play(() => check_orders_what_was_asked(kind, entries))
}

test "that holds for each way of ending part of a name, or an empty field" {
  set_time_limit(3m)
  play(() => {
    check_orders_what_was_asked(:candidate, [(each(Typed.part, Typed.nothing), each(Ending.all))])
  })
}
