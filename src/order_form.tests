// An order has exactly the designs that its scientist typed, pasted or picked.
import test_tabs { BrowserTab, css }
import server/scenarios { TestClient, becomes_true, wait }
import /share/terms { Kind }
import ./catalog
import ./main { play }
import ./test_lab { Lab, lab_with_lookalikes, locked_lab, mark_as, open_run, order, tubes_in }

with scenarios, test_tabs

fn titled_form(scientist: TestClient) -> BrowserTab {
  tab = scientist.open_tab("/order")
  tab.type("Title", "Binding")
  tab
}

fn enter(tab: BrowserTab, list: Str, typed: Str) {
  tab.type(list, typed)
  tab.press("enter")
}

fn suggestion(code: Str) -> Text { css("[role=option] .code", text: code) }

// Each of their comparisons, newest first, as in "A B against R1".
fn ordered(scientist: TestClient) -> List<Text> {
  scientist.send(Server.comparisons.mine()).map(it => {
    "{it.candidates.join(" ")} against {it.references.join(" ")}"
  })
}

test "Enter takes a name that can't be ordered as it's typed, and not one that's like it" {
  play(() => {
    ann = lab_with_lookalikes().ann
    (typed, refusal) = each(
      ("KES-2", "KES-2 has been retired."),
      ("KES-3", "KES-3 is listed as a reference."),
      ("KES-4", "KES-4 isn't in the catalog."),
      ("HER2", "HER2 isn't in the catalog."),
    )
    tab = titled_form(ann)
    enter(tab, "References", "R1")
    enter(tab, "Designs to test", typed)
    tab.click("Place order")
    expect ordered(ann) == [] and tab.texts(css(".field-error")) == [refusal]
  })
}

test "a name that's entered twice is ordered once" {
  play(() => {
    ann = lab_with_lookalikes().ann
    tab = titled_form(ann)
    for typed in ["KES-1", "kes-1"] { enter(tab, "Designs to test", typed) }
    for typed in ["R1", "R1"] { enter(tab, "References", typed) }
    tab.click("Place order")
    expect ordered(ann) == ["KES-1 against R1"] and tubes_in(ann, 1).starts_with("KES-1 R1 - ")
  })
}

test "a suggestion is chosen by the arrow keys and Enter, or by a click" {
  play(() => {
    ann = lab_with_lookalikes().ann
    tab = titled_form(ann)
    enter(tab, "References", "R1")
    tab.type("Designs to test", "KES-4")
    tab.press(each("down", "up"))
    tab.press("enter")
    tab.type("Designs to test", "KES-3")
    tab.click(suggestion("KES-30"))
    tab.click("Place order")
    expect ordered(ann) == ["KES-40 KES-30 against R1"]
  })
}

test "one click places an order whose last name is still in its field, or says why not" {
  set_time_limit(3m)
  play(() => {
    ann = lab_with_lookalikes().ann
    pause = each(0s, 5s)
    for (references, list, left) in [
      ("", "References", "r1"),
      ("R1,", "Designs to test", "B"),
      ("R1,", "Designs to test", "KES-2"),
    ] {
      tab = titled_form(ann)
      enter(tab, "Designs to test", "A")
      tab.type("References", references)
      tab.type(list, left)
      wait(pause)
      tab.click("Place order")
      expect tab.texts(css(".field-error, .form-error"))
        == if left == "KES-2" { ["KES-2 has been retired."] } else { [] }
      tab.close()
    }

    expect ordered(ann) == ["A B against R1", "A against R1"]
  })
}

test "a form's forecast follows the runs and the catalog, and comes back after an outage" {
  play(() => {
    lab = locked_lab()
    mark_as(lab.manager, [4])
    tab = lab.ann.open_tab(each("/order?like=1", "/comparisons/1/remake"))
    expect tab.has_text(css("aside"), "No open run has room")
    _ = open_run(lab.manager, 8, day: 20)
    expect becomes_true(15s, () => tab.texts(css(".forecast dd")) == ["4", "0"])

    tab.set_network(:lost_reply(1000), only: "order_form/forecast")
    _ = order(lab.bo, "D against R1")
    expect becomes_true(1m, () => tab.has_text(css("aside"), "The server can't be reached."))
    tab.set_network(:ok)
    expect becomes_true(15s, () => tab.texts(css(".forecast dd")) == ["3", "1"])

    lab.manager.send(Server.catalog.set_retired("R1", true))
    expect becomes_true(15s, () => tab.texts(css("aside .alert")) == ["R1 has been retired."])
  })
}

// ## Any way of filling in a list

// Whole names, parts of names, a target and nothing. A name is shown as the catalog writes it.
table Typed     | text: Str | shown: Str {
  on_offer      | "KES-1"   | "KES-1"
  in_lower_case | " kes-1 " | "KES-1"
  a_reference   | "r1"      | "R1"
  retired       | "kes-2"   | "KES-2"
  either_kind   | "KES-3"   | "KES-3"
  part          | "1"       | "1"
  target        | "her2"    | "her2"
  nothing       | ""        | ""
}

type Ending =
  | enter
  | comma
  | leave
  | paste
  | hover_and_enter
  | arrow_and_comma
  | arrow_and_leave
  | arrow_retype_and_enter
  | arrow_to_first
  | arrow_to_last
  | click_last

type Entries = List<(Typed, Ending)> where 1 <= it.size <= 6

// Returns the code name that this asks for, or "" for none.
fn ask_for(tab: BrowserTab, list: Str, typed: Typed, ending: Ending) -> Text {
  tab.click(list)
  if ending is :paste { tab.paste(list, "{typed.text}\n") } else { tab.type(list, typed.text) }
  offered = tab.texts(css("[role=option] .code"))
  match ending {
    :paste => {}
    :comma => tab.press(",")
    :leave => tab.focus("Title")
    _ if offered.is_empty() => tab.press(",")
    :enter => tab.press("enter")
    :hover_and_enter => {
      tab.hover(suggestion(offered[0]))
      tab.press("enter")
    }
    :arrow_and_comma => for key in ["down", ","] { tab.press(key) }
    :arrow_and_leave => for key in ["down", "tab"] { tab.press(key) }
    :arrow_retype_and_enter => for key in ["down", "x", "backspace", "enter"] { tab.press(key) }
    :arrow_to_first => {
      for key in ["down", "enter"] { tab.press(key) }
      return offered[0]
    }
    :arrow_to_last => {
      for key in ["up", "enter"] { tab.press(key) }
      return offered[offered.size - 1]
    }
    :click_last => {
      tab.click(suggestion(offered[offered.size - 1]))
      return offered[offered.size - 1]
    }
  }

  Text(typed.shown)
}

fn check_orders_what_was_asked(kind: Kind, entries: [(Typed, Ending)]) {
  Lab { manager, ann, .. } = lab_with_lookalikes()
  (list, other_list, other) = match kind {
    :candidate => ("Designs to test", "References", "R10")
    :reference => ("References", "Designs to test", "B")
  }

  tab = titled_form(ann)
  tab.type(other_list, "{other},")
  tab.press("escape")
  var asked = List<Text>()
  for (typed, ending) in entries {
    code = ask_for(tab, list, typed, ending)
    if not code.is_empty() and not asked.has(code) { asked.push(code) }
    expect tab.texts(css(".{kind.name} .chip .code")) == asked
  }

  tab.press_in("Place order", "enter")
  on_offer =
    manager.send(Server.catalog.list()).filter(it => it.details.kind == kind and not it.is_retired)
  if asked.is_empty() or asked.any(code => not on_offer.any(it => it.code == code)) {
    expect ordered(ann) == [] and tab.count(css(".{kind.name} .field-error")) == 1
  } else {
    expect ordered(ann) == match kind {
      :candidate => ["{asked.join(" ")} against {other}"]
      :reference => ["{other} against {asked.join(" ")}"]
    }
  }
}

test "an order has just what was typed, pasted or picked, or is refused" (
  kind: Kind,
  entries: Entries,
) {
  set_time_limit(3m)
  play(() => check_orders_what_was_asked(kind, entries))
}

test "that holds for each way of ending part of a name, or an empty field" {
  set_time_limit(3m)
  play(() => {
    check_orders_what_was_asked(:candidate, [(each(Typed.part, Typed.nothing), each(Ending.all))])
  })
}
