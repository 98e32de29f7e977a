import test_tabs { css }
import server/scenarios { becomes_true }
import /share/terms { CodeName }
import ./catalog { Details }
import ./main { play }
import ./production
import ./test_lab { Lab, cancel_as, lock_run, new_lab, open_run, order, rows, waiting_list }

with scenarios, test_tabs

test "a run's screen shows its figures, rack, comparisons and tube list" {
  play(() => {
    Lab { manager, ann, bo, .. } = new_lab()
    _ = open_run(manager, 6, day: 10)
    dropped = order(ann, "A against R1")
    (_, _, _) = (
      order(ann, "B C against R1", "Affinity"),
      order(bo, "C against R1 R2", "Heat"),
      order(bo, "B against R1", "Yield"),
    )
    cancel_as(ann, dropped)

    tab = ann.open_tab("/runs/1")
    expect tab.texts(css(".stats dd")) == ["4 of 6", "3", "4"]
    expect rows(tab) == [
      "2 | R1 | Reference | EGFR | IgG1 | #2 Ann, #3 Bo, #4 Bo",
      "3 | B | Candidate | HER2 | IgG1 | #2 Ann, #4 Bo",
      "4 | C | Candidate | HER2 | IgG1 | #2 Ann, #3 Bo",
      "5 | R2 | Reference | #3 Bo",
    ]
    expect tab.texts(css(".rack .vacant")) == ["1", "6"]
    expect tab.texts(css(".rack .reference")) == ["2", "5"]
    expect tab.texts(css(".rack .shared")) == ["2", "3", "4"]
    tab.hover("Affinity")
    expect tab.texts(css(".rack .faded")) == ["5"]

    expect tab.texts(css("#orders small"))
      == ["#2 · Ann · 3 designs", "#3 · Bo · 3 designs", "#4 · Bo · 2 designs"]
    expect tab.texts(css("#orders a")) == ["Affinity"] and not tab.is_visible("Lock run")
    expect manager.open_tab("/runs/1").texts(css("#orders a")) == ["Affinity", "Heat", "Yield"]
  })
}

test "a manager locks a run, is stopped by an order that has just come, and completes it" {
  play(() => {
    Lab { manager, ann, bo, .. } = new_lab()
    (_, _) = (open_run(manager, 6, day: 10), order(ann, "A against R1"))
    tab = manager.open_tab("/runs/1")
    tab.click("Lock run")
    expect tab.has_text(css("dialog"), "It has 2 tubes to make, with 4 left empty.")
    _ = order(bo, "B against R1")
    expect becomes_true(15s, () => tab.has_text(css(".stats"), "3 of 6"))
    tab.click("Lock tube list")
    expect tab.has_text(css("body"), "has changed since") and tab.is_visible("Open")

    tab.click("Lock run")
    tab.click("Lock tube list")
    expect tab.is_visible("Locked") and not tab.is_visible("Edit")
    tab.click("Mark complete")
    tab.click("It's complete")
    expect tab.is_visible("Complete") and not tab.is_visible("Mark complete")
  })
}

test "the runs screen sorts runs by their stage, and shows who is waiting" {
  play(() => {
    Lab { manager, ann, bo, .. } = new_lab()
    for codes in ["A B against R1", "C against R1"] {
      run = open_run(manager, 4, day: 10)
      (_, _) = (order(ann, codes), order(bo, "C against R1"))
      lock_run(manager, run)
    }

    manager.send(Server.production.complete(1))
    (_, _) = (open_run(manager, 3, day: 12), order(ann, "A against R1"))
    (_, _) = (order(ann, "B C D against R1", "Affinity"), order(bo, "C D E against R1", "Heat"))

    tab = manager.open_tab("/runs")
    expect tab.texts(css("#open .foot")) == ["2 of 3 tubes"]
    expect tab.texts(css("#locked h3")) == ["Run 2"]
    expect tab.texts(css("#locked .foot")) == ["2 of 4 tubes · 2 saved by sharing"]
    expect rows(tab) == ["Run 1 | Mar 10, 2027 | Mar 1, 2027 | 4 | 1"]
    expect tab.texts(css("#waiting a")) == ["Affinity", "Heat"]
    expect tab.is_visible("A new run of 5 tubes would take all that's waiting.")

    tab.click("Open a run")
    tab.type("Start date", "2027-03-20")
    tab.type("Number of tubes", "5")
    tab.click("Open run")
    expect tab.texts(css("#open .foot")) == ["2 of 3 tubes", "5 of 5 tubes · 3 saved by sharing"]
    expect tab.count(css("#waiting")) == 0
  })
}

test "a run is offered that fits the largest comparison, and its tube list is on one page" {
  set_time_limit(2m)
  play(() => {
    Lab { manager, ann, .. } = new_lab()
    codes = List.filled_by(383, i => CodeName.of("X{i}") else never)
    manager.send(Server.catalog.add(codes, Details { kind: :candidate }))
    _ = order(ann, "{codes.join(" ")} against R1")
    tab = manager.open_tab("/runs")
    tab.click("Open a run")
    expect tab.value("Number of tubes") == "384"
    tab.type("Start date", "2027-03-10")
    tab.click("Open run")
    expect manager.open_tab("/runs/1").count(css("tbody tr")) == 384
    expect ann.open_tab("/comparisons/1").count(css("tbody tr")) == 384
  })
}

test "if one run can't take all that's waiting, the largest is offered, and then one for the rest" {
  set_time_limit(2m)
  play(() => {
    Lab { manager, ann, bo, .. } = new_lab()
    _ = open_run(manager, 4, day: 10)
    codes = List.filled_by(384, i => CodeName("X{i}"))
    manager.send(Server.catalog.add(codes, Details { kind: :candidate }))
    _ = order(ann, "{codes[..192].join(" ")} against R1")
    _ = order(bo, "{codes[192..].join(" ")} against R1")
    tab = manager.open_tab("/runs")
    expect tab.is_visible("These have 385 different designs, so they need more than one new run.")

    tab.click("Open a run")
    expect tab.value("Number of tubes") == "384"
    tab.type("Start date", "2027-03-20")
    tab.click("Open run")
    expect ann.send(Server.runs.one(2)).tubes.map(it => copy it.needed_by) == List.filled(193, [1])
    expect waiting_list(bo) == [2]
    expect tab.is_visible("A new run of 193 tubes would take all that's waiting.")
  })
}
