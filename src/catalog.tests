import test_tabs { css }
import server/scenarios { TestClient, anonymous, becomes_true, kill, start }
import ./main { play }
import ./runs
import ./production
import ./test_accounts { invited, joined, signed_in }
import ./test_lab {
  Lab, cancel_as, lab_with_lookalikes, lock_run, locked_lab, mark_as, new_lab, open_run, order,
  rows, unmark_as,
}

with scenarios

test "a manager lists designs, which scientists see and outsiders don't" with test_tabs {
  play(() => {
    adding = Server.catalog.add(["AB-10", "AB-9"], Details { kind: :candidate, target: "HER2" })
    (ann, _) = invited("ann")
    expect ann.send(adding) fails e and e.kind is :forbidden
    signed_in("admin").send(adding)

    expect ann.open_tab("/catalog").texts(css("tbody .code")) == ["AB-9", "AB-10"]
    expect anonymous().send(Server.catalog.list()) fails e and e.kind is :signed_out
    expect joined("mal").send(Server.catalog.list()) fails e
      and e.message == "A lab manager hasn't let you in yet."
  })
}

test "a code name is taken in any capitals, and then none of its family is added" {
  play(() => {
    (manager, details) = (signed_in("admin"), Details { kind: :candidate })
    manager.send(Server.catalog.add(["AB-1"], details))
    expect manager.send(Server.catalog.add(["AB-2", "ab-1"], details)) fails e
      and e.message == "The code name AB-1 is taken."
    expect manager.send(Server.catalog.list()).map(entry => entry.code) == ["AB-1"]
  })
}

test "a code name that only differs by what can't be seen isn't listed as another design" {
  play(() => {
    (manager, details) = (signed_in("admin"), Details { kind: :reference })
    manager.send(Server.catalog.add(["REF 1"], details))
    pasted =
      CodeName.of(each("REF 1\u{200b}", "REF\u{a0}1", "REF  1", "RE\u{ad}F 1", "REF\t1")) else never
    expect manager.send(Server.catalog.add(["REF 2", pasted], details)) fails e
      and e.message == "{pasted} has a hidden character or an odd space. Type it in by hand."
    expect manager.send(Server.catalog.list()).map(entry => entry.code) == ["REF 1"]
  })
}

test "a code name with a blank symbol is refused, and so is its family" {
  play(() => {
    (manager, details) = (signed_in("admin"), Details { kind: :candidate })
    manager.send(Server.catalog.add(["KES-1"], details))
    for typed in ["KES-1\u{2800}", "\u{2800}", "KES\u{2800}1", "KES-1\u{1d159}", "KES-1\u{fffc}"] {
      pasted = CodeName(typed)
      expect manager.send(Server.catalog.add(["KES-8", pasted], details)) fails e
        and e.message == "{pasted} has a hidden character or an odd space. Type it in by hand."
    }

    manager.send(Server.catalog.add(["TNF-α", "Herceptin®", "抗体ー1"], details))
    expect manager.send(Server.catalog.list()).map(entry => entry.code)
      == ["Herceptin®", "KES-1", "TNF-α", "抗体ー1"]
  })
}

test "a code name with any dash but a plain hyphen is refused, and so is its family" {
  play(() => {
    (manager, details) = (signed_in("admin"), Details { kind: :candidate })
    for dash in "\u{2013}\u{2010}\u{2011}\u{2014}\u{2212}\u{ff0d}".chars {
      pasted = CodeName("OSP{dash}2")
      expect manager.send(Server.catalog.add(["OSP-1", pasted], details)) fails e
        and e.message == "{pasted} has a dash or a minus sign. Type a plain hyphen (-) instead."
      expect manager.send(Server.catalog.list()).is_empty()
    }

    manager.send(Server.catalog.add(["OSP-1", "OSP-2", "TNF-α"], details))
    expect manager.send(Server.catalog.list()).map(entry => entry.code)
      == ["OSP-1", "OSP-2", "TNF-α"]
  })
}

test "a manager who pastes a listed name with an en dash is told to type a hyphen" with test_tabs {
  play(() => {
    tab = lab_with_lookalikes().manager.open_tab("/catalog")
    tab.click("Add designs")
    tab.type("Code names", "KES\u{2013}1,")
    tab.click("Add to catalog")
    expect tab.is_visible(
      "KES\u{2013}1 has a dash or a minus sign. Type a plain hyphen (-) instead."
    )
  })
}

test "a manager pastes in a family, then edits, retires and removes designs" with test_tabs {
  play(() => {
    tab = signed_in("admin").open_tab("/catalog")
    tab.click("Add designs")
    tab.click("Add to catalog")
    expect tab.is_visible("Enter at least one code name.")
    tab.type("Code names", "AB-1, AB-2, AB-3,")
    tab.type("Target antigen", " HER2 ")
    tab.click("Add to catalog")

    tab.click("Actions for AB-1")
    tab.click("Edit")
    tab.type("Kind of design", "reference")
    tab.type("Protein format", "Fab")
    tab.click("Save")
    tab.click("Actions for AB-2")
    tab.click("Retire")
    tab.click("Actions for AB-3")
    tab.click("Remove")
    tab.click("Remove design")
    expect rows(tab) == [
      "AB-1 | Reference | HER2 | Fab | 0 | 0 of 0",
      "AB-2 Retired | Candidate | HER2 | 0 | 0 of 0",
    ]
    expect tab.is_visible("0 candidates and 1 reference can be ordered.")
  })
}

test "a scientist is offered no way to change the catalog, and is refused one" with test_tabs {
  play(() => {
    (details, (ann, _)) = (Details { kind: :candidate }, invited("ann"))
    signed_in("admin").send(Server.catalog.add(["AB-1"], details))
    tab = ann.open_tab("/catalog")
    expect not tab.is_visible("Add designs") and not tab.is_visible("Actions for AB-1")

    seen = Seen.of(copy ann.send(Server.catalog.list())[0])
    expect ann.send(Server.catalog.remove(seen)) fails e and e.kind is :forbidden
    expect ann.send(Server.catalog.set_retired("AB-1", true)) fails e and e.kind is :forbidden
    expect ann.send(Server.catalog.update("AB-1", Edit.of(details, details))) fails e
      and e.kind is :forbidden
  })
}

test "an edit from an old screen doesn't undo another manager's" {
  play(() => {
    (manager, first) = (signed_in("admin"), Details { kind: :candidate })
    manager.send(Server.catalog.add(["AB-1"], first))
    _ = manager.send(Server.catalog.update("AB-1", Edit.of(first, Details { kind: :reference })))
    late = Edit.of(first, Details { kind: :candidate, target: "EGFR" })
    expect manager.send(Server.catalog.update("AB-1", late)) fails e
      and e.code == "changed_elsewhere"
  })
}

test "designs that are ticked in the catalog start an order, each as its kind" with test_tabs {
  play(() => {
    Lab { manager, ann, .. } = new_lab()
    manager.send(Server.catalog.add(["A&B #2+"], Details { kind: :candidate }))
    (_, _) = (order(ann, "A against R1"), order(ann, "C against R1"))
    tab = ann.open_tab("/catalog")
    expect rows(tab).has("R1 | Reference | EGFR | IgG1 | 2 | 0 of 0")
      and rows(tab).has("B | Candidate | HER2 | IgG1 | 0 | 0 of 0")
    for code in ["R2", "A&B #2+", "C"] { tab.click("Select {code}") }
    tab.click("Compare these 3")
    expect tab.texts(css(".candidate .chip .code")) == ["A&B #2+", "C"]
    expect tab.texts(css(".reference .chip .code")) == ["R2"]
  })
}

// ## Editing a design that has been ordered

test "before saving a new format, a manager is told how many comparisons have it" with test_tabs {
  play(() => {
    Lab { manager, ann, .. } = new_lab()
    _ = open_run(manager, 8, day: 10)
    tab = manager.open_tab("/catalog")
    tab.click("Actions for A")
    tab.click("Edit")
    tab.type("Notes", "Unstable")
    tab.type("Kind of design", "reference")
    tab.type("Protein format", " IgG1 ")
    expect tab.count(css("dialog .alert")) == 0

    tab.type("Protein format", "Fab")
    expect tab.texts(css("dialog .alert")) == ["No waiting or scheduled comparison has A."]
    _ = order(ann, "A against R1")
    told = "1 waiting or scheduled comparison has A. Saving changes what will be made."
    expect becomes_true(15s, () => tab.is_visible(told))
    tab.click("Save")
    expect ann.send(Server.runs.one(1)).tubes[0].format == "Fab"
  })
}

test "a new target can't be saved until that count has come" with test_tabs {
  play(() => {
    Lab { manager, ann, bo, .. } = new_lab()
    _ = open_run(manager, 8, day: 10)
    (_, _) = (order(ann, "A against R1"), order(bo, "A against R1"))
    tab = manager.open_tab("/catalog")
    tab.click("Actions for R1")
    tab.set_network(:offline)
    tab.click("Edit")
    expect not tab.is_disabled("Save")
    tab.type("Target antigen", "")
    expect tab.is_disabled("Save")

    tab.set_network(:ok)
    told = "2 waiting or scheduled comparisons have R1. Saving changes what will be made."
    expect becomes_true(1m, () => tab.is_visible(told)) and not tab.is_disabled("Save")
  })
}

test "the count leaves out what's locked or canceled, and is only for managers" {
  play(() => {
    Lab { manager, ann, bo, .. } = new_lab()
    (locked, _) = (open_run(manager, 2, day: 10), order(ann, "A against R1"))
    lock_run(manager, locked)
    _ = open_run(manager, 2, day: 11)
    cancel_as(ann, order(ann, "A against R1"))
    (_scheduled, _waiting) = (order(ann, "A against R1"), order(bo, "A B against R2"))
    expect ["A", "B", "C", "R1"].map(code => manager.send(Server.catalog.times_pending(code)))
      == [2, 1, 0, 1]
    expect ann.send(Server.catalog.times_pending("A")) fails e and e.kind is :forbidden
  })
}

// ## Failed tubes

// This leaves out the designs that nobody has ordered.
fn failure_counts(member: TestClient) -> Text {
  entries = member.send(Server.catalog.list()).filter(it => it.times_ordered > 0)
  entries.map(it => "{it.code} {it.tubes_failed}/{it.tubes_made}").join(", ")
}

test "the catalog counts each design's failed tubes, out of those in complete runs" with test_tabs {
  play(() => {
    Lab { manager, ann, .. } = locked_lab()
    mark_as(manager, [2])
    expect failure_counts(ann) == "A 0/0, B 0/0, C 0/0, D 0/0, R1 0/0, R2 0/0"
    manager.send(Server.production.complete(1))
    expect failure_counts(ann) == "A 0/1, B 1/1, C 0/1, D 0/1, R1 0/1, R2 0/1"

    (_, _) = (open_run(manager, 2, day: 11), order(ann, "B against R2"))
    lock_run(manager, 2)
    mark_as(manager, [1, 2], run: 2)
    expect failure_counts(ann) == "A 0/1, B 1/1, C 0/1, D 0/1, R1 0/1, R2 0/1"
    manager.send(Server.production.complete(2))
    kill()
    start([])
    expect failure_counts(ann) == "A 0/1, B 2/2, C 0/1, D 0/1, R1 0/1, R2 1/2"

    unmark_as(manager, [2])
    expect rows(ann.open_tab("/catalog"))[..2]
      == ["A | Candidate | HER2 | IgG1 | 1 | 0 of 1", "B | Candidate | HER2 | IgG1 | 3 | 1 of 2"]
  })
}
