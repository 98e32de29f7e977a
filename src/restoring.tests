import tasks
import test_tabs { css }
import server/saved_state
import server/scenarios { TestClient, becomes_true, wait }
import ./account { signed_in }
import ./catalog { Details, edit_design }
import ./comparisons { Description, Standing }
import ./differences { Difference }
import ./failures { Lab, locked_lab, mark_as, unmark_as }
import ./lab/design { Design }
import ./main { play, rows }
import ./orders { NewOrder, cancel_as, choice_of, order, standing, stocked_lab, tubes_in }
import ./people { invited }
import ./production { lock_run, open_run }
import ./remakes { remake, waiting_list }
import ./roles { Role }

with scenarios

pub fn restore_as(member: TestClient, number: Int) { member.send(Server.restoring.restore(number)) }

const not_theirs = "Only the person who canceled it can restore it."

test "only the latest cancellation counts, and only its maker undoes it" {
  play(() => {
    (manager, ann, bo) = stocked_lab()
    ordered = ann.send(Server.comparisons.one(order(ann, "A R1")))
    for (canceler, other) in [(ann, manager), (manager, ann)] {
      cancel_as(canceler, 1)
      expect restore_as(other, 1) fails e and e.kind is :forbidden and e.message == not_theirs
      expect restore_as(bo, 1) fails e and e.message == "That's someone else's comparison."
      restore_as(canceler, 1)
      expect ann.send(Server.comparisons.one(1)) == ordered
    }

    expect restore_as(ann, 2) fails e and e.kind is :not_found
  })
}

test "a manager who is no longer one can't restore someone else's comparison" {
  play(() => {
    ((admin, ann, _), (meg, meg_id)) = (stocked_lab(), invited("meg", :manager))
    cancel_as(meg, order(ann, "A R1"))
    admin.send(Server.people.set_role(meg_id, :scientist))
    expect restore_as(signed_in("meg"), 1) fails e
      and e.message == "That's someone else's comparison."
  })
}

test "each cancellation has its own 7 days" {
  play(() => {
    (_, ann, _) = stocked_lab()
    _ = order(ann, "A R1")
    for _ in 0..2 {
      cancel_as(ann, 1)
      wait(167h)
      restore_as(ann, 1)
    }
  })
}

// Ann canceled comparison 1 at the epoch.
fn state_with_cancellation() -> State {
  var db = State {}, tx = saved_state.fake_tx("ann", Moment.epoch(), Role.scientist.rank())
  candidate = Design { kind: :candidate, target: "", format: "", notes: "" }
  db.designs.put("A", candidate)
  db.designs.put("R1", Design { ..candidate, kind: :reference })
  asked = NewOrder { about: Description { title: "Binding" }, choice: choice_of("A R1") }
  number = orders.place(edit db, edit tx, asked)
  orders.cancel(edit db, edit tx, calls.Seen.of(Standing { number, status: :waiting, run: none }))
  db
}

test "the last moment of the 168 hours still counts, and the next doesn't" {
  late_by = each(0ms, 1ms)
  var db = state_with_cancellation()
  var tx = saved_state.fake_tx("ann", Moment.epoch() + 168h + late_by, Role.scientist.rank())
  expect (restore(edit db, edit tx, 1) fails _) == (late_by > 0ms)
}

// An earlier release only recorded a design that was edited before the cancellation.
test "one that was canceled with no record of what it ordered isn't restored" {
  var db = state_with_cancellation()
  db.ordered_recipes.remove((1, each("A", "R1")))
  var tx = saved_state.fake_tx("ann", Moment.epoch(), Role.scientist.rank())
  expect restore(edit db, edit tx, 1) fails calls.CallError(e)
    and e.message == "It was canceled before the app could restore comparisons."
}

test "a restored comparison tells of each edit since it was ordered, even while it was canceled" {
  play(() => {
    (manager, ann, _) = stocked_lab()
    _ = order(ann, "A B C R1")
    edit_design(manager, "A", it => { it.format = "IgG1" })
    cancel_as(ann, 1)
    edit_design(manager, "A", it => { it.format = "VHH" })
    edit_design(manager, "B", it => { it.target = "" })
    for target in ["EGFR", "HER2"] {
      edit_design(manager, "C", it => { it.target = target })
    }

    for _ in 0..2 {
      expect ann.send(Server.comparisons.one(1)).differences.is_empty()
      restore_as(ann, 1)
      expect ann.send(Server.comparisons.one(1)).differences == [
        Difference { code: "A", aspect: :format, ordered: "Fab", made: "VHH" },
        Difference { code: "B", aspect: :target, ordered: "HER2", made: "" },
      ]
      expect ann.send(Server.comparisons.mine())[0].differs
      cancel_as(ann, 1)
    }
  })
}

test "it's refused if a design is retired or has changed kind, and names it" {
  play(() => {
    (manager, ann, _) = stocked_lab()
    (run, _) = (open_run(manager, 3, day: 10), cancel_as(ann, order(ann, "A B R1")))
    (code, other_kind) = each(("B", terms.Kind.reference), ("R1", terms.Kind.candidate))
    manager.send(Server.catalog.set_retired(code, true))
    expect restore_as(ann, 1) fails e and e.message == "{code} has been retired."
    manager.send(Server.catalog.set_retired(code, false))
    edit_design(manager, code, it => { it.kind = other_kind })
    expect restore_as(ann, 1) fails e and e.message == "{code} is listed as a {other_kind.name}."
    expect standing(ann, 1).status is :canceled and tubes_in(ann, run) == "- - -"
  })
}

// ## Remakes

// A and B have failed, and Ann has canceled #4, which was to remake both.
fn lab_with_canceled_remake() -> Lab {
  lab = locked_lab()
  mark_as(lab.manager, [1, 2])
  cancel_as(lab.ann, remake(lab.ann, 1, "A B"))
  lab
}

test "a remake isn't restored while another of the same original has one of its candidates" {
  play(() => {
    Lab { ann, bo, .. } = lab_with_canceled_remake()
    (_, _) = (remake(ann, 1, "B"), remake(bo, 2, "B"))
    expect restore_as(ann, 4) fails e and e.message == "B is already in remake #5."
    cancel_as(ann, 5)
    restore_as(ann, 4)
    expect restore_as(ann, 5) fails e and e.message == "B is already in remake #4."
    expect waiting_list(ann) == [4, 6]
  })
}

test "a remake is restored even if its marks have been taken back" {
  play(() => {
    Lab { manager, ann, .. } = lab_with_canceled_remake()
    unmark_as(manager, [1, 2])
    restore_as(ann, 4)
    expect waiting_list(ann) == [4]
  })
}

test "of restoring a remake and ordering another at once, just one is accepted" {
  play(() => {
    ann = lab_with_canceled_remake().ann
    simulate(only: [], () => {
      refused = tasks.map_index(2, i => if i == 0 {
        restore_as(ann, 4) fails _
      } else {
        remake(ann, 1, "B") fails _
      })

      expect refused[0] != refused[1] and waiting_list(ann) == if refused[0] { [5] } else { [4] }
    })
  })
}

// ## Through the page

const button = css("#canceled button")

test "the button says until when it's offered, and the screen then shows where it went"
    with test_tabs {
  play(() => {
    (manager, ann, bo) = stocked_lab()
    (_, _) = (open_run(manager, 4, day: 10), order(ann, "A R1"))
    wait(26h)
    tab = ann.open_tab("/comparisons/1")
    expect tab.count(button) == 0
    tab.click("Cancel comparison")
    tab.click("Yes, cancel it")
    expect tab.texts(button) == ["Restore until Mar 9, 2027, 11:00 AM"]
    expect manager.open_tab("/comparisons/1").texts(css("#canceled > *"))
      == ["ann canceled this on Mar 2, 2027.", not_theirs]

    _ = order(bo, "B R1")
    tab.click(button)
    expect tab.count(css("#canceled")) == 0 and tab.texts(css("hgroup .badge")) == ["Scheduled"]
    expect tab.texts(css(".steps .done"))
      == ["Ordered Mar 1, 2027", "Placed in run 1 Start date Mar 10, 2027"]
    expect rows(tab)
      == ["A | Candidate | HER2 | Fab | 3", "R1 | Reference | 2 · shared with 1 other"]
  })
}

test "a refusal is shown, and the button stays for another try" with test_tabs {
  play(() => {
    (manager, ann, _) = stocked_lab()
    cancel_as(ann, order(ann, "A R1"))
    manager.send(Server.catalog.set_retired("A", true))
    tab = ann.open_tab("/comparisons/1")
    tab.click(button)
    expect tab.is_visible("A has been retired.") and tab.texts(css("hgroup .badge")) == ["Canceled"]

    manager.send(Server.catalog.set_retired("A", false))
    tab.click(button)
    expect tab.texts(css("hgroup .badge")) == ["Waiting for room"]
  })
}

const too_late = "It can't be restored, since it was canceled more than 7 days ago."

test "the button leaves a screen that's open when the time runs out" with test_tabs {
  play(() => {
    (_, ann, _) = stocked_lab()
    cancel_as(ann, order(ann, "A R1"))
    wait(168h - 10s)
    tab = ann.open_tab("/comparisons/1")
    expect tab.count(button) == 1
    expect becomes_true(15s, () => tab.is_visible(too_late)) and tab.count(button) == 0
  })
}

test "a press restores it with no refusal, whatever the network does" with test_tabs {
  play(() => {
    (_, ann, _) = stocked_lab()
    cancel_as(ann, order(ann, "A R1"))
    tab = ann.open_tab("/comparisons/1")
    tab.set_network(each(:lost_request(1), :lost_reply(1), :repeat(5s)), only: "restoring/restore")
    tab.click(button)
    expect not becomes_true(45s, () => tab.screen().contains("nothing to restore"))
    expect tab.texts(css("hgroup .badge")) == ["Waiting for room"]
  })
}
