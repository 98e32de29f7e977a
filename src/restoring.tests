import tasks
import test_tabs { css }
import server/scenarios { TestClient, becomes_true, kill, start, wait }
import ./catalog
import ./comparisons { Description, Standing }
import ./differences { Difference }
import ./main { play }
import ./orders
import ./runs
import ./people
import ./test_accounts { id_of, invited, signed_in }
import ./test_lab {
  Lab, anns_change, cancel_as, differences_in, edit_design, lock_run, locked_lab, mark_as, new_lab,
  new_order, open_run, order, remake, restore_as, rows, standing, state_with_two_designs, tubes_in,
  unmark_as, waiting_list,
}

with scenarios

// What this person's screen for a comparison has in these elements.
fn shown(member: TestClient, number: Int, target: Str) -> List<Text> {
  tab = member.open_tab("/comparisons/{number}")
  texts = tab.texts(target)
  tab.close()
  texts
}

const not_theirs = "Only the person who canceled it can restore it."

test "only the latest cancellation counts, and only its maker undoes it" {
  play(() => {
    Lab { manager, ann, bo, .. } = new_lab()
    ordered = ann.send(Server.comparisons.one(order(ann, "A against R1")))
    for (canceler, other) in [(ann, manager), (manager, ann)] {
      cancel_as(canceler, 1)
      expect restore_as(other, 1) fails e and e.kind is :forbidden and e.message == not_theirs
      expect restore_as(bo, 1) fails e and e.message == "That's someone else's comparison."
      restore_as(canceler, 1)
      expect ann.send(Server.comparisons.one(1)) == ordered
    }

    expect restore_as(ann, 2) fails e and e.kind is :not_found
  })
}

test "a manager who is no longer one can't restore someone else's comparison" {
  play(() => {
    Lab { manager, ann, .. } = new_lab()
    (meg, meg_id) = invited("meg", :manager)
    cancel_as(meg, order(ann, "A against R1"))
    manager.send(Server.people.set_role(meg_id, :scientist))
    expect restore_as(signed_in("meg"), 1) fails e
      and e.message == "That's someone else's comparison."
  })
}

test "each cancellation has its own 7 days" {
  play(() => {
    ann = new_lab().ann
    _ = order(ann, "A against R1")
    for _ in 0..2 {
      cancel_as(ann, 1)
      wait(167h)
      restore_as(ann, 1)
    }
  })
}

// Ann canceled comparison 1 at the epoch.
fn state_with_cancellation() -> State {
  var db = state_with_two_designs(), tx = anns_change()
  number = orders.place(edit db, edit tx, new_order("A against R1"))
  orders.cancel(edit db, edit tx, calls.Seen.of(Standing { number, status: :waiting, run: none }))
  db
}

test "the last moment of the 168 hours still counts, and the next doesn't" {
  late_by = each(0ms, 1ms)
  var db = state_with_cancellation()
  var tx = anns_change(after: 168h + late_by)
  expect (restore(edit db, edit tx, 1) fails _) == (late_by > 0ms)
}

// An earlier release only recorded a design that was edited before the cancellation.
test "one that was canceled with no record of what it ordered isn't restored" {
  var db = state_with_cancellation()
  db.ordered_recipes.remove((1, each("A", "R1")))
  var tx = anns_change()
  expect restore(edit db, edit tx, 1) fails calls.CallError(e)
    and e.message == "It was canceled before the app could restore comparisons."
}

test "a restored comparison tells of each edit since it was ordered, even while it was canceled" {
  play(() => {
    Lab { manager, ann, .. } = new_lab()
    _ = order(ann, "A B C against R1")
    edit_design(manager, "A", it => { it.format = "Fab" })
    cancel_as(ann, 1)
    edit_design(manager, "A", it => { it.format = "VHH" })
    edit_design(manager, "B", it => { it.target = "" })
    for target in ["EGFR", "HER2"] {
      edit_design(manager, "C", it => { it.target = target })
    }

    for _ in 0..2 {
      expect differences_in(ann, 1).is_empty()
      restore_as(ann, 1)
      expect differences_in(ann, 1) == [
        Difference { code: "A", aspect: :format, ordered: "IgG1", made: "VHH" },
        Difference { code: "B", aspect: :target, ordered: "HER2", made: "" },
      ]
      expect ann.send(Server.comparisons.mine())[0].differs
      cancel_as(ann, 1)
    }
  })
}

test "it's refused if a design is retired or has changed kind, and names it" {
  play(() => {
    Lab { manager, ann, .. } = new_lab()
    (run, _) = (open_run(manager, 3, day: 10), cancel_as(ann, order(ann, "A B against R1")))
    (code, other_kind) = each(("B", terms.Kind.reference), ("R1", terms.Kind.candidate))
    manager.send(Server.catalog.set_retired(code, true))
    expect restore_as(ann, 1) fails e and e.message == "{code} has been retired."
    manager.send(Server.catalog.set_retired(code, false))
    edit_design(manager, code, it => { it.kind = other_kind })
    expect restore_as(ann, 1) fails e and e.message == "{code} is listed as a {other_kind.name}."
    expect standing(ann, 1).status is :canceled and tubes_in(ann, run) == "- - -"
  })
}

test "a disabled scientist's comparisons are still placed and restored, and a retired design made" {
  play(() => {
    Lab { manager, ann, bo, .. } = new_lab()
    (_, _) = (open_run(manager, 4, day: 10), order(ann, "A B C against R1"))
    lock_run(manager, 1)
    expect (order(bo, "A against R1"), order(bo, "B against R1")) == (2, 3)
    cancel_as(manager, 3)
    manager.send(Server.people.set_disabled(id_of(manager, "Bo"), true))
    manager.send(Server.catalog.set_retired("A", true))
    expect tubes_in(ann, open_run(manager, 4, day: 20)) == "A R1 - -"
    expect standing(manager, 2).run == 2

    restore_as(manager, 3)
    expect manager.send(Server.comparisons.one(3)).scientist == "Bo"
    expect tubes_in(ann, 2) == "A R1 B -"
    expect ann.send(Server.runs.one(2)).tubes.map(it => copy it.needed_by) == [[2], [2, 3], [3]]
  })
}

test "while it's canceled, it can be renamed, and its designs can't be removed" {
  play(() => {
    Lab { manager, ann, .. } = new_lab()
    (_, _) = (open_run(manager, 4, day: 10), cancel_as(ann, order(ann, "A against R1")))
    renaming = calls.Edit.of(Description { title: "Binding" }, Description { title: "Affinity" })
    _ = ann.send(Server.orders.describe(1, renaming))
    seen = calls.Seen.of(copy manager.send(Server.catalog.list())[0])
    expect manager.send(Server.catalog.remove(seen)) fails e
      and e.message == "A has been ordered, so it stays on record. Retire it instead."

    restore_as(ann, 1)
    restored = ann.send(Server.comparisons.one(1))
    expect restored.about.title == "Affinity" and restored.standing.status is :scheduled
    expect tubes_in(ann, 1) == "A R1 - -"
  })
}

// It's Ann's count that matters, even if it's the manager who canceled and restores.
test "it's refused while its scientist has 500 waiting" {
  set_time_limit(2m)
  play(() => {
    Lab { manager, ann, .. } = new_lab()
    for _ in 0..500 { _ = order(ann, "A against R1") }
    for canceler in [ann, manager] {
      cancel_as(canceler, 1)
      newest = order(ann, "A against R1")
      expect restore_as(canceler, 1) fails e
        and e.message.starts_with("Ann has 500 comparisons waiting or scheduled.")
      cancel_as(ann, newest)
      restore_as(canceler, 1)
      expect waiting_list(ann) == List.filled_by(500, i => i + 1)
    }
  })
}

// ## Remakes

// A and B have failed, and Ann has canceled #4, which was to remake both.
fn lab_with_canceled_remake() -> Lab {
  lab = locked_lab()
  mark_as(lab.manager, [1, 2])
  cancel_as(lab.ann, remake(lab.ann, 1, "A B"))
  lab
}

test "a remake isn't restored while another of the same original has one of its candidates" {
  play(() => {
    Lab { ann, bo, .. } = lab_with_canceled_remake()
    (_, _) = (remake(ann, 1, "B"), remake(bo, 2, "B"))
    expect restore_as(ann, 4) fails e and e.message == "B is already in remake #5."
    cancel_as(ann, 5)
    restore_as(ann, 4)
    expect restore_as(ann, 5) fails e and e.message == "B is already in remake #4."
    expect waiting_list(ann) == [4, 6]
  })
}

test "a remake is restored even if its marks have been taken back" {
  play(() => {
    Lab { manager, ann, .. } = lab_with_canceled_remake()
    unmark_as(manager, [1, 2])
    restore_as(ann, 4)
    expect waiting_list(ann) == [4]
  })
}

test "a restored remake is compared with what its original ordered" with test_tabs {
  play(() => {
    Lab { manager, ann, .. } = new_lab()
    (_, _) = (open_run(manager, 4, day: 10), order(ann, "A against R1"))
    lock_run(manager, 1)
    mark_as(manager, [1])
    edit_design(manager, "A", it => { it.format = "Fab" })
    expect remake(ann, 1, "A", told: ann.send(Server.remakes.offer(1)).differences) == 2
    cancel_as(ann, 2)
    edit_design(manager, "A", it => { it.format = "VHH" })

    restore_as(ann, 2)
    expect shown(ann, 2, css("#differences li"))
      == ["A was ordered with format IgG1 and is being made with format VHH."]
    expect shown(ann, 1, css("h1, #differences")) == ["Binding"]
  })
}

test "of restoring a remake and ordering another at once, just one is accepted" {
  play(() => {
    ann = lab_with_canceled_remake().ann
    simulate(only: [], () => {
      refused = tasks.map_index(2, i => if i == 0 {
        restore_as(ann, 4) fails _
      } else {
        remake(ann, 1, "B") fails _
      })

      expect refused[0] != refused[1] and waiting_list(ann) == if refused[0] { [5] } else { [4] }
    })
  })
}

// ## Through the page

const button = css("#canceled button")

test "the button says until when it's offered, and the screen then shows where it went"
    with test_tabs {
  play(() => {
    Lab { manager, ann, bo, .. } = new_lab()
    (_, _) = (open_run(manager, 4, day: 10), order(ann, "A against R1"))
    wait(26h)
    tab = ann.open_tab("/comparisons/1")
    expect tab.count(button) == 0
    tab.click("Cancel comparison")
    tab.click("Yes, cancel it")
    expect tab.texts(button) == ["Restore until Mar 9, 2027, 11:00 AM"]
    expect manager.open_tab("/comparisons/1").texts(css("#canceled > *"))
      == ["Ann canceled this on Mar 2, 2027.", not_theirs]

    _ = order(bo, "B against R1")
    tab.click(button)
    expect tab.count(css("#canceled")) == 0 and tab.texts(css("hgroup .badge")) == ["Scheduled"]
    expect tab.texts(css(".steps .done"))
      == ["Ordered Mar 1, 2027", "Placed in run 1 Start date Mar 10, 2027"]
    expect rows(tab) == [
      "A | Candidate | HER2 | IgG1 | 3",
      "R1 | Reference | EGFR | IgG1 | 2 · shared with 1 other",
    ]
  })
}

test "a refusal is shown, and the button stays for another try" with test_tabs {
  play(() => {
    Lab { manager, ann, .. } = new_lab()
    cancel_as(ann, order(ann, "A against R1"))
    manager.send(Server.catalog.set_retired("A", true))
    tab = ann.open_tab("/comparisons/1")
    tab.click(button)
    expect tab.is_visible("A has been retired.") and tab.texts(css("hgroup .badge")) == ["Canceled"]

    manager.send(Server.catalog.set_retired("A", false))
    tab.click(button)
    expect tab.texts(css("hgroup .badge")) == ["Waiting for room"]
  })
}

const too_late = "It can't be restored, since it was canceled more than 7 days ago."

test "the button leaves a screen that's open when the time runs out" with test_tabs {
  play(() => {
    ann = new_lab().ann
    cancel_as(ann, order(ann, "A against R1"))
    wait(168h - 10s)
    tab = ann.open_tab("/comparisons/1")
    expect tab.count(button) == 1
    expect becomes_true(15s, () => tab.is_visible(too_late)) and tab.count(button) == 0
  })
}

test "a press restores it with no refusal, whatever the network does" with test_tabs {
  play(() => {
    ann = new_lab().ann
    cancel_as(ann, order(ann, "A against R1"))
    tab = ann.open_tab("/comparisons/1")
    tab.set_network(each(:lost_request(1), :lost_reply(1), :repeat(5s)), only: "restoring/restore")
    tab.click(button)
    expect not becomes_true(45s, () => tab.screen().contains("nothing to restore"))
    expect tab.texts(css("hgroup .badge")) == ["Waiting for room"]
  })
}

// ## One long story
// Each step starts where the one before it left the lab. The test at the end takes them in order.

fn ann_and_bo_order(lab: Lab) {
  Lab { manager, ann, bo, .. } = lab
  _ = open_run(manager, 6, day: 10)
  _ = order(ann, "A B against R1", "Affinity", notes: "37 °C")
  expect order(bo, "B C against R1") == 2 and tubes_in(bo, 1) == "A B R1 C - -"
}

fn ann_restores_her_own(lab: Lab) {
  Lab { manager, ann, bo, cy } = lab
  ordered = ann.send(Server.comparisons.one(1))
  cancel_as(ann, 1)
  for other in [bo, manager] { expect restore_as(other, 1) fails e and e.kind is :forbidden }
  expect order(cy, "D against R1") == 3 and tubes_in(cy, 1) == "D B R1 C - -"

  tab = ann.open_tab("/comparisons/1")
  tab.click(button)
  expect tab.texts(css("h1, hgroup .badge, .notes")) == ["Affinity", "Scheduled", "37 °C"]
  expect tab.texts(css("tbody td:last-child"))
    == ["5", "2 · shared with 1 other", "3 · shared with 2 others"]
  expect not tab.screen().contains("canceled") and ann.send(Server.comparisons.one(1)) == ordered
  tab.close()
  expect restore_as(ann, 1) fails e
    and e.message == "It isn't canceled, so there's nothing to restore."
}

fn the_manager_restores_bos(lab: Lab) {
  Lab { manager, bo, .. } = lab
  cancel_as(manager, 2)
  expect tubes_in(bo, 1) == "D B R1 - A -"
  expect shown(bo, 2, button).is_empty() and shown(manager, 2, button).size == 1
  expect restore_as(bo, 2) fails e and e.message == not_theirs
  restore_as(manager, 2)
  expect tubes_in(bo, 1) == "D B R1 C A -" and bo.send(Server.comparisons.one(2)).is_mine
}

fn it_goes_in_another_run(lab: Lab) {
  Lab { manager, ann, .. } = lab
  cancel_as(ann, 1)
  lock_run(manager, 1)
  locked = ann.send(Server.runs.one(1))
  _ = open_run(manager, 3, day: 20)
  restore_as(ann, 1)
  expect standing(ann, 1).run == 2 and tubes_in(ann, 2) == "A B R1"
  expect ann.send(Server.runs.one(1)) == locked
}

fn bo_asks_twice_at_once(lab: Lab) {
  Lab { bo, cy, .. } = lab
  expect (order(bo, "C against R2"), order(cy, "D against R2")) == (4, 5)
    and waiting_list(cy) == [4, 5]
  cancel_as(bo, 4)
  kill()
  start([])
  refused = tasks.map_index(2, _ => restore_as(bo, 4) fails _)
  expect refused[0] != refused[1] and waiting_list(cy) == [4, 5]
}

fn a_remake_is_restored(lab: Lab) {
  Lab { manager, bo, .. } = lab
  mark_as(manager, [4])
  expect remake(bo, 2, "C") == 6
  cancel_as(bo, 6)
  tab = bo.open_tab("/comparisons/6")
  tab.click(button)
  expect waiting_list(bo) == [6, 4, 5] and bo.send(Server.runs.waiting())[0].is_remake
  tab.click("Remake of #2")
  expect rows(tab)[1] == "C | Candidate | HER2 | IgG1 | 4 | Failed Lost In #6"
  tab.close()
}

fn others_keep_the_room_that_they_got(lab: Lab) {
  ann = lab.ann
  cancel_as(ann, 1)
  taken = ann.send(Server.runs.one(2))
  expect taken.tubes.map(it => "{it.design} {it.needed_by.map(number => "#{number}").join(" ")}")
    == ["C #6 #4", "R1 #6", "R2 #4"]
  restore_as(ann, 1)
  expect waiting_list(ann) == [1, 5] and ann.send(Server.runs.one(2)) == taken
}

fn the_catalog_and_the_clock_get_in_the_way(lab: Lab) {
  Lab { manager, bo, cy, .. } = lab
  cancel_as(bo, 4)
  cancel_as(cy, 5)
  manager.send(Server.catalog.set_retired("D", true))
  expect restore_as(cy, 5) fails e and e.message == "D has been retired."
  manager.send(Server.catalog.set_retired("D", false))
  edit_design(manager, "R2", it => { it.kind = :candidate })
  expect restore_as(cy, 5) fails e and e.message == "R2 is listed as a candidate."
  edit_design(manager, "R2", it => { it.kind = :reference })

  wait(167h)
  restore_as(cy, 5)
  expect waiting_list(cy) == [1, 5] and shown(bo, 4, button).size == 1
  wait(2h)
  expect shown(bo, 4, css("#canceled > *")) == ["Bo canceled this on Mar 1, 2027.", too_late]
  expect restore_as(bo, 4) fails e and e.message == too_late
}

test "comparisons are canceled and restored, while the lab goes on" with test_tabs {
  play(() => {
    lab = new_lab()
    ann_and_bo_order(lab)
    ann_restores_her_own(lab)
    the_manager_restores_bos(lab)
    it_goes_in_another_run(lab)
    bo_asks_twice_at_once(lab)
    a_remake_is_restored(lab)
    others_keep_the_room_that_they_got(lab)
    the_catalog_and_the_clock_get_in_the_way(lab)
  })
}
