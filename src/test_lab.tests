// Helpers that set up a lab, act in it and look at it. This file has no tests of its own.
import calls { Edit, Seen }
import test_tabs { BrowserTab, css }
import time
import server/saved_state
import server/scenarios { TestClient }
import /share/terms { Capacity, CodeName, Notes, Reason, Title }
import ./catalog { Details }
import ./comparisons { Description, Standing }
import ./differences { Difference }
import ./failures
import ./lab/design { Design }
import ./order_checks { Choice }
import ./orders { NewOrder }
import ./production
import ./remakes
import ./restoring
import ./roles { Role }
import ./runs { FailedTube, Plan, Stamp }
import ./state { State }
import ./test_accounts { invited_by, signed_in }

// ## The lab
// There's one, and the others here are later stages of it. A test adds whatever else it needs.

// The manager is the first admin, and the rest are scientists.
pub data Lab { manager: TestClient, ann: TestClient, bo: TestClient, cy: TestClient }

// The catalog has the candidates A to H and the references R1 and R2. There's no run yet.
pub fn new_lab() -> Lab {
  manager = signed_in("admin")
  candidate = Details { kind: :candidate, target: "HER2", format: "IgG1" }
  reference = Details { kind: :reference, target: "EGFR", format: "IgG1" }
  manager.send(Server.catalog.add(["A", "B", "C", "D", "E", "F", "G", "H"], candidate))
  manager.send(Server.catalog.add(["R1"], reference))
  manager.send(Server.catalog.add(["R2"], Details { kind: :reference }))
  Lab {
    manager,
    ann: invited_by(manager, "Ann"),
    bo: invited_by(manager, "Bo"),
    cy: invited_by(manager, "Cy"),
  }
}

// Run 1 is open, and has A, B, C, R1, D and R2 in the first six of its eight tubes.
pub fn lab_with_shared_run() -> Lab {
  lab = new_lab()
  _ = open_run(lab.manager, 8, day: 10)
  _ = order(lab.ann, "A B C against R1", "Affinity")
  _ = order(lab.bo, "B D against R1 R2", "Heat")
  _ = order(lab.cy, "D against R2", "Yield")
  lab
}

// The same, once run 1 is locked.
pub fn locked_lab() -> Lab {
  lab = lab_with_shared_run()
  lock_run(lab.manager, 1)
  lab
}

// The catalog also has code names that are parts of others. KES-2 is retired, and run 1 is open.
pub fn lab_with_lookalikes() -> Lab {
  lab = new_lab()
  candidates: List<CodeName> = ["KES-1", "KES-10", "KES-2", "KES-20", "KES-30", "KES-40"]
  lab.manager.send(Server.catalog.add(candidates, Details { kind: :candidate, target: "HER2" }))
  lab.manager.send(Server.catalog.add(["R10", "KES-3"], Details { kind: :reference }))
  lab.manager.send(Server.catalog.set_retired("KES-2", true))
  _ = open_run(lab.manager, 24, day: 10)
  lab
}

// ## The catalog

pub fn edit_design(manager: TestClient, code: Str, change: fn(edit Details)) {
  entries = manager.send(Server.catalog.list())
  entry = entries.first_where(it => it.code == code) else panic("no such design")
  var details = copy entry.details
  change(edit details)
  expect details != entry.details  // An edit that changes nothing would test nothing.
  _ = manager.send(Server.catalog.update(code, Edit.of(entry.details, details)))
}

// ## Runs

// A scene starts on March 1, 2027.
pub fn march(day: Int) -> Plan {
  Plan { starts: time.Date.of(2027, 3, day) else panic("no such day") }
}

pub fn open_run(manager: TestClient, tubes: Capacity, day: Int) -> Int {
  manager.send(Server.production.open(tubes, march(day)))
}

pub fn look_at(manager: TestClient, number: Int) -> Seen<Stamp> {
  Seen.of(manager.send(Server.runs.one(number)).stamp)
}

pub fn lock_run(manager: TestClient, number: Int) {
  manager.send(Server.production.lock(look_at(manager, number)))
}

// A run's tubes in order, with "-" for an empty one.
pub fn tubes_in(member: TestClient, number: Int) -> Text {
  run = member.send(Server.runs.one(number))
  List
    .filled_by(
      run.capacity,
      i => Text(run.tubes.first_where(it => it.number == i + 1)?.design else "-"),
    )
    .join(" ")
}

pub fn waiting_list(member: TestClient) -> List<Int> {
  member.send(Server.runs.waiting()).map(it => it.number)
}

// ## Comparisons

fn code_names(codes: Str) -> List<Text> { codes.words().list().map(code => Text(code)) }

// `codes` has the candidates and then the references, as in "A B against R1".
pub fn new_order(codes: Str, title: Title = "Binding", notes: Notes = "") -> NewOrder {
  (candidates, some(references)) = codes.cut_text("against") else panic("it has no `against`")
  NewOrder {
    about: Description { title, notes },
    choice: Choice { candidates: code_names(candidates), references: code_names(references) },
  }
}

pub fn order(
  scientist: TestClient,
  codes: Str,
  title: Title = "Binding",
  notes: Notes = "",
) -> Int {
  scientist.send(Server.orders.place(new_order(codes, title, notes)))
}

pub fn standing(member: TestClient, number: Int) -> Standing {
  copy member.send(Server.comparisons.one(number)).standing
}

pub fn differences_in(scientist: TestClient, number: Int) -> List<Difference> {
  copy scientist.send(Server.comparisons.one(number)).differences
}

pub fn cancel_as(member: TestClient, number: Int) {
  member.send(Server.orders.cancel(Seen.of(standing(member, number))))
}

pub fn restore_as(member: TestClient, number: Int) { member.send(Server.restoring.restore(number)) }

// ## Failed tubes and remakes

pub fn mark_as(member: TestClient, tubes: List<Int>, reason: Reason = "", run: Int = 1) {
  member.send(Server.failures.mark(run, tubes, reason))
}

pub fn marks_on(member: TestClient, tubes: [Int], run: Int = 1) -> Seen<List<FailedTube>> {
  Seen.of(member.send(Server.runs.one(run)).failures.filter(it => tubes.has(it.number)))
}

pub fn unmark_as(member: TestClient, tubes: [Int], run: Int = 1) {
  member.send(Server.failures.take_back(run, marks_on(member, tubes, run)))
}

// A comparison's status, and then the candidates that it has lost.
pub fn outcome(scientist: TestClient, number: Int) -> Text {
  detail = scientist.send(Server.comparisons.one(number))
  listed = scientist.send(Server.comparisons.mine()).first_where(it => it.number == number)
  expect listed?.status == detail.standing.status
  expect listed?.has_failed_tube == not detail.lost.is_empty()
  "{detail.standing.status.label} {detail.lost.join(" ")}".trim()
}

// Reads code names such as "A B".
pub fn remake(scientist: TestClient, number: Int, codes: Str, told: List<Difference> = []) -> Int {
  scientist.send(Server.remakes.order(number, Seen.of(told), code_names(codes)))
}

// ## The page

// Each row of the screen's table, with "|" between the cells that aren't blank.
pub fn rows(tab: BrowserTab) -> List<Text> {
  List.filled_by(tab.count(css("tbody tr")), i => {
    tab.texts(css("tbody tr:nth-child({i + 1}) td")).filter(cell => not cell.is_blank()).join(" | ")
  })
}

// ## Without a server
// These are for rows that no mutation would save, and for moments that a scene can't hit exactly.

// The catalog has this candidate and the reference R1, both with the target HER2 and the format
// Fab.
pub fn state_with_two_designs(candidate: Str = "A") -> State {
  var db = State {}
  listed = Design { kind: :candidate, target: "HER2", format: "Fab", notes: "" }
  db.designs.put(candidate, listed)
  db.designs.put("R1", Design { ..listed, kind: :reference })
  db
}

// A change that Ann makes, this long after the epoch.
pub fn anns_change(after: Duration = 0s) -> saved_state.Tx {
  saved_state.fake_tx("ann", Moment.epoch() + after, Role.scientist.rank())
}
