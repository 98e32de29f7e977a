// Who may see and do what. Queries get their rows from these functions, and don't test the user
// themselves. An export that's only for lab managers takes `Staff`.
import calls
import time
import server/backend { Staff, Tx, User }
import server/private_rows { Private }
import /share/terms { Stage }
import ./lab/comparison { Comparison, Purpose }
import ./lab/design { Design, Protein, Recipe }
import ./lab/failure { Failure }
import ./lab/run { Run }
import ./roles { Role }
import ./state { State }

// Someone who has been let in to the lab. Only this module can make one.
pub check Member { pub readonly id: Text, pub readonly is_manager: Bool }

fn let_in(id: Str, rank: Int) -> Member {
  claim succeeds == (rank >= Role.scientist.rank())
  claim if succeeds {
    result.id == id and result.is_manager == (rank >= Role.manager.rank())
  }

  if rank < Role.scientist.rank() {
    fail calls.forbidden("A lab manager hasn't let you in yet.").with_code("not_let_in")
  }

  Member { id, is_manager: rank >= Role.manager.rank() }
}

pub fn member(user: User) -> Member { let_in(user.id, user.role) }

// A mutation goes by its transaction, since that's the caller whom the rules' proofs are about.
pub fn acting_member(tx: Tx) -> Member { let_in(tx.user_id, tx.role) }

pub fn manager(staff: Staff) -> Member { Member { id: staff.id, is_manager: true } }

// ## What the whole lab shares

pub fn catalog(db: State, _: Member) -> List<(Text, Design)> { db.designs.all().to_list() }

pub fn design(db: State, _: Member, code: Str) -> Design {
  db.designs.get(code) else fail calls.not_found("{code} isn't in the catalog.")
}

pub fn protein_in(db: State, _: Member, run_number: Int, code: Str) -> Protein {
  db.protein_in(run_number, code) else panic("what was ordered is in the catalog")
}

// What a comparison gets for one of its designs. That's the catalog's, until it's in a run.
pub fn protein_for(db: State, member: Member, comparison: Comparison, code: Str) -> Protein {
  match comparison.place {
    :in_run(number) => protein_in(db, member, number, code)
    else => design(db, member, code).protein()
  }
}

// ordered_recipes.stet says when there's a record, and what it means if there's none.
pub fn recipe_if_recorded(db: State, _: Member, comparison_number: Int, code: Str) -> Recipe? {
  db.recipe_if_recorded(comparison_number, code)
}

// A remake counts as ordered with what its original ordered, whether or not that has a record.
pub fn recipe_for_remake(db: State, _: Member, original: Int, code: Str) -> Recipe {
  db.recipe_as_ordered(original, code) else panic("it's in a run, and in the catalog")
}

pub fn has_all_on_record(db: State, _: Member, number: Int, comparison: Comparison) -> Bool {
  db.has_all_on_record(number, comparison)
}

// This counts the comparisons that were canceled too.
pub fn times_ordered(db: State, _: Member, code: Str) -> Int {
  db.comparisons.count_by(it => it.design, code)
}

pub fn times_pending(db: State, _: Member, code: Str) -> Int { db.pending_with(code).size }

// These two only count the design's tubes in complete runs.
pub fn tubes_made(db: State, _: Member, code: Str) -> Int { db.runs.count_by(it => it.made, code) }

pub fn tubes_failed(db: State, _: Member, code: Str) -> Int {
  marked = db.failures.all_with_key(it => it.design, code).keys()
  marked.count(((number, _)) => db.runs.read(number, run => run.stage) == :complete)
}

// The earliest comes first.
pub fn runs(db: State, _: Member, stage: Stage) -> List<(Int, Run)> {
  db.runs
    .all_with_key(it => it.stage, stage.name)
    .to_list()
    .sorted_by(((number, run)) => (run.starts, number))
}

pub fn run(db: State, _: Member, number: Int) -> Run {
  db.runs.get(number) else fail calls.not_found("There's no run {number}.")
}

// These two don't copy the run's tubes, so they suit a long list.
pub fn stage_of(db: State, _: Member, number: Int) -> Stage {
  db.runs.read(number, run => run.stage) else fail calls.not_found("There's no run {number}.")
}

pub fn start_of(db: State, _: Member, number: Int) -> time.Date {
  db.runs.read(number, run => run.starts) else fail calls.not_found("There's no run {number}.")
}

// Returns none unless this design's tube is marked as failed.
pub fn failure(db: State, _: Member, run_number: Int, code: Str) -> Failure? {
  db.failures.get((run_number, code))
}

pub fn failed_in(db: State, _: Member, comparison: Comparison) -> List<Text> {
  db.failed_in(comparison)
}

pub fn lost_by(db: State, _: Member, comparison: Comparison) -> List<Text> {
  db.lost_by(comparison)
}

pub fn run_holding(db: State, _: Member, comparison_number: Int) -> Int? {
  if db.comparisons.get(comparison_number)?.place is some(:in_run(number)) { number } else { none }
}

pub fn placed_in(db: State, _: Member, run_number: Int) -> List<(Int, Comparison)> {
  db.comparisons.all_with_key(it => it.run, run_number).to_list()
}

// They're in the order of their turns.
pub fn waiting(db: State, _: Member) -> List<(Int, Comparison)> {
  db.waiting_numbers().map(number => (number, db.comparisons.get(number) else never))
}

// ## What's only for a comparison's scientist and the managers

pub fn comparison(db: State, member: Member, number: Int) -> Comparison {
  saved = db.comparisons.get(number) else fail calls.not_found("There's no comparison {number}.")
  if saved.scientist_id != member.id and not member.is_manager {
    fail calls.forbidden("That's someone else's comparison.")
  }

  saved
}

// The newest comes first.
pub fn own_comparisons(db: State, member: Member) -> List<(Int, Comparison)> {
  db.comparisons.all_with_key(it => it.scientist, member.id).reversed().to_list()
}

pub fn check_is_scientist_of(db: State, member: Member, number: Int) {
  if comparison(db, member, number).scientist_id != member.id {
    fail calls.forbidden("Only the scientist who ordered it can change its title or notes.")
  }
}

pub fn comparison_to_remake(db: State, member: Member, number: Int) -> Comparison {
  original = comparison(db, member, number)
  if original.scientist_id != member.id {
    fail calls.forbidden("Only the scientist who ordered it can order a remake.")
  }

  original
}

pub fn check_is_canceler(member: Member, canceled_by: Str) {
  if canceled_by != member.id {
    fail calls.forbidden("Only the person who canceled it can restore it.")
  }
}

// The oldest comes first. They're all by the original's scientist.
pub fn remakes_of(db: State, _: Member, number: Int) -> List<(Int, Comparison)> {
  db.comparisons.all_with_key(it => it.original, number).to_list()
}

pub fn standing_remakes_of(db: State, _: Member, number: Int) -> List<(Int, Comparison)> {
  db.standing_remakes_of(number)
}

// A copy of a comparison's title and notes, which doesn't look inside them.
pub fn own_sealed_purpose(db: State, member: Member, number: Int) -> Private<Purpose> {
  stored = db.purposes.get(number) else panic("a comparison has a title")
  if stored.owner != member.id { panic("the caller has checked whose comparison it is") }
  stored
}

// Returns none if the member may not read it. No other function can look inside a saved purpose.
pub fn purpose(db: State, member: Member, number: Int) -> Purpose? {
  claim if result is not none {
    member.is_manager or db.purposes.row(number)?.owner == member.id
  }

  stored = try db.purposes.get(number)
  reader = private_rows.read_as(if member.is_manager { stored.owner } else { member.id })
  copy try stored.read(reader)
}
