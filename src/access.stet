// Who may see and do what. Queries get their rows from these functions, and don't test the user
// themselves. An export that's only for lab managers takes `Staff`.
import calls
import server/backend { Staff, Tx, User }
import /share/terms { Stage }
import ./lab/design { Design }
import ./lab/run { Run }
import ./roles { Role }
import ./state { State }

// Someone who has been let in to the lab. Only this module can make one.
pub check Member { pub readonly id: Text, pub readonly is_manager: Bool }

fn let_in(id: Str, rank: Int) -> Member {
  if rank < Role.scientist.rank() { fail calls.forbidden("A lab manager hasn't let you in yet.") }

  Member { id, is_manager: rank >= Role.manager.rank() }
}

pub fn member(user: User) -> Member { let_in(user.id, user.role) }

// A mutation goes by its transaction, since that's the caller whom the rules' proofs are about.
pub fn acting_member(tx: Tx) -> Member { let_in(tx.user_id, tx.role) }

pub fn manager(staff: Staff) -> Member { Member { id: staff.id, is_manager: true } }

// ## What the whole lab shares

pub fn catalog(db: State, _: Member) -> List<(Text, Design)> { db.designs.all().to_list() }

pub fn design(db: State, _: Member, code: Str) -> Design {
  db.designs.get(code) else fail calls.not_found("{code} isn't in the catalog.")
}

// This counts the comparisons that were canceled too.
pub fn times_ordered(db: State, _: Member, code: Str) -> Int {
  db.comparisons.count_by(it => it.design, code)
}

// The earliest comes first.
pub fn runs(db: State, _: Member, stage: Stage) -> List<(Int, Run)> {
  db.runs
    .all_with_key(it => it.stage, stage.name)
    .to_list()
    .sorted_by(((number, run)) => (run.starts, number))
}

pub fn run(db: State, _: Member, number: Int) -> Run {
  db.runs.get(number) else fail calls.not_found("There's no run {number}.")
}
