// Proves that the lab's queries keep its secrets. Nothing calls this code.
import server/backend { Now, User }
import server/private_rows { Private }
import ./catalog
import ./comparisons
import ./lab/comparison { Purpose }
import ./order_checks { Choice }
import ./order_form
import ./remakes
import ./restoring
import ./roles { Role }
import ./runs
import ./state { State }

// Someone who hasn't been let in is refused. Add a line for each new query.
pub proof fn newcomers_are_refused(
  db: State,
  user: User,
  now: Now,
  number: Int,
  like: Int?,
  ticked: Text,
  choice: Choice,
) {
  require user.role < Role.scientist.rank()

  claim catalog.list(user, db) fails _
  claim comparisons.one(user, db, number) fails _ and comparisons.mine(user, db) fails _
  claim order_form.starting_point(user, db, like, ticked) fails _
  claim order_form.forecast(user, db, choice) fails _
  claim remakes.offer(user, db, number) fails _ and restoring.offer(user, db, now, number) fails _
  claim runs.one(user, db, number) fails _ and runs.holding(user, db, number) fails _
  claim runs.unfinished(user, db) fails _ and runs.past(user, db) fails _
  claim runs.orders_in(user, db, number) fails _ and runs.waiting(user, db) fails _
}

// ## Titles and notes
// These are all the queries that can look inside one, as main.stet claims.

type Outcome<T, E> = replied(T) | refused(E)

fn outcome<T, E>(query: fn() -> T fails E) -> Outcome<T, E> {
  :replied(query() catch refusal { return :refused(refusal) })
}

pub data Rewrite { number: Int, purpose: Purpose }

// Whether the reply or refusal is the same after someone else's title and notes are rewritten.
fn ignores<T: Owned, E: Owned>(
  edit db: State,
  user: User,
  rewrite: Rewrite,
  query: fn(State) -> T fails E,
) -> ProofOnly<Bool> {
  stored = db.purposes.get(rewrite.number) else return proof_only(true)
  if stored.owner == user.id or user.role >= Role.manager.rank() { return proof_only(true) }

  before = outcome(() => query(db))
  db.purposes.put(rewrite.number, Private(stored.owner, rewrite.purpose))
  after = outcome(() => query(db))
  proof_only(identical(before, after))
}

pub fn hidden_from_comparison(
  edit db: State,
  user: User,
  rewrite: Rewrite,
  asked: Int,
) -> ProofOnly<Bool> fails nothing {
  claim result

  ignores(edit db, user, rewrite, it => comparisons.one(user, it, asked))
}

pub fn hidden_from_own_comparisons(edit db: State, user: User, rewrite: Rewrite) -> ProofOnly<Bool>
    fails nothing {
  claim result

  ignores(edit db, user, rewrite, it => comparisons.mine(user, it))
}

pub fn hidden_from_starting_point(
  edit db: State,
  user: User,
  rewrite: Rewrite,
  like: Int?,
  ticked: Text,
) -> ProofOnly<Bool> fails nothing {
  claim result

  ignores(edit db, user, rewrite, it => order_form.starting_point(user, it, like, ticked))
}

pub fn hidden_from_orders_in(
  edit db: State,
  user: User,
  rewrite: Rewrite,
  asked: Int,
) -> ProofOnly<Bool> fails nothing {
  claim result

  ignores(edit db, user, rewrite, it => runs.orders_in(user, it, asked))
}

pub fn hidden_from_waiting(edit db: State, user: User, rewrite: Rewrite) -> ProofOnly<Bool>
    fails nothing {
  claim result

  ignores(edit db, user, rewrite, it => runs.waiting(user, it))
}
