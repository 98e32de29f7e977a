// Undoing a cancellation.
import calls
import server/backend { Now, Tx, User }
import /share/terms { max_pending, time_to_restore }
import ./access { Member }
import ./lab/comparison { Comparison }
import ./order_checks { are_on_offer, check_on_offer, check_under_limit }
import ./remakes
import ./roles { Role }
import ./schedule
import ./state { State }

spec fn is_theirs_to_undo(db: State, number: Int, user_id: Str, rank: Int, now: Moment) -> Bool {
  db.comparisons.row(number) is some(it)
    and it.place is :canceled(by, at)
    and by == user_id
    and now <= at + 168h
    and (rank >= Role.manager.rank()
      or (rank >= Role.scientist.rank() and it.scientist_id == user_id))
    and db.has_all_on_record(number, it)
}

// Returns the last moment at which this member can restore a comparison, or says why they can't.
fn deadline_for(
  db: State,
  member: Member,
  now: Moment,
  number: Int,
  comparison: Comparison,
) -> Moment {
  :canceled(by, at) =
    comparison.place else fail calls.invalid("It isn't canceled, so there's nothing to restore.")

  deadline = at + time_to_restore
  if now > deadline {
    fail calls.invalid("It can't be restored, since it was canceled more than 7 days ago.")
  }

  // An earlier release didn't record it, and then an edit since could go unnoticed.
  if not access.has_all_on_record(db, member, number, comparison) {
    fail calls.invalid("It was canceled before the app could restore comparisons.")
  }

  access.check_is_canceler(member, by)
  deadline
}

// Whether there's a button. Pressing it can still be refused, for a reason that can be mended.
pub type Offer = until(Moment) | withheld(reason: Text)

// A screen asks again every few seconds for a query that takes `now`, so this isn't part of
// `comparisons.one`.
export query offer(user: User, db: State, now: Now, number: Int) -> Offer {
  claim (succeeds and result is :until(_)) == is_theirs_to_undo(db, number, user.id, user.role, now)
  claim if succeeds and result is :until(last) {
    db.comparisons.row(number)?.place is some(:canceled(_, at)) and last == at + 168h
  }

  member = access.member(user)
  comparison = access.comparison(db, member, number)
  deadline = deadline_for(db, member, now, number, comparison) catch refusal {
    return :withheld(refusal.message)
  }

  :until(deadline)
}

spec fn is_remade_since(db: State, comparison: Comparison) -> Bool {
  comparison.remake_of is some(original)
    and any code in comparison.candidates() { remakes.is_being_remade(db, original, code) }
}

fn check_not_remade_since(db: State, member: Member, comparison: Comparison) {
  claim fails == is_remade_since(db, comparison)

  original = comparison.remake_of else return
  others = access.standing_remakes_of(db, member, original)
  for code in comparison.candidates() { remakes.check_in_none(others, code) }
}

export mutation restore(edit db: State, edit tx: Tx, number: Int) {
  // Whoever canceled it can always restore it in time, unless one of these is in the way.
  claim succeeds
    == (is_theirs_to_undo(old db, number, old tx.user_id, old tx.role, old tx.now)
      and (old db).comparisons.row(number) is some(it)
      and are_on_offer(old db, it.candidates(), :candidate)
      and are_on_offer(old db, it.references, :reference)
      and not is_remade_since(old db, it)
      and (old db).pending_count(it.scientist_id) < max_pending)

  // It's the same comparison, placed as a new order would be.
  claim if succeeds {
    (old db).comparisons.row(number) is some(was)
      and db.comparisons.row(number) is some(now)
      and now == Comparison { ..was, place: now.place }
      and schedule.is_placed_earliest(old db, db, number)
  }

  // Nobody loses a tube or a place, and no title, notes or record of what was ordered changes.
  claim schedule.only_adds_tubes(old db, db)
  claim state.leaves_needed_tubes(old db, db)
  claim db.comparisons.differs_only_at((old db).comparisons, number)
  claim identical(db, State { ..old db, comparisons: db.comparisons, runs: db.runs })

  claim if fails { identical(db, old db) }
  claim if succeeds and (old db).is_valid() { db.is_valid() }

  member = access.acting_member(tx)
  comparison = access.comparison(db, member, number)
  _ = deadline_for(db, member, tx.now, number, comparison)
  check_on_offer(db, member, comparison.candidates(), :candidate)
  check_on_offer(db, member, comparison.references, :reference)
  check_not_remade_since(db, member, comparison)

  // It's the scientist's count that matters, even if it's a manager who is restoring.
  check_under_limit(db, comparison.scientist_id, by_name: true)
  schedule.admit(edit db, number, comparison)
}
