// Ordering a comparison, describing it and canceling it.
import calls { Edit, Seen }
import server/backend { Tx }
import server/private_rows { Private }
import /share/terms { max_pending }
import ./access { Member }
import ./comparisons { Description, Standing }
import ./lab/comparison { Comparison, Purpose }
import ./lab/rack { holds, serves }
import ./order_checks { Choice, can_be_made, check_comparable, check_under_limit, designs_of }
import ./roles { Role }
import ./schedule
import ./state { State }

pub data NewOrder { about: Description, choice: Choice }

fn private_purpose(scientist: Member, about: Description) -> Private<Purpose> {
  Private(scientist.id, Purpose { title: about.title, notes: about.notes })
}

// Returns the new comparison's number.
export mutation place(edit db: State, edit tx: Tx, order: NewOrder) -> Int {
  // Every valid order from a member of the lab who is under the limit is accepted, and no other.
  claim succeeds
    == (old tx.role >= Role.scientist.rank()
      and (old db).pending_count(old tx.user_id) < max_pending
      and can_be_made(old db, order.choice)
      and not order.choice.candidates.is_empty()
      and not order.choice.references.is_empty())

  // What's saved is what was asked for.
  claim if succeeds {
    (old db).comparisons.row(result) is none
      and db.comparisons.row(result) is some(saved)
      and saved.scientist_id == tx.user_id
      and saved.designs == order.choice.candidates + order.choice.references
      and saved.references == order.choice.references
      and saved.remake_of is none
      and saved.designs.any(code => not saved.references.has(code))
  }

  // Nobody else's comparison is touched.
  claim if succeeds { db.comparisons.differs_only_at((old db).comparisons, result) }

  claim if succeeds { schedule.is_placed_earliest(old db, db, result) }
  claim if succeeds and (old db).is_valid() { db.is_valid() }

  NewOrder { about, choice } = order
  scientist = access.acting_member(tx)
  check_under_limit(db, scientist.id)
  designs = designs_of(db, scientist, choice)
  check_comparable(choice)
  prove designs.has(choice.candidates[0]) and not choice.references.has(choice.candidates[0])
  comparison = Comparison {
    scientist_id: scientist.id,
    designs,
    references: choice.references,
    ordered_at: tx.now,
  }

  schedule.admit_new(edit db, comparison, private_purpose(scientist, about))
}

export mutation describe(
  edit db: State,
  edit tx: Tx,
  number: Int,
  change: Edit<Description>,
) -> Description {
  scientist = access.acting_member(tx)
  access.check_is_scientist_of(db, scientist, number)
  about = change.over(comparisons.description_of(db, scientist, number))
  db.purposes.put(number, private_purpose(scientist, about))
  about
}

// Whether a comparison can still be canceled, and stands as it was seen to.
spec fn is_cancelable(db: State, comparison: Comparison, seen: Standing) -> Bool {
  match comparison.place {
    :waiting => seen.status is :waiting and seen.run is none
    :in_run(run) =>
      db.runs.row(run)?.stage == :open and seen.status is :scheduled and seen.run == run
    :canceled(_, _) => false
  }
}

// Each tube is still in its place for every other comparison that needed it.
spec fn leaves_others_tubes(before: State, after: State, canceled: Int) -> Bool {
  every run: Int {
    if before.runs.row(run) is some(was) {
      after.runs.row(run) is some(now)
        and now.rack.slots.size == was.rack.slots.size
        and every i, slot in was.rack.slots {
          if slot is some(tube) {
            every other in tube.needed_by {
              other == canceled
                or (holds(now.rack.slots[i], tube.design) and serves(now.rack.slots[i], other))
            }
          }
        }
    }
  }
}

export mutation cancel(edit db: State, edit tx: Tx, seen: Seen<Standing>) {
  // Its scientist or a manager can always cancel until the run is locked, and nobody else can.
  claim succeeds
    == ((old db).comparisons.row(seen.value.number) is some(it)
      and (old tx.role >= Role.manager.rank()
        or (old tx.role >= Role.scientist.rank() and it.scientist_id == old tx.user_id))
      and is_cancelable(old db, it, seen.value))

  // It cancels that comparison, and no other.
  claim if succeeds {
    every number: Int {
      db.is_canceled(number) == (number == seen.value.number or (old db).is_canceled(number))
    }
  }

  // It leaves what's needed to restore it: who canceled it, when, and all that it ordered.
  claim if succeeds {
    db.comparisons.row(seen.value.number) is some(it)
      and it.place == :canceled(by: tx.user_id, at: tx.now)
      and db.has_all_on_record(seen.value.number, it)
  }

  // Leaving the waiting list makes no room, so it doesn't try the whole list, however long that is.
  claim if seen.value.run is none { schedule.place_waiting never called }

  claim if succeeds { leaves_others_tubes(old db, db, seen.value.number) }
  claim if succeeds { state.leaves_needed_tubes(old db, db) }
  claim if succeeds and (old db).is_valid() { db.is_valid() }

  (member, number) = (access.acting_member(tx), seen.value.number)
  comparison = access.comparison(db, member, number)
  standing = comparisons.standing_of(db, member, number, comparison)
  if standing.status is :canceled { fail calls.invalid("That has already been canceled.") }
  if standing.status is :in_production | :ready | :incomplete {
    fail calls.invalid("Its run has been locked, so it's too late to cancel.")
  }

  seen.check_unchanged(standing)
  db.record_for_cancellation(number, comparison.designs)
  if standing.run is some(run) { _ = db.runs.update(run, it => it.rack.release(number)) }
  db.comparisons.put(number, Comparison {
    ..comparison,
    place: :canceled(by: member.id, at: tx.now),
  })

  proof state.canceling_keeps_right_tubes(old db, db, number, standing.run)
  prove leaves_others_tubes(old db, db, number)
  if standing.run is not none { schedule.place_waiting(edit db) }
}
