// Ordering a comparison, describing it and canceling it.
import calls { Edit, Seen }
import server/backend { Tx }
import server/private_rows { Private }
import /share/terms { Kind, max_pending, max_tubes }
import ./access { Member }
import ./comparisons { Description, Standing }
import ./lab/comparison { Comparison, Purpose }
import ./lab/rack { Designs, holds, serves }
import ./roles { Role }
import ./schedule
import ./state { State }

pub data Choice { candidates: List<Text> = [], references: List<Text> = [] }
pub data NewOrder { about: Description, choice: Choice }

pub spec fn are_on_offer(db: State, codes: [Text], kind: Kind) -> Bool {
  every code in codes {
    db.designs.row(code) is some(design) and design.kind == kind and not design.is_retired
  }
}

pub fn check_on_offer(db: State, member: Member, codes: [Text], kind: Kind, field: Str? = none) {
  claim succeeds == are_on_offer(db, codes, kind)

  for code in codes {
    design = access.design(db, member, code) catch missing {
      fail calls.invalid(missing.message, field: field)
    }

    if design.is_retired { fail calls.invalid("{code} has been retired.", field: field) }
    if design.kind != kind {
      fail calls.invalid("{code} is listed as a {design.kind.name}.", field: field)
    }
  }
}

pub spec fn can_be_made(db: State, choice: Choice) -> Bool {
  are_on_offer(db, choice.candidates, :candidate)
    and are_on_offer(db, choice.references, :reference)
    and choice.candidates.size + choice.references.size <= max_tubes
    and (choice.candidates + choice.references).all_distinct(code => code)
}

// Returns all the designs that were chosen, or says why they can't be ordered.
pub fn designs_of(db: State, member: Member, choice: Choice) -> Designs {
  claim succeeds == can_be_made(db, choice)
  claim if succeeds { result == choice.candidates + choice.references }

  codes = choice.candidates + choice.references
  if codes.size > max_tubes {
    fail calls.invalid("No run has more than {max_tubes} tubes.", field: "choice.candidates")
  }

  check_on_offer(db, member, choice.candidates, :candidate, field: "choice.candidates")
  check_on_offer(db, member, choice.references, :reference, field: "choice.references")
  Designs.of(codes) else fail calls.invalid("A design is listed twice.")
}

pub fn check_comparable(choice: Choice) {
  if choice.candidates.is_empty() {
    fail calls.invalid("Choose at least one design to test.", field: "choice.candidates")
  }

  if choice.references.is_empty() {
    fail calls.invalid(
      "Choose at least one reference to measure against.",
      field: "choice.references",
    )
  }
}

pub fn check_under_limit(db: State, scientist: Member) {
  if db.pending_count(scientist.id) >= max_pending {
    fail calls.invalid(
      "You have {max_pending} comparisons waiting or scheduled. Cancel one, or wait for a run to be locked."
    ).with_code("too_many_orders")
  }
}

fn private_purpose(scientist: Member, about: Description) -> Private<Purpose> {
  Private(scientist.id, Purpose { title: about.title, notes: about.notes })
}

// Saves a new comparison, and places it if a run has room. Returns its number.
pub fn enter(edit db: State, take comparison: Comparison, take purpose: Private<Purpose>) -> Int {
  proved require comparison.place is :waiting and not comparison.designs.is_empty()

  db.last_comparison += 1
  number = db.last_comparison
  db.comparisons.insert(number, comparison)
  db.purposes.insert(number, purpose)
  spec ordered = db
  prove if (old db).has_right_tubes() { db.has_right_tubes() }
  schedule.try_to_place(edit db, number)
  proof schedule.placing_makes_no_room(ordered, db)
  number
}

// Returns the new comparison's number.
export mutation place(edit db: State, edit tx: Tx, order: NewOrder) -> Int {
  // Every valid order from a member of the lab who is under the limit is accepted, and no other.
  claim succeeds
    == (old tx.role >= Role.scientist.rank()
      and (old db).pending_count(old tx.user_id) < max_pending
      and can_be_made(old db, order.choice)
      and not order.choice.candidates.is_empty()
      and not order.choice.references.is_empty())

  // What's saved is what was asked for.
  claim if succeeds {
    (old db).comparisons.row(result) is none
      and db.comparisons.row(result) is some(saved)
      and saved.scientist_id == tx.user_id
      and saved.designs == order.choice.candidates + order.choice.references
      and saved.references == order.choice.references
      and saved.remake_of is none
  }

  // Nobody else's comparison is touched.
  claim if succeeds { db.comparisons.differs_only_at((old db).comparisons, result) }

  claim if succeeds { schedule.is_placed_earliest(old db, db, result) }
  claim if succeeds and (old db).is_valid() { db.is_valid() }

  NewOrder { about, choice } = order
  scientist = access.acting_member(tx)
  check_under_limit(db, scientist)
  designs = designs_of(db, scientist, choice)
  check_comparable(choice)
  prove designs.has(choice.candidates[0]) and not choice.references.has(choice.candidates[0])
  comparison = Comparison {
    scientist_id: scientist.id,
    designs,
    references: choice.references,
    ordered_at: tx.now,
  }

  enter(edit db, comparison, private_purpose(scientist, about))
}

export mutation describe(
  edit db: State,
  edit tx: Tx,
  number: Int,
  change: Edit<Description>,
) -> Description {
  scientist = access.acting_member(tx)
  access.check_is_scientist_of(db, scientist, number)
  about = change.over(comparisons.description_of(db, scientist, number))
  db.purposes.put(number, private_purpose(scientist, about))
  about
}

// Whether a comparison can still be canceled, and stands as it was seen to.
spec fn is_cancelable(db: State, comparison: Comparison, seen: Standing) -> Bool {
  match comparison.place {
    :waiting => seen.status is :waiting and seen.run is none
    :in_run(run) =>
      db.runs.row(run)?.stage == :open and seen.status is :scheduled and seen.run == run
    :canceled(_, _) => false
  }
}

// Each tube is still in its place for every other comparison that needed it.
spec fn leaves_others_tubes(before: State, after: State, canceled: Int) -> Bool {
  every run: Int {
    if before.runs.row(run) is some(was) {
      after.runs.row(run) is some(now)
        and now.rack.slots.size == was.rack.slots.size
        and every i, slot in was.rack.slots {
          if slot is some(tube) {
            every other in tube.needed_by {
              other == canceled
                or (holds(now.rack.slots[i], tube.design) and serves(now.rack.slots[i], other))
            }
          }
        }
    }
  }
}

export mutation cancel(edit db: State, edit tx: Tx, seen: Seen<Standing>) {
  // Its scientist or a manager can always cancel until the run is locked, and nobody else can.
  claim succeeds
    == ((old db).comparisons.row(seen.value.number) is some(it)
      and (old tx.role >= Role.manager.rank()
        or (old tx.role >= Role.scientist.rank() and it.scientist_id == old tx.user_id))
      and is_cancelable(old db, it, seen.value))

  // It cancels that comparison, and no other.
  claim if succeeds {
    every number: Int {
      db.is_canceled(number) == (number == seen.value.number or (old db).is_canceled(number))
    }
  }

  // It leaves what's needed to restore it: who canceled it, when, and all that it ordered.
  claim if succeeds {
    db.comparisons.row(seen.value.number) is some(it)
      and it.place == :canceled(by: tx.user_id, at: tx.now)
      and db.has_all_on_record(seen.value.number, it)
  }

  // Leaving the waiting list makes no room, so it doesn't try the whole list, however long that is.
  claim if seen.value.run is none { schedule.place_waiting never called }

  claim if succeeds { leaves_others_tubes(old db, db, seen.value.number) }
  claim if succeeds and (old db).is_valid() { db.is_valid() }

  (member, number) = (access.acting_member(tx), seen.value.number)
  comparison = access.comparison(db, member, number)
  standing = comparisons.standing_of(db, member, number, comparison)
  if standing.status is :canceled { fail calls.invalid("That has already been canceled.") }
  if standing.status is :in_production | :ready | :incomplete {
    fail calls.invalid("Its run has been locked, so it's too late to cancel.")
  }

  seen.check_unchanged(standing)
  db.record_for_cancellation(number, comparison.designs)
  if standing.run is some(run) { _ = db.runs.update(run, it => it.rack.release(number)) }
  db.comparisons.put(number, Comparison {
    ..comparison,
    place: :canceled(by: member.id, at: tx.now),
  })

  proof state.canceling_keeps_right_tubes(old db, db, number, standing.run)
  prove leaves_others_tubes(old db, db, number)
  if standing.run is not none { schedule.place_waiting(edit db) }
}
