// Ordering a comparison, describing it and canceling it.
import calls { Edit, Seen }
import server/backend { Tx }
import server/private_rows { Private }
import /share/terms { Kind, max_tubes }
import ./access { Member }
import ./comparisons { Description, Standing }
import ./lab/comparison { Comparison, Purpose }
import ./lab/rack { Designs }
import ./schedule
import ./state { State }

pub data Choice { candidates: List<Text> = [], references: List<Text> = [] }

spec fn are_on_offer(db: State, codes: [Text], kind: Kind) -> Bool {
  every code in codes {
    db.designs.row(code) is some(design) and design.kind == kind and not design.is_retired
  }
}

fn check_on_offer(db: State, member: Member, codes: [Text], kind: Kind, field: Str) {
  claim succeeds == are_on_offer(db, codes, kind)

  for code in codes {
    design = access.design(db, member, code) catch missing {
      fail calls.invalid(missing.message, field: field)
    }

    if design.is_retired { fail calls.invalid("{code} has been retired.", field: field) }
    if design.kind != kind {
      fail calls.invalid("{code} is listed as a {design.kind.name}.", field: field)
    }
  }
}

// Returns all the designs that were chosen, or says why they can't be ordered.
pub fn designs_of(db: State, member: Member, choice: Choice) -> Designs {
  claim if succeeds {
    result == choice.candidates + choice.references
      and are_on_offer(db, choice.candidates, :candidate)
      and are_on_offer(db, choice.references, :reference)
      and result.size <= max_tubes
  }

  codes = choice.candidates + choice.references
  if codes.size > max_tubes {
    fail calls.invalid("No run has more than {max_tubes} tubes.", field: "candidates")
  }

  check_on_offer(db, member, choice.candidates, :candidate, "candidates")
  check_on_offer(db, member, choice.references, :reference, "references")
  Designs.of(codes) else fail calls.invalid("A design is listed twice.")
}

fn private_purpose(scientist: Member, about: Description) -> Private<Purpose> {
  Private(scientist.id, Purpose { title: about.title, notes: about.notes })
}

// Returns the new comparison's number.
export mutation place(edit db: State, edit tx: Tx, about: Description, choice: Choice) -> Int {
  claim if succeeds and (old db).is_valid() { db.is_valid() }
  claim if succeeds { schedule.is_placed_earliest(old db, db, result) }

  scientist = access.acting_member(tx)
  designs = designs_of(db, scientist, choice)
  if choice.candidates.is_empty() {
    fail calls.invalid("Choose at least one design to test.", field: "candidates")
  }

  if choice.references.is_empty() {
    fail calls.invalid("Choose at least one reference to measure against.", field: "references")
  }

  prove designs.has(choice.candidates[0]) and not choice.references.has(choice.candidates[0])
  db.last_comparison += 1
  number = db.last_comparison
  db.comparisons.insert(number, Comparison {
    scientist_id: scientist.id,
    designs,
    references: choice.references,
    ordered_at: tx.now,
  })

  db.purposes.insert(number, private_purpose(scientist, about))
  spec ordered = db
  prove if (old db).has_right_tubes() { db.has_right_tubes() }
  schedule.try_to_place(edit db, number)
  proof schedule.placing_makes_no_room(ordered, db)
  number
}

export mutation describe(
  edit db: State,
  edit tx: Tx,
  number: Int,
  change: Edit<Description>,
) -> Description {
  scientist = access.acting_member(tx)
  access.check_is_scientist_of(db, scientist, number)
  about = change.over(comparisons.description_of(db, scientist, number))
  db.purposes.put(number, private_purpose(scientist, about))
  about
}

export mutation cancel(edit db: State, edit tx: Tx, seen: Seen<Standing>) {
  claim if succeeds and (old db).is_valid() { db.is_valid() }

  (member, number) = (access.acting_member(tx), seen.value.number)
  comparison = access.comparison(db, member, number)
  standing = comparisons.standing_of(db, member, number, comparison)
  if standing.status is :canceled { fail calls.invalid("That has already been canceled.") }
  if standing.status is :in_production | :ready {
    fail calls.invalid("Its run has been locked, so it's too late to cancel.")
  }

  seen.check_unchanged(standing)
  if standing.run is some(run) { _ = db.runs.update(run, it => it.rack.release(number)) }
  db.comparisons.put(number, Comparison {
    ..comparison,
    place: :canceled(by: member.id, at: tx.now),
  })

  proof state.canceling_keeps_right_tubes(old db, db, number, standing.run)
  schedule.place_waiting(edit db)
}
