// Ordering again what a comparison has lost. Once it's ordered, a remake is like any comparison.
import calls { Seen }
import server/backend { Tx, User }
import /share/terms { max_pending }
import ./access { Member }
import ./differences { Difference, differences_if_remade, would_differ }
import ./lab/comparison { Comparison }
import ./order_checks { Choice, can_be_made, check_comparable, check_under_limit, designs_of }
import ./roles { Role }
import ./schedule
import ./state { State }

pub spec fn is_being_remade(db: State, original: Int, code: Str) -> Bool {
  any number: Int {
    state.is_remaking(db.comparisons.row(number), original, code)
  }
}

// `lost` and `remakes` are those of comparison `number`.
fn check_remakable(number: Int, lost: [Text], remakes: [(Int, Comparison)], code: Str) {
  if not lost.has(code) {
    fail calls.invalid("Comparison #{number} hasn't lost {code}.")
  }

  check_in_none(remakes, code)
}

pub fn check_in_none(remakes: [(Int, Comparison)], code: Str) {
  if remakes.first_where(((_, it)) => it.designs.has(code)) is some((remake, _)) {
    fail calls.invalid("{code} is already in remake #{remake}.")
  }
}

// `problem` says why it can't be remade.
pub data Candidate { key code: Text, is_lost: Bool, problem: Text? }

// `differences` has those that a remake of all that's lost would start with.
pub data Offer {
  candidates: List<Candidate>,
  references: List<Text>,
  differences: List<Difference>,
}

// What the form for a remake is shown.
export query offer(user: User, db: State, number: Int) -> Offer {
  scientist = access.member(user)
  original = access.comparison_to_remake(db, scientist, number)
  lost = access.lost_by(db, scientist, original)
  remakes = access.standing_remakes_of(db, scientist, number)
  candidates = original.candidates().map(code => {
    problem: Text? = {
      check_remakable(number, lost, remakes, code)
      _ = designs_of(db, scientist, Choice { candidates: [code] })
      none
    } catch refusal {
      refusal.message
    }

    Candidate { code, is_lost: lost.has(code), problem }
  })

  wanted: List<Text> = if lost.is_empty() { [] } else { lost + original.references }
  Offer {
    candidates,
    references: original.references,
    differences: differences_if_remade(db, scientist, number, wanted),
  }
}

fn check_all_remakable(
  db: State,
  scientist: Member,
  number: Int,
  original: Comparison,
  codes: [Text],
) {
  claim succeeds == every code in codes {
    db.has_lost(original, code) and not is_being_remade(db, number, code)
  }

  lost = access.lost_by(db, scientist, original)
  remakes = access.standing_remakes_of(db, scientist, number)
  for code in codes { check_remakable(number, lost, remakes, code) }
}

// A difference that has gone, or that's in a candidate which wasn't chosen, does no harm.
fn check_told(
  db: State,
  scientist: Member,
  number: Int,
  codes: [Text],
  told: Seen<List<Difference>>,
) {
  proved require every code in codes { db.designs.row(code) is not none }
  claim succeeds == every it: Difference {
    if would_differ(it, db, number, codes) { told.value.has(it) }
  }

  differences = differences_if_remade(db, scientist, number, codes)
  if differences.any(it => not told.value.has(it)) {
    told.check_unchanged(
      differences,
      "The catalog has just changed. Check what would be made, and press again.",
    )
  }
}

// Orders a remake of some of the candidates that comparison `number` has lost, and returns the
// remake's own number. `told` has the differences from the catalog that its scientist was shown.
export mutation order(
  edit db: State,
  edit tx: Tx,
  number: Int,
  told: Seen<List<Difference>>,
  candidates: List<Text>,
) -> Int {
  // Every valid remake from the original's scientist is accepted, and no other.
  claim succeeds
    == (old tx.role >= Role.scientist.rank()
      and (old db).comparisons.row(number) is some(original)
      and original.scientist_id == old tx.user_id
      and (old db).pending_count(old tx.user_id) < max_pending
      and not candidates.is_empty()
      and not original.references.is_empty()
      and can_be_made(old db, Choice { candidates, references: original.references })
      and every code in candidates {
        (old db).has_lost(original, code) and not is_being_remade(old db, number, code)
      }
      and every it: Difference {
        if would_differ(it, old db, number, candidates + original.references) { told.value.has(it) }
      })

  // What's saved is what was asked for, with the original's references, title and notes.
  claim if succeeds {
    (old db).comparisons.row(number) is some(original)
      and db.comparisons.row(result) is some(saved)
      and saved.remake_of == number
      and saved.designs == candidates + original.references
      and saved.references == original.references
      and saved.designs.any(code => not saved.references.has(code))
      and identical(db.purposes.row(result), (old db).purposes.row(number))
  }

  // Nothing is remade twice over.
  claim if succeeds and db.comparisons.row(result) is some(saved) {
    db.is_only_remake_of(result, number, saved)
  }

  // No other comparison is touched, so none loses its place.
  claim if succeeds { db.comparisons.differs_only_at((old db).comparisons, result) }

  claim if succeeds { schedule.is_placed_earliest(old db, db, result) }
  claim if succeeds and (old db).is_valid() { db.is_valid() }

  scientist = access.acting_member(tx)
  original = access.comparison_to_remake(db, scientist, number)
  check_under_limit(db, scientist.id)
  choice = Choice { candidates, references: original.references }
  designs = designs_of(db, scientist, choice)
  check_all_remakable(db, scientist, number, original, candidates)
  check_comparable(choice)
  check_told(db, scientist, number, designs, told)

  prove designs.has(candidates[0]) and not choice.references.has(candidates[0])
  recipes = designs.map(code => access.recipe_for_remake(db, scientist, number, code))
  remake = Comparison {
    scientist_id: scientist.id,
    designs,
    references: choice.references,
    ordered_at: tx.now,
    remake_of: number,
  }

  made = schedule.admit_new(edit db, remake, access.own_sealed_purpose(db, scientist, number))
  db.record_for_remake(made, designs, recipes)
  made
}
