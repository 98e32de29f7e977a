// How what's being made for a comparison differs from what was ordered.
import ./access { Member }
import ./lab/comparison { Comparison }
import ./lab/design { Protein, Recipe }
import ./state { State }

pub type Aspect = target | format

// Either value may be empty.
pub data Difference { code: Text, aspect: Aspect, ordered: Text, made: Text }

spec fn made_for(db: State, comparison: Comparison, code: Str) -> Protein? {
  match comparison.place {
    :waiting => db.designs.row(code).map(design => design.protein())
    :in_run(run) => db.protein_in(run, code)
    :canceled(_, _) => none
  }
}

spec fn is_between(it: Difference, ordered: Recipe, made: Protein) -> Bool {
  it.ordered != it.made and match it.aspect {
    :target => it.ordered == ordered.target and it.made == made.target
    :format => it.ordered == ordered.format and it.made == made.format
  }
}

spec fn is_real(it: Difference, db: State, number: Int, comparison: Comparison) -> Bool {
  comparison.designs.has(it.code)
    and db.ordered_recipes.row((number, it.code)) is some(ordered)
    and made_for(db, comparison, it.code) is some(made)
    and is_between(it, ordered, made)
}

// The list has every real difference, and nothing else.
pub spec fn are_all(shown: [Difference], db: State, number: Int, comparison: Comparison) -> Bool {
  every it: Difference { shown.has(it) == is_real(it, db, number, comparison) }
}

pub spec fn has_any(db: State, number: Int, comparison: Comparison) -> Bool {
  any it: Difference { is_real(it, db, number, comparison) }
}

fn add_differences(edit found: List<Difference>, code: Str, ordered: Recipe, made: Protein) {
  claim every it: Difference {
    found.has(it) == ((old found).has(it) or (it.code == code and is_between(it, ordered, made)))
  }

  if made.target != ordered.target {
    found.push(Difference { code, aspect: :target, ordered: ordered.target, made: made.target })
  }

  if made.format != ordered.format {
    found.push(Difference { code, aspect: :format, ordered: ordered.format, made: made.format })
  }
}

pub fn differences_of(
  db: State,
  member: Member,
  number: Int,
  comparison: Comparison,
) -> List<Difference> {
  claim if succeeds { are_all(result, db, number, comparison) }
  claim if succeeds { result.is_empty() != has_any(db, number, comparison) }

  if comparison.place is :canceled(_, _) { return [] }

  var found = List<Difference>()
  for done, code in comparison.designs {
    invariant every it: Difference {
      found.has(it)
        == (comparison.designs[..done].has(it.code) and is_real(it, db, number, comparison))
    }

    ordered = access.recipe_if_recorded(db, member, number, code) else continue
    add_differences(edit found, code, ordered, access.protein_for(db, member, comparison, code))
  }

  found
}

// The catalog now differs in this way from what the original ordered of one of these designs.
pub spec fn would_differ(it: Difference, db: State, original: Int, codes: [Text]) -> Bool {
  codes.has(it.code)
    and db.recipe_as_ordered(original, it.code) is some(ordered)
    and db.designs.row(it.code) is some(design)
    and is_between(it, ordered, design.protein())
}

// The differences that a remake of these designs would start with.
pub fn differences_if_remade(
  db: State,
  member: Member,
  original: Int,
  codes: [Text],
) -> List<Difference> {
  claim succeeds == every code in codes { db.designs.row(code) is not none }
  claim if succeeds {
    every it: Difference { result.has(it) == would_differ(it, db, original, codes) }
  }

  var found = List<Difference>()
  for done, code in codes {
    invariant every it: Difference {
      found.has(it) == would_differ(it, db, original, codes[..done])
    }

    made = access.design(db, member, code).protein()
    add_differences(edit found, code, access.recipe_for_remake(db, member, original, code), made)
  }

  found
}
