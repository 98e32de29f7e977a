// How what's being made for a comparison differs from what was ordered.
import ./access { Member }
import ./lab/comparison { Comparison }
import ./lab/design { Protein }
import ./state { State }

pub type Aspect = target | format

// Either value may be empty.
pub data Difference { code: Text, aspect: Aspect, ordered: Text, made: Text }

spec fn made_for(db: State, comparison: Comparison, code: Str) -> Protein? {
  match comparison.place {
    :waiting => db.designs.row(code).map(design => design.protein())
    :in_run(run) => db.protein_in(run, code)
    :canceled(_, _) => none
  }
}

spec fn is_real(it: Difference, db: State, number: Int, comparison: Comparison) -> Bool {
  comparison.designs.has(it.code)
    and db.ordered_recipes.row((number, it.code)) is some(ordered)
    and made_for(db, comparison, it.code) is some(made)
    and it.ordered != it.made
    and match it.aspect {
      :target => it.ordered == ordered.target and it.made == made.target
      :format => it.ordered == ordered.format and it.made == made.format
    }
}

// The list has every real difference, and nothing else.
pub spec fn are_all(shown: [Difference], db: State, number: Int, comparison: Comparison) -> Bool {
  every it: Difference { shown.has(it) == is_real(it, db, number, comparison) }
}

pub spec fn has_any(db: State, number: Int, comparison: Comparison) -> Bool {
  any it: Difference { is_real(it, db, number, comparison) }
}

pub fn differences_of(
  db: State,
  member: Member,
  number: Int,
  comparison: Comparison,
) -> List<Difference> {
  claim if succeeds { are_all(result, db, number, comparison) }
  claim if succeeds { result.is_empty() != has_any(db, number, comparison) }

  if comparison.place is :canceled(_, _) { return [] }

  var found = List<Difference>()
  for done, code in comparison.designs {
    invariant every it: Difference {
      found.has(it)
        == (comparison.designs[..done].has(it.code) and is_real(it, db, number, comparison))
    }

    ordered = access.ordered_recipe(db, member, number, code) else continue
    made = access.protein_for(db, member, comparison, code)
    if made.target != ordered.target {
      found.push(Difference { code, aspect: :target, ordered: ordered.target, made: made.target })
    }

    if made.format != ordered.format {
      found.push(Difference { code, aspect: :format, ordered: ordered.format, made: made.format })
    }
  }

  found
}
