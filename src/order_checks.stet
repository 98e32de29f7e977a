// What a comparison has to pass, whether it's being ordered, remade or restored.
import calls
import /share/terms { Kind, max_pending, max_tubes }
import ./access { Member }
import ./account
import ./lab/rack { Designs }
import ./state { State }

pub data Choice { candidates: List<Text> = [], references: List<Text> = [] }

pub spec fn are_on_offer(db: State, codes: [Text], kind: Kind) -> Bool {
  every code in codes {
    db.designs.row(code) is some(design) and design.kind == kind and not design.is_retired
  }
}

pub fn check_on_offer(db: State, member: Member, codes: [Text], kind: Kind, field: Str? = none) {
  claim succeeds == are_on_offer(db, codes, kind)

  for code in codes {
    design = access.design(db, member, code) catch missing {
      fail calls.invalid(missing.message, field: field)
    }

    if design.is_retired { fail calls.invalid("{code} has been retired.", field: field) }
    if design.kind != kind {
      fail calls.invalid("{code} is listed as a {design.kind.name}.", field: field)
    }
  }
}

pub spec fn can_be_made(db: State, choice: Choice) -> Bool {
  are_on_offer(db, choice.candidates, :candidate)
    and are_on_offer(db, choice.references, :reference)
    and choice.candidates.size + choice.references.size <= max_tubes
    and (choice.candidates + choice.references).all_distinct(code => code)
}

// Returns all the designs that were chosen, or says why they can't be ordered.
pub fn designs_of(db: State, member: Member, choice: Choice) -> Designs {
  claim succeeds == can_be_made(db, choice)
  claim if succeeds { result == choice.candidates + choice.references }

  codes = choice.candidates + choice.references
  if codes.size > max_tubes {
    fail calls.invalid("No run has more than {max_tubes} tubes.", field: "choice.candidates")
  }

  check_on_offer(db, member, choice.candidates, :candidate, field: "choice.candidates")
  check_on_offer(db, member, choice.references, :reference, field: "choice.references")
  Designs.of(codes) else fail calls.invalid("A design is listed twice.")
}

pub fn check_comparable(choice: Choice) {
  if choice.candidates.is_empty() {
    fail calls.invalid("Choose at least one design to test.", field: "choice.candidates")
  }

  if choice.references.is_empty() {
    fail calls.invalid(
      "Choose at least one reference to measure against.",
      field: "choice.references",
    )
  }
}

// The refusal begins with "You have", or `by_name` for a caller who may not be that scientist.
pub fn check_under_limit(db: State, scientist_id: Str, by_name: Bool = false) {
  if db.pending_count(scientist_id) < max_pending { return }
  who_has: Text = if by_name { "{account.name_of(db, scientist_id)} has" } else { "You have" }
  fail calls.invalid(
    "{who_has} {max_pending} comparisons waiting or scheduled. Cancel one, or wait for a run to be locked."
  ).with_code("too_many_orders")
}
