// Ordering a comparison, describing it and canceling it.
import calls { Edit, Seen }
import server/backend { Tx, User }
import server/private_rows { Private }
import /share/terms { Kind, max_tubes }
import ./access { Member }
import ./comparisons { Description, Standing }
import ./lab/comparison { Comparison, Purpose }
import ./lab/rack { Designs }
import ./runs { Summary }
import ./schedule
import ./state { State }

pub data Choice { candidates: List<Text> = [], references: List<Text> = [] }

fn check_on_offer(db: State, member: Member, codes: [Text], kind: Kind, field: Str) {
  for code in codes {
    design = access.design(db, member, code) catch missing {
      fail calls.invalid(missing.message, field: field)
    }

    if design.is_retired { fail calls.invalid("{code} has been retired.", field: field) }
    if design.kind != kind {
      fail calls.invalid("{code} is listed as a {design.kind.name}.", field: field)
    }
  }
}

// Returns all the designs that were chosen, or says why they can't be ordered.
fn designs_of(db: State, member: Member, choice: Choice) -> Designs {
  codes = choice.candidates + choice.references
  if codes.size > max_tubes {
    fail calls.invalid("No run has more than {max_tubes} tubes.", field: "candidates")
  }

  check_on_offer(db, member, choice.candidates, :candidate, "candidates")
  check_on_offer(db, member, choice.references, :reference, "references")
  Designs.of(codes) else fail calls.invalid("A design is listed twice.")
}

// ## Before ordering

pub data StartingPoint { title: Text = "", choice: Choice = Choice {} }

fn sorted_by_kind(db: State, member: Member, lines: Str) -> Choice {
  codes = Set.of(lines.lines().map(line => Text(line)))
  var choice = Choice {}
  for (code, design) in access.catalog(db, member) {
    if not codes.has(code) { continue }
    match design.kind {
      :candidate => choice.candidates.push(code)
      :reference => choice.references.push(code)
    }
  }

  choice
}

// What the order form starts with: an earlier comparison that it's to be `like`, or else the code
// names that are the lines of `ticked`.
export query starting_point(user: User, db: State, like: Int?, ticked: Text = "") -> StartingPoint {
  member = access.member(user)
  number = like else return StartingPoint { choice: sorted_by_kind(db, member, ticked) }
  earlier = access.comparison(db, member, number)
  StartingPoint {
    title: comparisons.description_of(db, member, number).title,
    choice: Choice { candidates: earlier.candidates(), references: earlier.references },
  }
}

pub data TooFull { key number: Int, empty_tubes: Int, new_tubes: Int }

// `run` is shown as it would be with the comparison in it, as `number`. `too_full` has the open
// runs that come before that one.
pub data Forecast {
  number: Int,
  design_count: Int,
  run: Summary? = none,
  shared: List<Text> = [],
  too_full: List<TooFull> = [],
}

export query forecast(user: User, db: State, choice: Choice) -> Forecast {
  member = access.member(user)
  designs = designs_of(db, member, choice)
  open_runs = access.runs(db, member, :open)
  chosen = schedule.earliest_with_room(open_runs, designs)

  var outcome = Forecast { number: 0, design_count: designs.size }
  for (number, run) in open_runs {
    if number == chosen?.0 { break }
    new_tubes = run.rack.new_tubes_for(designs)
    outcome.too_full.push(TooFull { number, empty_tubes: run.rack.empty_count(), new_tubes })
  }

  if chosen is some((number, run)) {
    var booked = copy run
    booked.rack.book(outcome.number, designs)
    outcome.run = runs.summary_of(db, member, number, booked)
    outcome.shared = designs.filter(design => run.rack.has(design))
  }

  outcome
}

// ## Ordering, and afterward

fn private_purpose(scientist: Member, about: Description) -> Private<Purpose> {
  Private(scientist.id, Purpose { title: about.title, notes: about.notes })
}

// Returns the new comparison's number.
export mutation place(edit db: State, edit tx: Tx, about: Description, choice: Choice) -> Int {
  scientist = access.acting_member(tx)
  designs = designs_of(db, scientist, choice)
  if choice.candidates.is_empty() {
    fail calls.invalid("Choose at least one design to test.", field: "candidates")
  }

  if choice.references.is_empty() {
    fail calls.invalid("Choose at least one reference to measure against.", field: "references")
  }

  db.last_comparison += 1
  number = db.last_comparison
  db.comparisons.insert(number, Comparison {
    scientist_id: scientist.id,
    designs,
    references: choice.references,
    ordered_at: tx.now,
  })

  db.purposes.insert(number, private_purpose(scientist, about))
  schedule.try_to_place(edit db, number)
  number
}

export mutation describe(
  edit db: State,
  edit tx: Tx,
  number: Int,
  change: Edit<Description>,
) -> Description {
  scientist = access.acting_member(tx)
  access.check_is_scientist_of(db, scientist, number)
  about = change.over(comparisons.description_of(db, scientist, number))
  db.purposes.put(number, private_purpose(scientist, about))
  about
}

export mutation cancel(edit db: State, edit tx: Tx, seen: Seen<Standing>) {
  (member, number) = (access.acting_member(tx), seen.value.number)
  comparison = access.comparison(db, member, number)
  standing = comparisons.standing_of(db, member, number, comparison)
  if standing.status is :canceled { fail calls.invalid("That has already been canceled.") }
  if standing.status is :in_production | :ready {
    fail calls.invalid("Its run has been locked, so it's too late to cancel.")
  }

  seen.check_unchanged(standing)
  if standing.run is some(run) { _ = db.runs.update(run, it => it.rack.release(number)) }
  db.comparisons.put(number, Comparison {
    ..comparison,
    place: :canceled(by: member.id, at: tx.now),
  })

  schedule.place_waiting(edit db)
}
