// What the order form is shown before anything is ordered.
import server/backend { User }
import ./access { Member }
import ./comparisons
import ./order_checks { Choice, designs_of }
import ./runs { Summary }
import ./schedule
import ./state { State }

pub data StartingPoint { title: Text = "", choice: Choice = Choice {} }

fn sorted_by_kind(db: State, member: Member, lines: Str) -> Choice {
  codes = Set.of(lines.lines().map(line => Text(line)))
  var choice = Choice {}
  for (code, design) in access.catalog(db, member) {
    if not codes.has(code) { continue }
    match design.kind {
      :candidate => choice.candidates.push(code)
      :reference => choice.references.push(code)
    }
  }

  choice
}

// What the order form starts with: an earlier comparison that it's to be `like`, or else the code
// names that are the lines of `ticked`.
export query starting_point(user: User, db: State, like: Int?, ticked: Text = "") -> StartingPoint {
  member = access.member(user)
  number = like else return StartingPoint { choice: sorted_by_kind(db, member, ticked) }
  earlier = access.comparison(db, member, number)
  StartingPoint {
    title: comparisons.description_of(db, member, number).title,
    choice: Choice { candidates: earlier.candidates(), references: earlier.references },
  }
}

pub data TooFull { key number: Int, empty_tubes: Int, new_tubes: Int }

// `run` is shown as it would be with the comparison in it, as `number`. `too_full` has the open
// runs that come before that one.
pub data Forecast {
  number: Int,
  design_count: Int,
  run: Summary? = none,
  shared: List<Text> = [],
  too_full: List<TooFull> = [],
}

export query forecast(user: User, db: State, choice: Choice) -> Forecast {
  member = access.member(user)
  designs = designs_of(db, member, choice)
  open_runs = access.runs(db, member, :open)
  chosen = schedule.earliest_with_room(open_runs, designs)

  // No saved comparison has the number 0.
  var outcome = Forecast { number: 0, design_count: designs.size }
  for (number, run) in open_runs {
    if number == chosen?.0 { break }
    new_tubes = run.rack.new_tubes_for(designs)
    outcome.too_full.push(TooFull { number, empty_tubes: run.rack.empty_count(), new_tubes })
  }

  if chosen is some((number, run)) {
    var booked = copy run
    booked.rack.book(outcome.number, designs)
    outcome.run = runs.summary_of(db, member, number, booked)
    outcome.shared = designs.filter(design => run.rack.has(design))
  }

  outcome
}
