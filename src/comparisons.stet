// A comparison, as its scientist and the managers see it. orders.stet has what they do to one.
import fields
import time
import server/backend { User }
import /share/terms { Kind, Notes, Status, Title }
import ./access { Member }
import ./account
import ./differences { Difference, differences_of }
import ./lab/comparison { Comparison }
import ./state { State }

pub data Description { title: Title, notes: Notes = "" }

// What someone goes by when they decide to cancel.
pub data Standing { key number: Int, status: Status, run: Int? }

// `failure` is none unless its tube has failed, and then has the reason, which may be empty.
pub data Sample { key code: Text, kind: Kind, target: Text, format: Text, failure: Text? }

pub data Cancellation { by: Text, at: Moment }

pub data Remake { key number: Int, status: Status, candidates: List<Text> }

pub data Detail {
  standing: Standing,
  about: Description,
  scientist: Text,
  ordered_at: Moment,
  samples: List<Sample>,
  lost: List<Text>,
  remake_of: Int?,
  remakes: List<Remake>,
  differences: List<Difference>,
  cancellation: Cancellation?,
  is_mine: Bool,
  may_cancel: Bool,
}

pub data Listed {
  key number: Int,
  title: Text,
  status: Status,
  run: Int?,
  starts: time.Date?,
  candidates: List<Text>,
  references: List<Text>,
  ordered_at: Moment,
  differs: Bool,
  has_failed_tube: Bool,
  remake_of: Int?,
}

pub Sample is fields.Fields
pub Listed is fields.Fields

spec fn has_failed_tube(db: State, comparison: Comparison) -> Bool {
  any code in comparison.designs { db.has_failed(comparison, code) }
}

// Once its run is complete, a comparison is Incomplete if it has a failed tube, and else Ready.
spec fn is_called_rightly(status: Status, db: State, comparison: Comparison) -> Bool {
  is_made = comparison.place is :in_run(run) and db.runs.row(run)?.stage == :complete
  (status is :ready) == (is_made and not has_failed_tube(db, comparison))
    and (status is :incomplete) == (is_made and has_failed_tube(db, comparison))
}

pub fn standing_of(db: State, member: Member, number: Int, comparison: Comparison) -> Standing {
  claim if succeeds { is_called_rightly(result.status, db, comparison) }

  match comparison.place {
    :waiting => Standing { number, status: :waiting, run: none }
    :canceled(_, _) => Standing { number, status: :canceled, run: none }
    :in_run(run) => {
      has_failed = not access.failed_in(db, member, comparison).is_empty()
      Standing { number, status: access.stage_of(db, member, run).status(has_failed), run }
    }
  }
}

pub fn description_of(db: State, member: Member, number: Int) -> Description {
  purpose = access.purpose(db, member, number) else panic("the caller has checked who is asking")
  Description { title: purpose.title, notes: purpose.notes }
}

// A sample's kind is the one that it was ordered as, whatever the catalog says now. Its target and
// format are those on its run's tube list.
fn samples_of(db: State, member: Member, comparison: Comparison) -> List<Sample> {
  comparison.designs.map(code => {
    protein = access.protein_for(db, member, comparison, code)
    kind: Kind = if comparison.references.has(code) { :reference } else { :candidate }
    failure = if comparison.place is :in_run(run) {
      access.failure(db, member, run, code)
    } else {
      none
    }

    Sample {
      code,
      kind,
      target: protein.target,
      format: protein.format,
      failure: failure.map(it => Text(it.reason)),
    }
  })
}

fn remakes_of(db: State, member: Member, original: Int) -> List<Remake> {
  access.remakes_of(db, member, original).map(((number, remake)) => Remake {
    number,
    status: standing_of(db, member, number, remake).status,
    candidates: remake.candidates(),
  })
}

export query one(user: User, db: State, number: Int) -> Detail {
  claim if succeeds {
    db.comparisons.row(number) is some(saved)
      and differences.are_all(result.differences, db, number, saved)
      and is_called_rightly(result.standing.status, db, saved)
      and every code: Text { result.lost.has(code) == db.has_lost(saved, code) }
  }

  // Nobody is told that it's Ready while any tube that was made for it is marked.
  claim if succeeds and db.is_valid() and result.standing.status is :ready {
    every run: Int, code: Text {
      if state.makes_for(db.runs.row(run), number, code) { db.failures.row((run, code)) is none }
    }
  }

  member = access.member(user)
  comparison = access.comparison(db, member, number)
  standing = standing_of(db, member, number, comparison)
  Detail {
    standing,
    about: description_of(db, member, number),
    scientist: account.name_of(db, comparison.scientist_id),
    ordered_at: comparison.ordered_at,
    samples: samples_of(db, member, comparison),
    lost: access.lost_by(db, member, comparison),
    remake_of: comparison.remake_of,
    remakes: remakes_of(db, member, number),
    differences: differences_of(db, member, number, comparison),
    cancellation: match comparison.place {
      :canceled(by, at) => Cancellation { by: account.name_of(db, by), at }
      else => none
    },
    is_mine: comparison.scientist_id == member.id,
    may_cancel: standing.status is :waiting | :scheduled,
  }
}

// A comparison has one mark exactly when something that it ordered is being made differently, and
// the other exactly when one of its tubes has failed.
spec fn are_marked_rightly(rows: [Listed], db: State) -> Bool {
  every row in rows {
    db.comparisons.row(row.number) is some(saved)
      and row.differs == differences.has_any(db, row.number, saved)
      and row.has_failed_tube == has_failed_tube(db, saved)
      and is_called_rightly(row.status, db, saved)
  }
}

// The newest comes first.
export query mine(user: User, db: State) -> List<Listed> {
  claim if succeeds { are_marked_rightly(result, db) }

  member = access.member(user)
  own = access.own_comparisons(db, member)

  // The titles are fetched apart from the rest, so that the proof in privacy.stet can follow them.
  titles = own.map(((number, _)) => access.purpose(db, member, number).map(it => Text(it.title)))
  listed(db, member, own, titles)
}

fn listed(db: State, member: Member, own: [(Int, Comparison)], titles: [Text?]) -> List<Listed> {
  proved require every (number, comparison) in own { db.comparisons.row(number) == comparison }
  claim if succeeds { are_marked_rightly(result, db) }

  var rows = List<Listed>()
  for i, (number, comparison) in own {
    Standing { status, run, .. } = standing_of(db, member, number, comparison)
    rows.push(Listed {
      number,
      title: titles[i] else panic("a comparison has a title, which its scientist may read"),
      status,
      run,
      starts: run.map(it => access.start_of(db, member, it)),
      candidates: comparison.candidates(),
      references: comparison.references,
      ordered_at: comparison.ordered_at,
      differs: not differences_of(db, member, number, comparison).is_empty(),
      has_failed_tube: not access.failed_in(db, member, comparison).is_empty(),
      remake_of: comparison.remake_of,
    })
  }

  rows
}
