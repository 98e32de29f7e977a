// The production runs, as the whole lab sees them. production.stet has what managers do to them.
import codec
import fields
import json { Json }
import sha256
import time
import server/backend { User }
import /share/terms { Kind, Label, Stage }
import ./access { Member }
import ./account
import ./lab/comparison { Comparison }
import ./lab/rack { Rack }
import ./lab/run { Run }
import ./state { State }

pub data Plan { starts: time.Date, label: Label = "" }

// `needed_by` has comparisons' numbers.
pub data Tube {
  key number: Int,
  design: Text,
  kind: Kind,
  target: Text,
  format: Text,
  needed_by: List<Int>,
}

pub Tube is fields.Fields
pub Tube is Json

// What a manager goes by when they decide to lock. A tube list grows with each comparison that
// shares it, and may not fit in a request, so this has its digest.
pub data Stamp { key number: Int, plan: Plan, tubes_digest: Text }

// A mark isn't part of the tube list, so it's in neither the digest nor the CSV files.
pub data FailedTube {
  key number: Int,
  design: Text,
  reason: Text,
  marked_by: Text,
  marked_at: Moment,
}

// `tubes` leaves out the empty ones.
pub data Summary {
  key number: Int,
  plan: Plan,
  stage: Stage,
  capacity: Int,
  tubes: List<Tube>,
  failures: List<FailedTube>,
  tubes_saved: Int,
  locked_at: Moment?,
  completed_at: Moment?,
  stamp: Stamp,
}

// A comparison as the lab sees it. It has a title only for those who may open it.
pub data Order {
  key number: Int,
  scientist: Text,
  title: Text?,
  designs: List<Text>,
  is_remake: Bool,
}

pub data PastRun {
  key number: Int,
  label: Text,
  starts: time.Date,
  completed_at: Moment?,
  tubes_made: Int,
  tubes_saved: Int,
}

pub PastRun is fields.Fields

pub fn plan_of(run: Run) -> Plan { Plan { starts: run.starts, label: run.label } }

// The list has each filled tube once, under its own number, and in order.
pub spec fn lists(tubes: [Tube], slots: [rack.Tube?]) -> Bool {
  tubes.size == slots.count(slot => slot is not none) and every i, tube in tubes {
    1 <= tube.number <= slots.size
      and (i == 0 or tubes[i - 1].number < tube.number)
      and slots[tube.number - 1] is some(it)
      and it.design == tube.design
      and it.needed_by == tube.needed_by
  }
}

// Each tube has the kind, target and format that are on record for this run.
pub spec fn describes(tubes: [Tube], db: State, number: Int) -> Bool {
  every tube in tubes {
    db.protein_in(number, tube.design) is some(it)
      and it.kind == tube.kind
      and it.target == tube.target
      and it.format == tube.format
  }
}

pub fn tubes_of(db: State, member: Member, number: Int, rack: Rack) -> List<Tube> {
  claim lists(result, rack.slots) and describes(result, db, number)

  var tubes = List<Tube>()
  for position, slot in rack.slots {
    invariant lists(tubes, rack.slots[..position]) and describes(tubes, db, number)

    tube = slot else continue
    protein = access.protein_in(db, member, number, tube.design)
    tubes.push(Tube {
      number: position + 1,
      design: tube.design,
      kind: protein.kind,
      target: protein.target,
      format: protein.format,
      needed_by: tube.needed_by,
    })
  }

  tubes
}

// The list has each of the run's marked tubes, under its own number, and no other.
spec fn lists_marks(shown: [FailedTube], db: State, number: Int, slots: [rack.Tube?]) -> Bool {
  shown.size == slots.count(slot => slot is some(it) and db.failures.has((number, it.design)))
    and every i, tube in shown {
      1 <= tube.number <= slots.size
        and (i == 0 or shown[i - 1].number < tube.number)
        and slots[tube.number - 1]?.design == tube.design
        and db.failures.row((number, tube.design))?.reason == tube.reason
    }
}

pub fn failures_of(db: State, member: Member, number: Int, rack: Rack) -> List<FailedTube> {
  claim lists_marks(result, db, number, rack.slots)

  var failed = List<FailedTube>()
  for position, slot in rack.slots {
    invariant lists_marks(failed, db, number, rack.slots[..position])

    tube = slot else continue
    failure = access.failure(db, member, number, tube.design) else continue
    failed.push(FailedTube {
      number: position + 1,
      design: tube.design,
      reason: failure.reason,
      marked_by: account.name_of(db, failure.marked_by),
      marked_at: failure.marked_at,
    })
  }

  failed
}

fn digested_text(tubes: List<Tube>) -> Text { json.encode(tubes) }

pub fn digest_of(tubes: List<Tube>) -> Text { codec.hex(sha256.sha256(digested_text(tubes))) }

// So two tube lists that differ in any way have different digests, unless SHA-256 is broken.
pub proof fn digest_leaves_nothing_out(a: List<Tube>, b: List<Tube>) {
  claim if digested_text(a) == digested_text(b) {
    json.try_decode<List<Tube>>(digested_text(a)) == a and a == b
  }
}

pub fn summary_of(db: State, member: Member, number: Int, run: Run) -> Summary {
  tubes = tubes_of(db, member, number, run.rack)
  stamp = Stamp { number, plan: plan_of(run), tubes_digest: digest_of(tubes) }
  Summary {
    number,
    plan: plan_of(run),
    stage: run.stage,
    capacity: run.rack.slots.size,
    tubes,
    failures: failures_of(db, member, number, run.rack),
    tubes_saved: run.rack.tubes_saved(),
    locked_at: run.locked_at,
    completed_at: run.completed_at,
    stamp,
  }
}

// The runs that are open and then those that are locked, each with the earliest first.
export query unfinished(user: User, db: State) -> List<Summary> {
  member = access.member(user)
  found = access.runs(db, member, :open) + access.runs(db, member, :locked)
  found.map(((number, run)) => summary_of(db, member, number, run))
}

export query past(user: User, db: State) -> List<PastRun> {
  access.runs(db, access.member(user), :complete).map(((number, run)) => PastRun {
    number,
    label: run.label,
    starts: run.starts,
    completed_at: run.completed_at,
    tubes_made: run.rack.filled_count(),
    tubes_saved: run.rack.tubes_saved(),
  })
}

export query one(user: User, db: State, number: Int) -> Summary {
  claim if succeeds {
    db.runs.row(number) is some(run)
      and lists(result.tubes, run.rack.slots)
      and describes(result.tubes, db, number)
      and lists_marks(result.failures, db, number, run.rack.slots)
      and result.stamp.tubes_digest == digest_of(result.tubes)
  }

  member = access.member(user)
  summary_of(db, member, number, access.run(db, member, number))
}

// The run that a comparison is in, if it's in one.
export query holding(user: User, db: State, comparison: Int) -> Summary? {
  member = access.member(user)
  number = try access.run_holding(db, member, comparison)
  summary_of(db, member, number, access.run(db, member, number))
}

fn order_of(db: State, member: Member, number: Int, comparison: Comparison) -> Order {
  Order {
    number,
    scientist: account.name_of(db, comparison.scientist_id),
    title: access.purpose(db, member, number).map(purpose => Text(purpose.title)),
    designs: comparison.designs,
    is_remake: comparison.remake_of is not none,
  }
}

export query orders_in(user: User, db: State, number: Int) -> List<Order> {
  member = access.member(user)
  access.placed_in(db, member, number)
    .map(((it, comparison)) => order_of(db, member, it, comparison))
}

// The comparisons that no run has room for, in the order that they'll be tried.
export query waiting(user: User, db: State) -> List<Order> {
  member = access.member(user)
  access.waiting(db, member).map(((number, comparison)) => order_of(db, member, number, comparison))
}
