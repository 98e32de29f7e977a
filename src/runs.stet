// The production runs, as the whole lab sees them. production.stet has what managers do to them.
import fields
import time
import server/backend { User }
import /share/terms { Kind, Label, Stage }
import ./access { Member }
import ./account
import ./lab/comparison { Comparison }
import ./lab/rack { Rack }
import ./lab/run { Run }
import ./state { State }

pub data Plan { starts: time.Date, label: Label = "" }

// `needed_by` has comparisons' numbers.
pub data Tube {
  key number: Int,
  design: Text,
  kind: Kind,
  target: Text,
  format: Text,
  needed_by: List<Int>,
}

pub Tube is fields.Fields

// `tubes` leaves out the empty ones.
pub data Summary {
  key number: Int,
  plan: Plan,
  stage: Stage,
  capacity: Int,
  tubes: List<Tube>,
  locked_at: Moment?,
  completed_at: Moment?,
}

// A comparison as the lab sees it. It has a title only for those who may open it.
pub data Order { key number: Int, scientist: Text, title: Text?, designs: List<Text> }

pub data Board { open: List<Summary> }

pub fn plan_of(run: Run) -> Plan { Plan { starts: run.starts, label: run.label } }

pub fn tubes_of(db: State, member: Member, rack: Rack) -> List<Tube> {
  var tubes = List<Tube>()
  for position, slot in rack.slots {
    tube = slot else continue
    design = access.design(db, member, tube.design)
    tubes.push(Tube {
      number: position + 1,
      design: tube.design,
      kind: design.kind,
      target: design.target,
      format: design.format,
      needed_by: tube.needed_by,
    })
  }

  tubes
}

pub fn summary_of(db: State, member: Member, number: Int, run: Run) -> Summary {
  Summary {
    number,
    plan: plan_of(run),
    stage: run.stage,
    capacity: run.rack.slots.size,
    tubes: tubes_of(db, member, run.rack),
    locked_at: run.locked_at,
    completed_at: run.completed_at,
  }
}

fn summaries(db: State, member: Member, stage: Stage) -> List<Summary> {
  access.runs(db, member, stage).map(((number, run)) => summary_of(db, member, number, run))
}

export query board(user: User, db: State) -> Board {
  Board { open: summaries(db, access.member(user), :open) }
}

export query one(user: User, db: State, number: Int) -> Summary {
  member = access.member(user)
  summary_of(db, member, number, access.run(db, member, number))
}

fn order_of(db: State, member: Member, number: Int, comparison: Comparison) -> Order {
  Order {
    number,
    scientist: account.name_of(db, comparison.scientist_id),
    title: access.purpose(db, member, number).map(purpose => Text(purpose.title)),
    designs: comparison.designs,
  }
}

export query orders_in(user: User, db: State, number: Int) -> List<Order> {
  member = access.member(user)
  access.placed_in(db, member, number)
    .map(((it, comparison)) => order_of(db, member, it, comparison))
}
