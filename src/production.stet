// What lab managers do to production runs.
import calls { Edit, Seen }
import time
import server/backend { Staff, Tx }
import /share/terms { Capacity }
import ./access
import ./lab/rack { Rack }
import ./lab/run { Run }
import ./runs { Plan, Stamp }
import ./schedule
import ./state { State }

// The server doesn't know the lab's time zone, so it goes by the last one in which a day ends.
fn check_not_past(day: time.Date, now: Moment) {
  if day < time.date(now - 12h) { fail calls.invalid("That day has passed.", field: "starts") }
}

fn check_open(number: Int, run: Run) {
  if run.stage != :open {
    fail calls.invalid("Run {number} is already {run.stage.name}.")
  }
}

// Returns the new run's number. Waiting comparisons move in at once, if they fit.
export mutation open(_: Staff, edit db: State, edit tx: Tx, capacity: Capacity, plan: Plan) -> Int {
  claim succeeds == (plan.starts >= time.date(old tx.now - 12h))
  claim if succeeds {
    db.runs.row(result) is some(run)
      and run.rack.slots.size == capacity
      and run.starts == plan.starts
  }

  claim if succeeds and (old db).is_valid() { db.is_valid() }

  check_not_past(plan.starts, tx.now)
  db.last_run += 1
  db.runs.insert(db.last_run, Run { starts: plan.starts, label: plan.label, rack: Rack(capacity) })
  proof state.opening_keeps_right_tubes(old db, db, db.last_run)
  schedule.place_waiting(edit db)
  db.last_run
}

export mutation replan(
  staff: Staff,
  edit db: State,
  edit tx: Tx,
  number: Int,
  change: Edit<Plan>,
) -> Plan {
  saved = access.run(db, access.manager(staff), number)
  check_open(number, saved)
  plan = change.over(runs.plan_of(saved))
  if plan.starts != saved.starts { check_not_past(plan.starts, tx.now) }
  db.runs.put(number, Run { ..saved, starts: plan.starts, label: plan.label })
  plan
}

export mutation delete(staff: Staff, edit db: State, number: Int) {
  saved = access.run(db, access.manager(staff), number)
  check_open(number, saved)
  if not saved.rack.is_empty() {
    fail calls.invalid("Run {number} has comparisons in it, so it can't be deleted.")
  }

  db.runs.remove(number)
}

// `seen` covers the whole tube list, so a manager never locks in an order that they haven't seen.
export mutation lock(staff: Staff, edit db: State, edit tx: Tx, seen: Seen<Stamp>) {
  claim if succeeds {
    db.runs.row(seen.value.number) is some(run)
      and run.stage is :locked
      and any tubes: List<runs.Tube> {
        runs.digest_of(tubes) == seen.value.tubes_digest
          and runs.lists(tubes, run.rack.slots)
          and runs.describes(tubes, db, seen.value.number)
      }
  }

  (manager, number) = (access.manager(staff), seen.value.number)
  saved = access.run(db, manager, number)
  check_open(number, saved)
  if saved.rack.is_empty() {
    fail calls.invalid("Run {number} is empty, so there's nothing to lock.")
  }

  seen.check_unchanged(runs.summary_of(db, manager, number, saved).stamp)
  db.runs.put(number, Run { ..saved, stage: :locked, locked_at: tx.now })
}

export mutation complete(staff: Staff, edit db: State, edit tx: Tx, number: Int) {
  claim succeeds == ((old db).runs.row(number)?.stage == :locked)
  claim if succeeds { db.runs.row(number)?.stage == :complete }

  saved = access.run(db, access.manager(staff), number)
  match saved.stage {
    :open => fail calls.invalid("Lock run {number} before you mark it complete.")
    :locked => db.runs.put(number, Run { ..saved, stage: :complete, completed_at: tx.now })
    :complete => fail calls.invalid("Run {number} is already complete.")
  }
}
