// What lab managers do to production runs.
import calls { Edit }
import time
import server/backend { Staff, Tx }
import /share/terms { Capacity }
import ./access
import ./lab/rack { Rack }
import ./lab/run { Run }
import ./runs { Plan }
import ./schedule
import ./state { State }

// The server doesn't know the lab's time zone, so it goes by the last one in which a day ends.
fn check_not_past(day: time.Date, now: Moment) {
  if day < time.date(now - 12h) { fail calls.invalid("That day has passed.", field: "starts") }
}

fn check_open(number: Int, run: Run) {
  if run.stage != :open {
    fail calls.invalid("Run {number} is already {run.stage.name}.")
  }
}

// Returns the new run's number. Waiting comparisons move in at once, if they fit.
export mutation open(_: Staff, edit db: State, edit tx: Tx, capacity: Capacity, plan: Plan) -> Int {
  check_not_past(plan.starts, tx.now)
  db.last_run += 1
  db.runs.insert(db.last_run, Run { starts: plan.starts, label: plan.label, rack: Rack(capacity) })
  schedule.place_waiting(edit db)
  db.last_run
}

export mutation replan(
  staff: Staff,
  edit db: State,
  edit tx: Tx,
  number: Int,
  change: Edit<Plan>,
) -> Plan {
  saved = access.run(db, access.manager(staff), number)
  check_open(number, saved)
  plan = change.over(runs.plan_of(saved))
  if plan.starts != saved.starts { check_not_past(plan.starts, tx.now) }
  db.runs.put(number, Run { ..saved, starts: plan.starts, label: plan.label })
  plan
}

export mutation delete(staff: Staff, edit db: State, number: Int) {
  saved = access.run(db, access.manager(staff), number)
  if not saved.rack.is_empty() {
    fail calls.invalid("Run {number} has comparisons in it, so it can't be deleted.")
  }

  db.runs.remove(number)
}
