// What happens between people: long mixes of their actions, races and crashes.
import calls { Edit, Seen }
import tasks
import server/scenarios { TestClient, kill, start }
import ./comparisons { Description }
import ./main { play }
import ./orders { cancel_as, choice_of, order, standing, stocked_lab, tubes_in }
import ./production { lock_run, march, open_run }
import ./runs

with scenarios

// ## A plain model
// It knows nothing of racks. A run needs one tube for each design in the union of its comparisons.

data ModelRun { capacity: Int, day: Int, is_locked: Bool = false }
data ModelOrder { codes: List<Text>, run: Int? = none, is_canceled: Bool = false }

// Runs and orders are numbered from 1, in the order of these lists.
data Model { runs: List<ModelRun> = [], orders: List<ModelOrder> = [] }

fn Model.designs_in(self, run: Int) -> List<Text> {
  Set.of(@orders.filter(it => it.run == run).flat_map(it => copy it.codes)).keys().sorted()
}

fn Model.first_fit(self, codes: List<Text>) -> Int? {
  for day in 1..=31 {
    for i, run in @runs {
      if run.day != day or run.is_locked { continue }
      if Set.of(@designs_in(i + 1) + codes).size <= run.capacity { return i + 1 }
    }
  }

  none
}

fn Model.settle(edit self) {
  for i in 0..@orders.size {
    if @orders[i].run is none and not @orders[i].is_canceled {
      @orders[i].run = @first_fit(@orders[i].codes)
    }
  }
}

type Pick = Int where 0 <= it < 8
type Day = Int where 10 <= it <= 12
type Tubes = Int where 2 <= it <= 7

type Step =
  | open(Tubes, Day)
  | order(Pick, Pick, Pick, Bool)
  | cancel(Pick)
  | lock(Pick)
  | replan(Pick, Day)

// Takes a step on the server and in the model, and checks that both allow it or both refuse.
fn take_step(edit model: Model, manager: TestClient, scientist: TestClient, step: Step) {
  match step {
    :open(capacity, day) => {
      _ = open_run(manager, capacity, day)
      model.runs.push(ModelRun { capacity, day })
    }
    :order(a, b, c, has_r1) => {
      candidates = Set.of([a, b, c].map(pick => "{"ABCDEFGH"[pick..pick + 1]}")).keys()
      codes = candidates + [if has_r1 { "R1" } else { "R2" }]
      _ = order(scientist, codes.join(" "))
      model.orders.push(ModelOrder { codes })
    }
    :cancel(pick) if not model.orders.is_empty() => {
      i = pick % model.orders.size
      is_locked = model.orders[i].run is some(run) and model.runs[run - 1].is_locked
      expect (cancel_as(scientist, i + 1) fails _) == (is_locked or model.orders[i].is_canceled)
      if not is_locked {
        model.orders[i] = ModelOrder { codes: [], is_canceled: true }
      }
    }
    :lock(pick) if not model.runs.is_empty() => {
      i = pick % model.runs.size
      is_empty = model.designs_in(i + 1).is_empty()
      expect (lock_run(manager, i + 1) fails _) == (is_empty or model.runs[i].is_locked)
      if not is_empty { model.runs[i].is_locked = true }
    }
    :replan(pick, day) if not model.runs.is_empty() => {
      i = pick % model.runs.size
      moving = Server.production.replan(i + 1, Edit.of(march(model.runs[i].day), march(day)))
      expect (manager.send(moving) fails _) == model.runs[i].is_locked
      if not model.runs[i].is_locked { model.runs[i].day = day }
    }
    else => {}
  }

  model.settle()
}

test "the lab agrees with a plain model, before a restart and after" (steps: List<Step>) {
  set_time_limit(2m)
  play(() => {
    (manager, ann, _) = stocked_lab()
    var model = Model {}
    for step in steps {
      take_step(edit model, manager, ann, step)
      placed = ann.send(Server.comparisons.mine()).reversed().map(it => it.run)
      expect placed == model.orders.map(it => it.run)
    }

    kill()
    start([])
    for number in 1..=model.runs.size {
      made = ann.send(Server.runs.one(number)).tubes.map(tube => copy tube.design)
      expect made.sorted() == model.designs_in(number)
    }
  })
}

// ## At the same moment

test "five orders race for three tubes, and share one reference" {
  play(() => {
    (manager, ann, bo) = stocked_lab()
    run = open_run(manager, 4, day: 10)
    simulate(only: [], () => {
      codes = ["A R1", "B R1", "C R1", "D R1", "E R1"]
      _ = tasks.map_index(5, i => order(if i % 2 == 0 { ann } else { bo }, codes[i]))
      expect manager.send(Server.runs.orders_in(run)).size == 3
      expect manager.send(Server.runs.waiting()).size == 2
      expect manager.send(Server.runs.one(run)).tubes.count(tube => tube.design == "R1") == 1
    })
  })
}

test "an order that races a cancellation has its shared tubes either way" {
  play(() => {
    (manager, ann, bo) = stocked_lab()
    (run, first) = (open_run(manager, 3, day: 10), order(ann, "A B R1"))
    canceling = Server.orders.cancel(Seen.of(standing(ann, first)))
    simulate(only: [], () => {
      _ = tasks.map_index(2, i => if i == 0 { ann.send(canceling) } else { _ = order(bo, "B R1") })
      expect tubes_in(bo, run) is "- B R1" | "B R1 -"
    })
  })
}

test "of a lock and a cancellation that race, exactly one goes through" {
  play(() => {
    (manager, ann, bo) = stocked_lab()
    (run, first, _) = (open_run(manager, 3, day: 10), order(ann, "A R1"), order(bo, "B R1"))
    canceling = Server.orders.cancel(Seen.of(standing(ann, first)))
    locking = Server.production.lock(Seen.of(manager.send(Server.runs.one(run))))
    simulate(only: [], () => {
      refused = tasks.map_index(2, i => if i == 0 {
        ann.send(canceling) fails _
      } else {
        manager.send(locking) fails _
      })

      expect refused[0] != refused[1]
      expect tubes_in(bo, run) == if refused[0] { "A R1 B" } else { "- R1 B" }
    })
  })
}

test "an order that's sent again after the server is killed is placed once" {
  play(() => {
    (manager, ann, _) = stocked_lab()
    run = open_run(manager, 4, day: 10)
    same_call = ann.with_header("idempotency-key", "k1")
    expect order(same_call, "A R1") == 1
    kill()
    start([])
    expect order(same_call, "A R1") == 1 and order(ann, "B R1") == 2
    expect tubes_in(ann, run) == "A R1 B -"
  })
}
