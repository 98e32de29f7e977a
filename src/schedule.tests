// What happens when people act at the same moment, or the server crashes.
import calls { Seen }
import tasks
import server/scenarios { kill, start }
import ./main { play }
import ./runs
import ./orders
import ./production
import ./test_lab { Lab, look_at, new_lab, open_run, order, standing, tubes_in }

with scenarios

test "five orders race for three tubes, and share one reference" {
  play(() => {
    Lab { manager, ann, bo, .. } = new_lab()
    run = open_run(manager, 4, day: 10)
    simulate(only: [], () => {
      codes = ["A against R1", "B against R1", "C against R1", "D against R1", "E against R1"]
      _ = tasks.map_index(5, i => order(if i % 2 == 0 { ann } else { bo }, codes[i]))
      expect manager.send(Server.runs.orders_in(run)).size == 3
      expect manager.send(Server.runs.waiting()).size == 2
      expect manager.send(Server.runs.one(run)).tubes.count(tube => tube.design == "R1") == 1
    })
  })
}

test "an order that races a cancellation has its shared tubes either way" {
  play(() => {
    Lab { manager, ann, bo, .. } = new_lab()
    (run, first) = (open_run(manager, 3, day: 10), order(ann, "A B against R1"))
    canceling = Server.orders.cancel(Seen.of(standing(ann, first)))
    simulate(only: [], () => {
      _ = tasks.map_index(2, i => if i == 0 {
        ann.send(canceling)
      } else {
        _ = order(bo, "B against R1")
      })

      expect tubes_in(bo, run) is "- B R1" | "B R1 -"
    })
  })
}

test "of a lock and a cancellation that race, exactly one goes through" {
  play(() => {
    Lab { manager, ann, bo, .. } = new_lab()
    (run, first, _) =
      (open_run(manager, 3, day: 10), order(ann, "A against R1"), order(bo, "B against R1"))
    canceling = Server.orders.cancel(Seen.of(standing(ann, first)))
    locking = Server.production.lock(look_at(manager, run))
    simulate(only: [], () => {
      refused = tasks.map_index(2, i => if i == 0 {
        ann.send(canceling) fails _
      } else {
        manager.send(locking) fails _
      })

      expect refused[0] != refused[1]
      expect tubes_in(bo, run) == if refused[0] { "A R1 B" } else { "- R1 B" }
    })
  })
}

test "an order that's sent again after the server is killed is placed once" {
  play(() => {
    Lab { manager, ann, .. } = new_lab()
    run = open_run(manager, 4, day: 10)
    same_call = ann.with_header("idempotency-key", "k1")
    expect order(same_call, "A against R1") == 1
    kill()
    start([])
    expect order(same_call, "A against R1") == 1 and order(ann, "B against R1") == 2
    expect tubes_in(ann, run) == "A R1 B -"
  })
}
