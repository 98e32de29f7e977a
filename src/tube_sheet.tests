import server/scenarios { anonymous }
import ./main { play }
import ./orders { cancel_as, order, stocked_lab }
import ./production { lock_run, open_run }

data Row { tube: Int, design: Text, kind: Text, needed_by: Text }

Row is csv.Csv {
  tube as "Tube", design as "Design", kind as "Kind", needed_by as "Needed by"
}

test "a manager downloads the tube list, which is a draft until it's locked" with scenarios {
  play(() => {
    (manager, ann, bo) = stocked_lab()
    run = open_run(manager, 6, day: 10)
    (dropped, _, _) = (order(ann, "A R1"), order(bo, "B R1"), order(ann, "B R2"))
    cancel_as(ann, dropped)
    expect manager.get("/sheets/runs/1").header("content-disposition").contains("run-1-draft.csv")

    lock_run(manager, run)
    reply = manager.get("/sheets/runs/1")
    expect reply.header("content-disposition").contains("run-1.csv")
    expect csv.decode<Row>(reply.body, ',') == [
      Row { tube: 2, design: "R1", kind: "Reference", needed_by: "#2" },
      Row { tube: 3, design: "B", kind: "Candidate", needed_by: "#2 #3" },
      Row { tube: 4, design: "R2", kind: "Reference", needed_by: "#3" },
    ]

    expect ann.get("/sheets/runs/1").status() == 403
    expect anonymous().get("/sheets/runs/1").status() == 401
    expect manager.get("/sheets/runs/2").status() == 404
  })
}
