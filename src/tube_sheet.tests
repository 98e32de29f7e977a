import test_tabs
import server/scenarios { TestClient, anonymous }
import /share/terms { CodeName }
import ./catalog { Details }
import ./main { play }
import ./test_lab { Lab, cancel_as, edit_design, lock_run, new_lab, open_run, order }

data Row { tube: Int, design: Text, kind: Text, needed_by: Text }

Row is csv.Csv {
  tube as "Tube", design as "Design", kind as "Kind", needed_by as "Needed by"
}

test "a manager downloads the tube list, which is a draft until it's locked" with scenarios {
  play(() => {
    Lab { manager, ann, bo, .. } = new_lab()
    run = open_run(manager, 6, day: 10)
    (dropped, _, _) =
      (order(ann, "A against R1"), order(bo, "B against R1"), order(ann, "B against R2"))
    cancel_as(ann, dropped)
    expect manager.get("/sheets/runs/1").header("content-disposition").contains("run-1-draft.csv")

    lock_run(manager, run)
    reply = manager.get("/sheets/runs/1")
    expect reply.header("content-disposition").contains("run-1.csv")
    expect csv.decode<Row>(reply.body, ',') == [
      Row { tube: 2, design: "R1", kind: "Reference", needed_by: "#2" },
      Row { tube: 3, design: "B", kind: "Candidate", needed_by: "#2 #3" },
      Row { tube: 4, design: "R2", kind: "Reference", needed_by: "#3" },
    ]

    expect ann.get("/sheets/runs/1").status() == 403
    expect anonymous().get("/sheets/runs/1").status() == 401
    expect manager.get("/sheets/runs/2").status() == 404
  })
}

// ## The file for instruments

const header = "Tube,Design,Kind,Target,Format,Needed by\r\n"

// The rows after the header. Nothing may come before that, not even a byte-order mark.
fn exact_rows(manager: TestClient) -> List<List<Text>> {
  reply = manager.get("/sheets/runs/1/instruments")
  expect reply.status() == 200
  text = reply.body.utf8() else panic("it isn't UTF-8")
  csv.rows(text.strip_prefix(header) else panic("it doesn't begin with the header"), ',')
}

test "the file for instruments has 9E10 as it's listed, and only managers get it" with scenarios {
  play(() => {
    Lab { manager, ann, bo, .. } = new_lab()
    _ = open_run(manager, 8, day: 10)
    reference = Details { kind: :reference, target: "c-Myc", format: "IgG1" }
    manager.send(Server.catalog.add(["9E10"], reference))
    (_, _) = (order(ann, "A against 9E10"), order(bo, "A against 9E10"))
    (marked, exact) = ("/sheets/runs/1", "/sheets/runs/1/instruments")
    expect manager.get(exact).header("content-disposition").contains("run-1-instruments-draft.csv")

    lock_run(manager, 1)
    edit_design(manager, "A", it => { it.format = "VHH" })
    edit_design(manager, "9E10", it => { it.target = "" })
    expect manager.get(exact).header("content-disposition").contains("run-1-instruments.csv")
    expect exact_rows(manager) == [
      ["1", "A", "Candidate", "HER2", "IgG1", "#1 #2"],
      ["2", "9E10", "Reference", "c-Myc", "IgG1", "#1 #2"],
    ]

    sheet = manager.get(marked)
    expect sheet.body.starts_with("\u{feff}") and sheet.body.contains("'9E10")
    for path in [marked, exact] {
      expect ann.get(path).status() == 403 and anonymous().get(path).status() == 401
    }

    expect manager.get("/sheets/runs/2/instruments").status() == 404
  })
}

test "the file for instruments keeps names that look like numbers, formulas or CSV" with scenarios {
  play(() => {
    Lab { manager, ann, .. } = new_lab()
    _ = open_run(manager, 8, day: 10)
    codes: List<CodeName> = ["9E10", "007", "=1+1", `q"x`, "a,b", "TNF-α"]
    manager.send(Server.catalog.add(codes, Details { kind: :candidate }))
    listed = codes.map(code => Text(code))
    _ = order(ann, "{listed.join(" ")} against R1")
    expect exact_rows(manager).map(row => copy row[1]) == listed + ["R1"]
  })
}

// Random text seldom has what a CSV writer treats specially, so each cell begins with one of these.
const beginnings: List<Text> = [
  "",
  "9E10",
  "0",
  "=",
  "+",
  "-",
  "@",
  "'",
  "\"",
  ",",
  " ",
  "\t",
  "\r",
  "\n",
  "\u{feff}",
]

test "any tube list is read back exactly from the file for instruments" (drawn: List<Tube>) {
  for first in beginnings {
    tubes = drawn.map(it => Tube {
      ..it,
      design: first + it.design,
      target: first + it.target,
      format: first + it.format,
    })

    rows = csv.rows(for_instruments(tubes), ',')
    expect rows.size == tubes.size + 1
    for i, tube in tubes {
      [number, design, kind, target, format, needed_by] = rows[i + 1] else panic("six cells")
      expect number.to_int() == tube.number and kind == tube.kind.label
      expect design == tube.design and target == tube.target and format == tube.format
      expect needed_by.words().list().map(it => it.strip_prefix("#")?.to_int())
        == tube.needed_by.map(it => some(it))
    }
  }
}

test "a run's screen says which file is for what, to a manager" with scenarios, test_tabs {
  play(() => {
    Lab { manager, ann, .. } = new_lab()
    _ = open_run(manager, 8, day: 10)
    _ = order(ann, "A against R1")
    tab = manager.open_tab("/runs/1")
    expect tab.attribute("CSV for spreadsheets", "href") == "/sheets/runs/1"
    expect tab.attribute("CSV for instruments", "href") == "/sheets/runs/1/instruments"
    expect not ann.open_tab("/runs/1").screen().contains("CSV")
  })
}
