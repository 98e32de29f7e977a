// A run's tube list and a comparison's table show all that they have, on screen and on paper.
import test_tabs { BrowserTab, css }
import unicode
import server/scenarios { TestClient, anonymous, checkpoint }
import /share/terms { CodeName, Label, Reason, Title }
import ./account { UserName }
import ./catalog { Details }
import ./comparisons { Description }
import ./main { play }
import ./order_checks { Choice }
import ./orders { NewOrder }
import ./people
import ./reset
import ./runs { Plan }
import ./production
import ./test_accounts { mailed_code, signed_in }
import ./test_lab { Lab, lock_run, march, mark_as, new_lab, open_run, order, remake, rows }

with scenarios, test_tabs

// Upright A4, which is narrower than US Letter, less the margins that Chromium leaves.
const a4_width = 718

fn is_all_in_sight(tab: BrowserTab) -> Bool {
  not tab.overflows_horizontally(css("html, .data-table, th, td"))
}

test "long names don't push a failed tube's result out of sight, or off the paper" {
  set_time_limit(3m)
  play(() => {
    (code, target, format, reason) = each(
      (
        CodeName("RBD_VHH_round3_denovo_seed0412_T53A_001"),
        Label("SARS_CoV_2_Spike_RBD_BA5"),
        Label("hIgG1_LALAPG_knob_His6"),
        Reason("No expression"),
      ),
      (
        CodeName("W".repeat(40)),
        Label("W".repeat(60)),
        Label("M".repeat(60)),
        Reason("W".repeat(200)),
      ),
    )
    Lab { manager, ann, .. } = new_lab()
    _ = open_run(manager, 24, day: 10)
    manager.send(Server.catalog.add([code], Details { kind: :candidate, target, format }))
    _ = order(ann, "{code} against R1")
    lock_run(manager, 1)
    mark_as(manager, [1], reason)

    for (person, path, is_printing, result) in [
      (ann, "/comparisons/1", false, "Failed"),
      (manager, "/runs/1", false, "Failed {reason}"),
      (manager, "/runs/1", true, "Failed {reason}"),
    ] {
      tab = person.open_tab(path)
      tab.resize(if is_printing { a4_width } else { 1280 }, 1000)
      tab.set_printing(is_printing)
      expect is_all_in_sight(tab)
      expect rows(tab)[0].contains("{code} | Candidate | {target} | {format}")
      expect tab.texts(css("tbody tr:first-child td:last-child"))[0].starts_with(result)
    }
  })
}

test "a shared tube takes one line in a window 1,280 pixels wide, and isn't pushed out of view" {
  play(() => {
    Lab { manager, ann, bo, .. } = new_lab()
    _ = open_run(manager, 8, day: 10)
    target = Label("HER2 extracellular domain IV, human")
    format = Label("IgG1 with a knob-into-hole Fc")
    manager.send(Server.catalog.add(["KES-101"], Details { kind: :candidate, target, format }))
    reference = Details { kind: :reference, target: "c-Myc", format: "IgG1" }
    manager.send(Server.catalog.add(["9E10"], reference))
    for scientist in [ann, bo] { _ = order(scientist, "KES-101 against 9E10") }
    has_result_column = each(false, true)
    if has_result_column {
      lock_run(manager, 1)
      mark_as(manager, [1])
    }

    tab = ann.open_tab("/comparisons/1")
    tab.resize(1280, 800)
    heights = tab.bounding_boxes(css("tbody .muted")).map(box => box.height)
    expect heights.size == 2 and heights.all(height => height < 24.0)
    room = tab.bounding_box(css(".samples"))
    expect tab.bounding_boxes(css("tbody span"))
      .all(box => box.x + box.width <= room.x + room.width)
  })
}

// ## Any mix of short and long text

// The ways that text can be as wide as it's allowed to be.
table Filler | piece: Str {
  wide       | "W"
  cjk        | "抗"
  widest     | "\u{fdfd}"
  words      | "Wow word "
  hyphenated | "Anti-HER2-"
}

fn Filler.text(self, length: Int) -> Text {
  unicode.first_graphemes(@piece.repeat(length), length - 1) + "W"
}

// Whether the first row's cell in this column is on one line.
fn is_on_one_line(tab: BrowserTab, column: Str) -> Bool {
  position = tab.texts(css("th")).find(column) else panic("no such column")
  tab.bounding_box(css("tbody tr:first-child td:nth-child({position + 1}) > span")).height < 24.0
}

// Tube 1 has short names, and all other text is as long as it can be. Both tubes are shared, and
// have failed. Returns the manager who ordered and marked them.
fn crowded_lab(filler: Filler) -> TestClient {
  manager = signed_in("admin")
  first = CodeName("KESTREL-ROUND-3-001")
  long = CodeName(filler.text(40))
  label = Label(filler.text(60))
  short = Details { kind: :candidate, target: "PD-L1", format: "IgG1-Fc" }
  manager.send(Server.catalog.add([first], short))
  manager.send(Server.catalog.add([long], Details {
    kind: :reference,
    target: label,
    format: label,
  }))

  _ = manager.send(Server.production.open(384, Plan { ..march(10), label }))

  since = checkpoint()
  manager.send(Server.people.invite(UserName(filler.text(100)), "meg@example.com", :manager))
  anonymous().send(Server.reset.set_password(mailed_code("meg", since), "a-password"))
  meg = signed_in("meg")

  // The long name may have spaces, so `order` can't read it.
  for _ in 0..2 {
    _ = meg.send(Server.orders.place(NewOrder {
      about: Description { title: Title(filler.text(120)) },
      choice: Choice { candidates: [first], references: [long] },
    }))
  }

  lock_run(meg, 1)
  mark_as(meg, [1, 2], Reason(filler.text(200)))
  _ = remake(meg, 1, first)
  meg
}

test "every column is in sight whatever the text, and short names stay on one line" {
  set_time_limit(3m)
  play(() => {
    tab = crowded_lab(each(Filler.all)).open_tab("/")
    for (path, columns) in [
      ("/runs/1", "Tube Design Kind Target Format Needed by Result"),
      ("/comparisons/1", "Design Kind Target Format Tube Result"),
    ] {
      tab.visit(path)

      // The last is A4 with margins of 2 cm.
      for (is_printing, width) in [(false, 1280), (true, a4_width), (true, 640)] {
        tab.resize(width, 1000)
        tab.set_printing(is_printing)
        expect is_all_in_sight(tab) and tab.texts(css("th")).join(" ").trim() == columns
        expect ["Design", "Target", "Format"].all(column => is_on_one_line(tab, column))
        if path == "/comparisons/1" and not is_printing { expect is_on_one_line(tab, "Tube") }
        expect tab.count(css("td .badge", text: "Failed")) == 2
      }
    }
  })
}
