// A run's tube list and a comparison's table show all that they have, on screen and on paper.
import test_tabs { BrowserTab, css }
import server/scenarios
import /share/terms { CodeName, Label, Reason }
import ./catalog { Details }
import ./failures { mark_as }
import ./main { play, rows }
import ./order_form { lookalike_lab }
import ./orders { Choice, NewOrder }
import ./production { lock_run }
import ./comparisons { Description }

with scenarios, test_tabs

// Upright A4, which is narrower than US Letter, less the margins that Chromium leaves.
const a4_width = 718

fn printed(tab: BrowserTab, width: Int) -> BrowserTab {
  tab.resize(width, 1000)
  tab.set_printing(true)
  tab
}

fn is_all_in_sight(tab: BrowserTab) -> Bool {
  not tab.overflows_horizontally(css("html, .data-table, th, td"))
}

test "long names don't push a failed tube's result out of sight, or off the paper" {
  play(() => {
    (code, target, format, reason) = each(
      (
        CodeName("RBD_VHH_round3_denovo_seed0412_T53A_001"),
        Label("SARS_CoV_2_Spike_RBD_BA5"),
        Label("hIgG1_LALAPG_knob_His6"),
        Reason("No expression"),
      ),
      (
        CodeName("W".repeat(40)),
        Label("W".repeat(60)),
        Label("M".repeat(60)),
        Reason("W".repeat(200)),
      ),
    )
    (manager, ann) = lookalike_lab()
    manager.send(Server.catalog.add([code], Details { kind: :candidate, target, format }))
    _ = ann.send(Server.orders.place(NewOrder {
      about: Description { title: "Binding" },
      choice: Choice { candidates: [code], references: ["R1"] },
    }))

    lock_run(manager, 1)
    mark_as(manager, [1], reason)

    for (tab, result) in [
      (ann.open_tab("/comparisons/1"), "Failed"),
      (manager.open_tab("/runs/1"), "Failed {reason}"),
      (printed(manager.open_tab("/runs/1"), a4_width), "Failed {reason}"),
    ] {
      expect is_all_in_sight(tab)
      expect rows(tab)[0].contains("{code} | Candidate | {target} | {format}")
      expect tab.texts(css("tbody tr:first-child td:last-child"))[0].starts_with(result)
    }
  })
}
