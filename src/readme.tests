// README.md's example, step by step. If this has to change, so does that.
import test_tabs { css, open_tab }
import server/scenarios
import ./main { play }
import ./test_accounts { sign_in_by_form }
import ./test_lab { rows }

with scenarios, test_tabs

test "a first run ends with a locked tube list, in which two comparisons share a reference" {
  set_time_limit(2m)
  play(() => {
    tab = open_tab("/")
    sign_in_by_form(tab, "admin", "a-password")

    tab.click("Catalog")
    tab.click("Add designs")
    tab.type("Code names", "KES-1, KES-2")
    tab.click("Add to catalog")

    tab.click("Add designs")
    tab.type("Code names", "REF-1")
    tab.type("Kind of design", "reference")
    tab.click("Add to catalog")

    tab.click("Runs")
    tab.click("Open a run")
    tab.type("Start date", "2027-03-02")
    tab.type("Number of tubes", "4")
    tab.click("Open run")

    for (title, candidate) in [("Affinity", "KES-1"), ("Stability", "KES-2")] {
      tab.click("Comparisons")
      tab.click("Order a comparison")
      tab.type("Title", title)
      tab.type("Designs to test", candidate)
      tab.type("References", "REF-1")
      tab.click("Place order")
    }

    tab.click("Runs")
    tab.click("Run 1")
    tab.click("Lock run")
    tab.click("Lock tube list")
    expect tab.texts(css("hgroup .badge")) == ["Locked"]
    expect rows(tab) == [
      "1 | KES-1 | Candidate | #1 Admin",
      "2 | REF-1 | Reference | #1 Admin, #2 Admin",
      "3 | KES-2 | Candidate | #2 Admin",
    ]
  })
}
