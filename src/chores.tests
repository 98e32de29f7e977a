import test_tabs { css }
import server/scenarios
import ./main { play }
import ./people
import ./test_accounts { id_of, joined, signed_in }
import ./test_lab { Lab, new_lab, open_run, order }

with scenarios, test_tabs

test "a manager's first screen says what needs doing, until it's done" {
  play(() => {
    tab = signed_in("admin").open_tab("/")
    expect tab.texts(css(".chores span"))
      == ["Nobody can order until the catalog has a candidate and a reference.", "No run is open."]

    Lab { manager, ann, .. } = new_lab()
    (_, _) = (open_run(manager, 2, day: 10), joined("di"))
    for codes in ["A against R1", "B against R1", "C against R1"] { _ = order(ann, codes) }
    tab.reload()
    expect tab.texts(css(".chores span"))
      == ["2 comparisons are waiting for room.", "1 person is waiting to be let in."]
    expect ann.send(Server.chores.list()) == Chores {}

    manager.send(Server.people.set_disabled(id_of(manager, "di"), true))
    expect manager.send(Server.chores.list()).newcomers == 0
  })
}
