import test_tabs { css }
import server/scenarios { anonymous }
import ./account { joined, signed_in }
import ./main { play }
import ./people { invited }

with scenarios

test "a manager lists designs, which scientists see and outsiders don't" with test_tabs {
  play(() => {
    adding = Server.catalog.add(["AB-10", "AB-9"], Details { kind: :candidate, target: "HER2" })
    (ann, _) = invited("ann")
    expect ann.send(adding) fails e and e.kind is :forbidden
    signed_in("admin").send(adding)

    expect ann.open_tab("/catalog").texts(css("tbody td:first-child")) == ["AB-9", "AB-10"]
    expect anonymous().send(Server.catalog.list()) fails e and e.kind is :signed_out
    expect joined("mal").send(Server.catalog.list()) fails e
      and e.message == "A lab manager hasn't let you in yet."
  })
}

test "a code name is taken in any capitals, and then none of its family is added" {
  play(() => {
    (manager, details) = (signed_in("admin"), Details { kind: :candidate })
    manager.send(Server.catalog.add(["AB-1"], details))
    expect manager.send(Server.catalog.add(["AB-2", "ab-1"], details)) fails e
      and e.message == "The code name AB-1 is taken."
    expect manager.send(Server.catalog.list()).map(entry => entry.code) == ["AB-1"]
  })
}
