import test_tabs { open_tab }
import server/scenarios { anonymous, becomes_true, checkpoint }
import ./main { play }
import ./people
import ./reset
import ./test_accounts { id_of, invited, join_by_form, mailed_code, signed_in }

test "an admin invites someone as a manager, demotes them, and disables them"
    with scenarios, test_tabs {
  play(() => {
    (office, since) = (signed_in("admin").open_tab("/"), checkpoint())
    office.click("People")
    office.click("Invite someone")
    office.type("Their name", "ann")
    office.type("Their email", "ann@example.com")
    office.type("Their role", "manager")
    office.click("Send invitation")
    anonymous().send(Server.reset.set_password(mailed_code("ann", since), "a-password"))

    ann = signed_in("ann")
    expect ann.send(Server.people.list()).size == 2
    office.click("Actions for ann@example.com")
    office.click("Change role to scientist")
    expect ann.send(Server.people.list()) fails e and e.kind is :forbidden
    office.click("Actions for ann@example.com")
    office.click("Disable")
    expect ann.send(Server.people.list()) fails e and e.kind is :signed_out
  })
}

test "a manager can't give a role, or change their equals or an admin" with scenarios {
  play(() => {
    ((ann, _), _) = (invited("ann", :manager), invited("bo", :manager))
    inviting = Server.people.invite("cy", "cy@example.com", :manager)
    expect ann.send(inviting) fails e and e.kind is :forbidden
    for person in ann.send(Server.people.list()) {
      expect ann.send(Server.people.set_disabled(person.id, true)) fails e and e.kind is :forbidden
    }
  })
}

test "an admin can disable another, even the first, but not themselves" with scenarios {
  play(() => {
    ((ann, ann_id), first) = (invited("ann", :admin), signed_in("admin"))
    ann.send(Server.people.set_disabled(id_of(ann, "admin"), true))
    expect first.send(Server.people.list()) fails e and e.kind is :signed_out
    expect ann.send(Server.people.set_disabled(ann_id, true)) fails e and e.kind is :forbidden
  })
}

test "someone who joins sees nothing until a manager lets them in" with scenarios, test_tabs {
  play(() => {
    ((meg, _), (ann, _), tab) = (invited("meg", :manager), invited("ann"), open_tab("/"))
    join_by_form(tab, "bo")
    expect tab.is_visible("You've joined") and not tab.is_visible("Catalog")
    expect ann.send(Server.people.let_in(id_of(meg, "bo"))) fails e and e.kind is :forbidden

    meg.open_tab("/people").click("Let bo@example.com in")
    expect becomes_true(15s, () => tab.is_visible("Order a comparison"))
  })
}

test "letting someone in from an old screen doesn't demote them" with scenarios {
  play(() => {
    (meg, meg_id) = invited("meg", :manager)
    signed_in("admin").send(Server.people.let_in(meg_id))
    expect meg.send(Server.account.me()).is_manager
  })
}
