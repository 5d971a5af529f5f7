import test_tabs { BrowserTab }
import server/scenarios { anonymous, checkpoint }
import ./account
import ./apartments
import ./main { play }
import ./people
import ./reset
import ./scenes { id_of, invited, mailed_code, signed_in }

test "a manager invites a resident, promotes, demotes and disables them" with scenarios, test_tabs {
  play(() => {
    (manager, since) = (signed_in("manager"), checkpoint())
    _ = manager.send(Server.apartments.add(["101", "102"]))
    office = manager.open_tab("/people")
    office.click("Invite someone")
    office.type("Their name", "ann")
    office.type("Their email", "ann@example.com")
    office.type("Their apartment", "102")
    office.click(test_tabs.role(:option, "102"))
    office.click("Invite")
    anonymous().send(Server.reset.set_password(mailed_code("ann", since), "a-password"))
    ann = signed_in("ann")
    expect ann.send(Server.account.me()).apartment == "102"

    choose(office, "ann", "Make manager")
    office.click("OK")
    expect ann.send(Server.people.list()).size == 2
    choose(office, "ann", "Make resident")
    expect ann.send(Server.people.list()) fails e and e.kind is :forbidden
    choose(office, "ann", "Move out and disable")
    expect ann.send(Server.people.list()) fails e and e.kind is :signed_out
  })
}

test "a disabled manager can be demoted, but not promoted again until they're enabled"
    with scenarios, test_tabs {
  play(() => {
    (_, office) = (invited("ann", :manager), signed_in("manager").open_tab("/people"))
    choose(office, "ann", "Move out and disable")
    choose(office, "ann", "Make resident")
    office.click("Actions for ann@example.com")
    expect not office.is_visible("Make manager")
    office.click("Enable")
    choose(office, "ann", "Make manager")
    office.click("OK")
    expect signed_in("ann").send(Server.account.me()).is_manager
  })
}

fn choose(office: BrowserTab, name: Str, action: Str) {
  office.click("Actions for {name}@example.com")
  office.click(action)
}

test "withdrawing an invitation takes the person out of their apartment" with scenarios {
  play(() => {
    manager = signed_in("manager")
    _ = manager.send(Server.apartments.add(["101"]))
    manager.send(Server.people.invite("ann", "ann@example.com", "101"))
    expect manager.send(Server.apartments.list())[0].residents == ["ann"]
    manager.send(Server.people.withdraw(id_of(manager, "ann")))
    expect manager.send(Server.apartments.list())[0].residents.is_empty()
  })
}

test "a manager can disable another, even the first, but not themselves" with scenarios {
  play(() => {
    ((ann, ann_id), first) = (invited("ann", :manager), signed_in("manager"))
    ann.send(Server.people.set_disabled(id_of(ann, "manager"), true))
    expect first.send(Server.people.list()) fails e and e.kind is :signed_out
    expect ann.send(Server.people.set_disabled(ann_id, true)) fails e and e.kind is :forbidden
  })
}
