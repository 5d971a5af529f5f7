import test_tabs { css, role }
import server/scenarios
import ./account
import ./apartments
import ./main { play }
import ./people
import ./scenes { id_of, joined, move, resident, seen_at_home, signed_in }

test "a newcomer waits, says where they live, and is let in" with scenarios, test_tabs {
  play(() => {
    _ = resident("bia", "101")
    tab = joined("ana").open_tab("/apartments")
    tab.type("Which apartment do you live in?", "101, I think")
    tab.click("Tell the manager")
    expect tab.is_visible("The manager can see that you live in 101, I think.")

    office = signed_in("manager").open_tab("/people")
    expect office.texts(css(".waiting small"))
      == ["ana@example.com · says they live in 101, I think"]
    office.click("Assign ana")
    office.type("Their apartment", "101")
    office.click(role(:option, "101"))
    office.click("Assign")
    expect not office.is_visible("Waiting for an apartment")
    expect test_tabs.becomes_true(5s, () => tab.is_visible("ana and bia"))
  })
}

test "someone who has moved out sees nothing more" with scenarios, test_tabs {
  play(() => {
    ana = resident("ana", "101")
    office = signed_in("manager").open_tab("/people")
    office.click("Actions for ana@example.com")
    office.click("Move out")
    expect ana.send(Server.apartments.list()) fails e and e.kind is :forbidden
  })
}

test "a move is refused if it's stale, to nowhere, or not by a manager" with scenarios {
  play(() => {
    (ana, manager) = (resident("ana", "101"), signed_in("manager"))
    stale = seen_at_home("ana")
    move("ana", "102")
    expect manager.send(Server.homes.unassign(stale)) fails e and e.message.contains("changed")
    expect manager.send(Server.homes.assign(stale, "101")) fails e and e.message.contains("changed")
    expect manager.send(Server.homes.assign(seen_at_home("ana"), "999")) fails e
      and e.message == "There's no such apartment. Add it first."
    expect ana.send(Server.homes.assign(seen_at_home("ana"), "101")) fails e
      and e.kind is :forbidden
    expect ana.send(Server.homes.claim_home("101")) fails e and e.kind is :invalid
    expect ana.send(Server.account.me()).apartment == "102"
  })
}

test "disabling someone moves them out, and they can't be moved back in" with scenarios {
  play(() => {
    (_, manager) = (resident("ana", "101"), signed_in("manager"))
    manager.send(Server.people.set_disabled(id_of(manager, "ana"), true))
    expect manager.send(Server.apartments.list())[0].residents.is_empty()
    expect manager.send(Server.homes.assign(seen_at_home("ana"), "101")) fails e
      and e.message == "Enable their account first."
  })
}
