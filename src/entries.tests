import calls { Edit }
import tasks
import test_tabs { css }
import server/scenarios { TestClient, anonymous, kill, start }
import ../share/holidays { Holiday }
import ./account
import ./draws
import ./homes
import ./main { play }
import ./scenes { go_to, joined, move, opened, resident, seen_at_home, signed_in }
import ./schedule

fn entrant_count(client: TestClient, date: Date) -> Int {
  client.send(Server.draws.one(date)).summary.entrant_count
}

test "one resident enters, and another sees it and withdraws" with scenarios, test_tabs {
  play(() => {
    (ana, rui, _) = (resident("ana", "101"), resident("rui", "101"), opened(:easter))
    (hers, his) = (ana.open_tab("/"), rui.open_tab("/"))
    expect hers.is_visible("Nobody has entered yet.")
    hers.click("Enter 101 for Easter 2027")
    expect test_tabs.becomes_true(5s, () => his.is_visible("Entered by ana"))
    expect his.is_visible("1 apartment has entered.")
    his.click("Withdraw from Easter 2027")
    expect his.is_visible("Nobody has entered yet.")
  })
}

test "a resident's first withdrawal of the day works, for St. John's Day" with scenarios {
  play(() => {
    (ana, date) = (resident("ana", "101"), opened(:saint_john))
    ana.send(Server.entries.enter(date, "101"))
    ana.send(Server.entries.withdraw(date, "101"))
    expect entrant_count(ana, date) == 0
  })
}

test "a resident can withdraw from any holiday's draw" with scenarios {
  play(() => {
    ana = resident("ana", "101")
    for holiday in Holiday.all {
      date = opened(holiday)
      ana.send(Server.entries.enter(date, "101"))
      ana.send(Server.entries.withdraw(date, "101"))
      expect entrant_count(ana, date) == 0
    }
  })
}

test "a screen that's out of date can't enter an apartment twice" with scenarios, test_tabs {
  play(() => {
    (ana, rui, date) = (resident("ana", "101"), resident("rui", "101"), opened(:easter))
    his = rui.open_tab("/")
    his.set_network(:late_request(5s))
    his.click("Enter 101 for Easter 2027")
    ana.send(Server.entries.enter(date, "101"))
    test_tabs.wait(6s)
    expect his.has_text(css("body"), "ana has already entered 101.")
    expect entrant_count(ana, date) == 1
  })
}

test "residents who enter at the same moment make one entry" with scenarios {
  play(() => {
    (family, date) = (["ana", "rui", "leo"].map(name => resident(name, "101")), opened(:easter))
    simulate(only: [], () => {
      replies = tasks.map_index(3, i => family[i].post_call(Server.entries.enter(date, "101")))
      expect replies.map(reply => reply.status() < 300).count(it => it) == 1
    })

    expect entrant_count(family[0], date) == 1
  })
}

test "an entry whose reply is lost is made once, and outlasts a restart" with scenarios, test_tabs {
  play(() => {
    (ana, date) = (resident("ana", "101"), opened(:easter))
    tab = ana.open_tab("/")
    tab.set_network(:lost_reply(1))
    tab.click("Enter 101 for Easter 2027")
    kill()
    start([])
    test_tabs.wait(20s)
    expect tab.is_visible("Entered by ana") and not tab.has_text(css("body"), "already")
    expect entrant_count(ana, date) == 1
  })
}

test "nobody else can enter or withdraw an apartment, not even the manager" with scenarios {
  play(() => {
    (ana, bia, date) = (resident("ana", "101"), resident("bia", "102"), opened(:easter))
    others = [bia, joined("new"), signed_in("manager")]
    refusal = "Only someone who lives in 101 can do that."
    for other in others {
      expect other.send(Server.entries.enter(date, "101")) fails e and e.message == refusal
    }

    ana.send(Server.entries.enter(date, "101"))
    for other in others {
      expect other.send(Server.entries.withdraw(date, "101")) fails e and e.message == refusal
    }

    expect anonymous().send(Server.entries.withdraw(date, "101")) fails e and e.kind is :signed_out
    expect signed_in("manager").send(Server.schedule.remove(date)) fails e
      and e.message == "A draw can't be removed while it has entries."
  })
}

test "a manager who moves in with a rival has to wait a week to withdraw them" with scenarios {
  play(() => {
    (ana, date) = (resident("ana", "101"), opened(:easter))
    ana.send(Server.entries.enter(date, "101"))
    go_to("2027-03-02")
    move("manager", "101")
    go_to("2027-03-08")
    expect signed_in("manager").send(Server.entries.withdraw(date, "101")) fails e
      and e.message.contains("wait a week")
    go_to("2027-03-10")
    signed_in("manager").send(Server.entries.withdraw(date, "101"))
  })
}

test "nobody can enter once the holiday has gone by" with scenarios {
  play(() => {
    (_, date) = (resident("ana", "101"), opened(:easter))
    go_to("2027-03-29")
    expect signed_in("ana").send(Server.entries.enter(date, "101")) fails e
      and e.message == "That holiday has gone by."
  })
}

test "someone who was moved out can't put a neighbor's name on their entry"
    with scenarios, test_tabs {
  play(() => {
    (ana, rui, date) = (resident("ana", "101"), resident("rui", "101"), opened(:easter))
    ana.send(Server.entries.enter(date, "101"))
    signed_in("manager").send(Server.homes.unassign(seen_at_home("ana")))
    _ = ana.send(Server.account.rename(Edit.of("ana", "rui")))
    if each(false, true) { move("ana", "101") }

    expect rui.open_tab("/").texts(css(".entry p")) == ["Entered by someone who has since moved"]
    expect rui.send(Server.entries.enter(date, "101")) fails e
      and e.message == "Someone has already entered 101."
  })
}
