import calls { Edit, Seen }
import tasks
import test_tabs { css }
import server/scenarios { Reply, TestClient, kill, start, wait }
import ./account
import ./entries
import ./give_ups
import ./homes { Placement }
import ./main { play }
import ./people { Person }
import ./results
import ./roles { Role }
import ./scenes {
  christmas, christmas_eve, drawn, easter, enter_for, give_up_for, go_to_planned_day, id_of,
  invited, joined, lines_added, move, new_years_eve, opened, reorder_for, resident, season_of,
  signed_in, summary_of, take_for,
}
import ./schedule
import ./takings
import ./wishes

test "residents can read who did what, or just what concerns one draw" with scenarios, test_tabs {
  play(() => {
    (ana, manager, date) = (resident("ana", "101"), signed_in("manager"), opened(:easter))
    ana.send(Server.entries.enter(date, "101"))
    go_to_planned_day(date)
    manager.send(Server.results.close(date))
    ana.send(Server.give_ups.give_up(date, "101"))
    manager.send(Server.schedule.remove(opened(:christmas)))
    move("ana", "102")

    tab = ana.open_tab("/logbook")
    lines = tab.texts(css(".logbook div > span"))
    expect lines == [
      "Manager assigned ana to 102.",
      "Manager moved ana out of 101.",
      "Manager added 1 apartment.",
      "Manager removed the draw for Christmas Day 2027.",
      "Manager opened the draw for Christmas Day 2027.",
      "ana gave up Easter 2027 on behalf of 101.",
      "Manager closed entries for Easter 2027, and 101 was drawn first.",
      "ana entered 101 for Easter 2027.",
      "Manager opened the draw for Easter 2027.",
      "Manager assigned ana to 101.",
      "Manager added 1 apartment.",
    ]

    tab.visit("/draws/{date}")
    tab.click("See this draw in the logbook")
    expect tab.texts(css(".logbook div > span")) == lines[5..9]
  })
}

test "the second page starts where the first one ends" with scenarios, test_tabs {
  play(() => {
    (ana, date) = (resident("ana", "101"), opened(:easter))
    for _ in 0..25 {
      ana.send(Server.entries.enter(date, "101"))
      ana.send(Server.entries.withdraw(date, "101"))
    }

    tab = ana.open_tab("/logbook?draw={date}")
    expect tab.texts(css(".logbook div > span"))[0] == "ana withdrew 101 from Easter 2027."
    expect tab.count(css(".logbook li")) == 50
    tab.click("Older")
    expect tab.texts(css(".logbook div > span")) == ["Manager opened the draw for Easter 2027."]
  })
}

test "a change of name is recorded, unless it's a newcomer's" with scenarios, test_tabs {
  play(() => {
    _ = joined("new").send(Server.account.rename(Edit.of("new", "Buy my stuff")))
    tab = signed_in("manager").open_tab("/account")
    tab.type("Your name, as neighbors see it", "Dona Célia")
    tab.click("Save name")
    tab.click("Logbook")
    expect tab.texts(css(".logbook div > span")) == ["Manager changed their name to Dona Célia."]
  })
}

test "a line that an earlier release let a name turn backward is shown the right way round" {
  (name, at) = ("Célia\u{202e}", Moment.epoch())
  var db = State {}
  db.homes.put("ana", state.Home { apartment: "101", since: at })
  db.logbook.put("1", LogEntry { at, author: name, deed: "assigned {name} to 102", draw: none })
  line = list(backend.fake_user("ana"), db, none, none).lines[0]
  expect "{line.author} {line.deed}" == "Célia assigned Célia to 102"
}

test "an older name is shown without its hidden direction mark" {
  (name, at) = ("Ana {each("\u{200e}", "\u{200f}", "\u{61c}")}101 102", Moment.epoch())
  var db = State {}
  db.homes.put("ana", state.Home { apartment: "101", since: at })
  db.logbook.put("1", LogEntry { at, author: name, deed: "moved {name} out", draw: none })
  line = list(backend.fake_user("ana"), db, none, none).lines[0]
  expect line.author == "Ana 101 102" and line.deed == "moved Ana 101 102 out"
}

// ## Floods

test "a resident can withdraw 50 times in a day, and then can still enter" with scenarios {
  play(() => {
    (ana, rui, date) = (resident("ana", "101"), resident("rui", "101"), opened(:easter))
    for _ in 0..50 {
      ana.send(Server.entries.enter(date, "101"))
      ana.send(Server.entries.withdraw(date, "101"))
    }

    ana.send(Server.entries.enter(date, "101"))
    expect ana.send(Server.entries.withdraw(date, "101")) fails e
      and e.message == "That's too many changes for one day. Try again tomorrow."

    // Nobody else is held up, and nor is she on the next day.
    rui.send(Server.entries.withdraw(date, "101"))
    rui.send(Server.entries.enter(date, "101"))
    wait(25h)
    signed_in("ana").send(Server.entries.withdraw(date, "101"))
  })
}

test "renaming, taking, withdrawing and reordering share one limit, which a restart clears"
    with scenarios {
  play(() => {
    (ana, _) = (resident("ana", "101"), resident("102", "102"))
    give_up_for("102", drawn(:easter, ["102"]).0)
    (season, ranking) = (season_of([:christmas, :new_years_eve]), [new_years_eve, christmas])
    enter_for(["101"], [christmas, new_years_eve], by: "ana")
    for _ in 0..47 { expect rename_again(ana).status() == 200 }
    expect take_for("101", christmas, by: "ana") fails e
      and e.message == "That date hasn't been drawn."
    expect ana.send(Server.entries.withdraw(easter, "101")) fails e
      and e.message == "This draw has already been made, and can't be changed."
    reorder_for("101", season, ranking, by: "ana")

    replies = [
      rename_again(ana),
      ana.post_call(Server.takings.take_date(easter, "101")),
      ana.post_call(Server.entries.withdraw(christmas, "101")),
      ana.post_call(Server.wishes.reorder(season, "101", ranking)),
    ]

    expect replies.all(it => it.status() == 403 and it.contains("too many changes for one day"))
    kill()
    start([])
    take_for("101", easter, by: "ana")
    expect summary_of(easter).holder == "101"
  })
}

fn rename_again(ana: TestClient) -> Reply {
  name = ana.send(Server.account.me()).name
  ana.post_call(Server.account.rename(Edit.of(name, if name == "ana" { "Ana" } else { "ana" })))
}

// Every change that a resident can ask for, apart from their password.
type Habit = enter | withdraw | reorder | take_date | give_up | rename | claim_home

test "whatever two requests a resident repeats, they add about a hundred lines in a day at most"
    with scenarios {
  set_time_limit(5m)
  play(() => {
    (ana, manager) = (resident("ana", "101"), signed_in("manager"))
    (won, open) = (opened(:easter), opened(:christmas))
    (season, free) = (season_of([:christmas_eve, :new_years_eve]), opened(:labor_day))
    for date in [won, christmas_eve] { ana.send(Server.entries.enter(date, "101")) }
    resident("bia", "102").send(Server.entries.enter(free, "102"))
    go_to_planned_day(won)
    for date in [won, free] { manager.send(Server.results.close(date)) }
    signed_in("bia").send(Server.give_ups.give_up(free, "102"))

    (habits, lines_before) = ([each(Habit.all), each(Habit.all)], count_lines(manager))
    for _ in 0..110 {
      for habit in habits {
        reply = match habit {
          :enter => ana.post_call(Server.entries.enter(open, "101"))
          :withdraw => ana.post_call(Server.entries.withdraw(open, "101"))
          :reorder => ana.post_call(Server.wishes.reorder(season, "101", [christmas_eve]))
          :take_date => ana.post_call(Server.takings.take_date(free, "101"))
          :give_up => {
            expect ana.post_call(Server.give_ups.give_up(free, "101")).status() < 500
            ana.post_call(Server.give_ups.give_up(won, "101"))
          }
          :claim_home => ana.post_call(Server.homes.claim_home("102"))
          :rename => rename_again(ana)
        }

        expect reply.status() < 500
      }
    }

    // That's 50 withdrawals, an entry before each, and one that stands.
    expect count_lines(manager) - lines_before <= 101
  })
}

fn count_lines(reader: TestClient, before: Text? = none) -> Int {
  page = reader.send(Server.logbook.list(none, before))
  page.lines.size + if page.next is none { 0 } else { count_lines(reader, page.next) }
}

// ## Accounts

test "residents can read that a manager was disabled, and enabled" with scenarios, test_tabs {
  play(() => {
    (ana, manager, (_, zed)) =
      (resident("ana", "101"), signed_in("manager"), invited("zed", :manager))
    for is_disabled in [false, true, true, false, false] {
      manager.send(Server.people.set_disabled(zed, is_disabled))
    }

    expect ana.open_tab("/logbook").texts(css(".logbook div > span"))[..3]
      == ["Manager enabled zed.", "Manager disabled zed.", "Manager made zed a manager."]
  })
}

test "two managers who disable a third at once add one line" with scenarios {
  play(() => {
    (managers, (_, zed)) =
      ([signed_in("manager"), invited("bo", :manager).0], invited("zed", :manager))
    simulate(only: [], () => {
      lines = lines_added(managers[0], () => {
        _ = tasks.map_index(2, i => managers[i].send(Server.people.set_disabled(zed, true)))
      })

      expect lines == ["Manager disabled zed"] or lines == ["bo disabled zed"]
    })
  })
}

test "a manager can't be disabled unseen, by a demotion and a promotion" with scenarios {
  play(() => {
    (manager, (_, zed)) = (signed_in("manager"), invited("zed", :manager))
    lines = lines_added(manager, () => {
      manager.send(Server.people.set_role(zed, :resident))
      manager.send(Server.people.set_disabled(zed, true))
      expect manager.send(Server.people.set_role(zed, :manager)) fails e
        and e.message == "Enable their account first."
    })

    expect lines == ["Manager made zed a resident"]
  })
}

test "giving someone the role that they have adds no line" with scenarios {
  play(() => {
    role = each(Role.resident, Role.manager)
    (manager, (_, zed)) = (signed_in("manager"), invited("zed", role))
    expect lines_added(manager, () => manager.send(Server.people.set_role(zed, role))).is_empty()
  })
}

test "withdrawing a manager's invitation is recorded" with scenarios {
  play(() => {
    manager = signed_in("manager")
    manager.send(Server.people.invite("Zed", "zed@example.com", none))
    zed = id_of(manager, "zed")
    manager.send(Server.people.set_role(zed, :manager))
    expect lines_added(manager, () => manager.send(Server.people.withdraw(zed)))
      == ["Manager withdrew Zed's invitation"]
  })
}

test "inviting a resident again under another name is recorded, with both names" with scenarios {
  play(() => {
    (ana, manager) = (resident("ana", "101"), signed_in("manager"))
    for (name, lines) in [
      ("Ann", "Manager assigned Ann to 101"),
      ("Bob", "Manager changed Ann's name to Bob"),
      ("Bob", ""),
    ] {
      invitation = Server.people.invite(name, "ann@example.com", "101")
      expect lines_added(ana, () => manager.send(invitation)).join("; ") == lines
    }
  })
}

// The invitee never accepts, and so can be invited again.
type Who = invitee | member
type Name = ann | bob | cris

type Request =
  | invite(Who, Name, has_apartment: Bool)
  | rename_self(Name)
  | set_role(Who, Role)
  | set_disabled(Who, Bool)
  | move_out(Who)
  | withdraw(Who)

type Requests = List<Request> where it.size <= 16

test "whatever happens to the account of a resident or a manager, the logbook says so" (
  requests: Requests,
) with scenarios {
  set_time_limit(5m)
  play(() => {
    (manager, _) = (signed_in("manager"), resident("member", "101"))
    manager.send(Server.people.invite("invitee", "invitee@example.com", "101"))
    for request in requests {
      before = manager.send(Server.people.list())
      lines = lines_added(manager, () => attempt(request, before))
      after = manager.send(Server.people.list())

      // Moves and roles have lines of their own.
      others = ["Manager assigned ", "Manager moved ", "Manager made "]
      expect lines.filter(line => not others.any(start => line.starts_with(start)))
        == before.flat_map(was => lines_owed(was, after.first_where(it => it.id == was.id)))
    }
  })
}

// A request may be refused, and then it changes nothing and is owed no line.
fn attempt(request: Request, everyone: [Person]) {
  manager = signed_in("manager")
  reply = match request {
    :invite(who, name, has_apartment) => {
      apartment: Text? = if has_apartment { "101" } else { none }
      manager.post_call(Server.people.invite(name.name, "{who.name}@example.com", apartment))
    }
    :rename_self(name) => {
      person = listed(everyone, :member) else return
      if person.is_disabled { return }
      signed_in("member").post_call(Server.account.rename(Edit.of(person.name, name.name)))
    }
    :set_role(who, role) =>
      manager.post_call(Server.people.set_role(listed(everyone, who)?.id else return, role))
    :set_disabled(who, is_disabled) => manager.post_call(
      Server.people.set_disabled(listed(everyone, who)?.id else return, is_disabled)
    )
    :move_out(who) => {
      person = listed(everyone, who) else return
      seen = Seen.of(Placement { user_id: person.id, apartment: person.apartment })
      manager.post_call(Server.homes.unassign(seen))
    }
    :withdraw(who) =>
      manager.post_call(Server.people.withdraw(listed(everyone, who)?.id else return))
  }

  expect reply.status() < 500
}

fn listed(everyone: [Person], who: Who) -> Person? {
  everyone.first_where(it => it.email == "{who.name}@example.com")
}

// This goes by what became of the account, whichever request did it.
fn lines_owed(was: Person, became: Person?) -> List<Text> {
  is_manager = was.role is :manager
  now = became
    else return if is_manager { ["Manager withdrew {was.name}'s invitation"] } else { [] }

  var lines = List<Text>()
  if is_manager and now.is_disabled and not was.is_disabled {
    lines.push("Manager disabled {was.name}")
  }

  if is_manager and was.is_disabled and not now.is_disabled {
    lines.push("Manager enabled {was.name}")
  }

  is_known = is_manager or was.apartment is not none or now.apartment is not none
  if is_known and now.name != was.name {
    lines.push(
      if was.is_invited {
        "Manager changed {was.name}'s name to {now.name}"
      } else {
        "{was.name} changed their name to {now.name}"
      }
    )
  }

  lines
}

// This doesn't ask which request owes a line, but what someone who reads them all would believe.
test "whatever is done to an account, the logbook tells whether it can act as a manager"
    with scenarios {
  set_time_limit(2m)
  play(() => {
    (manager, _) = (signed_in("manager"), invited("member"))
    choices: List<Request> = [
      :set_role(:member, :manager),
      :set_role(:member, :resident),
      :set_disabled(:member, true),
      :set_disabled(:member, false),
    ]

    // Three requests are enough to try each one with every role and state.
    var seems_in_office = false
    for choice in [each(0..4), each(0..4), each(0..4)] {
      before = manager.send(Server.people.list())
      lines = lines_added(manager, () => attempt(choices[choice], before))
      if lines.last() is some(line) {
        seems_in_office =
          line == "Manager made member a manager" or line == "Manager enabled member"
      }

      after = manager.send(Server.people.list())
      person = listed(after, :member) else panic("nothing here removes them")
      expect seems_in_office == (person.role is :manager and not person.is_disabled)
      if after == before { expect lines.is_empty() }
    }
  })
}
