import tasks
import test_tabs { css }
import server/scenarios { move_clock }
import ../share/holidays { on }
import ./draws
import ./entries
import ./main { play }
import ./scenes {
  chances, christmas, close_season, eve, give_up_as, go_to, holders, joined, latest_deed, move,
  new_year, opened, populate, reorder_as, resident, rows, season_of, season_with_orders, signed_in,
  wish_for, wishes_of, year_end,
}

fn entered_by_ana() -> Text {
  (ana, season) = (resident("ana", "101"), season_of(year_end))
  for date in [new_year, christmas] { ana.send(Server.entries.enter(date, "101")) }
  season
}

test "wishes are ranked as they were entered, until a resident reorders them" with scenarios {
  play(() => {
    season = entered_by_ana()
    expect wishes_of(season, "101") == [new_year, christmas]
    reorder_as("ana", season, [christmas, new_year])
    expect wishes_of(season, "101") == [christmas, new_year]
    expect latest_deed() == "ranked 101's wishes: Christmas Day 2027, then New Year's Eve 2027"

    ana = signed_in("ana")
    ana.send(Server.entries.withdraw(christmas, "101"))
    ana.send(Server.entries.enter(christmas, "101"))
    expect wishes_of(season, "101") == [new_year, christmas]
    ana.send(Server.entries.enter(eve, "101"))
    expect wishes_of(season, "101") == [new_year, christmas, eve]
  })
}

test "a ranking can't leave out a wish, repeat one or add one" with scenarios {
  play(() => {
    season = entered_by_ana()
    wrong: List<List<Date>> = [
      [],
      [christmas],
      [christmas, christmas],
      [christmas, new_year, new_year],
      [christmas, new_year, eve],
      [christmas, eve],
    ]

    for ranking in wrong {
      expect reorder_as("ana", season, ranking) fails e
        and e.message == "A ranking has to list each date that 101 has entered, just once."
    }

    expect wishes_of(season, "101") == [new_year, christmas]
  })
}

test "nobody else can reorder an apartment's wishes, though a neighbor sees them" with scenarios {
  play(() => {
    (season, bia, stranger) = (entered_by_ana(), resident("bia", "102"), joined("new"))
    expect reorder_as(each("bia", "manager", "new"), season, [christmas, new_year]) fails e
      and e.message == "Only someone who lives in 101 can do that."
    expect bia.send(Server.wishes.reorder(season, "102", [])) fails e
      and e.message == "102 isn't in this season."
    expect bia.send(Server.draws.season(season)).wishes.map(it => it.dates)
      == [[new_year, christmas]]
    expect stranger.send(Server.draws.season(season)) fails e and e.kind is :forbidden
  })
}

test "someone who moved in after any wish was entered waits 168 hours to reorder" with scenarios {
  play(() => {
    season = entered_by_ana()
    go_to("2027-03-02")
    move("manager", "101")
    signed_in("ana").send(Server.entries.enter(eve, "101"))

    // Ana's reordering doesn't make the entries any newer.
    reorder_as("ana", season, [christmas, new_year, eve])
    go_to("2027-03-09", at: 11h + 59m)
    expect reorder_as("manager", season, [christmas, eve, new_year]) fails e
      and e.message.contains("wait a week")
    expect wishes_of(season, "101") == [christmas, new_year, eve]
    move_clock(2m)
    reorder_as("manager", season, [eve, christmas, new_year])
    expect wishes_of(season, "101") == [eve, christmas, new_year]
  })
}

test "a date that has lapsed is no longer a wish" with scenarios {
  play(() => {
    season = entered_by_ana()
    signed_in("ana").send(Server.entries.enter(eve, "101"))
    go_to("2027-12-25")
    expect wishes_of(season, "101") == [new_year, christmas]
    reorder_as("ana", season, [christmas, new_year])
    expect wishes_of(season, "101") == [christmas, new_year]
  })
}

test "reordering and withdrawing share one daily limit" with scenarios {
  play(() => {
    (season, ana) = (entered_by_ana(), signed_in("ana"))
    for _ in 0..49 {
      ana.send(Server.wishes.reorder(season, "101", [christmas, new_year]))
    }

    ana.send(Server.entries.withdraw(new_year, "101"))
    limit = "That's too many changes for one day. Try again tomorrow."
    expect ana.send(Server.wishes.reorder(season, "101", [christmas])) fails e
      and e.message == limit
    expect ana.send(Server.entries.withdraw(christmas, "101")) fails e and e.message == limit
  })
}

test "a reordering races a spouse's entry: it's accepted just if it came first" with scenarios {
  play(() => {
    (rui, season) = (resident("rui", "101"), entered_by_ana())
    requests = [
      signed_in("ana").new_call(Server.wishes.reorder(season, "101", [christmas, new_year])),
      rui.new_call(Server.entries.enter(eve, "101")),
    ]

    simulate(only: [], () => {
      statuses = tasks.map_index(2, i => requests[i].send().status())
      expect (statuses, wishes_of(season, "101"))
        == if statuses[0] == 200 {
          ([200, 200], [christmas, new_year, eve])
        } else {
          ([400, 200], [new_year, christmas, eve])
        }
    })
  })
}

// ## Adding a wish after moving in

const new_years_day = on("2028-01-01")
const three: [Str] = ["101", "102", "103"]

fn enter_as(name: Str, apartment: Text, date: Date) {
  signed_in(name).send(Server.entries.enter(date, apartment))
}

fn expect_told_to_wait(name: Str, apartment: Text, date: Date) {
  expect enter_as(name, apartment, date) fails e
    and e.kind is :forbidden
    and e.message
      == "{apartment} had wishes in this season before you moved in. Ask another of its residents to add this one, or wait a week from when you moved in."
}

// It's March, and three apartments want only Christmas, whose order will be 101, 102, 103.
fn three_want_christmas() -> Text {
  season = season_with_orders([:christmas, :new_years_day], ["101 102 103"])
  populate(three)
  for apartment in three { wish_for(apartment, [christmas]) }
  season
}

test "a manager's short stay costs a rival neither its chance nor its place in line"
    with scenarios {
  play(() => {
    move("manager", "103")
    season = three_want_christmas()
    go_to("2027-12-01")
    move("manager", "102")
    expect_told_to_wait("manager", "102", new_years_day)
    close_season(season)
    expect chances() == [1, 2, 2]
    go_to("2027-12-10")
    give_up_as("101", christmas)
    expect holders(season) == "102"
  })
}

test "someone who moved in after a wish was entered waits 168 hours to add another"
    with scenarios, test_tabs {
  play(() => {
    (season, _) = (three_want_christmas(), joined("bia"))
    go_to("2027-11-10", at: 12h - 1s)  // The move takes a moment.
    move("bia", "102")
    go_to("2027-11-17", at: 11h + 59m)
    expect_told_to_wait("bia", "102", new_years_day)
    tab = signed_in("bia").open_tab("/")
    tab.click("Enter 102 for New Year's Day 2028")
    expect tab.has_text(css("body"), "102 had wishes in this season before you moved in.")
    expect wishes_of(season, "102") == [christmas]

    go_to("2027-11-17")
    enter_as("bia", "102", new_years_day)
    expect wishes_of(season, "102") == [christmas, new_years_day]
  })
}

test "other entering needs no wait" with scenarios {
  play(() => {
    season = three_want_christmas()
    go_to("2027-11-10")
    _ = (resident("bia", "102"), resident("dora", "104"))
    enter_as("bia", "102", opened(:new_years_eve))
    enter_as("102", "102", new_years_day)
    for date in [christmas, new_years_day] { enter_as("dora", "104", date) }
    expect wishes_of(season, each("102", "104")) == [christmas, new_years_day]
  })
}

test "nobody waits because of a wish that has lapsed or been withdrawn" with scenarios {
  play(() => {
    (ana, season) = (resident("ana", "101"), season_of(year_end))
    ana.send(Server.entries.enter(eve, "101"))
    go_to("2027-12-24")
    move("manager", "101")
    expect_told_to_wait("manager", "101", new_year)
    if each(false, true) {
      go_to("2027-12-25", at: 0s)
    } else {
      signed_in("ana").send(Server.entries.withdraw(eve, "101"))
    }

    enter_as("manager", "101", new_year)
    expect wishes_of(season, "101") == [new_year]
  })
}

// ## On the page

test "a resident enters a season and ranks it from its one card" with scenarios, test_tabs {
  play(() => {
    (ana, bia, season) = (resident("ana", "101"), resident("bia", "102"), season_of(year_end))
    _ = opened(:easter)
    tab = ana.open_tab("/")
    expect tab.texts(css(".cards h3"))
      == ["Easter 2027", "The season from Christmas Eve 2027 to New Year's Eve 2027"]
    tab.click("Enter 101 for New Year's Eve 2027")
    tab.click("Enter 101 for Christmas Day 2027")
    expect tab.texts(css(".wishes span")) == ["1st New Year's Eve 2027", "2nd Christmas Day 2027"]

    tab.click("Move Christmas Day 2027 up")
    expect tab.texts(css(".wishes span")) == ["1st Christmas Day 2027", "2nd New Year's Eve 2027"]
    expect wishes_of(season, "101") == [christmas, new_year]
    tab.click("Enter 101 for Christmas Eve 2027")
    tab.click("Put Christmas Eve 2027 first")
    tab.click("Move New Year's Eve 2027 up")
    expect wishes_of(season, "101") == [eve, new_year, christmas]

    neighbor = bia.open_tab("/draws/{eve}")
    neighbor.click("Enter 102 for Christmas Eve 2027")
    neighbor.click("a season")
    expect rows(neighbor, ".all-wishes", 2)
      == ["101 | Christmas Eve, then New Year's Eve, then Christmas Day", "102 | Christmas Eve"]
    expect not neighbor.is_visible("Edit the notice")
  })
}

test "a ranking that's refused goes back, and the page says why" with scenarios, test_tabs {
  play(() => {
    _ = entered_by_ana()
    go_to("2027-03-02")
    move("manager", "101")
    tab = signed_in("manager").open_tab("/")
    tab.click("Move Christmas Day 2027 up")
    expect tab.has_text(css("body"), "wait a week")
    expect tab.texts(css(".wishes span")) == ["1st New Year's Eve 2027", "2nd Christmas Day 2027"]
  })
}
