import tasks
import test_tabs { css }
import server/scenarios { move_clock }
import ./draws
import ./entries
import ./main { play }
import ./scenes {
  chances, christmas, christmas_eve, close_season, enter_for, expect_told_to_wait, give_up_for,
  go_to, holders, joined, latest_deed, move, new_years_day, new_years_eve, opened, populate,
  reorder_for, resident, rows, season_of, season_with_orders, signed_in, summary_of, three,
  wishes_of, year_end,
}

fn entered_by_ana() -> Text {
  (ana, season) = (resident("ana", "101"), season_of(year_end))
  for date in [new_years_eve, christmas] { ana.send(Server.entries.enter(date, "101")) }
  season
}

test "wishes are ranked as they were entered, until a resident reorders them" with scenarios {
  play(() => {
    season = entered_by_ana()
    expect wishes_of(season, "101") == [new_years_eve, christmas]
    reorder_for("101", season, [christmas, new_years_eve], by: "ana")
    expect wishes_of(season, "101") == [christmas, new_years_eve]
    expect latest_deed() == "ranked 101's wishes: Christmas Day 2027, then New Year's Eve 2027"

    ana = signed_in("ana")
    ana.send(Server.entries.withdraw(christmas, "101"))
    ana.send(Server.entries.enter(christmas, "101"))
    expect wishes_of(season, "101") == [new_years_eve, christmas]
    ana.send(Server.entries.enter(christmas_eve, "101"))
    expect wishes_of(season, "101") == [new_years_eve, christmas, christmas_eve]
  })
}

test "a ranking can't leave out a wish, repeat one or add one" with scenarios {
  play(() => {
    season = entered_by_ana()
    wrong: List<List<Date>> = [
      [],
      [christmas],
      [christmas, christmas],
      [christmas, new_years_eve, new_years_eve],
      [christmas, new_years_eve, christmas_eve],
      [christmas, christmas_eve],
    ]

    for ranking in wrong {
      expect reorder_for("101", season, ranking, by: "ana") fails e
        and e.message == "A ranking has to list each date that 101 has entered, just once."
    }

    expect wishes_of(season, "101") == [new_years_eve, christmas]
  })
}

test "nobody else can reorder an apartment's wishes, though a neighbor sees them" with scenarios {
  play(() => {
    (season, bia, stranger) = (entered_by_ana(), resident("bia", "102"), joined("new"))
    expect reorder_for(
      "101",
      season,
      [christmas, new_years_eve],
      by: each("bia", "manager", "new"),
    ) fails e and e.message == "Only someone who lives in 101 can do that."
    expect bia.send(Server.wishes.reorder(season, "102", [])) fails e
      and e.message == "102 isn't in this season."
    expect bia.send(Server.draws.season(season)).wishes.map(it => it.dates)
      == [[new_years_eve, christmas]]
    expect stranger.send(Server.draws.season(season)) fails e and e.kind is :forbidden
  })
}

test "someone who moved in after any wish was entered waits 168 hours to reorder" with scenarios {
  play(() => {
    season = entered_by_ana()
    go_to("2027-03-02")
    move("manager", "101")
    signed_in("ana").send(Server.entries.enter(christmas_eve, "101"))

    // Ana's reordering doesn't make the entries any newer.
    reorder_for("101", season, [christmas, new_years_eve, christmas_eve], by: "ana")
    go_to("2027-03-09", at: 11h + 59m)
    expect reorder_for(
      "101",
      season,
      [christmas, christmas_eve, new_years_eve],
      by: "manager",
    ) fails e and e.message.contains("wait a week")
    expect wishes_of(season, "101") == [christmas, new_years_eve, christmas_eve]
    move_clock(2m)
    reorder_for("101", season, [christmas_eve, christmas, new_years_eve], by: "manager")
    expect wishes_of(season, "101") == [christmas_eve, christmas, new_years_eve]
  })
}

test "a date that has lapsed is no longer a wish" with scenarios {
  play(() => {
    season = entered_by_ana()
    signed_in("ana").send(Server.entries.enter(christmas_eve, "101"))
    go_to("2027-12-25")
    expect wishes_of(season, "101") == [new_years_eve, christmas]
    reorder_for("101", season, [christmas, new_years_eve], by: "ana")
    expect wishes_of(season, "101") == [christmas, new_years_eve]
  })
}

test "reordering and withdrawing share one daily limit" with scenarios {
  play(() => {
    (season, ana) = (entered_by_ana(), signed_in("ana"))
    for _ in 0..49 {
      ana.send(Server.wishes.reorder(season, "101", [christmas, new_years_eve]))
    }

    ana.send(Server.entries.withdraw(new_years_eve, "101"))
    limit = "That's too many changes for one day. Try again tomorrow."
    expect ana.send(Server.wishes.reorder(season, "101", [christmas])) fails e
      and e.message == limit
    expect ana.send(Server.entries.withdraw(christmas, "101")) fails e and e.message == limit
  })
}

test "a reordering races a spouse's entry: it's accepted just if it came first" with scenarios {
  play(() => {
    (rui, season) = (resident("rui", "101"), entered_by_ana())
    requests = [
      signed_in("ana").new_call(Server.wishes.reorder(season, "101", [christmas, new_years_eve])),
      rui.new_call(Server.entries.enter(christmas_eve, "101")),
    ]

    simulate(only: [], () => {
      statuses = tasks.map_index(2, i => requests[i].send().status())
      expect (statuses, wishes_of(season, "101"))
        == if statuses[0] == 200 {
          ([200, 200], [christmas, new_years_eve, christmas_eve])
        } else {
          ([400, 200], [new_years_eve, christmas, christmas_eve])
        }
    })
  })
}

// ## Adding a wish after moving in

// It's March, and three apartments want only Christmas, whose order will be 101, 102, 103.
fn three_want_christmas() -> Text {
  season = season_with_orders([:christmas, :new_years_day], ["101 102 103"])
  populate(three)
  enter_for(three, [christmas])
  season
}

test "a manager's short stay costs a rival neither its chance nor its place in line"
    with scenarios {
  play(() => {
    move("manager", "103")
    season = three_want_christmas()
    go_to("2027-12-01")
    move("manager", "102")
    expect_told_to_wait(:add_a_wish, "102", new_years_day, by: "manager")
    close_season(season)
    expect chances() == [1, 2, 2]
    go_to("2027-12-10")
    give_up_for("101", christmas)
    expect holders(season) == "102"
  })
}

test "someone who moved in after a wish was entered waits 168 hours to add another"
    with scenarios, test_tabs {
  play(() => {
    (season, _) = (three_want_christmas(), joined("bia"))
    go_to("2027-11-10", at: 12h - 1s)  // The move takes a moment.
    move("bia", "102")
    go_to("2027-11-17", at: 11h + 59m)
    expect_told_to_wait(:add_a_wish, "102", new_years_day, by: "bia")
    tab = signed_in("bia").open_tab("/")
    tab.click("Enter 102 for New Year's Day 2028")
    expect tab.has_text(css("body"), "102 had wishes in this season before you moved in.")
    expect wishes_of(season, "102") == [christmas]

    go_to("2027-11-17")
    enter_for(["102"], [new_years_day], by: "bia")
    expect wishes_of(season, "102") == [christmas, new_years_day]
  })
}

test "other entering needs no wait" with scenarios {
  play(() => {
    season = three_want_christmas()
    go_to("2027-11-10")
    _ = (resident("bia", "102"), resident("dora", "104"))
    enter_for(["102"], [opened(:new_years_eve)], by: "bia")
    enter_for(["102"], [new_years_day])
    enter_for(["104"], [christmas, new_years_day], by: "dora")
    expect wishes_of(season, each("102", "104")) == [christmas, new_years_day]
  })
}

test "nobody waits because of a wish that has lapsed or been withdrawn" with scenarios {
  play(() => {
    (ana, season) = (resident("ana", "101"), season_of(year_end))
    ana.send(Server.entries.enter(christmas_eve, "101"))
    go_to("2027-12-24")
    move("manager", "101")
    expect_told_to_wait(:add_a_wish, "101", new_years_eve, by: "manager")
    if each(false, true) {
      go_to("2027-12-25", at: 0s)
    } else {
      signed_in("ana").send(Server.entries.withdraw(christmas_eve, "101"))
    }

    enter_for(["101"], [new_years_eve], by: "manager")
    expect wishes_of(season, "101") == [new_years_eve]
  })
}

test "a new resident needn't wait to enter a date once it has left its season" with scenarios {
  play(() => {
    populate(["101"])
    season = season_of([:christmas, :new_years_day])
    enter_for(["101"], [christmas])
    go_to("2027-11-30")
    _ = resident("bia", "101")
    go_to("2027-12-01")
    expect_told_to_wait(:add_a_wish, "101", new_years_day, by: "bia")

    close_season(season)
    expect summary_of(new_years_day).stage is :open and summary_of(new_years_day).season is none
    enter_for(["101"], [new_years_day], by: "bia")
    signed_in("bia").send(Server.entries.withdraw(new_years_day, "101"))
    expect_told_to_wait(:give_up, "101", christmas, by: "bia")
  })
}

// ## On the page

test "a resident enters a season and ranks it from its one card" with scenarios, test_tabs {
  play(() => {
    (ana, bia, season) = (resident("ana", "101"), resident("bia", "102"), season_of(year_end))
    _ = opened(:easter)
    tab = ana.open_tab("/")
    expect tab.texts(css(".cards h3"))
      == ["Easter 2027", "The season from Christmas Eve 2027 to New Year's Eve 2027"]
    tab.click("Enter 101 for New Year's Eve 2027")
    tab.click("Enter 101 for Christmas Day 2027")
    expect tab.texts(css(".wishes span")) == ["1st New Year's Eve 2027", "2nd Christmas Day 2027"]

    tab.click("Move Christmas Day 2027 up")
    expect tab.texts(css(".wishes span")) == ["1st Christmas Day 2027", "2nd New Year's Eve 2027"]
    expect wishes_of(season, "101") == [christmas, new_years_eve]
    tab.click("Enter 101 for Christmas Eve 2027")
    tab.click("Put Christmas Eve 2027 first")
    tab.click("Move New Year's Eve 2027 up")
    expect wishes_of(season, "101") == [christmas_eve, new_years_eve, christmas]

    neighbor = bia.open_tab("/draws/{christmas_eve}")
    neighbor.click("Enter 102 for Christmas Eve 2027")
    neighbor.click("a season")
    expect rows(neighbor, ".all-wishes", 2)
      == ["101 | Christmas Eve, then New Year's Eve, then Christmas Day", "102 | Christmas Eve"]
    expect not neighbor.is_visible("Edit the notice")
  })
}

test "a ranking that's refused goes back, and the page says why" with scenarios, test_tabs {
  play(() => {
    _ = entered_by_ana()
    go_to("2027-03-02")
    move("manager", "101")
    tab = signed_in("manager").open_tab("/")
    tab.click("Move Christmas Day 2027 up")
    expect tab.has_text(css("body"), "wait a week")
    expect tab.texts(css(".wishes span")) == ["1st New Year's Eve 2027", "2nd Christmas Day 2027"]
  })
}
