import test_tabs { css }
import server/scenarios
import ../share/holidays { Holiday, on }
import ./apartments
import ./draws
import ./main { play }
import ./results
import ./scenes {
  chances, drawing_of, drawn, enter_for, entered, give_up_for, go_to, go_to_planned_day, held_back,
  in_four_days, opened, populate, signed_in, take_for, three, wins,
}
import ./schedule
import ./state { Draw, Entry, Notice }

fn drawing_with(order: [Str]) -> Drawing {
  steps = order.map(apartment => lottery.Step {
    entrant: Entrant { apartment, losses: 0, won_last_year: false },
    ticket: 1,
    ticket_count: 1,
  })

  Drawing { entrants: [], seed: "", steps, at: Moment.epoch() }
}

test "a loss on every holiday for a hundred years counts" {
  var db = State {}, count = 0
  for year in 2027..2127 {
    for holiday in Holiday.all {
      date = holiday.date_in(year) else panic("the calendar has that year")
      if db.draws.has(date) { continue }
      db.draws.put(date, Draw { holiday, notice: Notice {}, fingerprint: "" })
      db.drawings.put(date, drawing_with(["101", "102"]))
      count += 1
    }
  }

  christmas = on("2127-12-25")
  for apartment in ["101", "102"] {
    db.entries.put((christmas, Text(apartment)), Entry { user_id: "", at: Moment.epoch() })
  }

  weighed = entrants(db, past_draws(db), christmas)
  expect count > 1700
  expect weighed.map(it => (Int(it.losses), it.won_last_year)) == [(0, true), (count, false)]
}

test "a date stands where the example in standing.stet says" {
  (date, at) = (on("2027-12-25"), Moment.epoch())
  var db = State {}
  db.draws.put(date, Draw { holiday: :christmas, notice: Notice {}, fingerprint: "", season: "S" })
  db.drawings.put(date, drawing_with(["A", "B", "C", "D"]))
  db.sharings.put("S", Map.of([date], it => (it, Size(1))))
  for times, (position, holder) in [(1, "B"), (3, "D"), (4, "nobody")] {
    made = made_on(db, date) else panic("it has been drawn")
    expect (made.first_position, made.position, made.times_given_up) == (1, position, times)
    expect (made.drawn_holder() else "nobody") == holder
    db.give_ups.put((date, times), GiveUp { user_id: "", at, passed_over: 2 })
  }
}

// The tally is kept from the orders as they come out, and calls none of the server's code.
test "after two years of every holiday, each weight agrees with a tally" with scenarios {
  set_time_limit(2m)
  play(() => {
    everyone = ["101", "102", "103"]
    populate(everyone)
    var losses = Map.of(everyone, apartment => (Text(apartment), 0))
    var winners = Map<Holiday, Text>()
    for year in [2028, 2029] {
      go_to("{year - 1}-12-28")
      for holiday in Holiday.all {
        (date, order) = drawn(holiday, everyone)
        for entrant in drawing_of(signed_in("manager"), date).entrants {
          expect losses.get(entrant.apartment) == Int(entrant.losses)
          expect entrant.won_last_year == (winners.get(holiday) == entrant.apartment)
        }

        passes = Int(holiday) % 3
        for apartment in order[..passes] { give_up_for(apartment, date) }
        winners[holiday] = order[passes]
        for place, apartment in order {
          if place != 0 and place != passes { losses.get_or_insert(apartment, 0) += 1 }
        }
      }
    }

    // Residents are shown the same weights.
    go_to("2030-01-01")
    (date, ana) = (opened(:christmas), signed_in("101"))
    enter_for(everyone, [date])
    expect ana.send(Server.draws.one(date)).entrants.map(it => Int(it.losses)) == losses.values()
    expect ana.send(Server.apartments.list()).map(it => it.chances - 1) == losses.values()
  })
}

// ## A date on which two holidays fall

// In that year, `moving` falls on the day of `fixed`. The year before, it came first.
data Clash { year: Int, moving: Holiday, fixed: Holiday }

const clashes = [
  Clash { year: 2030, moving: :easter, fixed: :tiradentes },
  Clash { year: 2038, moving: :corpus_christi, fixed: :saint_john },
]

// 101 wins the holiday that moves in the year before, and 102 the other.
fn win_the_year_before(clash: Clash) {
  populate(three)
  go_to("{clash.year - 1}-01-10")
  _ = (drawn(clash.moving, ["101"]), drawn(clash.fixed, ["102"]))
}

test "a date counts as both of its holidays, under either name, alone or in a season"
    with scenarios {
  play(() => {
    clash = each(clashes)
    (name, is_in_season) = (each(clash.moving, clash.fixed), each(false, true))
    date = clash.fixed.date_in(clash.year) else panic("the calendar has that year")
    win_the_year_before(clash)

    go_to("{clash.year - 1}-07-01")
    opening = Server.schedule.open_season([name, :christmas], in_four_days())
    season: Text? = if is_in_season { signed_in("manager").send(opening) } else { none }
    if season is none { expect opened(name) == date }
    enter_for(three, [date])
    expect held_back(date) == ["101", "102"]
    go_to_planned_day(date)
    manager = signed_in("manager")
    if season is some(id) {
      manager.send(Server.results.close_season(id))
    } else {
      manager.send(Server.results.close(date))
    }

    expect manager.send(Server.draws.one(date)).summary.holder == "103"
    expect manager.send(Server.apartments.list()).map(it => (it.wins, it.losses))
      == [(1, 1), (1, 1), (1, 0)]

    go_to("{clash.year + 1}-01-10")
    for holiday in [clash.moving, clash.fixed] {
      expect held_back(entered(holiday, three)) == ["103"]
    }
  })
}

test "an apartment that won both of last year's holidays is held back once, with no ticket"
    with scenarios, test_tabs {
  play(() => {
    populate(["101", "102"])
    go_to("2029-01-10")
    _ = (drawn(:easter, ["101"]), drawn(:tiradentes, ["101"]))
    go_to("2029-04-22")
    (date, _) = drawn(each(Holiday.easter, Holiday.tiradentes), ["101", "102"])
    tab = signed_in("101").open_tab("/draws/{date}")
    expect tab.texts(css(".order .door")) == ["102", "101"]
    expect tab.texts(css(".order .muted")) == ["Ticket 1 of 1", "Won last year"]
    expect wins() == [2, 1] and chances() == [2, 1]
  })
}

test "neither giving one of last year's dates up nor taking it holds an apartment back"
    with scenarios {
  play(() => {
    win_the_year_before(clashes[0])
    give_up_for("102", on("2029-04-21"))
    take_for("103", on("2029-04-21"))
    go_to("2029-04-22")
    date = entered(:tiradentes, three)
    expect signed_in("manager").send(Server.draws.one(date)).entrants.map(it => it.chances())
      == [1, 1, 1]
    expect held_back(date) == ["101"]
  })
}

test "a date isn't offered or opened until both of last year's have gone by" with scenarios {
  play(() => {
    (holiday, early, last_day, first_day) = each<(Holiday, Str, Str, Str)>(
      (:easter, "2029-04-10", "2029-04-21", "2029-04-22"),
      (:corpus_christi, "2037-06-10", "2037-06-24", "2037-06-25"),
    )

    for day in [early, last_day] {
      go_to(day, at: 23h + 59m)
      manager = signed_in("manager")
      expect not manager.send(Server.schedule.openable()).any(it => it.holiday == holiday)
      expect opened(holiday) fails e and e.message.ends_with("has gone by.")
      expect manager.send(
        Server.schedule.open_season([holiday, :christmas], in_four_days())
      ) fails e and e.message.ends_with("has gone by.")
    }

    go_to(first_day, at: 0s)
    expect signed_in("manager").send(Server.schedule.openable()).any(it => it.holiday == holiday)
    expect opened(holiday).year == on(first_day).year + 1
  })
}

test "a date's page names both of its holidays, and shows how last year's winners were drawn"
    with scenarios, test_tabs {
  play(() => {
    win_the_year_before(clashes[0])
    go_to("2029-04-22")
    (date, order) = drawn(each(Holiday.easter, Holiday.tiradentes), three)
    tab = signed_in("101").open_tab("/draws/{date}")
    expect tab.is_visible(
      "This date is both Easter and Tiradentes Day. Last year's winners of both come last, and its winner comes last for both next year."
    )
    expect order[0] == "103" and tab.is_visible("Checked on your device")

    ticket = if order[1] == "101" { 1 } else { 2 }
    expect tab.texts(css(".order .muted"))
      == ["Ticket 1 of 1", "Won last year. Ticket {ticket} of 2", "Won last year"]
    tab.click("Next step")
    expect tab.is_visible(
      "Only last year's winners were left. Ticket {ticket} of 2 came out. It belongs to {order[1]}, which is 2nd."
    )
    tab.visit("/draws/2029-04-21")
    expect not tab.has_text(css("main"), "This date is both")
  })
}
