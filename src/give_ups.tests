import tasks
import test_tabs { css }
import server/scenarios { checkpoint, move_clock, wait }
import ./apartments
import ./draws
import ./entries
import ./logbook
import ./main { play }
import ./scenes {
  chances, christmas, christmas_eve, close_draw, close_season, closed_on_christmas, drawing_of,
  drawn, enter_for, entered, expect_told_to_wait, four_have_wished, four_wish_again, give_up_for,
  go_to, go_to_planned_day, held_back, holders, joined, move, new_years_eve, opened, populate,
  resident, season_with_orders, signed_in, summary_of, three, wins,
}

test "a date passes down the order, until nobody is left" with scenarios, test_tabs {
  play(() => {
    populate(["101", "102", "103"])
    (date, order) = drawn(:easter, ["101", "102", "103"])
    before = drawing_of(signed_in("manager"), date)
    tabs = order.map(apartment => signed_in(apartment).open_tab("/draws/{date}"))
    expect tabs.map(tab => tab.is_visible("Give up the date")) == [true, false, false]
    expect tabs[0].is_visible("You can until the end of Mar 27.")
    expect tabs[1].is_visible(
      "You came 2nd of 3, which earns you another chance. You're next in line."
    )

    tabs[0].click("Give up the date")
    expect tabs[0].is_visible("It passes to {order[1]}, and you can't get it back.")
    tabs[0].click("Give it up")
    expect tabs[0].is_visible("You gave up the date.")
    expect test_tabs.becomes_true(
      5s,
      () => tabs[2].is_visible("Apartment {order[1]} has the party room"),
    )
    expect tabs[2].texts(css(".order .badge")) == ["Gave it up", "Has the date"]

    tabs[1].click("Give up the date")
    expect tabs[1].is_visible("It passes to {order[2]}, and you can't get it back.")
    tabs[1].click("Give it up")
    tabs[2].reload()
    tabs[2].click("Give up the date")
    expect tabs[2].is_visible("Nobody else is in line, and you can't get it back.")
    tabs[2].click("Give it up")
    expect test_tabs.becomes_true(5s, () => tabs[0].is_visible("Every entrant gave up the date"))
    expect drawing_of(signed_in("manager"), date) == before
  })
}

test "only the apartment that has a date can give it up, and only once" with scenarios {
  play(() => {
    populate(["101", "102", "103"])
    (date, order) = drawn(:easter, ["101", "102", "103"])
    expect give_up_for(order[1], date) fails e and e.message.contains("doesn't have this date")
    expect signed_in(each("manager", order[1]))
        .send(Server.give_ups.give_up(date, order[0])) fails e
      and e.kind is :forbidden
    give_up_for(order[0], date)
    expect give_up_for(order[0], date) fails e and e.message.contains("doesn't have this date")
    expect give_up_for("101", opened(:christmas)) fails e
      and e.message.contains("hasn't been drawn")
    expect summary_of(date).holder == order[1]
  })
}

test "two residents who give up at once pass the date only one place" with scenarios {
  play(() => {
    populate(["101", "102", "103"])
    for apartment in ["101", "102", "103"] { _ = resident("spouse-{apartment}", apartment) }
    (date, order) = drawn(:easter, ["101", "102", "103"])
    couple = [signed_in(order[0]), signed_in("spouse-{order[0]}")]
    simulate(only: [], () => {
      _ = tasks.map_index(2, i => couple[i].post_call(Server.give_ups.give_up(date, order[0])))
    })

    expect summary_of(date).holder == order[1]
  })
}

test "a manager can't move in with the winner and give its date away" with scenarios {
  play(() => {
    populate(["101"])
    (date, _) = drawn(:easter, ["101"])
    go_to("2027-03-06")
    move("manager", "101")
    expect signed_in("manager").send(Server.give_ups.give_up(date, "101")) fails e
      and e.message.contains("wait a week")
  })
}

test "on the holiday, only an apartment that just got the date can give it up" with scenarios {
  play(() => {
    populate(["101", "102", "103"])
    (date, order) = drawn(:easter, ["101", "102", "103"])
    (passed_on, may_give_up) = each(("2027-03-26", false), ("2027-03-27", true))
    go_to(passed_on)
    give_up_for(order[0], date)
    go_to("2027-03-28")
    summary = signed_in(order[1]).send(Server.draws.one(date)).summary
    expect (summary.own?.give_up_by is not none) == may_give_up
    expect (give_up_for(order[1], date) fails _) != may_give_up

    go_to("2027-03-29")
    expect give_up_for(summary_of(date).holder else "", date) fails e
      and e.message == "It's too late to give up this date."
  })
}

// The chances that these apartments were drawn with.
fn weights(date: Date, apartments: [Text]) -> List<Int> {
  entrants = drawing_of(signed_in("manager"), date).entrants
  apartments.filter_map(label => entrants.first_where(it => it.apartment == label)?.chances())
}

test "next year, it's the apartment that kept the date that comes last" with scenarios {
  play(() => {
    populate(["101", "102", "103"])
    (date, order) = drawn(:easter, ["101", "102", "103"])
    give_up_for(order[0], date)
    go_to("2028-01-10")
    (next_date, next_order) = drawn(:easter, ["101", "102", "103"])
    expect next_order.last() == order[1]
    expect weights(next_date, order) == [1, 1, 2]
  })
}

// ## A date that's passed down late

// Draws Christmas 2027 at noon on that day, among apartments that have no losses.
fn christmas_drawn_on(day: Str, apartments: [Str]) -> (Date, List<Text>) {
  populate(apartments)
  date = entered(:christmas, apartments)
  go_to(day)
  close_draw(date)
  (date, drawing_of(signed_in("manager"), date).steps.map(step => step.entrant.apartment))
}

test "a date that's passed down on the eve or later isn't a win" with scenarios {
  play(() => {
    (date, order) = christmas_drawn_on("2027-11-10", ["101", "102", "103"])
    go_to("2027-12-24", at: 0s)
    give_up_for(order[0], date)
    expect summary_of(date).holder == order[1]
    expect signed_in("manager").send(Server.apartments.one(order[1])).apartment.chances == 2

    if each(true, false) {
      go_to("2027-12-25", at: 23h + 58m)
      give_up_for(order[1], date)
      expect summary_of(date).holder == order[2]
    }

    go_to("2028-11-01")
    (next_date, _) = drawn(:christmas, three)
    expect weights(next_date, order) == [1, 2, 2] and held_back(next_date).is_empty()
  })
}

test "a date that's passed down before the eve is a win" with scenarios {
  play(() => {
    (date, order) = christmas_drawn_on("2027-11-10", ["101", "102", "103"])
    go_to("2027-12-23", at: 23h + 59m)
    give_up_for(order[0], date)
    go_to("2028-11-01")
    (next_date, _) = drawn(:christmas, three)
    expect weights(next_date, order) == [1, 1, 2] and held_back(next_date) == [order[1]]
  })
}

test "an apartment that was drawn first, and gives up on the holiday, is still the winner"
    with scenarios {
  play(() => {
    (date, order) = christmas_drawn_on("2027-12-24", ["101", "102"])
    is_holiday = each(false, true)
    if is_holiday { go_to("2027-12-25", at: 0s) } else { go_to("2027-12-24", at: 23h + 59m) }
    give_up_for(order[0], date)
    expect summary_of(date).holder == order[1]
    go_to("2028-11-01")
    (next_date, _) = drawn(:christmas, ["101", "102"])
    expect weights(next_date, order) == [1, 2]
    expect held_back(next_date) == if is_holiday { [order[0]] } else { [] }
  })
}

test "the draw, the record and the email say when a date came too late to be a win"
    with scenarios, test_tabs {
  play(() => {
    (date, order) = christmas_drawn_on("2027-11-10", ["101", "102"])
    (heir, is_late) = (order[1], each(false, true))
    wait(1m)
    go_to(if is_late { "2027-12-24" } else { "2027-12-23" })
    since = checkpoint()
    give_up_for(order[0], date)
    wait(1m)
    [letter] = since.outgoing_calls("MAIL {heir}@example.com") else panic("just one is owed")
    expect letter.contains("isn't a win: you keep your extra chance") == is_late

    tab = signed_in(heir).open_tab("/draws/{date}")
    expect tab.is_visible("Apartment {heir} has the party room")
    expect tab.has_text(css(".holder"), "isn't a win. {heir} keeps its loss") == is_late
    expect not tab.has_text(css(".holder"), "still the winner")
    tab.click("Give up the date")
    expect tab.is_visible("Nobody else is in line, and you can't get it back.")

    tab.visit("/apartments/{heir}")
    expect tab.texts(css(".stats .figure"))
      == if is_late { ["2", "1", "0"] } else { ["1", "0", "1"] }
    expect tab.texts(css(".attempts .badge")) == [if is_late { "Lost: +1 chance" } else { "Won" }]
    expect tab.has_text(css(".attempts"), "on the eve or later, which isn't a win.") == is_late
  })
}

test "a winner is warned that its win will stand, even if midnight comes as it decides"
    with scenarios, test_tabs {
  play(() => {
    (date, order) = christmas_drawn_on("2027-12-24", ["101", "102"])
    go_to(each("2027-12-24", "2027-12-25"), at: 23h + 56m)
    tab = signed_in(order[0]).open_tab("/draws/{date}")
    tab.click("Give up the date")
    expect tab.has_text(css("dialog"), "holiday itself, Dec 25, you still count as the winner")
    go_to("2027-12-25", at: 23h + 58m)
    tab.click("Give it up")
    expect tab.has_text(
      css(".holder"),
      "{order[0]} gave up on the holiday itself, so it's still the winner",
    )
    expect tab.has_text(css(".holder"), "{order[1]} keeps its loss")

    tab.visit("/apartments/{order[0]}")
    expect tab.texts(css(".stats .figure")) == ["1", "0", "1"]
    expect tab.is_visible("It gave up on the holiday itself, so the win still counts.")
  })
}

// ## In a season

test "a date passes over an apartment that has a win, and never comes back to it" with scenarios {
  set_time_limit(2m)
  play(() => {
    season = four_have_wished()
    close_season(season)
    go_to("2027-12-10")
    expect give_up_for("101", new_years_eve) fails e
      and e.message.contains("doesn't have this date")
    if each(true, false) {
      give_up_for("102", new_years_eve)
      expect holders(season) == "103 101 nobody"
      give_up_for("103", christmas_eve)
      expect holders(season) == "104 101 nobody"
    } else {
      give_up_for("103", christmas_eve)
      give_up_for("102", new_years_eve)
      expect holders(season) == "104 101 103"
    }

    expect chances() == [1, 1, 1, 1]
  })
}

test "an apartment whose date came on the eve can be passed another, as a win" with scenarios {
  set_time_limit(2m)
  play(() => {
    season = four_have_wished()
    close_season(season)
    wait(1m)
    go_to("2027-12-23")
    since = checkpoint()
    give_up_for("103", christmas_eve)
    expect holders(season) == "104 101 102" and chances() == [1, 1, 1, 2]
    wait(1m)
    give_up_for("101", christmas)
    expect holders(season) == "104 104 102" and chances() == [1, 1, 1, 1]
    wait(1m)
    expect since.outgoing_calls("MAIL 104@example.com").map(it => it.contains("it isn't a win"))
      == [true, false]
    expect four_wish_again().map(date => held_back(date)) == [[], ["104"], ["102"]]
  })
}

test "an apartment that gave up on the holiday has its win, and is passed over" with scenarios {
  play(() => {
    season = closed_on_christmas()
    give_up_for("102", christmas)
    expect holders(season) == "nobody 104 103"
    go_to("2027-12-26")
    give_up_for("103", new_years_eve)
    expect holders(season) == "nobody 104 nobody"
    expect chances() == [1, 1, 1, 2]
    expect wins() == [0, 1, 0, 0]
  })
}

test "two dates that are given up at once don't both go to the same apartment" with scenarios {
  play(() => {
    season = season_with_orders([:christmas, :new_years_eve], ["101 103", "102 103"])
    populate(["101", "102", "103"])
    enter_for(["101"], [christmas])
    enter_for(["102"], [new_years_eve])
    enter_for(["103"], [christmas, new_years_eve])
    go_to("2027-12-01")
    close_season(season)
    requests = [
      signed_in("101").new_call(Server.give_ups.give_up(christmas, "101")),
      signed_in("102").new_call(Server.give_ups.give_up(new_years_eve, "102")),
    ]

    simulate(only: [], () => {
      expect tasks.map_index(2, i => requests[i].send().status()) == [200, 200]
      expect holders(season) is "103 nobody" | "nobody 103"
    })
  })
}

// ## The week that a new resident waits

// The manager lives in 102, which won Easter 2027. At noon on 10 January 2028, residents enter 101
// and 102 for the next Easter, so its order will be 101, 102. Bia has no apartment yet.
fn entered_for_easter_2028() -> Date {
  populate(["101", "102"])
  move("manager", "102")
  _ = (joined("bia"), drawn(:easter, ["102"]))
  go_to("2028-01-06")
  date = opened(:easter)
  go_to("2028-01-10")
  enter_for(["101", "102"], [date])
  date
}

test "a manager who moves in before the closing can't give the date away" with scenarios {
  play(() => {
    date = entered_for_easter_2028()
    move("manager", "101")
    close_draw(date)
    wait(1m)
    (since, logged) = (checkpoint(), signed_in("101").send(Server.logbook.list(none, none)))
    expect_told_to_wait(:give_up, "101", date, by: "manager")
    wait(1m)
    expect signed_in("101").send(Server.logbook.list(none, none)) == logged
    expect since.outgoing_calls("MAIL").is_empty()
  })
}

test "the week runs from moving in, and not from the closing" with scenarios, test_tabs {
  play(() => {
    date = entered_for_easter_2028()
    go_to("2028-01-12")
    move("bia", "101")
    go_to("2028-01-15")
    close_draw(date)

    go_to("2028-01-19")
    move_clock(-1m)
    tab = signed_in("bia").open_tab("/draws/{date}")
    tab.click("Give up the date")
    tab.click("Give it up")
    expect tab.has_text(css("body"), "Ask another of its residents, or wait a week")
    expect summary_of(date).holder == "101"

    move_clock(2m)
    give_up_for("101", date, by: "bia")
    expect summary_of(date).holder == "102"
  })
}

test "a new resident also waits to give up a date that was passed down" with scenarios {
  play(() => {
    date = entered_for_easter_2028()
    go_to("2028-01-11")
    move("bia", "102")
    close_draw(date)
    give_up_for("101", date)
    expect_told_to_wait(:give_up, "102", date, by: "bia")
    give_up_for("102", date)
    expect summary_of(date).holder is none
  })
}

test "the entry that counts is the one that stood at the closing" with scenarios {
  play(() => {
    date = entered_for_easter_2028()
    go_to("2028-01-11")
    move("bia", "101")
    signed_in("101").send(Server.entries.withdraw(date, "101"))
    signed_in("bia").send(Server.entries.enter(date, "101"))
    close_draw(date)
    give_up_for("101", date, by: "bia")
    expect summary_of(date).holder == "102"
  })
}

test "someone who is moved out and back waits, even if the entry is theirs" with scenarios {
  play(() => {
    date = entered_for_easter_2028()
    go_to("2028-01-11")
    move("101", "102")
    move("101", "101")
    close_draw(date)
    expect_told_to_wait(:give_up, "101", date, by: "101")
    go_to("2028-01-19")
    give_up_for("101", date)
    expect summary_of(date).holder == "102"
  })
}

test "on the last day, a new resident still waits, and an earlier one doesn't" with scenarios {
  play(() => {
    date = entered_for_easter_2028()
    go_to("2028-04-14")
    move("bia", "101")
    close_draw(date)
    go_to("2028-04-15")
    move_clock(11h + 59m)
    expect_told_to_wait(:give_up, "101", date, by: "bia")
    give_up_for("101", date)
    expect summary_of(date).holder == "102"
  })
}

type Neighbor = manager | ana | bia

type Deed =
  | move_to(Neighbor, is_101: Bool)
  | withdraw_and_enter(Neighbor)
  | give_up_date(Neighbor)
  | wait_an_hour
  | wait_167_hours

type Deeds = List<Deed> where it.size <= 10

// The model goes by the order of events, and compares no saved times.
data Stay { apartment: Text, hours: Int = 0, is_after_entry: Bool }

fn Stay.may_undo(self) -> Bool { not @is_after_entry or @hours >= 168 }

test "whatever the order of events, just those who moved in after the entry wait" (
  while_open: Deeds,
  once_drawn: Deeds,
) with scenarios {
  set_time_limit(5m)
  play(() => {
    var stays = Map<Text, Stay>()
    date = opened(:christmas)
    go_to_planned_day(date)
    for (name, apartment) in [("ana", "101"), ("bia", "102")] {
      resident(name, apartment).send(Server.entries.enter(date, Text(apartment)))
      stays[name] = Stay { apartment, is_after_entry: false }
    }

    for deed in while_open { act_out(edit stays, deed, date) }
    close_draw(date)
    for deed in once_drawn { act_out(edit stays, deed, date) }
    for neighbor in Neighbor.all { act_out(edit stays, :give_up_date(neighbor), date) }
  })
}

fn act_out(edit stays: Map<Text, Stay>, deed: Deed, date: Date) {
  match deed {
    :move_to(who, is_101) => {
      apartment = if is_101 { "101" } else { "102" }
      move(who.name, apartment)
      if stays.get(who.name)?.apartment == apartment { return }
      stays[who.name] = Stay { apartment, is_after_entry: true }
    }
    :withdraw_and_enter(who) => {
      (stay, client) = (copy stays.get(who.name) else return, signed_in(who.name))
      is_open = client.send(Server.draws.one(date)).drawing is none
      reply = client.post_call(Server.entries.withdraw(date, stay.apartment))
      expect reply.status() == if not is_open { 400 } else if stay.may_undo() { 200 } else { 403 }
      if reply.status() != 200 { return }
      client.send(Server.entries.enter(date, stay.apartment))
      for _, edit other in stays {
        if other.apartment == stay.apartment { other.is_after_entry = false }
      }
    }
    :give_up_date(who) => {
      stay = stays.get(who.name) else return
      has_date = summary_of(date).holder == stay.apartment
      reply = signed_in(who.name).post_call(Server.give_ups.give_up(date, stay.apartment))
      expect reply.status() == if not has_date { 400 } else if stay.may_undo() { 200 } else { 403 }
    }
    :wait_an_hour => pass_hours(edit stays, 1)
    :wait_167_hours => pass_hours(edit stays, 167)
  }
}

fn pass_hours(edit stays: Map<Text, Stay>, hours: Int) {
  move_clock(1h * hours)
  for _, edit stay in stays { stay.hours += hours }
}
