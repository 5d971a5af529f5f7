import random
import tasks
import test_tabs { css }
import server/scenarios { checkpoint, power_loss, start, wait }
import ../share/holidays { Holiday, on }
import ../share/lottery
import ../share/sharing { share_by_hand }
import ./apartments
import ./draws
import ./entries
import ./main { play }
import ./results
import ./scenes {
  all_draws, chances, christmas, christmas_eve, close_season, closed_on_christmas, drawing_of,
  drawn, enter_for, four, four_have_wished, four_wish_again, give_up_for, go_to, held_back, holders,
  inbox, latest_deed, new_years_day, new_years_eve, populate, reorder_for, season_of,
  season_with_orders, signed_in, take_for, three, wishes_of, year_end,
}
import ./schedule
import ./wishes

test "one closing shares the dates out, tells each apartment once, and is one loss at most"
    with scenarios {
  set_time_limit(2m)
  play(() => {
    (season, since) = (four_have_wished(), checkpoint())
    close_season(season)
    expect holders(season) == "103 101 102"
    expect chances() == [1, 1, 1, 2]

    name = "the season from Christmas Eve 2027 to New Year's Eve 2027"
    expect latest_deed()
      == "closed entries for {name}: 103 has Christmas Eve 2027, 101 has Christmas Day 2027, 102 has New Year's Eve 2027"
    wait(1m)
    expect four.map(apartment => inbox(since, apartment).join("; ")) == [
      "You won the party room for Christmas Day 2027",
      "You won the party room for New Year's Eve 2027",
      "You won the party room for Christmas Eve 2027",
      "You didn't get a date in {name}",
    ]
    expect since.outgoing_calls("MAIL 104@example.com")[0]
      .contains("number 3 of 3 for Christmas Eve 2027, and number 2 of 3 for Christmas Day 2027.")

    expect four_wish_again().map(date => held_back(date)) == [["103"], ["101"], ["102"]]
  })
}

test "an apartment gets its first wish, though another is earlier in that order" with scenarios {
  play(() => {
    season = season_with_orders([:christmas, :new_years_eve], ["102 101", "101 102"])
    populate(["101", "102"])
    enter_for(["101"], [christmas, new_years_eve])
    enter_for(["102"], [new_years_eve, christmas])
    go_to("2027-12-01")
    close_season(season)
    expect holders(season) == "101 102"
  })
}

test "a season is closed by a manager, from its planned day, with something to draw"
    with scenarios {
  play(() => {
    populate(["101"])
    season = season_of(year_end)
    enter_for(["101"], [christmas_eve])
    go_to("2027-11-30", at: 23h + 59m)
    expect close_season(season) fails e
      and e.message == "This draw can't be closed until its planned day, 1 December 2027."
    go_to("2027-12-01")
    expect signed_in("101").send(Server.results.close_season(season)) fails e
      and e.kind is :forbidden

    go_to("2027-12-25")
    expect close_season(season) fails e and e.message.ends_with("there's nothing to draw.")
    expect all_draws().all(it => it.season == season and it.stage is not :drawn)
    go_to("2028-01-01")
    expect close_season(season) fails e and e.message == "Those holidays have gone by."
    expect chances() == [1]
  })
}

test "nothing about a season can be changed once it's closed" with scenarios {
  play(() => {
    populate(["101", "102"])
    season = season_of([:christmas, :new_years_eve])
    enter_for(["101"], [christmas, new_years_eve])
    reorder_for("101", season, [new_years_eve, christmas])
    go_to("2027-12-01")
    close_season(season)
    expect holders(season) == "nobody 101"
    (manager, ana) = (signed_in("manager"), signed_in("101"))
    before = ana.send(Server.draws.season(season))
    power_loss()
    start([])

    refusal = "This season has already been drawn, and can't be changed."
    expect close_season(season) fails e and e.message == refusal
    expect reorder_for("101", season, [christmas, new_years_eve]) fails e and e.message == refusal
    expect manager.send(Server.schedule.remove_season(season)) fails e and e.message == refusal
    expect enter_for(["102"], [christmas]) fails e and e.message.contains("already been made")
    expect ana.send(Server.entries.withdraw(new_years_eve, "101")) fails e
      and e.message.contains("already been made")
    expect ana.send(Server.draws.season(season)) == before
  })
}

test "a date that has gone by is ignored, and one with no entries stays open alone" with scenarios {
  play(() => {
    season = closed_on_christmas()
    expect all_draws().map(it => (it.stage, it.season == season))
      == [(:lapsed, true), (:drawn, true), (:drawn, true), (:open, false)]
    expect holders(season) == "nobody 102 103" and wishes_of(season, "101").is_empty()
    expect chances() == [1, 1, 1, 2]
    expect latest_deed().ends_with("New Year's Day 2028 stays open as a single draw")

    // Its seed is the one that was sealed, and a winner in the season can win it too.
    manager = signed_in("manager")
    single = manager.send(Server.draws.one(new_years_day))
    expect single.drawing is none
    enter_for(["102"], [new_years_day])
    manager.send(Server.results.close(new_years_day))
    expect lottery.fingerprint(drawing_of(manager, new_years_day).seed) == single.fingerprint
    expect manager.send(Server.apartments.one("102")).apartment.wins == 2
  })
}

test "every date's weights come from before the closing" with scenarios {
  play(() => {
    // In 2028, 101 loses two holidays that it won in 2027.
    populate(four)
    for holiday in [Holiday.easter, :labor_day] { _ = drawn(holiday, ["101"]) }
    _ = drawn(:christmas, ["102"])
    go_to("2028-01-10")
    for holiday in [Holiday.easter, :labor_day] { _ = drawn(holiday, ["101", "104"]) }

    season = season_of([:christmas, :new_years_eve], "2028-12-01")
    dates = [on("2028-12-25"), on("2028-12-31")]
    enter_for(three, dates)
    go_to("2028-12-01")
    close_season(season)

    [first, second] =
      dates.map(date => drawing_of(signed_in("manager"), date)) else panic("there are two")
    expect first.entrants.map(it => (it.chances(), it.won_last_year))
      == [(3, false), (1, true), (1, false)]
    expect second.entrants.map(it => (it.chances(), it.won_last_year))
      == [(3, false), (1, false), (1, false)]
    expect first.steps[2].entrant.apartment == "102" and first.seed != second.seed
  })
}

// 101 is alone in a season of Christmas and New Year's Eve, which can be closed.
fn ready_to_close() -> Text {
  populate(["101"])
  season = season_of([:christmas, :new_years_eve], "2027-03-05")
  enter_for(["101"], [christmas, new_years_eve])
  go_to("2027-03-05")
  season
}

test "two closings race a reordering: there's one sharing, by the ranking that stood"
    with scenarios {
  play(() => {
    (season, manager) = (ready_to_close(), signed_in("manager"))
    requests = [
      manager.new_call(Server.results.close_season(season)),
      signed_in("101").new_call(Server.wishes.reorder(season, "101", [new_years_eve, christmas])),
      manager.new_call(Server.results.close_season(season)),
    ]

    simulate(only: [], () => {
      worked = tasks.map_index(3, i => requests[i].send().status() < 300)
      expect worked[0] != worked[2]
      expect holders(season) == if worked[1] { "nobody 101" } else { "101 nobody" }
    })
  })
}

test "whatever fails during a closing, all of the dates are drawn or none" with scenarios {
  play(() => {
    (season, manager) = (ready_to_close(), signed_in("manager"))
    closer = manager.with_header("idempotency-key", "closing")
    simulate(() => { _ = closer.post_call(Server.results.close_season(season)) })
    stages = manager.send(Server.draws.list()).map(it => it.stage)
    expect stages == [:open, :open] or stages == [:drawn, :drawn]
    closer.send(Server.results.close_season(season))
    expect holders(season) == "101 nobody"
  })
}

// ## Against a model

// It follows the ticket's words event by event, and calls none of the server's code.
data Model {
  orders: Orders,
  has: Map<Date, Text>,
  at_closing: Map<Date, Text>,
  wins: Map<Date, Text>,
  received_on: Map<Date, Date>,
  taken: Set<Date> = Set(),
  given_up: Set<(Date, Text)> = Set(),  // By apartments that had won them or been passed them.
}

fn Model.has_win(self, apartment: Str) -> Bool { @wins.values().any(it => it == apartment) }

fn Model.may_give_up(self, date: Date, today: Date) -> Bool {
  if @taken.has(date) { return today <= date }
  today < date or (today == date and time.days_between(@received_on[date], date) <= 1)
}

fn Model.give_up(edit self, date: Date, today: Date) {
  giver = @has.swap_remove(date) else panic("somebody has it")
  if @taken.has(date) { return }
  @given_up.add((date, copy giver))
  if today < date { @wins.swap_remove(date) }
  below = @orders[date][(@orders[date].find(giver) else panic("it's in the order")) + 1..]
  heir = copy (below.first_where(it => not @has_win(it)) else return)
  if time.days_between(today, date) >= 2 { @wins[date] = copy heir }
  @has[date] = heir
  @received_on[date] = today
}

fn Model.is_free(self, date: Date, today: Date) -> Bool {
  @orders.has(date) and not @has.has(date) and today <= date
}

fn Model.may_take(self, date: Date, apartment: Text, today: Date) -> Bool {
  @is_free(date, today) and not @given_up.has((date, apartment))
}

fn Model.take_date(edit self, date: Date, apartment: Text) {
  @has[date] = apartment
  @taken.add(date)
}

fn Model.chances(self, apartment: Text) -> Int {
  was_in = @orders.values().any(order => order.has(apartment))
  if was_in and not @at_closing.values().has(apartment) and not @has_win(apartment) { 2 } else { 1 }
}

fn ask_for(edit model: Model, date: Date, apartment: Text, today: Date) {
  expect (take_for(apartment, date) fails _) != model.may_take(date, apartment, today)
  if model.may_take(date, apartment, today) { model.take_date(date, apartment) }
}

test "whatever is wished, given up and taken, and whenever, a season agrees with the model" (
  seed: u32,
) with scenarios {
  set_time_limit(5m)
  play(() => {
    var rng = random.new(seed), wished = Wishes(), today = on("2027-12-21")
    (season, dates) = (season_of(year_end), [christmas_eve, christmas, new_years_eve])
    populate(four)
    for apartment in four {
      var wanted = dates.filter(date => date == new_years_eve or rng.below(4) > 0)
      rng.shuffle(edit wanted)
      enter_for([apartment], wanted)
      wished[apartment] = wanted
    }

    today = today.plus_days(rng.below(6)) else panic("that's in December")
    go_to("{today}")
    close_season(season)
    var orders = Orders()
    for details in signed_in("manager").send(Server.draws.season(season)).dates {
      drawing = details.drawing else continue
      orders[details.summary.date] = drawing.steps.map(step => step.entrant.apartment)
    }

    for _, edit wanted in wished { wanted.retain(date => date >= today) }
    has = share_by_hand(orders, wished)
    received_on = Map.of(dates, date => (date, today))
    var model = Model { orders, has, at_closing: has, wins: has, received_on }
    for _ in 0..8 {
      if rng.below(3) == 0 {
        today = today.plus_days(1) else panic("that's a date")
        go_to("{today}")
      }

      date = dates[rng.below(3)]
      if copy model.has.get(date) is some(holder) {
        expect (give_up_for(holder, date) fails _) != model.may_give_up(date, today)
        if model.may_give_up(date, today) { model.give_up(date, today) }
        if rng.below(2) == 0 { ask_for(edit model, date, holder, today) }
      }

      ask_for(edit model, dates[rng.below(3)], four[rng.below(4)], today)
      expect all_draws().map(it => it.is_free) == dates.map(day => model.is_free(day, today))
      expect dates.map(day => all_draws().first_where(it => it.date == day)?.holder)
        == dates.map(day => copy model.has.get(day))
      for listed in signed_in("manager").send(Server.apartments.list()) {
        expect listed.chances == model.chances(listed.label)
        expect listed.wins == if model.has_win(listed.label) { 1 } else { 0 }
      }
    }
  })
}

// ## On the page

test "the season's page says who has each date, and who was passed over and why"
    with scenarios, test_tabs {
  set_time_limit(2m)
  play(() => {
    season = four_have_wished()
    office = signed_in("manager").open_tab("/seasons/{season}")
    office.click("Close entries and draw")
    office.click("Draw now")
    expect office.is_visible("Checked on your device")
    expect office.texts(css(".season-dates b"))
      == ["103", "101", "102"].map(label => "Apartment {label} has the party room.")
    expect office.texts(css(".order .badge"))
      == ["Passed over", "Has the date", "Has the date", "Passed over", "Has the date"]
    expect office.texts(css(".order small"))
      == List.filled(2, "It got Christmas Day, which it ranked higher.")

    tab = signed_in("102").open_tab("/")
    expect tab.count(css(".cards > li")) == 1
    expect tab.texts(css(".season-dates p.muted"))
      == ["Your apartment didn't enter.", "You came 3rd of 3.", "That's you. Boa festa!"]
    tab.click("New Year's Eve 2027")
    tab.click("Give up the date")
    expect tab.is_visible("Nobody else is in line, and you can't get it back.")
    tab.click("Give it up")
    expect tab.is_visible("The date went to nobody")
    expect tab.texts(css(".order .badge")) == ["Passed over", "Gave it up", "Passed over"]
    expect tab.is_visible("It had a win in this season when the date reached it.")

    neighbor = signed_in("103").open_tab("/seasons/{season}")
    expect neighbor.is_visible("Checked on your device")
    expect neighbor.is_visible("You were passed over, since you had a win in this season.")
  })
}

test "an apartment's record shows a season as one loss, until it has a win"
    with scenarios, test_tabs {
  set_time_limit(2m)
  play(() => {
    close_season(four_have_wished())
    tab = signed_in("104").open_tab("/apartments/104")
    expect tab.texts(css(".stats .figure")) == ["2", "1", "0"]
    expect tab.texts(css(".attempts .badge")) == ["No extra chance", "Lost: +1 chance"]
    expect tab.has_text(css(".attempts"), "It has no win in this season, which is one loss in all.")

    give_up_for("103", christmas_eve)
    tab.reload()
    expect tab.texts(css(".stats .figure")) == ["1", "0", "1"]
    expect tab.texts(css(".attempts .badge")) == ["No extra chance", "Won"]
    expect tab.has_text(
      css(".attempts"),
      "It got another date in this season, so this isn't a loss.",
    )
  })
}
