import tasks
import test_tabs { css }
import server/scenarios { move_clock, stored_rows, wait }
import ../share/holidays { on }
import ./apartments
import ./draws
import ./entries
import ./give_ups
import ./homes
import ./main { play }
import ./scenes {
  chances, christmas, close_draw, close_season, drawn, easter, enter_for, entered, from_now,
  give_up_for, go_to, held_back, holders, inbox, joined, latest_deed, move, new_years_day, opened,
  populate, resident, rows, season_with_orders, seen_at_home, signed_in, summary_of, take_for,
  three, wins,
}

// It's 1 December. 101 has Christmas, 102 is next for it, and New Year's Day went to nobody.
fn new_years_day_left_over() -> Text {
  season = season_with_orders([:christmas, :new_years_day], ["101 102"])
  populate(three)
  enter_for(["101"], [christmas, new_years_day])
  enter_for(["102"], [christmas])
  _ = from_now()
  go_to("2027-12-01")
  close_season(season)
  season
}

// It's 10 March. 101 was alone in the draw for Easter, and has given it up.
fn easter_given_up() {
  populate(three)
  _ = (drawn(:easter, ["101"]), from_now())
  go_to("2027-03-10")
  give_up_for("101", easter)
}

test "an apartment that entered nothing takes a free date, and the next to ask is told who has it"
    with scenarios, test_tabs {
  play(() => {
    season = new_years_day_left_over()
    expect not summary_of(christmas).is_free and summary_of(new_years_day).is_free
    (cida, since) = (resident("Cida", "103"), from_now())
    cida.send(Server.takings.take_date(new_years_day, "103"))
    expect holders(season) == "101 103" and not summary_of(new_years_day).is_free
    expect take_for("102", new_years_day) fails e
      and e.message == "Apartment 103 already has this date."
    wait(1m)
    expect three.map(it => inbox(since, it).join("; "))
      == ["", "", "Your apartment took New Year's Day 2028"]
    expect since.outgoing_calls("MAIL 103@example.com")[0].contains("Cida took the date for 103")
    expect chances() == [1, 2, 1] and wins() == [1, 0, 0]

    tab = cida.open_tab("/logbook?draw={new_years_day}")
    expect tab.texts(css(".logbook div > span"))[0]
      == "Cida took New Year's Day 2028 on behalf of 103."
    tab.visit("/seasons/{season}")
    expect tab.is_visible("Checked on your device")
    tab.visit("/draws/{new_years_day}")
    expect tab.is_visible("Checked on your device")
    tab.close()

    go_to("2028-11-01")
    expect held_back(entered(:new_years_day, three)).is_empty()
  })
}

test "an apartment that took a date keeps its loss, and can still be passed another"
    with scenarios {
  play(() => {
    season = new_years_day_left_over()
    take_for("102", new_years_day)
    expect chances() == [1, 2, 1]
    go_to("2027-12-10")
    give_up_for("101", christmas)
    expect holders(season) == "102 102" and wins() == [0, 1, 0] and chances() == [1, 1, 1]
  })
}

test "a season's winner can take a second date, which isn't a second win" with scenarios {
  play(() => {
    season = new_years_day_left_over()
    take_for("101", new_years_day)
    expect holders(season) == "101 101" and wins() == [1, 0, 0]
    go_to("2028-11-01")
    expect held_back(entered(:christmas, three)) == ["101"]
      and held_back(entered(:new_years_day, three)).is_empty()
  })
}

test "of two apartments that ask together, just one gets the date" with scenarios {
  play(() => {
    _ = new_years_day_left_over()
    askers: List<Text> = ["102", "103"]
    requests = askers.map(it => signed_in(it).new_call(Server.takings.take_date(new_years_day, it)))
    simulate(only: [], () => {
      replies = tasks.map_index(2, i => requests[i].send())
      first = if replies[0].status() == 200 { 0 } else { 1 }
      expect replies[first].status() == 200 and replies[1 - first].status() == 400
      expect replies[1 - first].body.contains("Apartment {askers[first]} already has this date.")
      expect summary_of(new_years_day).holder == askers[first] and stored_rows("takings").size == 1
    })
  })
}

test "a winner that gave up on the holiday still comes last, though a neighbor takes the date"
    with scenarios {
  play(() => {
    populate(three)
    _ = entered(:christmas, ["101"])
    go_to("2027-12-24")
    close_draw(christmas)
    go_to("2027-12-25")
    give_up_for("101", christmas)
    take_for("102", christmas)
    expect summary_of(christmas).holder == "102"
    go_to("2028-11-01")
    expect held_back(entered(:christmas, three)) == ["101"]
  })
}

fn expect_refused(name: Str, apartment: Text, date: Date, reason: Str) {
  since = from_now()
  before = (signed_in("manager").send(Server.draws.list()), latest_deed())
  expect signed_in(name).send(Server.takings.take_date(date, apartment)) fails e
    and e.message == reason
  wait(1m)
  expect (signed_in("manager").send(Server.draws.list()), latest_deed()) == before
  expect stored_rows("takings").is_empty() and since.outgoing_calls("MAIL").is_empty()
}

test "a date that isn't free can't be taken" with scenarios {
  play(() => {
    easter_given_up()
    (lapsed, open, (won, _)) =
      (opened(:good_friday), opened(:christmas), drawn(:labor_day, ["101"]))
    _ = from_now()
    go_to("2027-03-29", at: 0s)
    for date in [on("2027-04-21"), open, lapsed] {
      expect_refused("102", "102", date, "That date hasn't been drawn.")
    }

    expect_refused("102", "102", won, "Apartment 101 already has this date.")
    expect_refused("102", "102", easter, "That holiday has gone by.")
    expect [lapsed, open, won, easter].all(date => not summary_of(date).is_free)
  })
}

test "only someone who lives in an apartment can take a date for it" with scenarios {
  play(() => {
    easter_given_up()
    _ = joined("newcomer")
    for name in ["newcomer", "manager", "103"] {
      expect_refused(name, "102", easter, "Only someone who lives in 102 can do that.")
    }

    expect summary_of(easter).is_free
  })
}

test "an apartment can't take back a date that it won or was passed, and gave up" with scenarios {
  play(() => {
    populate(three)
    (_, order) = drawn(:easter, ["101", "102"])
    for label in order { give_up_for(label, easter) }
    for label in order {
      expect_refused(label, label, easter, "{label} gave up this date, so it can't get it back.")
    }

    take_for("103", easter)
  })
}

// ## Giving up a date that was taken

test "a taken date can be given up on its holiday and taken again, and nobody wins or loses"
    with scenarios {
  play(() => {
    easter_given_up()
    go_to("2027-03-11")
    resident("bia", "102").send(Server.takings.take_date(easter, "102"))
    go_to("2027-03-12")
    move("manager", "102")
    expect give_up_for("102", easter, by: "manager") fails e and e.message.contains("wait a week")

    since = from_now()
    go_to("2027-03-28")
    give_up_for("102", easter, by: "bia")
    expect summary_of(easter).is_free and latest_deed() == "gave up Easter 2027 on behalf of 102"
    wait(1m)
    expect three.map(it => inbox(since, it).join("; "))
      == ["", "Your apartment gave up Easter 2027", ""]

    go_to("2027-03-28", at: 23h)
    take_for("103", easter)
    expect summary_of(easter).holder == "103" and chances() == [1, 1, 1] and wins() == [0, 0, 0]
    go_to("2028-01-10")
    expect held_back(entered(:easter, three)).is_empty()
  })
}

test "someone who moved in after a date was taken waits 168 hours to give it up" with scenarios {
  play(() => {
    easter_given_up()
    take_for("102", easter)
    go_to("2027-03-12")
    move("manager", "102")
    move_clock(168h - 1m)
    expect give_up_for("102", easter, by: "manager") fails e
      and e.kind is :forbidden
      and e.message.contains("Ask another of its residents, or wait a week")
    move_clock(1m)
    give_up_for("102", easter, by: "manager")
    expect summary_of(easter).is_free
  })
}

test "the wait goes by the taking, and not by an entry in the same draw" with scenarios {
  play(() => {
    _ = new_years_day_left_over()
    rui = resident("rui", "101")
    take_for("101", new_years_day)
    rui.send(Server.give_ups.give_up(new_years_day, "101"))
    expect rui.send(Server.give_ups.give_up(christmas, "101")) fails e
      and e.message.contains("wait a week")
  })
}

test "only its taker gives a date up, just once, and until the holiday ends" with scenarios {
  play(() => {
    easter_given_up()
    take_for("102", easter)
    expect give_up_for("102", easter, by: "103") fails e and e.kind is :forbidden
    for label in ["101", "103"] {
      expect give_up_for(label, easter) fails e and e.message.contains("doesn't have this date")
    }

    go_to("2027-03-28", at: 23h + 58m)
    give_up_for("102", easter)
    expect give_up_for("102", easter) fails e and e.message.contains("doesn't have this date")

    take_for("103", easter)
    go_to("2027-03-29", at: 0s)
    expect give_up_for("103", easter) fails e and e.message == "It's too late to give up this date."
  })
}

test "two requests race a giving up: one gets the date, or both were too early" with scenarios {
  play(() => {
    easter_given_up()
    take_for("102", easter)
    requests = [
      signed_in("103").new_call(Server.takings.take_date(easter, "103")),
      signed_in("102").new_call(Server.give_ups.give_up(easter, "102")),
      resident("104", "104").new_call(Server.takings.take_date(easter, "104")),
    ]

    simulate(only: [], () => {
      statuses = tasks.map_index(3, i => requests[i].send().status())
      holder = summary_of(easter).holder
      expect statuses
        == [if holder == "103" { 200 } else { 400 }, 200, if holder == "104" { 200 } else { 400 }]
    })
  })
}

// ## Taking a date again

// It's 12 March. Bia has always lived in 102, where the manager took Easter, gave it up and left.
fn after_the_managers_stay() {
  easter_given_up()
  _ = resident("bia", "102")
  go_to("2027-03-11")
  move("manager", "102")
  signed_in("manager").send(Server.takings.take_date(easter, "102"))
  give_up_for("102", easter, by: "manager")
  signed_in("manager").send(Server.homes.unassign(seen_at_home("manager")))
  go_to("2027-03-12")
}

test "a manager's short stay doesn't bar an apartment from a free date" with scenarios, test_tabs {
  play(() => {
    after_the_managers_stay()
    _ = resident("cida", "102")
    tab = signed_in("bia").open_tab("/")
    tab.click("Take Easter 2027 for 102")
    expect summary_of(easter).holder == "102"
    tab.visit("/apartments/102")
    expect tab.texts(css(".taken a, .taken .badge")) == ["Easter 2027", "Took the date"]

    // The wait goes by Bia's taking, and not by the manager's.
    _ = resident("dora", "102")
    expect give_up_for("102", easter, by: "dora") fails e and e.message.contains("wait a week")
    give_up_for("102", easter, by: "cida")
    expect take_for("101", easter) fails e
      and e.message == "101 gave up this date, so it can't get it back."
    expect summary_of(easter).is_free and chances() == [1, 1, 1]
  })
}

test "a date is taken and given up until its holiday ends, by old residents and new"
    with scenarios {
  play(() => {
    easter_given_up()
    go_to("2027-03-27")
    take_for("102", easter)
    give_up_for("102", easter)
    _ = resident("bia", "102")
    go_to("2027-03-28", at: 23h + 50m)
    take_for("102", easter, by: "bia")
    give_up_for("102", easter, by: "bia")
    take_for("102", easter)

    go_to("2027-03-29", at: 0s)
    expect give_up_for("102", easter, by: each("102", "bia")) fails e
      and e.message == "It's too late to give up this date."
    expect summary_of(easter).holder == "102" and wins() == [0, 0, 0] and chances() == [1, 1, 1]
  })
}

test "each person can take a date 50 times in a day, and can always give it up" with scenarios {
  play(() => {
    after_the_managers_stay()
    (bia, cida) = (signed_in("bia"), resident("cida", "102"))
    for _ in 0..50 {
      bia.send(Server.takings.take_date(easter, "102"))
      bia.send(Server.give_ups.give_up(easter, "102"))
    }

    limit = "That's too many changes for one day. Try again tomorrow."
    expect bia.send(Server.takings.take_date(easter, "102")) fails e and e.message == limit
    expect bia.send(Server.entries.withdraw(easter, "102")) fails e and e.message == limit
    cida.send(Server.takings.take_date(easter, "102"))
    bia.send(Server.give_ups.give_up(easter, "102"))
  })
}

// ## On the page

const free_notice = "Free The first apartment to ask gets it, and it isn't a win or a loss."

test "a single draw shows that it's free, then who took it, and is free again once given up"
    with scenarios, test_tabs {
  play(() => {
    easter_given_up()
    path = each("/", "/draws/2027-03-28")
    [ana, bia, office] = ["101", "102", "manager"].map(name => signed_in(name).open_tab(path))
      else panic("there are three")
    expect office.texts(css(".free-date p, .free-date button")) == [free_notice]
    expect ana.texts(css(".free-date p, .free-date button"))
      == [free_notice, "101 gave it up, so it can't get it back."]

    bia.click("Take Easter 2027 for 102")
    expect bia.is_visible("That's you. Boa festa!") and not bia.is_visible(free_notice)
    ana.reload()
    expect ana.has_text(css("main"), "Apartment 102 took the date, and has the party room")

    bia.visit("/draws/{easter}")
    expect bia.is_visible("The date was free, so taking it is neither a win nor a loss.")
    expect not bia.has_text(css(".holder"), "on the eve")
    expect bia.texts(css(".order .badge")) == ["Gave it up"]
    expect bia.is_visible("You can until the end of Mar 28.")
    bia.click("Give up the date")
    expect bia.is_visible("It will be free again, for the first apartment that asks.")
    bia.click("Give it up")
    expect bia.texts(css(".free-date p, .free-date button")) == [free_notice, "Take it for 102"]
  })
}

test "a season shows its free date, and someone who asks just too late is told who has it"
    with scenarios, test_tabs {
  play(() => {
    season = new_years_day_left_over()
    path = if each(false, true) { "/" } else { "/seasons/{season}" }
    tab = signed_in("102").open_tab(path)
    expect tab.texts(css(".season-dates li:last-child .free-date p")) == [free_notice]
    expect tab.count(css(".free-date")) == 1
    tab.set_network(:late_request(5s))
    tab.click("Take New Year's Day 2028 for 102")
    take_for("103", new_years_day)
    tab.set_network(:ok)
    test_tabs.wait(6s)
    expect tab.has_text(css("body"), "Apartment 103 already has this date.")
    expect tab.count(css(".free-date")) == 0
    expect tab.texts(css(".season-dates b")) == [
      "Apartment 101 has the party room.",
      "Apartment 103 took the date, and has the party room.",
    ]
  })
}

test "once its holiday has ended, a date isn't free, and its page says who took it"
    with scenarios, test_tabs {
  play(() => {
    easter_given_up()
    is_taken = each(false, true)
    if is_taken { take_for("102", easter) }
    go_to("2027-03-29", at: 0s)
    tab = signed_in("102").open_tab("/draws/{easter}")
    expect tab.count(css(".free-date")) == 0 and not tab.is_visible("Give up the date")
    expect tab.is_visible("Apartment 102 took the date, and had the party room") == is_taken
  })
}

test "an apartment's record and the results say that it took a date" with scenarios, test_tabs {
  play(() => {
    _ = new_years_day_left_over()
    tab = signed_in("102").open_tab("/apartments/101")
    expect not tab.is_visible("Free dates that it took")
    take_for("103", new_years_day)
    give_up_for("103", new_years_day)
    take_for("101", new_years_day)

    tab.reload()
    expect tab.texts(css(".taken a, .taken .badge")) == ["New Year's Day 2028", "Took the date"]
    expect tab.texts(css(".attempts .badge")) == ["No extra chance", "Won"]
    expect tab.texts(css(".stats .figure")) == ["1", "0", "1"]
    tab.visit("/apartments/103")
    expect tab.texts(css(".taken .badge")) == ["Took it, and gave it up"]
    expect tab.texts(css(".stats .figure")) == ["1", "0", "0"]
    tab.visit("/results")
    expect rows(tab, "table", 5) == [
      "New Year's Day | Jan 1, 2028 | 101 took it | 1 | –",
      "Christmas Day | Dec 25, 2027 | 101 | 2 | 2nd",
    ]
  })
}

test "an apartment keeps a date that it took when its residents leave, and can't be removed"
    with scenarios {
  play(() => {
    easter_given_up()
    take_for("102", easter)
    manager = signed_in("manager")
    manager.send(Server.homes.unassign(seen_at_home("102")))
    expect manager.send(Server.apartments.remove("102")) fails e
      and e.message == "An apartment that has residents, entries or taken dates can't be removed."
    expect summary_of(easter).holder == "102"
  })
}
