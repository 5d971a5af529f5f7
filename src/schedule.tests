import calls { Edit }
import test_tabs { css, role }
import server/scenarios { checkpoint, wait }
import ../share/holidays { on }
import ./draws
import ./entries
import ./main { play }
import ./results
import ./scenes {
  all_draws, christmas, christmas_eve, close_draw, easter, from_now, go_to, in_four_days, inbox,
  latest_deed, lines_added, new_years_day, new_years_eve, open_for, opened, populate, replan,
  resident, season_of, signed_in, summary_of, year_end,
}

const bad_first_plan =
  "Plan the draw for a day that's at least four days after today, and no later than the holiday."

test "the manager opens a draw, edits its notice and removes it" with scenarios, test_tabs {
  play(() => {
    (ana, office) = (resident("ana", "101"), signed_in("manager").open_tab("/"))
    expect office.is_visible("No draw is open right now.")
    office.click("Open a draw")
    office.type("Holiday", "Easter, Mar 28, 2027")
    office.type("Planned day of the draw", "2027-03-29")
    office.click("Open entries")
    expect office.is_visible(bad_first_plan)
    office.type("Planned day of the draw", "2027-03-10")
    office.click("Open entries")
    expect office.address() == "/draws/2027-03-28"

    office.click("Edit the notice")
    office.type("Note to residents (optional)", "The grill is broken.")
    office.type("Planned day of the draw", "")
    office.click("Save")
    expect office.is_visible("The planned day can be changed, but not removed.")
    office.type("Planned day of the draw", "2027-03-09")
    office.click("Save")
    tab = ana.open_tab("/")
    expect tab.texts(css(".heading p")) == ["Sunday, Mar 28 · in 27 days"]
    expect tab.is_visible("The draw is planned for Mar 9.") and not tab.is_visible("Open a draw")
    tab.click("Easter 2027")
    expect tab.is_visible("From the manager: The grill is broken.")

    office.click("Remove this draw")
    office.click("Remove")
    expect office.is_visible("No draw is open right now.")
  })
}

test "a holiday has one draw a year, for its next date" with scenarios {
  play(() => {
    expect opened(:carnival) == on("2028-02-29")
    expect opened(:easter) == on("2027-03-28")
    expect opened(:easter) fails e and e.message == "That date already has a draw, for Easter."
    expect not signed_in("manager")
      .send(Server.schedule.openable())
      .any(it => it.holiday is :easter)
    go_to("2027-03-29")
    expect opened(:easter) == on("2028-04-16")
  })
}

test "two holidays that fall on one day can't both have the room" with scenarios {
  play(() => {
    go_to("2030-01-10")
    expect opened(:tiradentes) == on("2030-04-21")
    expect opened(:easter) fails e and e.message.contains("for Tiradentes Day")
  })
}

test "a draw lapses when its holiday is over" with scenarios, test_tabs {
  play(() => {
    date = opened(:easter)
    go_to("2027-03-29")
    manager = signed_in("manager")
    expect manager.send(Server.schedule.remove(date)) fails e
      and e.message == "That holiday has gone by."
    expect manager.open_tab("/draws/{date}").has_text(css("main"), "went by without a draw")
  })
}

test "a draw that's opened again, on the same day, has a new seed" with scenarios {
  play(() => {
    var fingerprints = Set<Text>()
    manager = signed_in("manager")
    for _ in 0..20 {
      date = opened(:easter)
      fingerprints.add(manager.send(Server.draws.one(date)).fingerprint)
      manager.send(Server.schedule.remove(date))
    }

    expect fingerprints.size == 20
  })
}

// ## The planned day

test "a new draw is planned four days ahead or more, and is closed from that day on"
    with scenarios {
  play(() => {
    (ana, bia, manager) = (resident("ana", "101"), resident("bia", "102"), signed_in("manager"))
    for day in [none, some(on("2027-03-04")), some(on("2027-03-29"))] {
      expect open_for(:easter, day) fails e and e.message == bad_first_plan
    }

    date = open_for(:easter, on("2027-03-05"))
    ana.send(Server.entries.enter(date, "101"))
    go_to("2027-03-04", at: 23h + 59m)
    before = (ana.send(Server.draws.one(date)), latest_deed())
    expect manager.send(Server.results.close(date)) fails e
      and e.message == "This draw can't be closed until its planned day, 5 March 2027."
    expect (ana.send(Server.draws.one(date)), latest_deed()) == before

    go_to("2027-03-05", at: 0s)
    bia.send(Server.entries.enter(date, "102"))
    manager.send(Server.results.close(date))
    expect ana.send(Server.draws.one(date)).drawing?.steps.size == 2
  })
}

test "a planned day is put off freely, brought forward with notice, and never removed"
    with scenarios {
  play(() => {
    (ana, date) = (resident("ana", "101"), open_for(:new_years_eve, on("2027-12-01")))
    ana.send(Server.entries.enter(date, "101"))
    wait(1m)
    go_to("2027-06-10")
    since = checkpoint()
    expect replan(date, none) fails e
      and e.message == "The planned day can be changed, but not removed."
    expect replan(date, on("2027-06-13")) fails e and e.message.contains("at least four days after")
    replan(date, on("2027-06-14"))
    expect latest_deed()
      == "edited the notice for New Year's Eve 2027, and changed its planned day from 1 December 2027 to 14 June 2027"

    wait(1m)
    go_to("2027-06-13")
    replan(date, on("2027-06-15"))
    expect latest_deed().ends_with("from 14 June 2027 to 15 June 2027")
    wait(1m)
    [letter] = since.outgoing_calls("MAIL ana@example.com") else panic("just one is owed")
    expect letter.header("subject") == "The draw for New Year's Eve 2027 was brought forward"
    expect letter.contains("enter your apartment before 14 June 2027,")

    go_to("2027-06-14")
    expect close_draw(date) fails e and e.message.ends_with("15 June 2027.")
  })
}

test "a holiday that's under four days away isn't offered, and can't be opened" with scenarios {
  play(() => {
    go_to("2027-12-21", at: each(0s, 23h + 59m))
    offered = signed_in("manager").send(Server.schedule.openable()).map(it => it.holiday)
    expect offered[0] is :christmas and not offered.has(:christmas_eve)
    expect open_for(:christmas_eve, on(each("2027-12-24", "2027-12-25"))) fails e
      and e.message.starts_with("That holiday is too near")
    expect open_for(:christmas, on("2027-12-25")) == on("2027-12-25")
  })
}

// Days are of March, and 0 stands for none. Today is the 10th, and the holiday is the 28th.
test "just the changes of day that NOTES.md allows are accepted" {
  (was, wanted) = (each(0, 5, 10, 12, 20, 28), each(0..=29))
  if wanted == was { return }
  now = on("2027-03-10").start_of_day() + 3h + each(0s, 24h - 1ms)
  is_refused = check_new_plan(Date.of(2027, 3, was), Date.of(2027, 3, wanted), easter, now) fails _
  earliest = if wanted < was { 14 } else { 10 }
  expect is_refused != (earliest <= wanted <= 28)
}

// ## Seasons

test "the manager opens a season, edits its notice and removes it" with scenarios, test_tabs {
  play(() => {
    office = signed_in("manager").open_tab("/")
    office.click("Open a season")
    office.type("Planned day of the draw", "2027-12-01")
    office.type(css("[role=combobox]"), "christmas d")
    office.click(role(:option, "Christmas Day, Dec 25, 2027"))
    office.click("Open entries")
    expect office.is_visible("A season needs two or more holidays.")
    office.type(css("[role=combobox]"), "year's eve")
    office.click(role(:option, "New Year's Eve, Dec 31, 2027"))
    office.click("Open entries")
    expect office.texts(css("h1")) == ["The season from Christmas Day 2027 to New Year's Eve 2027"]
    expect office.is_visible("You can close entries from Dec 1.")
    expect office.is_visible("No apartment has a wish.")

    office.click("Edit the notice")
    office.type("Note to residents (optional)", "The grill is broken.")
    office.click("Save")
    expect office.is_visible("From the manager: The grill is broken.")
    office.click("New Year's Eve 2027")
    expect office.is_visible("From the manager: The grill is broken.")
    expect not office.is_visible("Remove this draw") and not office.is_visible("Edit the notice")

    office.click("a season")
    office.click("Remove this season")
    office.click("Remove")
    expect office.is_visible("No draw is open right now.")
  })
}

test "a season opens with one email, one line, and a seed for each date" with scenarios {
  play(() => {
    _ = (resident("ana", "101"), from_now())
    go_to("2027-11-01")
    (since, season) = (checkpoint(), season_of([:new_years_eve, :christmas_eve, :christmas]))
    expect all_draws().map(it => (it.date, it.season == season, it.notice.planned_for))
      == [christmas_eve, christmas, new_years_eve].map(date => (date, true, some(on("2027-12-01"))))

    wait(1m)
    expect inbox(since, "ana")
      == ["Entries are open for the season from Christmas Eve 2027 to New Year's Eve 2027"]
    letter = since.outgoing_calls("MAIL ana@example.com")[0]
    expect letter.contains("Christmas Eve 2027, Christmas Day 2027, New Year's Eve 2027.")
    expect letter.contains("before 1 December 2027,")
    expect letter.contains("https://app.example/seasons/{season}")

    ana = signed_in("ana")
    expect Set.of(all_draws().map(it => ana.send(Server.draws.one(it.date)).fingerprint)).size == 3
    expect ana.send(Server.logbook.list(each(christmas_eve, christmas, new_years_eve), none)).lines
        .map(it => it.deed)
      == ["opened a season of Christmas Eve 2027, Christmas Day 2027, New Year's Eve 2027"]
  })
}

test "if any of a season can't be opened, none of it is" with scenarios {
  play(() => {
    _ = (resident("ana", "101"), from_now())
    go_to("2027-11-01")
    since = checkpoint()
    expect season_of([:christmas]) fails e and e.message == "A season needs two or more holidays."
    expect season_of([:christmas, :christmas]) fails e
      and e.message == "Choose each holiday only once."
    for day in ["2027-11-04", "2027-12-25"] {
      expect season_of(year_end.reversed(), day) fails e and e.message == bad_first_plan
    }

    expect signed_in("manager").send(Server.schedule.open_season(year_end, Notice {})) fails e
      and e.message == bad_first_plan
    _ = opened(:christmas)
    expect season_of(year_end) fails e
      and e.message == "That date already has a draw, for Christmas Day."
    wait(1m)
    expect inbox(since, "ana") == ["Entries are open for Christmas Day 2027"]

    go_to("2027-12-21")
    expect season_of([:christmas_eve, :new_years_eve], "2027-12-25") fails e
      and e.message.starts_with("That holiday is too near")
    go_to("2030-01-10")
    expect season_of([:easter, :christmas, :tiradentes], "2030-02-01") fails e
      and e.message.starts_with("Two of those holidays fall on one day")
    expect all_draws().map(it => it.date) == [christmas]
  })
}

test "a season's planned day is refused for the first holiday that it doesn't suit, as they're chosen"
    with scenarios {
  play(() => {
    go_to("2027-12-21")
    (wanted, day, is_too_near) = each<(List<Holiday>, Str, Bool)>(
      ([:christmas_eve, :new_years_eve], "2027-12-22", true),
      ([:new_years_eve, :christmas_eve], "2027-12-22", false),
      ([:new_years_eve, :christmas_eve, :christmas], "2027-12-26", true),
      ([:new_years_eve, :christmas, :christmas_eve], "2027-12-26", false),
    )

    too_near = "That holiday is too near, since residents get three whole days to enter."
    expect season_of(wanted, day) fails e
      and e.message == if is_too_near { too_near } else { bad_first_plan }
  })
}

test "no date of a season is closed, replanned or removed alone" with scenarios {
  play(() => {
    (ana, season) = (resident("ana", "101"), season_of(year_end))
    ana.send(Server.entries.enter(christmas, "101"))
    go_to("2027-12-01")
    manager = signed_in("manager")
    refusal = "That date is in a season, and can't be closed, changed or removed alone."
    expect manager.send(Server.results.close(christmas)) fails e and e.message == refusal
    expect manager.send(Server.schedule.remove(christmas_eve)) fails e and e.message == refusal
    expect manager.send(
      Server.schedule.set_notice(
        new_years_eve,
        Edit.of(summary_of(christmas).notice, in_four_days()),
      )
    ) fails e and e.message == refusal
    expect manager.send(Server.schedule.remove_season(season)) fails e
      and e.message == "A season can't be removed while it has entries."

    signed_in("ana").send(Server.entries.withdraw(christmas, "101"))
    manager.send(Server.schedule.remove_season(season))
    expect all_draws().is_empty()
    expect latest_deed() == "removed the season from Christmas Eve 2027 to New Year's Eve 2027"
    expect manager.send(Server.schedule.remove_season(season)) fails e and e.kind is :not_found
  })
}

test "a season is replanned as a draw is, up to its earliest holiday" with scenarios {
  play(() => {
    _ = (resident("ana", "101"), season_of(year_end), from_now())
    go_to("2027-11-01")
    since = checkpoint()
    expect replan(christmas, none) fails e and e.message.ends_with("but not removed.")
    expect replan(christmas, on("2027-11-04")) fails e and e.message.contains("at least four days")
    expect replan(christmas, christmas) fails e and e.message.contains("between today and")
    replan(christmas, christmas_eve)
    replan(christmas, on("2027-11-05"), note: "No grill.")
    expect all_draws().map(it => it.notice)
      == List.filled(3, Notice { planned_for: on("2027-11-05"), note: "No grill." })

    name = "the season from Christmas Eve 2027 to New Year's Eve 2027"
    expect latest_deed()
      == "edited the notice for {name}, and changed its planned day from 24 December 2027 to 5 November 2027"
    wait(1m)
    expect inbox(since, "ana") == ["The draw for {name} was brought forward"]
  })
}

test "a season and a single draw get the same lines and emails for a change of notice"
    with scenarios {
  play(() => {
    populate(["101", "102"])
    _ = (season_of([:christmas, :new_years_eve]), open_for(:new_years_day, on("2027-12-01")))
    for (date, name) in [
      (christmas, "the season from Christmas Day 2027 to New Year's Eve 2027"),
      (new_years_day, "New Year's Day 2028"),
    ] {
      (since, manager) = (from_now(), signed_in("manager"))
      lines = lines_added(manager, () => {
        replan(date, on("2027-12-01"), note: "No grill.")
        replan(date, on("2027-12-10"))
        expect replan(date, on("2027-03-04")) fails e and e.message.contains("at least four days")
        wait(1m)
        expect since.outgoing_calls("MAIL").is_empty()
        replan(date, on("2027-03-05"))
      })

      edited = "Manager edited the notice for {name}"
      expect lines == [
        edited,
        "{edited}, and changed its planned day from 1 December 2027 to 10 December 2027",
        "{edited}, and changed its planned day from 10 December 2027 to 5 March 2027",
      ]
      expect manager.send(Server.logbook.list(date, none)).lines.size == 4
      wait(1m)
      for label in ["101", "102"] {
        expect inbox(since, label) == ["The draw for {name} was brought forward"]
      }
    }
  })
}

test "a date that has lapsed stays as it was when its season is edited or removed" with scenarios {
  play(() => {
    season = season_of(year_end)
    go_to("2027-12-25")
    expect replan(christmas, christmas) fails e and e.message.contains("between today and")
    replan(christmas, on("2027-12-01"), note: "Last call.")
    expect all_draws().map(it => Text(it.notice.note)) == ["", "Last call.", "Last call."]
    signed_in("manager").send(Server.schedule.remove_season(season))
    expect all_draws().map(it => (it.date, it.stage)) == [(christmas_eve, :lapsed)]
  })
}
