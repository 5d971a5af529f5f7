import test_tabs { css }
import server/scenarios { checkpoint, move_clock }
import ../share/holidays { on }
import ./account { signed_in }
import ./homes { resident }
import ./main { play }
import ./draws

fn scene_time() -> Moment {
  Moment.checked_from_ms(checkpoint().at) else panic("that's a real time")
}

pub fn in_four_days() -> Notice {
  Notice { planned_for: holidays.day_of(scene_time()).plus_days(4) }
}

// Has the manager open the holiday's next draw, planned for four days on, and returns its date.
pub fn opened(holiday: Holiday) -> Date {
  signed_in("manager").send(Server.schedule.open(holiday, in_four_days()))
}

// Moves the clock to that day in Brasília, at noon by default. A long jump signs everyone out.
pub fn go_to(day: Str, at: Duration = 12h) {
  move_clock(on(day).start_of_day() + 3h + at - scene_time())
}

fn planned_day(date: Date) -> Date {
  notice = signed_in("manager").send(Server.draws.one(date)).summary.notice
  notice.planned_for else panic("it was opened with one")
}

pub fn go_to_planned_day(date: Date) { go_to("{planned_day(date)}") }

test "the manager opens a draw, edits its notice and removes it" with scenarios, test_tabs {
  play(() => {
    (ana, office) = (resident("ana", "101"), signed_in("manager").open_tab("/"))
    expect office.is_visible("No draw is open right now.")
    office.click("Open a draw")
    office.type("Holiday", "Easter, Mar 28, 2027")
    office.type("Planned day of the draw (optional)", "2027-03-29")
    office.click("Open entries")
    expect office.is_visible("Plan the draw for a day between today and the holiday.")
    office.type("Planned day of the draw (optional)", "2027-03-10")
    office.click("Open entries")
    expect office.address() == "/draws/2027-03-28"

    office.click("Edit the notice")
    office.type("Note to residents (optional)", "The grill is broken.")
    office.click("Save")
    tab = ana.open_tab("/")
    expect tab.texts(css(".heading p")) == ["Sunday, Mar 28 · in 27 days"]
    expect tab.is_visible("The draw is planned for Mar 10.") and not tab.is_visible("Open a draw")
    tab.click("Easter 2027")
    expect tab.is_visible("From the manager: The grill is broken.")

    office.click("Remove this draw")
    office.click("Remove")
    expect office.is_visible("No draw is open right now.")
  })
}

test "a holiday has one draw a year, for its next date" with scenarios {
  play(() => {
    expect opened(:carnival) == on("2028-02-29")
    expect opened(:easter) == on("2027-03-28")
    expect opened(:easter) fails e and e.message == "That date already has a draw, for Easter."
    expect not signed_in("manager")
      .send(Server.schedule.openable())
      .any(it => it.holiday is :easter)
    go_to("2027-03-29")
    expect opened(:easter) == on("2028-04-16")
  })
}

test "two holidays that fall on one day can't both have the room" with scenarios {
  play(() => {
    go_to("2030-01-10")
    expect opened(:tiradentes) == on("2030-04-21")
    expect opened(:easter) fails e and e.message.contains("for Tiradentes Day")
  })
}

test "a draw lapses when its holiday is over" with scenarios, test_tabs {
  play(() => {
    date = opened(:easter)
    go_to("2027-03-29")
    manager = signed_in("manager")
    expect manager.send(Server.schedule.remove(date)) fails e
      and e.message == "That holiday has gone by."
    expect manager.open_tab("/draws/{date}").has_text(css("main"), "went by without a draw")
  })
}

test "a draw that's opened again, on the same day, has a new seed" with scenarios {
  play(() => {
    var fingerprints = Set<Text>()
    manager = signed_in("manager")
    for _ in 0..20 {
      date = opened(:easter)
      fingerprints.add(manager.send(Server.draws.one(date)).fingerprint)
      manager.send(Server.schedule.remove(date))
    }

    expect fingerprints.size == 20
  })
}
