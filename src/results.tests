import calls { Edit }
import tasks
import test_tabs { css }
import server/scenarios { Reply, checkpoint, move_clock, power_loss, start, wait }
import ../share/holidays { on }
import ./account
import ./apartments
import ./draws
import ./entries
import ./give_ups
import ./main { play }
import ./people
import ./scenes {
  close_draw, drawing_of, drawn, enter_for, go_to, go_to_planned_day, in_four_days, invited, move,
  opened, populate, resident, signed_in,
}
import ./schedule { Notice }

test "losers get more chances, and last year's winner comes last" with scenarios {
  play(() => {
    populate(["101", "102", "103", "104"])
    (_, first) = drawn(:easter, ["101", "102", "103"])
    expect first.sorted() == ["101", "102", "103"]

    go_to("2028-01-10")
    (date, second) = drawn(:easter, ["101", "102", "103", "104"])
    drawing = drawing_of(signed_in("104"), date)
    expect second.last() == first[0]
    for entrant in drawing.entrants {
      expect entrant.chances() == if first[1..].has(entrant.apartment) { 2 } else { 1 }
    }

    expect drawing.steps[0].ticket_count == 5
  })
}

test "a draw that has been made can't be run again, changed or removed" with scenarios {
  play(() => {
    populate(["101", "102", "103"])
    ((date, _), manager) = (drawn(:easter, ["101", "102"]), signed_in("manager"))
    before = drawing_of(manager, date)
    power_loss()
    start([])

    refusal = "This draw has already been made, and can't be changed."
    expect manager.send(Server.results.close(date)) fails e and e.message == refusal
    expect manager.send(Server.schedule.remove(date)) fails e and e.message == refusal
    expect enter_for(["103"], [date]) fails e and e.message == refusal
    expect signed_in("101").send(Server.entries.withdraw(date, "101")) fails e
      and e.message == refusal
    expect opened(:easter) fails e and e.message.contains("already has a draw")
    expect drawing_of(manager, date) == before
  })
}

test "only a manager closes a draw, and not an empty one or one that's past" with scenarios {
  play(() => {
    (ana, date) = (resident("101", "101"), opened(:easter))
    go_to_planned_day(date)
    expect close_draw(date) fails e
      and e.message == "Nobody has entered, so there's nothing to draw."
    enter_for(["101"], [date])
    expect ana.send(Server.results.close(date)) fails e and e.kind is :forbidden
    go_to("2027-03-29")
    expect close_draw(date) fails e and e.message == "That holiday has gone by."
  })
}

test "two closings race an entry: there's one draw, with every accepted entry" with scenarios {
  play(() => {
    populate(["101"])
    (late, manager, date) = (resident("102", "102"), signed_in("manager"), opened(:easter))
    enter_for(["101"], [date])
    go_to_planned_day(date)
    requests = [
      manager.new_call(Server.results.close(date)),
      late.new_call(Server.entries.enter(date, "102")),
      manager.new_call(Server.results.close(date)),
    ]

    simulate(only: [], () => {
      worked = tasks.map_index(3, i => requests[i].send().status() < 300)
      expect worked[0] != worked[2]
      expect drawing_of(manager, date).steps.size == if worked[1] { 2 } else { 1 }
    })
  })
}

test "a withdrawal races a closing: it's accepted just if it's left out of the order"
    with scenarios {
  play(() => {
    populate(["101", "102"])
    (manager, date) = (signed_in("manager"), opened(:easter))
    enter_for(["101", "102"], [date])
    go_to_planned_day(date)
    requests = [
      manager.new_call(Server.results.close(date)),
      signed_in("102").new_call(Server.entries.withdraw(date, "102")),
    ]

    simulate(only: [], () => {
      statuses = tasks.map_index(2, i => requests[i].send().status())
      is_left_out = drawing_of(manager, date).steps.size == 1
      expect statuses == [200, if is_left_out { 200 } else { 400 }]
    })
  })
}

test "a closing races another manager who puts the draw off: just one of them works"
    with scenarios {
  play(() => {
    populate(["101"])
    (manager, (other, _)) = (signed_in("manager"), invited("bo", :manager))
    (date, notice) = (opened(:easter), in_four_days())
    enter_for(["101"], [date])
    go_to_planned_day(date)
    requests = [
      manager.new_call(Server.results.close(date)),
      other.new_call(Server.schedule.set_notice(date, Edit.of(notice, in_four_days()))),
    ]

    simulate(only: [], () => {
      statuses = tasks.map_index(2, i => requests[i].send().status())
      is_drawn = manager.send(Server.draws.one(date)).drawing is not none
      expect statuses == if is_drawn { [200, 400] } else { [400, 200] }
    })
  })
}

test "whatever fails during a closing, the order is the one that was sealed" with scenarios {
  play(() => {
    populate(["101", "102"])
    (manager, date) = (signed_in("manager"), opened(:easter))
    enter_for(["101", "102"], [date])
    go_to_planned_day(date)
    sealed = manager.send(Server.draws.one(date)).fingerprint
    closer = manager.with_header("idempotency-key", "closing")
    simulate(() => { _ = closer.post_call(Server.results.close(date)) })
    closer.send(Server.results.close(date))

    drawing = drawing_of(manager, date)
    expect lottery.fingerprint(drawing.seed) == sealed
    expect drawing.steps == lottery.draw(drawing.entrants, drawing.seed)
  })
}

test "nobody is sent the seed until the draw is made" with scenarios, test_tabs {
  play(() => {
    populate(["101"])
    (since, manager, date) = (checkpoint(), signed_in("manager"), opened(:easter))
    enter_for(["101"], [date])
    go_to_planned_day(date)
    office = manager.open_tab("/")
    office.click("Easter 2027")
    received_while_open = office.received_text()
    office.click("Close entries and draw")
    office.click("Draw now")

    seed = drawing_of(manager, date).seed
    expect office.received_text().contains(seed) and not received_while_open.contains(seed)
    expect since.places_reached(seed).is_empty()
  })
}

test "a manager can't open a draw, enter it and close it before the neighbors can" with scenarios {
  play(() => {
    move("manager", "104")
    (manager, notice) = (signed_in("manager"), Notice { planned_for: on("2027-12-01") })
    date = manager.send(Server.schedule.open(:new_years_eve, notice))
    manager.send(Server.entries.enter(date, "104"))
    expect manager.send(Server.results.close(date)) fails e
      and e.message == "This draw can't be closed until its planned day, 1 December 2027."
    expect manager.send(Server.draws.one(date)).summary.stage is :open
  })
}

// No scene can open these any more.
test "a draw that an earlier release opened waits for its planned day, if it has one" {
  (tomorrow, midnight) = (on("2027-03-02"), on("2027-03-02").start_of_day() + 3h)
  check_not_early(none, midnight - 1ms)
  expect check_not_early(tomorrow, midnight - 1ms) fails _
  check_not_early(tomorrow, midnight)
}

test "until the planned day, residents are told to enter and the manager to wait"
    with scenarios, test_tabs {
  play(() => {
    populate(["101"])
    notice = Notice { planned_for: on("2027-03-10") }
    date = signed_in("manager").send(Server.schedule.open(:easter, notice))
    enter_for(["101"], [date])
    go_to("2027-03-09", at: 23h + 59m)
    (tab, office) =
      (signed_in("101").open_tab("/draws/{date}"), signed_in("manager").open_tab("/draws/{date}"))
    expect tab.is_visible("The draw is planned for Mar 10. Enter before that day.")
    expect office.is_visible("You can close entries from Mar 10.")
    expect not office.is_visible("Close entries and draw")

    test_tabs.wait(2m)
    expect tab.is_visible("The draw is planned for Mar 10. Entries can close at any moment.")
    expect not tab.is_visible("Close entries and draw")
    expect not office.is_visible("You can close entries from Mar 10.")
    office.click("Close entries and draw")
    expect office.has_text(css("dialog"), "1 apartment has entered.")
    office.click("Cancel")
    expect office.is_visible("Entries are open")
  })
}

test "someone who enters just after the closing is told why they can't" with scenarios, test_tabs {
  play(() => {
    populate(["101", "102"])
    date = opened(:easter)
    enter_for(["101"], [date])
    go_to_planned_day(date)
    tab = signed_in("102").open_tab("/")
    tab.set_network(:late_request(5s))
    tab.click("Enter 102 for Easter 2027")
    close_draw(date)
    tab.set_network(:ok)
    test_tabs.wait(6s)
    expect tab.has_text(css("body"), "This draw has already been made, and can't be changed.")
    expect tab.is_visible("Your apartment didn't enter.")
  })
}

test "a draw can still be entered and made on its holiday" with scenarios {
  play(() => {
    (_, date) = (resident("101", "101"), opened(:easter))
    go_to("2027-03-28")
    manager = signed_in("manager")
    expect manager.send(Server.draws.one(date)).summary.stage is :open
    enter_for(["101"], [date])
    manager.send(Server.results.close(date))
    expect manager.send(Server.draws.one(date)).summary.holder == "101"
  })
}

test "tickets are numbered by block, and then by floor" with scenarios {
  play(() => {
    date = opened(:easter)
    for (name, apartment) in [("ana", "B-101"), ("bia", "A-1001"), ("caio", "A-901")] {
      resident(name, apartment).send(Server.entries.enter(date, Text(apartment)))
    }

    entrants = signed_in("ana").send(Server.draws.one(date)).entrants
    expect entrants.map(entrant => entrant.apartment) == ["A-901", "A-1001", "B-101"]
  })
}

// What the manager, an entrant and another resident are sent while an Easter draw is open, with its
// fingerprint left out. The draw is then removed and the clock put back, so that the next call
// differs only in its seed.
fn sent_about_an_open_draw() -> List<Text> {
  (since, opener, date) = (checkpoint(), signed_in("manager"), on("2027-03-28"))
  opening = opener.post_call(Server.schedule.open(:easter, in_four_days()))
  var replies: List<Reply> = [opening, opener.post_call(Server.results.close(date))]
  move_clock(96h)
  (manager, ana) = (signed_in("manager"), signed_in("101"))
  replies.push(manager.post_call(Server.results.close(date)))
  enter_for(["101", "102"], [date])

  var sent = List<Text>()
  for client in [copy manager, copy ana, signed_in("103")] {
    replies.append([
      client.post_call(Server.account.me()),
      client.post_call(Server.apartments.list()),
      client.post_call(Server.apartments.one("101")),
      client.post_call(Server.draws.list()),
      client.post_call(Server.draws.one(date)),
      client.post_call(Server.give_ups.give_up(date, "101")),
      client.post_call(Server.people.list()),
      client.post_call(Server.schedule.openable()),
      client.post_call(Server.schedule.remove(date)),
    ])
    sent.append(client.send(Server.logbook.list(date, none)).lines[..3].map(line => line.deed))
  }

  fingerprint = ana.send(Server.draws.one(date)).fingerprint
  for label in ["101", "102"] {
    replies.push(signed_in(label).post_call(Server.entries.withdraw(date, Text(label))))
  }

  replies.push(manager.post_call(Server.schedule.remove(date)))
  wait(1m)
  mail = since.outgoing_calls("MAIL").map(it => "{it.header("subject")}: {it.body}")
  expect mail.size == 3
  move_clock(-96h)
  sent + mail + replies.map(it => "{it.status()} {it.body.replace(fingerprint, "")}")
}

// With this many seeds, even one leaked bit would show.
test "an open draw looks the same whatever its seed, apart from the fingerprint" with scenarios {
  play(() => {
    populate(["101", "102", "103"])
    wait(1m)
    first = sent_about_an_open_draw()
    for _ in 0..20 { expect sent_about_an_open_draw() == first }
  })
}
