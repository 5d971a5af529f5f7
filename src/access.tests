import calls { Edit }
import time { Date }
import server/access_test { Customer }
import server/request_search
import server/scenarios { Reply, TestClient, anonymous, checkpoint, wait }
import server/two_worlds
import ../share/holidays { Holiday, on }
import ./account
import ./apartments
import ./draws
import ./entries
import ./give_ups
import ./homes
import ./main { play }
import ./people
import ./reset
import ./results
import ./scenes {
  close_draw, go_to_planned_day, id_of, in_four_days, invited, joined, mailed_code, move, opened,
  resident, seen_at_home, signed_in, year_end,
}
import ./schedule { Notice }
import ./takings
import ./wishes

// This fails if a user can see or change what's another's, or use what's only for managers. It
// finds each export by itself. What's meant for every resident is listed as shared.
test "each route keeps users apart" with scenarios {
  set_time_limit(5m)
  access_test.run(play, set_up_household, [
    :shared("/_calls/account/join"),
    :shared("/_calls/reset/*"),
    :shared("/_calls/apartments/list"),
    :shared("/_calls/apartments/one"),
    :shared("/_calls/draws/*"),
    :shared("/_calls/logbook/list"),
    // Every household uses the same draws. The apartment that's named beside the date isn't shared.
    :shared_input("/_calls/entries/* /_calls/give_ups/* /_calls/takings/*", "date"),
    :shared_input("/_calls/wishes/*", "season"),
    :shared_input("/_calls/wishes/*", "ranking"),
  ])
}

// The test above lets a `:shared` route send anything. This one plays a scene twice, changing only
// a secret, and fails if any route then sends an outsider something different.
test "only a manager can tell what someone's email address is" with scenarios {
  set_time_limit(5m)
  two_worlds.run(play, worlds => {
    (manager, bo) = (signed_in("manager"), resident("bo", "101"))
    expect bo.post_call(Server.schedule.open(:easter, in_four_days())).status() == 403
    try_other_calls(bo)
    _ = worlds.secretly_either(
      owner: manager,
      outsiders: [bo, anonymous()],
      () => manager.post_call(Server.people.invite("Ann", "ann@example.com", none)),
      () => manager.post_call(Server.people.invite("Ann", "amy@example.com", none)),
    )
  })
}

test "a neighbor can't tell a resident's address from anything that becomes of them"
    with scenarios {
  set_time_limit(5m)
  (is_invited, leaves) = each((false, false), (true, true))

  // Replays of these would bring Ann's mailed code or her password, and whoever has one is meant to
  // learn that her account exists. So the scene tries them with guesses.
  two_worlds.run(
    play,
    except: ["POST /_calls/account/join", "POST /_calls/account/sign_in"],
    worlds => {
      (manager, bo) = (signed_in("manager"), resident("bo", "101"))
      (open_date, since) = (opened(:christmas), checkpoint())
      _ = worlds.secretly_either(
        owner: manager,
        outsiders: [copy bo, anonymous()],
        () => live_with_bo("first.secret", is_invited, leaves, open_date),
        () => live_with_bo("other.longer.secret", is_invited, leaves, open_date),
      )

      guess = "first.secret@example.com"
      for outsider in [copy bo, anonymous()] {
        for code in [none, some(Text("aaaa-aaaa-aaaa"))] {
          _ = outsider.post_call(Server.account.join("Eve", guess, "a-guessed-one", code))
        }

        _ = outsider.post_call(Server.account.sign_in(guess, "a-guessed-one"))
        _ = outsider.post_call(Server.reset.send_link(guess))
      }

      try_other_calls(bo)

      // This refusal names whoever made the entry.
      expect bo.post_call(Server.entries.enter(open_date, "101")).status() == 400

      // two_worlds doesn't compare mail.
      wait(1m)
      letters = since.outgoing_calls("MAIL bo@example.com")
      expect letters.size >= 4 and not letters.any(letter => letter.contains("secret"))
    },
  )
}

// Someone whose address starts with `mailbox` moves into 101, and does all that leaves a trace for
// neighbors to see. They go by the same names whatever it is.
fn live_with_bo(mailbox: Str, is_invited: Bool, leaves: Bool, open_date: Date) -> Reply {
  (manager, address, since) = (signed_in("manager"), "{mailbox}@example.com", checkpoint())
  if is_invited {
    manager.send(Server.people.invite("Anne", address, "101"))
    manager.send(Server.people.invite("Ann", address, "101"))
    wait(1m)
    anonymous().send(Server.reset.set_password(mailed_code(mailbox, since), "a-password"))
  } else {
    _ = anonymous().post_call(Server.account.join("Ann", address, "a-password", none))
    code = mailed_code(mailbox, since)
    anonymous().send(Server.account.join("Ann", address, "a-password", code))
    move(mailbox, "101")
  }

  id = id_of(manager, mailbox)
  manager.send(Server.people.set_role(id, :manager))
  ann = signed_in(mailbox)
  _ = ann.send(Server.account.rename(Edit.of("Ann", "Annie")))
  open_by_mistake(ann)
  date = ann.send(Server.schedule.open(:easter, in_four_days()))
  ann.send(Server.entries.enter(date, "101"))
  go_to_planned_day(date)
  ann.send(Server.results.close(date))
  ann.send(Server.give_ups.give_up(date, "101"))
  take_a_left_over_date(ann)
  ann.send(Server.entries.enter(open_date, "101"))
  ann.send(Server.entries.withdraw(open_date, "101"))
  ann.send(Server.entries.enter(open_date, "101"))

  // A manager's invitation gets a line in the logbook when it's withdrawn.
  manager.send(Server.people.invite("Guest", "guest.{address}", "101"))
  guest_id = id_of(manager, "guest.{mailbox}")
  manager.send(Server.people.set_role(guest_id, :manager))
  manager.send(Server.people.withdraw(guest_id))

  if leaves {
    for is_disabled in [true, false] { manager.send(Server.people.set_disabled(id, is_disabled)) }
  }

  manager.post_call(Server.people.set_role(id, :resident))
}

fn take_a_left_over_date(ann: TestClient) {
  season = ann.send(Server.schedule.open_season([:tiradentes, :labor_day], in_four_days()))
  dates = [on("2027-04-21"), on("2027-05-01")]
  for date in dates { ann.send(Server.entries.enter(date, "101")) }
  go_to_planned_day(dates[0])
  ann.send(Server.results.close_season(season))
  ann.send(Server.takings.take_date(dates[1], "101"))
}

// Their new name gets no line in the logbook, so it mustn't show anywhere else.
test "nothing that someone types after they're moved out reaches a resident" with scenarios {
  set_time_limit(5m)
  two_worlds.run(play, worlds => {
    (ann, bo, date) = (resident("ann", "101"), resident("bo", "101"), opened(:easter))
    ann.send(Server.entries.enter(date, "101"))
    signed_in("manager").send(Server.homes.unassign(seen_at_home("ann")))
    _ = worlds.secretly_either(
      owner: ann,
      outsiders: [copy bo],
      () => type_everywhere(ann, "Bo did it"),
      () => type_everywhere(ann, "Buy my stuff"),
    )

    expect bo.post_call(Server.entries.enter(date, "101")).status() == 400
    try_other_calls(bo)
  })
}

// This shows two_worlds what these calls take.
fn try_other_calls(bo: TestClient) {
  expect bo.post_call(Server.schedule.open_season(year_end, in_four_days())).status() == 403
  expect bo.post_call(Server.wishes.reorder("none", "101", [])).status() == 404
  expect bo.post_call(Server.takings.take_date(on("2027-12-31"), "101")).status() == 400
}

fn type_everywhere(ann: TestClient, words: homes.ClaimedHome) -> Reply {
  ann.send(Server.homes.claim_home(words))
  ann.post_call(Server.account.rename(Edit.of("ann", words)))
}

test "no request breaks a rule, or crashes" (seed: request_search.Seed) with scenarios {
  set_time_limit(10m)
  request_search.run(play, seed, set_up_household, requests: 400)
}

// The first test can't try these, since each only works once.
test "a resident can't use the manager's calls that add, remove and promote" with scenarios {
  play(() => {
    (manager, ana) = (signed_in("manager"), resident("ana", "101"))
    _ = manager.send(Server.apartments.add(["102"]))
    manager.send(Server.people.invite("bia", "bia@example.com", none))
    attempts = [
      ana.post_call(Server.apartments.add(["103"])),
      ana.post_call(Server.apartments.remove("102")),
      ana.post_call(Server.homes.assign(seen_at_home("ana"), "102")),
      ana.post_call(Server.people.withdraw(id_of(manager, "bia"))),
      ana.post_call(Server.people.set_role(id_of(manager, "ana"), :manager)),
    ]

    expect attempts.all(reply => reply.status() == 403)
  })
}

// What a newcomer may use follows `except`, so that a route that's added later is refused too.
const closed_to_newcomers = """
  /_calls/* except /_calls/account/* /_calls/reset/* /_calls/session /_calls/sign_out
  /_calls/homes/my_claim /_calls/homes/claim_home
  """

const only_for_managers: List<Text> = [
  "/_calls/people/*", "/_calls/schedule/*", "/_calls/results/*", "/_calls/apartments/add",
  "/_calls/apartments/remove", "/_calls/homes/assign", "/_calls/homes/unassign",
]

// This is called for each of two households, on one server.
fn set_up_household(name: Str) -> Customer {
  (manager, user) = (signed_in("manager"), joined(name))
  (newcomer, signed_out) = (joined("new-{name}"), joined("old-{name}"))
  expect signed_out.post("/_calls/sign_out", "").status() == 204

  // What residents see is shared, so someone who has left is listed as refused all of it.
  (leaver, leaver_id) = invited("left-{name}", :manager)
  manager.send(Server.people.set_disabled(leaver_id, true))

  newcomer.send(Server.homes.claim_home("with {name}"))
  manager.send(Server.people.invite("late-{name}", "late-{name}@example.com", none))
  manager.send(Server.people.withdraw(id_of(manager, "late-{name}")))
  move(name, "TYPO")
  manager.send(Server.homes.unassign(seen_at_home(name)))
  manager.send(Server.apartments.remove("TYPO"))
  move(name, name.upper_ascii())
  take_part(user, name)
  take_part_in_seasons(user, name)
  open_by_mistake(manager)
  open_season_by_mistake(manager)
  Customer {
    people: [user, copy newcomer],
    staff: [manager],
    staff_only: only_for_managers,
    refused: [
      (signed_out, "/_calls/account/me"),
      (leaver, closed_to_newcomers),
      (newcomer, closed_to_newcomers),
    ],
  }
}

// The planned day is far off, so that these calls still work when they're replayed later.
fn open_by_mistake(manager: TestClient) {
  notice = Notice { planned_for: on("2027-12-01") }
  date = manager.send(Server.schedule.open(:new_years_eve, notice))
  earlier = Notice { planned_for: on("2027-11-01"), note: "Oops" }
  _ = manager.send(Server.schedule.set_notice(date, Edit.of(notice, earlier)))
  manager.send(Server.schedule.remove(date))
}

fn open_season_by_mistake(manager: TestClient) {
  notice = Notice { planned_for: on("2027-12-01") }
  season = manager.send(Server.schedule.open_season([:christmas, :new_years_eve], notice))
  earlier = Notice { planned_for: on("2027-11-01"), note: "Oops" }
  _ = manager.send(Server.schedule.set_season_notice(season, Edit.of(notice, earlier)))
  manager.send(Server.schedule.remove_season(season))
}

// Leaves the household with a date that it gave up, one that it has, an open draw that it
// has withdrawn from, and one that it's in.
fn take_part(user: TestClient, name: Str) {
  own_holidays = Holiday.all[if name == access_test.names[0] { 0 } else { 4 }..][..4]
  (dates, apartment) = (own_holidays.map(holiday => opened(holiday)), name.upper_ascii())
  for date in dates { user.send(Server.entries.enter(date, apartment)) }
  go_to_planned_day(dates[0])
  for date in dates[..2] { close_draw(date) }
  user.send(Server.give_ups.give_up(dates[0], apartment))
  user.send(Server.entries.withdraw(dates[2], apartment))
}

// Leaves the household in a season that has been drawn, where it took the date that was left over,
// and one in which it has ranked its wishes.
fn take_part_in_seasons(user: TestClient, name: Str) {
  own_holidays = Holiday.all[if name == access_test.names[0] { 8 } else { 12 }..][..4]
  (manager, apartment) = (signed_in("manager"), name.upper_ascii())
  drawn = manager.send(Server.schedule.open_season(own_holidays[..2], in_four_days()))
  open = manager.send(Server.schedule.open_season(own_holidays[2..], in_four_days()))
  dates = own_holidays.filter_map(holiday => holiday.date_in(2027))
  for date in dates { user.send(Server.entries.enter(date, apartment)) }
  user.send(Server.wishes.reorder(open, apartment, dates[2..].reversed()))
  _ = user.send(Server.draws.season(open))
  go_to_planned_day(dates[0])
  manager.send(Server.results.close_season(drawn))
  user.send(Server.takings.take_date(dates[1], apartment))
}
