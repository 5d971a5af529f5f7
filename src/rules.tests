// These tests break each rule on purpose. The mutations never do, so nothing else
// would notice if a rule were weakened or removed.

import server/private_rows { Private }
import ../share/holidays { Holiday, on }
import ../share/lottery { Entrant }
import ./roles { Role }
import ./scenes { christmas, new_years_eve }
import ./state { Apartment, Draw, Entry, GiveUp, Home, LogEntry, Notice, Taking }

const only_a_manager = "only a manager can change apartments, homes or draws"

fn midnight_before(day: Str) -> Moment { on(day).start_of_day() + 3h }

const today = midnight_before("2027-03-01")

// Returns the rule that this edit would break. The user "manager" is one.
fn broken_by(user_id: Str, before: State, make_edit: fn(edit State), now: Moment = today) -> Text? {
  role = if user_id == "manager" { Role.manager } else { Role.resident }
  var after = copy before, tx = saved_state.fake_tx(user_id, now, role.rank())
  make_edit(edit after)
  saved_state.run_rules(before, after, edit tx)
  tx.broken_rule.map(error => "{error.text()}")
}

test "only a manager can set someone else's name" {
  expect broken_by(each("ana", "manager"), State {}, db => db.names.put("ana", "Ana")) is none
  expect broken_by("bia", State {}, db => db.names.put("ana", "Ana"))
    == "only a manager can set someone else's name"
}

test "a new name is legible, though one that was saved earlier may not be" {
  var db = State {}
  expect broken_by("ana", db, it => it.names.put("ana", "Ana\u{202e}")) == "a new name is legible"
  db.names.put("ana", "Ana\u{202e}")
  expect broken_by("bia", db, it => it.names.put("bia", "Bia")) is none
  expect broken_by("ana", db, it => it.names.put("ana", "Ana")) is none
}

test "only a manager can add an apartment" {
  apartment = Apartment { added_at: today }
  expect broken_by("manager", State {}, db => db.apartments.put("101", apartment)) is none
  expect broken_by("ana", State {}, db => db.apartments.put("101", apartment)) == only_a_manager
}

test "only a manager can say who lives where" {
  home = Home { apartment: "101", since: today }
  expect broken_by("manager", State {}, db => db.homes.put("ana", home)) is none
  expect broken_by("ana", State {}, db => db.homes.put("ana", home)) == only_a_manager
}

// It has no planned day, as an earlier release allowed, so it can be closed at any time.
const draw = Draw {
  holiday: :christmas,
  notice: Notice {},
  fingerprint: lottery.fingerprint("sealed"),
}

fn planned_for(day: Date?) -> Draw { Draw { ..draw, notice: Notice { planned_for: day } } }

fn open_on(edit db: State, date: Date, seed: Text = "sealed", owner: Str = state.seed_owner) {
  db.draws.put(date, planned_for(date))
  db.seeds.put(date, Private(owner, seed))
}

fn with_open_draw() -> State {
  var db = State {}
  open_on(edit db, christmas)
  db.draws.put(christmas, draw)
  db
}

test "only a manager can open a draw, and only on its holiday" {
  expect broken_by("manager", State {}, db => open_on(edit db, christmas)) is none
  expect broken_by("ana", State {}, db => open_on(edit db, christmas)) == only_a_manager
  expect broken_by("manager", State {}, db => open_on(edit db, on("2027-12-26")))
    == "a draw is on its holiday's date"
}

test "a draw's seed can't be swapped" {
  expect broken_by("manager", with_open_draw(), db => db.draws.put(christmas, Draw {
    ..draw,
    fingerprint: "",
  })) == "a draw keeps its holiday and its seed's fingerprint"

  (rule, luckier) = (
    "a seed comes and goes with its draw, and is never changed",
    Private(state.seed_owner, Text("luckier")),
  )
  anyone = each("manager", "ana")
  expect broken_by(anyone, with_open_draw(), db => db.seeds.put(christmas, luckier)) == rule
  expect broken_by(anyone, with_open_draw(), db => db.seeds.remove(christmas)) == rule
  expect broken_by(anyone, State {}, db => db.seeds.put(christmas, luckier)) == rule
}

fn open_last_year(edit db: State, seed: Text) {
  db.draws.put(on("2026-12-25"), Draw { ..draw, fingerprint: lottery.fingerprint(seed) })
  db.seeds.put(on("2026-12-25"), Private(state.seed_owner, seed))
}

test "a draw can't be opened with another draw's seed" {
  (seed, broken) =
    each<(Text, Text?)>(("older", none), ("sealed", "a new draw's seed is no other draw's"))
  var before = State {}
  open_last_year(edit before, seed)
  expect broken_by("manager", before, db => open_on(edit db, christmas)) == broken
}

test "a draw has the seed of its fingerprint, whether or not it's the first" {
  var before = State {}
  if each(false, true) { open_last_year(edit before, "older") }
  rule = "a draw has the seed of its fingerprint"
  expect broken_by("manager", before, db => db.draws.put(christmas, planned_for(christmas))) == rule
  expect broken_by("manager", before, db => open_on(edit db, christmas, seed: "luckier")) == rule
  expect broken_by("manager", before, db => open_on(edit db, christmas, owner: "manager")) == rule
  expect broken_by("manager", with_open_draw(), db => db.draws.remove(christmas)) == rule
}

const entry = Entry { user_id: "ana", at: today }

// Ana lives in 101 and Bia in 102. Both apartments have entered for Christmas, and 103 hasn't.
fn with_entries() -> State {
  var db = with_open_draw()
  for (user_id, apartment) in [("ana", "101"), ("bia", "102"), ("caio", "103")] {
    db.apartments.put(apartment, Apartment { added_at: today })
    db.homes.put(user_id, Home { apartment, since: today })
    if apartment != "103" { db.entries.put((christmas, apartment), entry) }
  }

  db
}

test "only someone who lives in an apartment can enter or withdraw it" {
  expect broken_by("caio", with_entries(), db => db.entries.put((christmas, "103"), entry)) is none
  expect broken_by("ana", with_entries(), db => db.entries.remove((christmas, "101"))) is none

  other = each("bia", "manager")
  rule = "only someone who lives in an apartment can enter or withdraw it"
  expect broken_by(other, with_entries(), db => db.entries.put((christmas, "103"), entry)) == rule
  expect broken_by(other, with_entries(), db => db.entries.remove((christmas, "101"))) == rule
}

test "a draw that has entries isn't removed" {
  expect broken_by("manager", with_entries(), db => db.draws.remove(christmas))
    == "a draw that has entries isn't removed"
}

// An honest draw between 101 and 102, unless the arguments say otherwise.
fn drawing(
  apartments: List<Text> = ["101", "102"],
  losses: u32 = 0,
  seed: Str = "sealed",
) -> Drawing {
  entrants = apartments.map(apartment => Entrant { apartment, losses, won_last_year: false })
  Drawing { entrants, seed, steps: lottery.draw(entrants, seed), at: today }
}

fn after_drawing() -> State {
  var db = with_entries()
  db.drawings.put(christmas, drawing())
  db
}

test "only a manager can close a draw" {
  expect broken_by("manager", with_entries(), db => db.drawings.put(christmas, drawing())) is none
  expect broken_by("ana", with_entries(), db => db.drawings.put(christmas, drawing()))
    == only_a_manager
}

test "a rigged draw isn't saved" {
  rigged = each(
    drawing(apartments: ["101"]),
    drawing(apartments: ["101", "102", "103"]),
    drawing(losses: 1),
    Drawing { ..drawing(), steps: drawing().steps.reversed() },
  )

  expect broken_by("manager", with_entries(), db => db.drawings.put(christmas, rigged))
    == "an order comes from the entries, their weights and the seed"
  expect broken_by(
    "manager",
    with_entries(),
    db => db.drawings.put(christmas, drawing(seed: "luckier")),
  ) == "a draw uses the seed that was sealed"
}

test "nobody can rerun a draw or change its order" {
  rule = "nobody can rerun a draw or change its order"
  rerun = drawing(seed: "luckier")
  expect broken_by("manager", after_drawing(), db => db.drawings.remove(christmas)) == rule
  expect broken_by("manager", after_drawing(), db => db.drawings.put(christmas, rerun)) == rule
}

test "a draw and its entries don't change once it's made" {
  rule = "a draw and its entries don't change once it's made"
  reworded = Draw { ..draw, notice: Notice { note: "Called off." } }
  expect broken_by("manager", after_drawing(), db => db.draws.put(christmas, reworded)) == rule
  expect broken_by("caio", after_drawing(), db => db.entries.put((christmas, "103"), entry)) == rule
  expect broken_by("ana", after_drawing(), db => db.entries.remove((christmas, "101"))) == rule
}

test "a date is given up by its holder, in order, and for good" {
  is_101_first = drawing().steps[0].entrant.apartment == "101"
  (first, second) = if is_101_first { ("ana", "bia") } else { ("bia", "ana") }
  give_up = GiveUp { user_id: first, at: today }
  var db = after_drawing()
  expect broken_by(first, db, it => it.give_ups.put((christmas, 0), give_up)) is none

  rule = "only someone in the apartment that has a date can give it up"
  expect broken_by("manager", db, it => it.give_ups.put((christmas, 0), give_up)) == rule
  expect broken_by(second, db, it => it.give_ups.put((christmas, each(0, 1)), give_up)) == rule

  db.give_ups.put((christmas, 0), give_up)
  expect broken_by(second, db, it => it.give_ups.put((christmas, 1), give_up)) is none
  expect broken_by(first, db, it => it.give_ups.remove((christmas, 0)))
    == "nobody can change or remove a saved giving up"
}

test "someone who moved in after an entry waits a week to withdraw it or give up its date" {
  (moved_in, winner) = (entry.at + 1ms, drawing().steps[0].entrant.apartment)
  var before_closing = with_entries()
  before_closing.homes.put("manager", Home { apartment: winner, since: moved_in })
  var closed = copy before_closing
  closed.drawings.put(christmas, Drawing { ..drawing(), at: moved_in + 1h })

  rule = "someone who moved in after an entry waits a week to withdraw it or give up its date"
  (stay, broken) = each<(Duration, Text?)>((168h - 1ms, rule), (168h, none))
  now = moved_in + stay
  give_up = GiveUp { user_id: "manager", at: now }
  expect broken_by(
    "manager",
    before_closing,
    db => db.entries.remove((christmas, winner)),
    now: now,
  ) == broken
  expect broken_by("manager", closed, db => db.give_ups.put((christmas, 0), give_up), now: now)
    == broken
}

test "a move or an entry can't be backdated" {
  rule = "a move or an entry is saved with the time that it was made"
  (home, now) = (Home { apartment: "102", since: today }, today + 1h)
  expect broken_by("manager", with_entries(), db => db.homes.put("ana", home), now: now) == rule
  expect broken_by(
    "caio",
    with_entries(),
    db => db.entries.put((christmas, "103"), entry),
    now: now,
  ) == rule
}

test "only a settled resident can give an entry another rank, and it keeps its time" {
  now = today + 1h
  var db = with_entries()
  db.homes.put("rui", Home { apartment: "101", since: now })
  (user_id, at, broken) = each<(Text, Moment, Text?)>(
    ("ana", today, none),
    ("ana", now, "a move or an entry is saved with the time that it was made"),
    ("bia", today, "only someone who lives in an apartment can enter or withdraw it"),
    (
      "rui",
      today,
      "someone who moved in after an entry waits a week to withdraw it or give up its date",
    ),
  )

  reranked = Entry { ..entry, at, rank: 1 }
  expect broken_by(user_id, db, it => it.entries.put((christmas, "101"), reranked), now: now)
    == broken
}

test "a closing or a giving up can't be given another time" {
  (rule, now) =
    ("a closing or a giving up is saved with the time that it was made", today + each(-1h, 1h))
  expect broken_by("manager", with_entries(), db => db.drawings.put(christmas, drawing()), now: now)
    == rule
  expect broken_by(resident_at(0), after_drawing(), db => give_up_at(edit db, 0, today), now: now)
    == rule
}

test "someone who stays in their apartment keeps the time that they moved in" {
  now = today + 1h
  expect broken_by(
    "manager",
    with_entries(),
    db => db.homes.put("ana", Home { apartment: "102", since: now }),
    now: now,
  ) is none
  expect broken_by(
    "manager",
    with_entries(),
    db => db.homes.put("ana", Home { apartment: "101", since: now }),
    now: now,
  ) == "someone who stays in their apartment keeps the time that they moved in"
}

const only_next_dates = "a draw is only opened for the next date of each holiday that falls on it"

test "a draw is only opened for its holiday's next date" {
  rule = only_next_dates
  (now, broken) = each<(Moment, Text?)>(
    (midnight_before("2026-12-26") - 1ms, rule),
    (midnight_before("2026-12-26"), none),
    (midnight_before("2027-12-22") - 1ms, none),
    (midnight_before("2027-12-26") - 1ms, three_days_notice),
    (midnight_before("2027-12-26"), rule),
  )

  expect broken_by("manager", State {}, db => open_on(edit db, christmas), now: now) == broken
}

test "a date with two holidays is only opened once last year's of both have gone by" {
  (date, holiday) = (on("2030-04-21"), each(Holiday.easter, Holiday.tiradentes))
  (late_by, broken) = each<(Duration, Text?)>((-1ms, only_next_dates), (0s, none))
  expect broken_by(
    "manager",
    State {},
    db => {
      open_on(edit db, date)
      db.draws.put(date, Draw { ..planned_for(date), holiday })
    },
    now: midnight_before("2029-04-22") + late_by,
  ) == broken
}

test "no draw is closed before its planned day" {
  var db = with_entries()
  db.draws.put(christmas, planned_for(on("2027-12-01")))
  (late_by, broken) =
    each<(Duration, Text?)>((-1ms, "no draw is closed before its planned day"), (0s, none))
  now = midnight_before("2027-12-01") + late_by
  closing = Drawing { ..drawing(), at: now }
  expect broken_by("manager", db, it => it.drawings.put(christmas, closing), now: now) == broken
}

const three_days_notice = "residents get three whole days' notice of a new draw or an earlier day"

test "residents get three whole days' notice of a new draw or an earlier day" {
  var later = with_open_draw()
  later.draws.put(christmas, planned_for(on("2027-12-01")))
  before = if each(false, true) { later } else { State {} }
  (day, broken) = each<(Date?, Text?)>(
    (none, three_days_notice),
    (on("2027-03-04"), three_days_notice),
    (on("2027-03-05"), none),
  )

  expect broken_by("manager", before, db => {
    open_on(edit db, christmas)
    db.draws.put(christmas, planned_for(day))
  }, now: today + each(0s, 24h - 1ms)) == broken
}

test "a draw is put off, or given its first planned day, only from today to its holiday" {
  var db = with_open_draw()
  db.draws.put(christmas, planned_for(each<Date?>(none, on("2027-02-20"))))
  rule = "a draw is only planned for a day from today to its holiday"
  (day, broken) = each<(Text, Text?)>(
    ("2027-02-28", rule),
    ("2027-03-01", none),
    ("2027-12-25", none),
    ("2027-12-26", rule),
  )

  expect broken_by("manager", db, it => it.draws.put(christmas, planned_for(on(day)))) == broken
}

test "nothing happens to a draw that has lapsed, or was never opened" {
  rule = "a draw is only entered, withdrawn from, edited, removed or closed until its holiday ends"
  (late_by, broken) = each<(Duration, Text?)>((-1ms, none), (0s, rule))
  now = midnight_before("2027-12-26") + late_by
  (db, late_entry) = (with_entries(), Entry { ..entry, at: now })
  (closing, reworded) =
    (Drawing { ..drawing(), at: now }, Draw { ..draw, notice: Notice { note: "Late" } })
  expect broken_by("caio", db, it => it.entries.put((christmas, "103"), late_entry), now: now)
    == broken
  expect broken_by("ana", db, it => it.entries.remove((christmas, "101")), now: now) == broken
  expect broken_by("manager", db, it => it.drawings.put(christmas, closing), now: now) == broken
  expect broken_by("manager", db, it => it.draws.put(christmas, reworded), now: now) == broken
  expect broken_by("manager", with_open_draw(), it => {
    it.draws.remove(christmas)
    it.seeds.remove(christmas)
  }, now: now) == broken

  expect broken_by("ana", db, it => it.entries.put((on("2027-12-31"), "101"), entry)) == rule
}

// Who lives in the apartment that `drawing()` puts at this position.
fn resident_at(position: Int) -> Text {
  if drawing().steps[position].entrant.apartment == "101" { "ana" } else { "bia" }
}

fn give_up_at(edit db: State, position: Int, at: Moment) {
  db.give_ups.put((christmas, position), GiveUp { user_id: resident_at(position), at })
}

test "a date is only given up until its deadline, whether it was won or passed down" {
  eve = midnight_before("2027-12-24")
  (received_at, deadline) = each((eve - 1ms, eve + 24h), (eve, eve + 48h), (eve + 30h, eve + 48h))
  position = each(0, 1)
  var db = with_entries()
  db.drawings.put(christmas, Drawing {
    ..drawing(),
    at: if position == 0 { received_at } else { today },
  })

  if position == 1 { give_up_at(edit db, 0, received_at) }

  rule = "a date is only given up until its deadline"
  (now, broken) = each<(Moment, Text?)>((deadline - 1ms, none), (deadline, rule))
  expect broken_by(resident_at(position), db, it => give_up_at(edit it, position, now), now: now)
    == broken
}

// Only a giving up that's backdated can break these two, and another rule would refuse that first.
test "a late giving up costs the next apartment nothing, and on the holiday undoes no win" {
  (eve, is_backdated) = (midnight_before("2027-12-24"), each(false, true))
  (now, is_eve_or_later, is_holiday) = each(
    (eve - 1ms, false, false),
    (eve, true, false),
    (eve + 24h - 1ms, true, false),
    (eve + 24h, true, true),
  )
  (before, tx) = (after_drawing(), saved_state.fake_tx(resident_at(0), now))
  var after = copy before
  give_up_at(edit after, 0, if is_backdated { today } else { now })
  expect late_dates_cost_nothing(before, after, tx) != (is_backdated and is_eve_or_later)
  expect wins_stand_on_the_holiday(before, after, tx) != (is_backdated and is_holiday)
}

test "an apartment that has residents, entries or taken dates isn't removed" {
  var db = with_entries()
  db.homes.remove("ana")
  db.apartments.put("104", Apartment { added_at: today })
  db.takings.put((christmas, "104"), Taking { at: today, is_given_up: each(false, true) })
  expect broken_by("manager", db, it => it.apartments.remove(each("101", "103", "104")))
    == "an apartment that has residents, entries or taken dates isn't removed"
}

test "nobody can change or remove a line of the logbook" {
  line = LogEntry { at: today, author: "Manager", deed: "moved Ana out of 101", draw: none }

  var db = State {}
  db.logbook.put("1", line)
  rule = "nobody can change or remove a line of the logbook"
  expect broken_by("manager", db, it => it.logbook.put("2", line)) is none
  expect broken_by("manager", db, it => it.logbook.remove("1")) == rule
  expect broken_by("manager", db, it => it.logbook.put("1", LogEntry { ..line, deed: "" })) == rule
}

test "a resident's new name gets a line in the logbook, with the old one" {
  var db = with_entries()
  db.names.put("ana", "Ann")
  rule = "a resident's new name gets a line in the logbook, with the old one"
  expect broken_by("manager", db, it => it.names.put("ana", "Ann")) is none
  expect broken_by(each("manager", "ana"), db, it => it.names.put("ana", "Bob")) == rule

  (deed, is_enough) = each(("renamed Ann to Bob", true), ("moved Ann", false), ("moved Bob", false))
  broken = broken_by("manager", db, it => {
    it.names.put("ana", "Bob")
    it.logbook.put("1", LogEntry { at: today, author: "Manager", deed, draw: none })
  })

  expect broken == if is_enough { none } else { some(rule) }
}

// ## Seasons

// Opens the holiday as a date of the season "year-end". Its seed is its date.
fn open_in_season(edit db: State, holiday: Holiday, season: Text? = "year-end") {
  date = holiday.date_in(2027) else panic("the calendar has that year")
  db.seeds.put(date, Private(state.seed_owner, "{date}"))
  db.draws.put(date, Draw {
    holiday,
    notice: Notice { planned_for: on("2027-12-01") },
    fingerprint: lottery.fingerprint("{date}"),
    season,
  })
}

fn with_season() -> State {
  var db = State {}
  for holiday in [Holiday.christmas, :new_years_eve] { open_in_season(edit db, holiday) }
  db
}

fn put_off(edit db: State, date: Date) {
  _ = db.draws.update(date, it => { it.notice.planned_for = on("2027-12-02") })
}

fn remove_draw(edit db: State, date: Date) {
  db.draws.remove(date)
  db.seeds.remove(date)
}

test "no date of a season is added, replanned or removed alone" {
  (rule, db) = ("no date of a season is added, replanned or removed alone", with_season())
  expect broken_by("manager", db, it => open_in_season(edit it, :christmas_eve)) == rule
  expect broken_by("manager", db, it => open_in_season(edit it, :christmas, season: none)) == rule
  expect broken_by("manager", db, it => put_off(edit it, christmas)) == rule
  expect broken_by("manager", db, it => remove_draw(edit it, christmas)) == rule

  both = [christmas, new_years_eve]
  expect broken_by("manager", db, it => {
    for date in both { put_off(edit it, date) }
  }) is none

  expect broken_by("manager", db, it => {
    for date in both { remove_draw(edit it, date) }
  }) is none
}

const closing_time = midnight_before("2027-12-01")

// Ana has entered 101 for Christmas, and then for New Year's Eve.
fn with_wishes() -> State {
  var db = with_season()
  db.homes.put("ana", Home { apartment: "101", since: today })
  for rank, date in [christmas, new_years_eve] {
    db.entries.put((date, "101"), Entry { ..entry, rank })
  }

  db
}

test "someone who moved in after any wish was entered waits a week to add or rank one" {
  rule = "someone who moved in after any wish was entered waits a week to add or rank one"
  (since, stay, broken) = each<(Moment, Duration, Text?)>(
    (today, 0s, none),
    (today + 1ms, 168h - 1ms, rule),
    (today + 1ms, 168h, none),
    (midnight_before("2027-12-25"), 24h - 1ms, rule),
    (midnight_before("2027-12-25"), 24h, none),  // Christmas has gone by.
  )

  var db = with_wishes()
  db.homes.put("manager", Home { apartment: "101", since })
  wish = Entry { user_id: "manager", at: since + stay, rank: 1 }
  if each(false, true) {
    db.entries.remove((new_years_eve, "101"))
  } else {
    db.entries.put((new_years_eve, "101"), Entry { ..wish, rank: -1 })
  }

  expect broken_by("manager", db, it => it.entries.put((new_years_eve, "101"), wish), now: wish.at)
    == broken
}

fn close_with(edit db: State, drawn: [Date], shared: [Date]?) {
  for date in drawn {
    db.drawings.put(date, Drawing {
      ..drawing(apartments: ["101"], seed: "{date}"),
      at: closing_time,
    })
  }

  if shared is some(dates) {
    db.sharings.put("year-end", Map.of(dates, date => (date, Size(0))))
  }
}

fn broken_at_closing(before: State, make_edit: fn(edit State)) -> Text? {
  broken_by("manager", before, make_edit, now: closing_time)
}

test "a season's dates are drawn all at once or not at all" {
  (rule, db) = ("a season's dates are drawn all at once or not at all", with_wishes())
  expect broken_at_closing(db, it => close_with(edit it, [christmas, new_years_eve], [christmas]))
    is none
  expect broken_at_closing(db, it => close_with(edit it, [christmas, new_years_eve], none)) == rule
  expect broken_at_closing(db, it => close_with(edit it, [christmas], [christmas])) == rule
  expect broken_at_closing(db, it => close_with(edit it, [], [])) == rule
}

test "a date leaves its season only at the closing, and only if it has no entries" {
  var db = with_wishes()
  has_entry = each(false, true)
  if not has_entry { db.entries.remove((new_years_eve, "101")) }
  broken = broken_at_closing(db, it => {
    close_with(edit it, [christmas], [christmas])
    open_in_season(edit it, :new_years_eve, season: none)
  })

  expect (broken is none) != has_entry
}

test "a season is shared out by its orders and its wishes, once and for all" {
  (both, rigged) =
    ([christmas, new_years_eve], each<List<Date>>([], [new_years_eve], [christmas, new_years_eve]))
  var db = with_wishes()
  expect broken_at_closing(db, it => close_with(edit it, both, rigged))
    == "a season is shared out by its orders and its wishes"

  close_with(edit db, both, [christmas])
  rule = "nobody can change how a season was shared out"
  expect broken_at_closing(db, it => close_with(edit it, [], rigged)) == rule
  expect broken_at_closing(db, it => it.sharings.remove("year-end")) == rule
  expect broken_by("ana", db, it => it.entries.put((christmas, "101"), Entry { ..entry, rank: 2 }))
    == "a draw and its entries don't change once it's made"
}

// 101 has Christmas and 102 has New Year's Eve, and each is next in the other's order.
fn after_sharing() -> State {
  var db = with_entries()
  db.entries.put((new_years_eve, "102"), entry)
  for holiday in [Holiday.christmas, :new_years_eve] { open_in_season(edit db, holiday) }
  steps = drawing().steps.sorted_by(step => step.entrant.apartment)
  db.drawings.put(christmas, Drawing { ..drawing(), steps })
  db.drawings.put(new_years_eve, Drawing { ..drawing(), steps: steps.reversed() })
  db.sharings.put("year-end", Map.of([christmas, new_years_eve], date => (date, Size(0))))
  db
}

fn pass_on(edit db: State, date: Date, passed_over: Size) {
  db.give_ups.put((date, 0), GiveUp { user_id: "", at: today, passed_over })
}

test "a date passes over just the apartments that have a win in its season" {
  rule = "a date passes to the next apartment in its order that has no win in its season"
  expect broken_by(resident_at(0), after_drawing(), it => pass_on(edit it, christmas, 1)) == rule

  var db = after_sharing()
  expect broken_by("ana", db, it => pass_on(edit it, christmas, 0)) == rule
  expect broken_by("ana", db, it => pass_on(edit it, christmas, 1)) is none
  pass_on(edit db, christmas, 1)
  expect broken_by("bia", db, it => pass_on(edit it, new_years_eve, 0)) is none
  expect broken_by("bia", db, it => pass_on(edit it, new_years_eve, 1)) == rule
}

// Another rule would refuse this first.
test "no giving up leaves an apartment with two wins in one season" {
  (shared, passed_over) = (after_sharing(), each<Size>(0, 1))
  var passed = copy shared
  pass_on(edit passed, christmas, passed_over)
  expect nobody_wins_twice(shared, passed) == (passed_over == 1)
}

// ## Taking a free date

// 101 and 102 have both given Christmas up. Caio lives in 103, and Dora in 104.
fn with_free_date() -> State {
  var db = after_drawing()
  for position in 0..2 { give_up_at(edit db, position, today) }
  db.homes.put("dora", Home { apartment: "104", since: today })
  db
}

fn save_taking(edit db: State, apartment: Text, at: Moment = today, is_given_up: Bool = false) {
  db.takings.put((christmas, apartment), Taking { at, is_given_up })
}

fn after_taking() -> State {
  var db = with_free_date()
  save_taking(edit db, "103")
  db
}

test "a date is only taken or freed by the apartment's own resident, until its holiday ends" {
  rule = "a date is only taken or freed by the apartment's own resident, until its holiday ends"
  end = midnight_before("2027-12-26")
  (user_id, now, broken) = each<(Text, Moment, Text?)>(
    ("caio", end - 1ms, none),
    ("caio", end, rule),
    ("dora", today, rule),
    ("manager", today, rule),
  )

  expect broken_by(user_id, with_free_date(), db => save_taking(edit db, "103", at: now), now: now)
    == broken
  expect broken_by(
    user_id,
    after_taking(),
    db => save_taking(edit db, "103", is_given_up: true),
    now: now,
  ) == broken
}

test "someone who moved in after a date was taken waits a week to give it up" {
  rule = "someone who moved in after a date was taken waits a week to give it up"
  (since, stay, broken) = each<(Moment, Duration, Text?)>(
    (today, 0s, none),
    (today + 1ms, 168h - 1ms, rule),
    (today + 1ms, 168h, none),
  )

  var db = after_taking()
  db.homes.put("manager", Home { apartment: "103", since })
  expect broken_by(
    "manager",
    db,
    it => save_taking(edit it, "103", is_given_up: true),
    now: since + stay,
  ) == broken
}

test "a taking can't be backdated or removed, and is only renewed once it's given up" {
  rule = "a taking is saved with its time, which stands until it's given up and taken again"
  expect broken_by("caio", with_free_date(), it => save_taking(edit it, "103", at: today - 1h))
    == rule

  var db = after_taking()
  expect broken_by("caio", db, it => save_taking(edit it, "103", at: today + 1h)) == rule
  save_taking(edit db, "103", is_given_up: true)
  expect broken_by("caio", db, it => it.takings.remove((christmas, "103"))) == rule
  expect broken_by("dora", db, it => save_taking(edit it, "104")) is none

  // Someone who has moved in since needn't wait for that.
  now = today + 2h
  db.homes.put("rui", Home { apartment: "103", since: today + 1h })
  expect broken_by("rui", db, it => save_taking(edit it, "103"), now: now) == rule
  expect broken_by("rui", db, it => save_taking(edit it, "103", at: now), now: now) is none
}

test "a date is only taken if it's been drawn and nobody has it" {
  rule = "a date is only taken if it's been drawn and nobody has it"
  expect broken_by("caio", each(with_entries(), after_drawing()), it => save_taking(edit it, "103"))
    == rule

  var db = after_taking()
  if each(false, true) { save_taking(edit db, "104", is_given_up: true) }
  expect broken_by("dora", db, it => save_taking(edit it, "104")) == rule
}

test "no apartment takes a date that it won or was passed, though one that was passed over can" {
  rule = "no apartment takes a date that it won or was passed, and gave up"
  (user_id, apartment) = each<(Text, Text)>(("ana", "101"), ("bia", "102"))
  expect broken_by(user_id, with_free_date(), db => save_taking(edit db, apartment)) == rule

  var db = after_sharing()
  pass_on(edit db, christmas, 1)
  expect broken_by(user_id, db, it => save_taking(edit it, apartment))
    == if apartment == "101" { some(rule) } else { none }
}

test "a change that takes a date leaves every draw alone" {
  var db = with_free_date()
  open_in_season(edit db, :new_years_eve, season: none)
  expect broken_by("caio", db, it => {
    save_taking(edit it, "103")
    it.entries.put((new_years_eve, "103"), entry)
  }) == "taking a date changes no order, chances or place next year"
}
