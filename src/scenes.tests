// The helpers that set up a scene, act in it and read it back. One that a second file of tests
// needs belongs here. A scene starts on 1 March 2027, inside `play` from main.tests.
import calls { Edit, Seen }
import test_tabs { BrowserTab, css }
import time { Date }
import server/scenarios {
  Checkpoint, Reply, TestClient, anonymous, as_user, becomes_true, checkpoint, last_as_reply,
  move_clock, stored_rows, wait,
}
import ../share/holidays { Holiday, on }
import ../share/joining { anyone_may_join }
import ../share/lottery { Entrant }
import ./account
import ./apartments
import ./draws
import ./entries
import ./give_ups
import ./homes { Placement }
import ./logbook
import ./people
import ./reset
import ./results
import ./roles { Role }
import ./schedule
import ./state { Drawing, Note, Notice }
import ./takings
import ./wishes

// ## Apartments and dates

pub const three: [Str] = ["101", "102", "103"]
pub const four: [Str] = ["101", "102", "103", "104"]

pub const easter = on("2027-03-28")
pub const christmas_eve = on("2027-12-24")
pub const christmas = on("2027-12-25")
pub const new_years_eve = on("2027-12-31")
pub const new_years_day = on("2028-01-01")
pub const year_end: List<Holiday> = [:christmas_eve, :christmas, :new_years_eve]

// ## People

// `Server.FILE.NAME(…)` makes the call that the page would. A client's `send` sends it and returns
// the result, or fails as it would on the page. `post_call` returns the whole reply.
pub fn joined(name: Str) -> TestClient {
  if not anyone_may_join { return invited(name).0 }
  since = checkpoint()
  _ = post_join(name, none)
  as_user(name).with_login(post_join(name, mailed_code(name, since)))
}

pub fn post_join(name: Str, code: Text?) -> Reply {
  anonymous().post_call(Server.account.join(name, "{name}@example.com", "a-password", code))
}

// The settings in `play` add a manager, who is `signed_in("manager")`.
pub fn signed_in(name: Str) -> TestClient {
  signing_in = Server.account.sign_in("{name}@example.com", "a-password")
  as_user(name).with_login(anonymous().post_call(signing_in))
}

pub fn sign_in_by_form(tab: BrowserTab, name: Str, password: Str) {
  tab.type("Email", "{name}@example.com")
  tab.type("Password", password)
  tab.click("Sign in")
}

// Returns someone whom the manager has invited, and their account's id.
pub fn invited(name: Str, role: Role = :resident) -> (TestClient, Text) {
  (manager, since) = (signed_in("manager"), checkpoint())
  manager.send(Server.people.invite(name, "{name}@example.com", none))
  anonymous().send(Server.reset.set_password(mailed_code(name, since), "a-password"))
  id = id_of(manager, name)
  if role is :manager { manager.send(Server.people.set_role(id, role)) }
  (signed_in(name), id)
}

pub fn id_of(manager: TestClient, name: Str) -> Text {
  everyone = manager.send(Server.people.list())
  copy (everyone.first_where(it => it.email == "{name}@example.com") else panic("not listed")).id
}

// Returns someone who has joined, and whom the manager has assigned to this apartment.
pub fn resident(name: Str, apartment: Str) -> TestClient {
  client = joined(name)
  move(name, apartment)
  client
}

// Adds the apartment too, if it's new.
pub fn move(name: Str, apartment: Str) {
  manager = signed_in("manager")
  if not manager.send(Server.apartments.list()).any(it => it.label == apartment) {
    _ = manager.send(Server.apartments.add([Text(apartment)]))
  }

  manager.send(Server.homes.assign(seen_at_home(name), apartment))
}

pub fn seen_at_home(name: Str) -> Seen<Placement> {
  everyone = signed_in("manager").send(Server.people.list())
  person = everyone.first_where(it => it.email == "{name}@example.com") else panic("not listed")
  Seen.of(Placement { user_id: person.id, apartment: person.apartment })
}

// Gives each apartment one resident, who signs in by its label, as in `signed_in("101")`.
pub fn populate(apartments: [Str]) {
  for apartment in apartments { _ = resident(apartment, apartment) }
}

// ## The clock

fn scene_time() -> Moment {
  Moment.checked_from_ms(checkpoint().at) else panic("that's a real time")
}

// Moves the clock to that day in Brasília, at noon by default. A long jump signs everyone out.
pub fn go_to(day: Str, at: Duration = 12h) {
  move_clock(on(day).start_of_day() + 3h + at - scene_time())
}

pub fn go_to_planned_day(date: Date) {
  day = summary_of(date).notice.planned_for else panic("it was opened with one")
  go_to("{day}")
}

// ## What the manager does

pub fn in_four_days() -> Notice {
  Notice { planned_for: holidays.day_of(scene_time()).plus_days(4) }
}

// Has the manager open the holiday's next draw, planned for four days on, and returns its date.
pub fn opened(holiday: Holiday) -> Date {
  signed_in("manager").send(Server.schedule.open(holiday, in_four_days()))
}

pub fn open_for(holiday: Holiday, planned_for: Date?) -> Date {
  signed_in("manager").send(Server.schedule.open(holiday, Notice { planned_for }))
}

// For a date of a season, this edits the whole season's notice.
pub fn replan(date: Date, day: Date?, note: Note = "") {
  (manager, draw) = (signed_in("manager"), summary_of(date))
  change = Edit.of(draw.notice, Notice { planned_for: day, note })
  _ = match draw.season {
    some(season) => manager.send(Server.schedule.set_season_notice(season, change))
    none => manager.send(Server.schedule.set_notice(date, change))
  }
}

pub fn close_draw(date: Date) { signed_in("manager").send(Server.results.close(date)) }

// Opens a draw, enters these apartments and returns its date.
pub fn entered(holiday: Holiday, apartments: [Str]) -> Date {
  date = opened(holiday)
  enter_for(apartments, [date])
  date
}

// The same, and closes it four days on. Returns its date and the order.
pub fn drawn(holiday: Holiday, apartments: [Str]) -> (Date, List<Text>) {
  date = entered(holiday, apartments)
  go_to_planned_day(date)
  close_draw(date)
  (date, drawing_of(signed_in("manager"), date).steps.map(step => step.entrant.apartment))
}

pub fn season_of(wanted: List<Holiday>, planned_for: Str = "2027-12-01") -> Text {
  notice = Notice { planned_for: on(planned_for) }
  signed_in("manager").send(Server.schedule.open_season(wanted, notice))
}

// Opens the season again and again, until its seeds will give these orders to apartments that have
// no past. It reads the seeds from the server's disk. `orders` starts at the earliest date.
pub fn season_with_orders(
  wanted: List<Holiday>,
  orders: [Str],
  planned_for: Str = "2027-12-01",
) -> Text {
  loop {
    season = season_of(wanted, planned_for)
    seeds = stored_rows("seeds").map(row => Text(row.value.split('"').list()[3]))
    if every i in 0..orders.size { gives(seeds[i], orders[i]) } { return season }
    signed_in("manager").send(Server.schedule.remove_season(season))
  }
}

fn gives(seed: Str, order: Str) -> Bool {
  labels = order.words().list().map(label => Text(label))
  entrants =
    labels.sorted().map(apartment => Entrant { apartment, losses: 0, won_last_year: false })
  lottery.draw(entrants, seed).map(step => step.entrant.apartment) == labels
}

pub fn close_season(season: Text) {
  signed_in("manager").send(Server.results.close_season(season))
}

// ## What residents do

// Each of these is done by the resident that `populate` gave the apartment, unless `by` names
// someone else.
fn acting_for(apartment: Str, by: Str?) -> TestClient { signed_in(by else apartment) }

// In a season, that ranks the dates in this order.
pub fn enter_for(apartments: [Str], dates: [Date], by: Str? = none) {
  for apartment in apartments {
    client = acting_for(apartment, by)
    for date in dates { client.send(Server.entries.enter(date, Text(apartment))) }
  }
}

pub fn reorder_for(apartment: Str, season: Text, ranking: List<Date>, by: Str? = none) {
  acting_for(apartment, by).send(Server.wishes.reorder(season, Text(apartment), ranking))
}

pub fn give_up_for(apartment: Str, date: Date, by: Str? = none) {
  acting_for(apartment, by).send(Server.give_ups.give_up(date, Text(apartment)))
}

pub fn take_for(apartment: Str, date: Date, by: Str? = none) {
  acting_for(apartment, by).send(Server.takings.take_date(date, Text(apartment)))
}

pub type WaitingTo = give_up | add_a_wish

// Someone who has just moved in is refused and told why, and the date stays where it was.
pub fn expect_told_to_wait(to: WaitingTo, apartment: Str, date: Date, by: Str) {
  match to {
    :give_up => {
      expect give_up_for(apartment, date, by: by) fails e
        and e.kind is :forbidden
        and e.message
          == "That was settled before you moved into {apartment}. Ask another of its residents, or wait a week from when you moved in."
      expect summary_of(date).holder == apartment
    }
    :add_a_wish => expect enter_for([apartment], [date], by: by) fails e
      and e.kind is :forbidden
      and e.message
        == "{apartment} had wishes in this season before you moved in. Ask another of its residents to add this one, or wait a week from when you moved in."
  }
}

// ## Reading back

pub fn all_draws() -> List<draws.Summary> { signed_in("manager").send(Server.draws.list()) }

pub fn summary_of(date: Date) -> draws.Summary {
  signed_in("manager").send(Server.draws.one(date)).summary
}

pub fn drawing_of(client: TestClient, date: Date) -> Drawing {
  client.send(Server.draws.one(date)).drawing else panic("it hasn't been drawn")
}

// Who has each date, soonest first.
pub fn holders(season: Text) -> Text {
  dates = signed_in("manager").send(Server.draws.season(season)).dates
  dates.map(it => it.summary.holder else "nobody").join(" ")
}

pub fn wishes_of(season: Text, apartment: Str) -> List<Date> {
  listed = signed_in("manager").send(Server.draws.season(season)).wishes
  listed.first_where(it => it.apartment == apartment)?.dates else []
}

// Every apartment's chances.
pub fn chances() -> List<Int> {
  signed_in("manager").send(Server.apartments.list()).map(it => it.chances)
}

pub fn wins() -> List<Int> {
  signed_in("manager").send(Server.apartments.list()).map(it => it.wins)
}

// The entrants that come last in this draw, for having won last year.
pub fn held_back(date: Date) -> List<Text> {
  entrants = signed_in("manager").send(Server.draws.one(date)).entrants
  entrants.filter(it => it.won_last_year).map(it => it.apartment)
}

pub fn latest_deed() -> Text {
  signed_in("manager").send(Server.logbook.list(none, none)).lines[0].deed
}

// Returns the lines that `act` adds, oldest first.
pub fn lines_added(reader: TestClient, act: fn()) -> List<Text> {
  latest = reader.send(Server.logbook.list(none, none)).lines.first()?.id else ""
  act()
  added = reader.send(Server.logbook.list(none, none)).lines.filter(line => line.id > latest)
  added.reversed().map(line => "{line.author} {line.deed}")
}

// Each row of a table, with a bar between its cells.
pub fn rows(tab: BrowserTab, table: Str, width: Size) -> List<Text> {
  tab.texts(css("{table} tbody td")).chunks(width).map(cells => cells.join(" | "))
}

// ## Mail

// Lets earlier mail go out first.
pub fn from_now() -> Checkpoint {
  wait(1m)
  checkpoint()
}

// The subjects of their mail, in the order in which it arrived.
pub fn inbox(since: Checkpoint, name: Str) -> List<Text> {
  since.outgoing_calls("MAIL {name}@example.com").map(call => call.header("subject"))
}

// Returns the code in the newest mail to them, which starts with that or with a link that ends in
// it.
pub fn mailed_code(name: Str, since: Checkpoint) -> Text {
  to_them: Text = "MAIL {name.lower_ascii()}@example.com"
  expect becomes_true(20s, () => not since.outgoing_calls(to_them).is_empty())
  line = copy last_as_reply(since.outgoing_calls(to_them)).body.lines()[0]
  Text(line.cut('#').1 else line)
}

// ## Stories that several files start from

// Plays two years in which luck has no part, since each loser is that holiday's last winner. By
// January 2029, 101 has two losses, 102 has one and won Easter 2028, and 103 and 104 have none.
pub fn play_two_years() {
  populate(["101", "102", "103", "104"])
  _ = drawn(:easter, ["101"])
  _ = drawn(:labor_day, ["101"])
  _ = drawn(:christmas, ["102"])
  go_to("2028-01-10")
  _ = drawn(:easter, ["101", "102"])
  _ = drawn(:labor_day, ["101", "103"])
  _ = drawn(:christmas, ["102", "103"])
  go_to("2029-01-10")
}

// It's 1 December. Closing will give Christmas Eve to 103, Christmas to 101 and New Year's Eve to
// 102.
pub fn four_have_wished() -> Text {
  season = season_with_orders(year_end, ["101 103 104", "101 104 102", "101 102 103"])
  populate(four)
  enter_for(["101"], [christmas, new_years_eve, christmas_eve])
  enter_for(["102"], [christmas, new_years_eve])
  enter_for(["103"], [new_years_eve, christmas_eve])
  enter_for(["104"], [christmas, christmas_eve])
  _ = from_now()
  go_to("2027-12-01")
  season
}

// It's 1 November 2028, and all four have entered that year's season. Returns its dates.
pub fn four_wish_again() -> List<Date> {
  go_to("2028-11-01")
  season = season_of(year_end, "2028-12-01")
  dates = ["2028-12-24", "2028-12-25", "2028-12-31"].map(day => on(day))
  enter_for(four, dates)

  // The season's page says what each date's does.
  manager = signed_in("manager")
  expect manager.send(Server.draws.season(season)).dates
    == dates.map(date => manager.send(Server.draws.one(date)))
  dates
}

// It's 25 December, and Christmas Eve has lapsed. Christmas goes to 102, and New Year's Eve to 103.
pub fn closed_on_christmas() -> Text {
  season = season_with_orders(year_end + [:new_years_day], ["", "102 104", "103 102"], "2027-12-20")
  populate(four)
  enter_for(["101"], [christmas_eve])
  enter_for(["102"], [christmas, new_years_eve])
  enter_for(["103"], [new_years_eve])
  enter_for(["104"], [christmas])
  go_to("2027-12-25")
  close_season(season)
  season
}
