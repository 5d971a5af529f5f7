// What a manager does to put a holiday, or a season of them, up for a draw.
import calls { Edit }
import codec
import time { Date }
import server/backend { After, Now, Staff, Tx }
import server/private_rows { Private }
import ../share/holidays { Holiday }
import ../share/lottery
import ./logbook
import ./news
import ./rounds { Round }
import ./seals
import ./seasons
import ./state { Draw, State }

pub type Note = state.Note
pub type Notice = state.Notice

pub data Occasion { key holiday: Holiday, date: Date }

// The holidays that have no draw yet, and are neither too near for one nor too far, soonest first.
export query openable(_: Staff, db: State, now: Now) -> List<Occasion> {
  coming = Holiday.all.filter_map(holiday => {
    holiday.next_from(holidays.day_of(now)).map(date => Occasion { holiday, date })
  })

  coming
    .filter(it => not db.draws.has(it.date) and gives_notice(it.date, now))
    .filter(it => unsettled_date(it.date, now) is none)
    .sorted_by(it => it.date)
}

// ## Single draws

// Only a holiday's next date can be opened, so last year's winner is settled by then.
export mutation open(_: Staff, holiday: Holiday, notice: Notice) -> After<Opening, Date> {
  // Nobody can guess the seed: it's at least 128 fresh bits from the system, and nothing else.
  claim succeeds
    and any Random.bytes(count) returned bytes {
      count >= 16 and result.value.seal.seed == Private(state.seed_owner, codec.hex(bytes))
    }

  // None of it gets into the notice, or the server's log.
  claim succeeds and result.value.holiday == holiday and result.value.notice == notice
  claim never uses Log

  After(Opening { holiday, notice, seal: new_seal() })
}

type Opening { holiday: Holiday, notice: Notice, seal: Seal }

Opening is backend.Change {
  fn save(self, _: Staff, edit db: State, edit tx: Tx) -> Date {
    spec today = holidays.day_of(old tx.now)
    claim succeeds
      == (@holiday.next_from(today) is some(next)
        and (old db).draws.row(next) is none
        and holidays.is_in_turn(next, today)
        and @notice.planned_for is some(day)
        and time.days_between(today, day) >= 4
        and day <= next)
    claim if succeeds { db.draws.row(result)?.holiday == @holiday }
    claim if succeeds { db.draws.row(result)?.notice == @notice }
    claim if succeeds { db.seeds.row(result) == @seal.seed }

    date = date_to_open(db, @holiday, tx.now)
    planned_day = check_first_plan(@notice.planned_for, [date], tx.now)
    add_draw(edit db, date, @holiday, @seal, @notice)
    record(edit db, edit tx, :single(date), "opened the draw for {@holiday.title_on(date)}")
    news.round_opened(edit db, edit tx, :single(date), planned_day)
    date
  }
}

export mutation set_notice(
  _: Staff,
  edit db: State,
  edit tx: Tx,
  date: Date,
  notice: Edit<Notice>,
) -> Notice {
  _ = db.single_draw(date, tx.now)
  change_notice(edit db, edit tx, :single(date), [date], notice)
}

// For a draw that was opened by mistake.
export mutation remove(_: Staff, edit db: State, edit tx: Tx, date: Date) {
  draw = db.single_draw(date, tx.now)
  if db.entries.count_under(date) > 0 {
    fail calls.invalid("A draw can't be removed while it has entries.")
  }

  db.draws.remove(date)
  db.seeds.remove(date)
  record(edit db, edit tx, :single(date), "removed the draw for {draw.holiday.title_on(date)}")
}

// ## Seasons

// Returns the season's id.
export mutation open_season(
  _: Staff,
  wanted: List<Holiday>,
  notice: Notice,
) -> After<SeasonOpening, Text> {
  if wanted.size < 2 { fail calls.invalid("A season needs two or more holidays.") }
  if Set.of(wanted).size < wanted.size { fail calls.invalid("Choose each holiday only once.") }
  After(SeasonOpening { sealed: wanted.map(holiday => (holiday, new_seal())), notice })
}

type SeasonOpening { sealed: List<(Holiday, Seal)>, notice: Notice }

SeasonOpening is backend.Change {
  fn save(self, _: Staff, edit db: State, edit tx: Tx) -> Text {
    season = tx.new_id()
    if not seasons.dates_of(db, season).is_empty() { panic("a new id is unused") }
    dates = @sealed.map(((holiday, _)) => date_to_open(db, holiday, tx.now))
    if Set.of(dates).size < dates.size {
      fail calls.invalid("Two of those holidays fall on one day, so choose just one of them.")
    }

    planned_day = check_first_plan(@notice.planned_for, dates, tx.now)
    for i, (holiday, seal) in @sealed {
      invariant every day: Date {
        db.draws.row(day) == (old db).draws.row(day)
          or (db.draws.row(day) is some(draw)
            and draw.season == season
            and draw.notice == @notice
            and planned_day <= day
            and can_be_opened(old db, draw.holiday, day, tx.now))
      }

      add_draw(edit db, dates[i], holiday, seal, @notice, season: season)
    }

    titles = seasons.titles(db, seasons.dates_of(db, season))
    record(edit db, edit tx, :season(season), "opened a season of {titles.join(", ")}")
    news.round_opened(edit db, edit tx, :season(season), planned_day)
    season
  }
}

export mutation set_season_notice(
  _: Staff,
  edit db: State,
  edit tx: Tx,
  season: Text,
  notice: Edit<Notice>,
) -> Notice {
  change_notice(edit db, edit tx, :season(season), seasons.open_dates(db, season, tx.now), notice)
}

// A date that has lapsed stays in the results, as a single draw would.
export mutation remove_season(_: Staff, edit db: State, edit tx: Tx, season: Text) {
  (dates, coming) = (seasons.dates_of(db, season), seasons.open_dates(db, season, tx.now))
  if dates.any(date => db.entries.count_under(date) > 0) {
    fail calls.invalid("A season can't be removed while it has entries.")
  }

  record(edit db, edit tx, :season(season), "removed {seasons.name_of(db, season)}")
  for done, date in coming {
    invariant every day: Date {
      db.draws.row(day) == if coming[..done].has(day) { none } else { (old db).draws.row(day) }
    }

    invariant every day: Date {
      db.seeds.row(day) == if coming[..done].has(day) { none } else { (old db).seeds.row(day) }
    }

    db.draws.remove(date)
    db.seeds.remove(date)
  }
}

// ## What both share

// The seed is private already, so `save` can't put any of it in the logbook or in a letter.
pub type Seal { seed: Private<Text>, fingerprint: Text }
  claim seals.matches(@seed, @fingerprint)

pub fn new_seal() -> Seal {
  claim any Random.bytes(count) returned bytes {
    count >= 16 and result.seed == Private(state.seed_owner, codec.hex(bytes))
  }

  claim never uses Log

  seed = codec.hex(Random.bytes(16))
  Seal { seed: Private(state.seed_owner, seed), fingerprint: lottery.fingerprint(seed) }
}

fn add_draw(
  edit db: State,
  date: Date,
  holiday: Holiday,
  seal: Seal,
  notice: Notice,
  season: Text? = none,
) {
  db.draws.insert(date, Draw { holiday, notice, fingerprint: seal.fingerprint, season })
  db.seeds.put(date, seal.seed)
}

// `coming` is the round's dates that haven't lapsed. Each has a copy of the notice.
fn change_notice(
  edit db: State,
  edit tx: Tx,
  round: Round,
  coming: [Date],
  change: Edit<Notice>,
) -> Notice {
  old_notice = db.open_draw(coming[0], tx.now).notice
  (notice, was) = (change.over(old_notice), old_notice.planned_for)
  var deed = "edited the notice for {round.name(db)}"
  if notice.planned_for != was {
    day = check_new_plan(was, notice.planned_for, round.earliest_date(db), tx.now)
    deed += change_of_day(was, day)
    if is_brought_forward(was, day) { news.round_brought_forward(edit db, edit tx, round, day) }
  }

  for done, date in coming {
    invariant every day: Date {
      db.draws.row(day)
        == if coming[..done].has(day) {
          (old db).draws.row(day).map(it => Draw { ..it, notice })
        } else {
          (old db).draws.row(day)
        }
    }

    // The proof of State.rules starts from any rows at all, so it needs to be told this.
    draw = db.open_draw(date, tx.now)
    if draw.notice.planned_for != was { panic("a season's dates have one planned day") }
    db.draws.put(date, Draw { ..draw, notice })
  }

  record(edit db, edit tx, round, deed)
  notice
}

// A season's line is listed under each of its dates.
fn record(edit db: State, edit tx: Tx, round: Round, deed: Text) {
  match round {
    :single(date) => logbook.record(edit db, edit tx, deed, draw: date)
    :season(season) => logbook.record(edit db, edit tx, deed, season: seasons.dates_of(db, season))
  }
}

// ## Dates and planned days

// Returns the holiday's next date, or fails if that has a draw or can't have one yet.
fn date_to_open(db: State, holiday: Holiday, now: Moment) -> Date {
  claim if succeeds { can_be_opened(db, holiday, result, now) }

  date = holiday.next_from(holidays.day_of(now)) else panic("the calendar has run out")
  if db.draws.get(date) is some(taken) {
    fail calls.invalid("That date already has a draw, for {taken.holiday.title}.")
  }

  if unsettled_date(date, now) is some(last) {
    fail calls.invalid(
      "{holiday.title_on(date)} falls on another holiday too, so it can't be opened until {holidays.in_words(last)} has gone by."
    )
  }

  date
}

spec fn can_be_opened(db: State, holiday: Holiday, date: Date, now: Moment) -> Bool {
  holiday.date_in(date.year) == date
    and holidays.day_of(now) <= date
    and holidays.is_in_turn(date, holidays.day_of(now))
    and db.draws.row(date) is none
}

// If two holidays fall on this date, last year's of one of them may still be to come.
fn unsettled_date(date: Date, now: Moment) -> Date? {
  claim (result is none) == holidays.is_in_turn(date, holidays.day_of(now))

  holidays.last_years_dates(date).first_where(last => holidays.day_of(now) <= last)
}

fn change_of_day(was: Date?, day: Date) -> Text {
  old_day = was.map(holidays.in_words) else "none"
  ", and changed its planned day from {old_day} to {holidays.in_words(day)}"
}

// Whether residents who are told now have three whole days before that one.
fn gives_notice(day: Date, now: Moment) -> Bool {
  time.days_between(holidays.day_of(now), day) >= 4
}

fn is_brought_forward(was: Date?, day: Date) -> Bool { was is some(old_day) and day < old_day }

// Returns the planned day of a new round with these dates. If it doesn't suit them all, this fails
// with the reason for the first that it doesn't.
fn check_first_plan(wanted: Date?, dates: [Date], now: Moment) -> Date {
  claim if succeeds {
    every date in dates { result <= date }
  }

  var unsuited = dates[0]
  if wanted is some(day) and gives_notice(day, now) {
    unsuited = dates.first_where(date => date < day) else return day
  }

  if not gives_notice(unsuited, now) {
    fail calls.invalid("That holiday is too near, since residents get three whole days to enter.")
  }

  fail calls.invalid(
    "Plan the draw for a day that's at least four days after today, and no later than the holiday."
  )
}

// Returns the day that takes the place of `was`, or fails with the reason.
fn check_new_plan(was: Date?, wanted: Date?, date: Date, now: Moment) -> Date {
  day = wanted else fail calls.invalid("The planned day can be changed, but not removed.")
  if is_brought_forward(was, day) and not gives_notice(day, now) {
    fail calls.invalid(
      "A draw can only be brought forward to a day that's at least four days after today."
    )
  }

  if not (holidays.day_of(now) <= day <= date) {
    fail calls.invalid("Plan the draw for a day between today and the holiday.")
  }

  day
}
