// What a manager does to put a holiday up for a draw.
import calls { Edit }
import codec
import time { Date }
import server/backend { After, Now, Staff, Tx }
import server/private_rows { Private }
import ../share/holidays { Holiday }
import ../share/lottery
import ./logbook
import ./news
import ./seals
import ./state { Draw, State }

pub type Note = state.Note
pub type Notice = state.Notice

pub data Occasion { key holiday: Holiday, date: Date }

// The holidays that have no draw yet, soonest first.
export query openable(_: Staff, db: State, now: Now) -> List<Occasion> {
  coming = Holiday.all.filter_map(holiday => {
    holiday.next_from(holidays.day_of(now)).map(date => Occasion { holiday, date })
  })

  coming.filter(it => not db.draws.has(it.date)).sorted_by(it => it.date)
}

// Only a holiday's next date can be opened, so last year's winner is settled by then.
export mutation open(_: Staff, holiday: Holiday, notice: Notice) -> After<Opening, Date> {
  // Nobody can guess the seed: it's at least 128 fresh bits from the system, and nothing else.
  claim succeeds
    and any Random.bytes(count) returned bytes {
      count >= 16 and result.value.seed == Private(state.seed_owner, codec.hex(bytes))
    }

  // None of it gets into the notice, or the server's log.
  claim succeeds and result.value.holiday == holiday and result.value.notice == notice
  claim never uses Log

  seed = codec.hex(Random.bytes(16))
  fingerprint = lottery.fingerprint(seed)
  After(Opening { holiday, notice, seed: Private(state.seed_owner, seed), fingerprint })
}

// The seed is private already, so `save` can't put any of it in the logbook or in a letter.
type Opening { holiday: Holiday, notice: Notice, seed: Private<Text>, fingerprint: Text }
  claim seals.matches(@seed, @fingerprint)

Opening is backend.Change {
  fn save(self, _: Staff, edit db: State, edit tx: Tx) -> Date {
    spec today = holidays.day_of(old tx.now)
    claim succeeds
      == (@holiday.next_from(today) is some(next)
        and (old db).draws.row(next) is none
        and not (@notice.planned_for is some(day) and (day < today or day > next)))
    claim if succeeds { db.draws.row(result)?.holiday == @holiday }
    claim if succeeds { db.seeds.row(result) == @seed }

    date = @holiday.next_from(holidays.day_of(tx.now)) else panic("the calendar has run out")
    if db.draws.get(date) is some(taken) {
      fail calls.invalid("That date already has a draw, for {taken.holiday.title}.")
    }

    check_plan(@notice, date, tx.now)
    db.draws.insert(date, Draw { holiday: @holiday, notice: @notice, fingerprint: @fingerprint })
    db.seeds.put(date, @seed)
    logbook.record(edit db, edit tx, "opened the draw for {@holiday.title_on(date)}", draw: date)
    news.draw_opened(db, edit tx, @holiday, date)
    date
  }
}

export mutation set_notice(
  _: Staff,
  edit db: State,
  edit tx: Tx,
  date: Date,
  notice: Edit<Notice>,
) -> Notice {
  draw = db.open_draw(date, tx.now)
  new_notice = notice.over(draw.notice)
  if new_notice.planned_for != draw.notice.planned_for { check_plan(new_notice, date, tx.now) }
  db.draws.put(date, Draw { ..draw, notice: new_notice })
  logbook.record(
    edit db,
    edit tx,
    "edited the notice for {draw.holiday.title_on(date)}",
    draw: date,
  )
  new_notice
}

// For a draw that was opened by mistake.
export mutation remove(_: Staff, edit db: State, edit tx: Tx, date: Date) {
  draw = db.open_draw(date, tx.now)
  if db.entries.count_under(date) > 0 {
    fail calls.invalid("A draw can't be removed while it has entries.")
  }

  db.draws.remove(date)
  db.seeds.remove(date)
  logbook.record(edit db, edit tx, "removed the draw for {draw.holiday.title_on(date)}", draw: date)
}

fn check_plan(notice: Notice, date: Date, now: Moment) {
  if notice.planned_for is some(day) and not (holidays.day_of(now) <= day <= date) {
    fail calls.invalid("Plan the draw for a day between today and the holiday.")
  }
}
