// What residents see of the draws.
import time { Date }
import server/backend { Now, User }
import ../share/holidays { Holiday }
import ../share/lottery { Entrant }
import ../share/odds
import ./access { Viewer }
import ./give_ups
import ./history
import ./standing { PastDraw }
import ./state { Draw, State }
import ./takings
import ./wishes

pub type Drawing = state.Drawing
pub type Notice = state.Notice

// A draw lapses if its holiday goes by before the manager closes it.
pub type Stage = open | drawn | lapsed

pub data Summary {
  key date: Date,
  holiday: Holiday,
  season: Text?,
  notice: Notice,
  stage: Stage,
  days_away: Int,
  entrant_count: Int,
  holder: Text?,   // The apartment that has the date.
  is_taken: Bool,  // It has it because it took it, and not from the draw.
  is_free: Bool,
  winner: Text?,  // The one that has the win, which differs if the date was passed down late.
  next: Text?,  // The one that it would pass to now. It's none once the holiday is over.
  passed: List<Passing>,  // One for each apartment that the date has gone past, from the top.
  own: OwnPart?,  // A manager who has no apartment has none.
}

// Why a date went on down its order.
pub type Passing =
  | gave_up
  | preferred(Holiday)  // At a season's closing, the apartment got a date that it ranked higher.
  | had_a_win           // It had a win in the season when the date was given up.

// Where the viewer's own apartment stands in a draw.
pub data OwnPart {
  apartment: Text,
  entered_by: Text?,
  rank: Int?,  // Of two wishes in a season, it wants the one with the lower rank more.
  prospects: Prospects?,
  place: Int?,
  give_up_by: Date?,
  may_take: Bool,
}

// What an apartment has in an open draw, or would have if it entered now.
pub data Prospects { entrant: Entrant, odds: F64 }

pub data Details { summary: Summary, fingerprint: Text, entrants: List<Entrant>, drawing: Drawing? }

// An apartment's wishes, with the one that it wants most first.
pub data Ranking { key apartment: Text, dates: List<Date> }

pub data Season { dates: List<Details>, wishes: List<Ranking> }

// Every draw, in the order of their dates.
export query list(user: User, db: State, now: Now) -> List<Summary> {
  (viewer, past) = (access.viewer(db, user), history.past_draws(db))
  access.draws(db, viewer).map(((date, draw)) => summarize(db, viewer, past, date, draw, now))
}

export query one(user: User, db: State, now: Now, date: Date) -> Details {
  detail(db, access.viewer(db, user), history.past_draws(db), date, now)
}

export query season(user: User, db: State, now: Now, id: Text) -> Season {
  (viewer, past) = (access.viewer(db, user), history.past_draws(db))
  dates = access.season_dates(db, viewer, id).map(date => detail(db, viewer, past, date, now))
  counted = dates.filter(it => it.summary.stage is not :lapsed).map(it => it.summary.date)
  rankings = access.apartments(db, viewer)
    .map(apartment => Ranking { apartment, dates: wishes.of(db, counted, apartment) })

  Season { dates, wishes: rankings.filter(it => not it.dates.is_empty()) }
}

fn detail(db: State, viewer: Viewer, past: [PastDraw], date: Date, now: Moment) -> Details {
  draw = access.draw(db, viewer, date)
  drawing = db.drawings.get(date)
  Details {
    summary: summarize(db, viewer, past, date, draw, now),
    fingerprint: draw.fingerprint,
    entrants: drawing?.entrants else history.entrants(db, past, date),
    drawing,
  }
}

fn summarize(
  db: State,
  viewer: Viewer,
  past: [PastDraw],
  date: Date,
  draw: Draw,
  now: Moment,
) -> Summary {
  today = holidays.day_of(now)
  made = past.first_where(it => it.date == date)
  stage: Stage = if made is not none { :drawn } else if today > date { :lapsed } else { :open }
  holder = if made is some(it) { takings.holder(db, it) } else { none }
  availability = made.map(it => takings.availability(db, it, viewer.home?.apartment, today))
  own = viewer.home.map(home => {
    (label, entry) = (home.apartment, db.entries.get((date, home.apartment)))
    OwnPart {
      apartment: label,
      entered_by: entry.map(
        it => access.author_name(db, it, label) else "someone who has since moved"
      ),
      rank: entry?.rank,
      prospects: if stage is :open { prospects(db, past, date, label) } else { none },
      place: made?.place_of(label),
      give_up_by: if holder == label { coming_deadline(db, made, label, today) } else { none },
      may_take: availability is some(:free),
    }
  })

  Summary {
    date,
    holiday: draw.holiday,
    season: draw.season,
    notice: draw.notice,
    stage,
    days_away: time.days_between(today, date),
    entrant_count: db.entries.count_under(date),
    holder,
    is_taken: takings.taker(db, date) is not none,
    is_free: availability is some(:free | :free_for_others),
    winner: made?.winner(),
    next: if today <= date and made is some(it) {
      it.order.get(standing.next_position(past, it))
    } else {
      none
    },
    passed: if made is some(it) { passings(db, past, it) } else { [] },
    own,
  }
}

fn passings(db: State, past: [PastDraw], made: PastDraw) -> List<Passing> {
  var passed: List<Passing> = made.order[..made.first_position].map(apartment => {
    got = past.first_where(it => it.season == made.season and it.drawn_first() == apartment)
    :preferred(got?.holiday else panic("one that had nothing would have asked for this date"))
  })

  for turn, give_up in db.give_ups.all().under(made.date).values() {
    passed.push(:gave_up)
    while passed.size < turn + 1 + give_up.passed_over { passed.push(:had_a_win) }
  }

  passed
}

fn prospects(db: State, past: [PastDraw], date: Date, own: Str) -> Prospects {
  entrant = standing.entrant(past, own, date)
  rivals = history.entrants(db, past, date).filter(it => it.apartment != own)
  Prospects { entrant, odds: odds.of_winning(rivals + [entrant], own) }
}

// The last day to give up the date, unless that has gone by.
fn coming_deadline(db: State, made: PastDraw?, holder: Text, today: Date) -> Date? {
  deadline = give_ups.deadline(db, try made, holder)
  if today <= deadline { deadline } else { none }
}
