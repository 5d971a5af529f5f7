// What residents see of the draws.
import time { Date }
import server/backend { Now, User }
import ../share/holidays { Holiday }
import ./access { Viewer }
import ./account
import ./state { Draw, Drawing, Notice, State }

// A draw lapses if its holiday goes by before the manager closes it.
pub type Stage = open | drawn | lapsed

pub data Summary {
  key date: Date,
  holiday: Holiday,
  notice: Notice,
  stage: Stage,
  days_away: Int,
  entrant_count: Int,
  own: OwnPart?,  // A manager who has no apartment has none.
}

// Where the viewer's own apartment stands in a draw.
pub data OwnPart { apartment: Text, entered_by: Text? }

pub data Details { summary: Summary, fingerprint: Text, drawing: Drawing? }

// Every draw, in the order of their dates.
export query list(user: User, db: State, now: Now) -> List<Summary> {
  viewer = access.viewer(db, user)
  access.draws(db, viewer).map(((date, draw)) => summarize(db, viewer, date, draw, now))
}

export query one(user: User, db: State, now: Now, date: Date) -> Details {
  viewer = access.viewer(db, user)
  draw = access.draw(db, viewer, date)
  Details {
    summary: summarize(db, viewer, date, draw, now),
    fingerprint: draw.fingerprint,
    drawing: db.drawings.get(date),
  }
}

fn summarize(db: State, viewer: Viewer, date: Date, draw: Draw, now: Moment) -> Summary {
  days_away = time.days_between(holidays.day_of(now), date)
  Summary {
    date,
    holiday: draw.holiday,
    notice: draw.notice,
    stage: if db.drawings.has(date) { :drawn } else if days_away < 0 { :lapsed } else { :open },
    days_away,
    entrant_count: db.entries.count_under(date),
    own: viewer.home.map(home => own_part(db, date, home.apartment)),
  }
}

fn own_part(db: State, date: Date, apartment: Str) -> OwnPart {
  entry = db.entries.get((date, apartment))
  OwnPart { apartment, entered_by: entry.map(it => account.name_of(db, it.user_id)) }
}
