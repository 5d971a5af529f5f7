// What residents see of the draws.
import time { Date }
import server/backend { Now, User }
import ../share/holidays { Holiday }
import ../share/lottery { Entrant }
import ../share/odds
import ./access { Viewer }
import ./account
import ./history
import ./standing { PastDraw }
import ./state { Draw, Notice, State }

pub type Drawing = state.Drawing

// A draw lapses if its holiday goes by before the manager closes it.
pub type Stage = open | drawn | lapsed

pub data Summary {
  key date: Date,
  holiday: Holiday,
  notice: Notice,
  stage: Stage,
  days_away: Int,
  entrant_count: Int,
  holder: Text?,  // The apartment that has the date.
  own: OwnPart?,  // A manager who has no apartment has none.
}

// Where the viewer's own apartment stands in a draw.
pub data OwnPart { apartment: Text, entered_by: Text?, prospects: Prospects?, place: Int? }

// What an apartment has in an open draw, or would have if it entered now.
pub data Prospects { entrant: Entrant, odds: F64 }

pub data Details { summary: Summary, fingerprint: Text, entrants: List<Entrant>, drawing: Drawing? }

// Every draw, in the order of their dates.
export query list(user: User, db: State, now: Now) -> List<Summary> {
  (viewer, past) = (access.viewer(db, user), history.past_draws(db))
  access.draws(db, viewer).map(((date, draw)) => summarize(db, viewer, past, date, draw, now))
}

export query one(user: User, db: State, now: Now, date: Date) -> Details {
  (viewer, past) = (access.viewer(db, user), history.past_draws(db))
  draw = access.draw(db, viewer, date)
  drawing = db.drawings.get(date)
  Details {
    summary: summarize(db, viewer, past, date, draw, now),
    fingerprint: draw.fingerprint,
    entrants: drawing?.entrants else history.entrants(db, past, date, draw.holiday),
    drawing,
  }
}

fn summarize(
  db: State,
  viewer: Viewer,
  past: [PastDraw],
  date: Date,
  draw: Draw,
  now: Moment,
) -> Summary {
  days_away = time.days_between(holidays.day_of(now), date)
  made = past.first_where(it => it.date == date)
  stage: Stage = if made is not none { :drawn } else if days_away < 0 { :lapsed } else { :open }

  own = (viewer.home?.apartment).map(apartment => OwnPart {
    apartment,
    entered_by: db.entries.get((date, apartment)).map(entry => account.name_of(db, entry.user_id)),
    prospects: if stage is :open {
      prospects(db, past, date, draw.holiday, apartment)
    } else {
      none
    },
    place: made?.order.find(apartment).map(position => position + 1),
  })

  Summary {
    date,
    holiday: draw.holiday,
    notice: draw.notice,
    stage,
    days_away,
    entrant_count: db.entries.count_under(date),
    holder: made?.holder(),
    own,
  }
}

fn prospects(db: State, past: [PastDraw], date: Date, holiday: Holiday, own: Str) -> Prospects {
  entrant = standing.entrant(past, own, holiday, date.year)
  rivals = history.entrants(db, past, date, holiday).filter(it => it.apartment != own)
  Prospects { entrant, odds: odds.of_winning(rivals + [entrant], own) }
}
