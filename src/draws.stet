// What residents see of the draws.
import time { Date }
import server/backend { Now, User }
import ../share/holidays { Holiday }
import ./access
import ./state { Draw, Notice, State }

// A draw lapses if its holiday goes by before the manager closes it.
pub type Stage = open | lapsed

pub data Summary { key date: Date, holiday: Holiday, notice: Notice, stage: Stage, days_away: Int }

pub data Details { summary: Summary, fingerprint: Text }

// Every draw, in the order of their dates.
export query list(user: User, db: State, now: Now) -> List<Summary> {
  access.draws(db, access.viewer(db, user)).map(((date, draw)) => summarize(date, draw, now))
}

export query one(user: User, db: State, now: Now, date: Date) -> Details {
  draw = access.draw(db, access.viewer(db, user), date)
  Details { summary: summarize(date, draw, now), fingerprint: draw.fingerprint }
}

fn summarize(date: Date, draw: Draw, now: Moment) -> Summary {
  days_away = time.days_between(holidays.day_of(now), date)
  stage = if days_away < 0 { Stage.lapsed } else { Stage.open }
  Summary { date, holiday: draw.holiday, notice: draw.notice, stage, days_away }
}
