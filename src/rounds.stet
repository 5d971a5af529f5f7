// A round is what has one notice, and is opened and closed at once: a single draw, or a season.
import time { Date }
import ./seasons
import ./state { State }

pub type Round = single(Date) | season(Text)

// As in "Easter 2027", or "the season from Christmas Eve 2027 to New Year's Eve 2027".
pub fn Round.name(self, db: State) -> Text {
  match self {
    :single(date) => seasons.titles(db, [date])[0]
    :season(season) => seasons.name_of(db, season)
  }
}

// That may have lapsed. It's the limit for the planned day.
pub fn Round.earliest_date(self, db: State) -> Date {
  match self {
    :single(date) => date
    :season(season) => seasons.dates_of(db, season).min() else panic("a season has dates")
  }
}
