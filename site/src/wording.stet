// Phrases that several screens use.
import locale
import ../../share/holidays
import ../../src/draws { OwnPart, Summary }

pub fn title(draw: Summary) -> Text { draw.holiday.title_on(draw.date) }

pub fn season_title(dates: [Summary]) -> Text { "The {holidays.season_name(dates.map(title))}" }

// As in "Friday, Dec 24 · in 3 days".
pub fn when(draw: Summary) -> Text {
  day = "{locale.date(draw.date, :weekday)}, {locale.date(draw.date, :month_and_day)}"
  match draw.days_away {
    0 => "{day} · today"
    1 => "{day} · tomorrow"
    days if days > 1 => "{day} · in {days} days"
    else => day
  }
}

pub fn apartments(count: Int) -> Text { count.with_noun("apartment", "apartments") }

pub fn turnout(draw: Summary) -> Text {
  match draw.entrant_count {
    0 => "Nobody has entered yet."
    1 => "1 apartment has entered."
    else => "{draw.entrant_count} apartments have entered."
  }
}

pub fn chances(count: Int) -> Text { count.with_noun("chance", "chances") }

pub fn percent(odds: F64) -> Text { locale.percent(odds, max_decimals: 1) }

pub fn ordinal(number: Int) -> Text {
  suffix = match (number % 100, number % 10) {
    (11..=13, _) => "th"
    (_, 1) => "st"
    (_, 2) => "nd"
    (_, 3) => "rd"
    else => "th"
  }

  "{number}{suffix}"
}

expect [1, 2, 3, 4, 11, 13, 22, 112].map(ordinal).join(" ")
  == "1st 2nd 3rd 4th 11th 13th 22nd 112th"

// Who has the date of a draw that has been made.
pub fn verdict(draw: Summary) -> Text {
  if draw.season is not none and draw.holder is none { return "The date went to nobody" }
  apartment = draw.holder else return "Every entrant gave up the date"
  has = if draw.days_away < 0 { "had" } else { "has" }
  if draw.is_taken {
    return "Apartment {apartment} took the date, and {has} the party room"
  }

  "Apartment {apartment} {has} the party room"
}

pub fn own_place(draw: Summary, own: OwnPart) -> Text {
  if draw.holder == own.apartment {
    return if draw.days_away < 0 { "That was you." } else { "That's you. Boa festa!" }
  }

  place = own.place else return "Your apartment didn't enter."
  if draw.passed.get(place - 1) is some(passing) {
    return match passing {
      :gave_up => "You gave up the date."
      :preferred(holiday) =>
        "You were passed over, since you got {holiday.title}, which you ranked higher."
      :had_a_win => "You were passed over, since you had a win in this season."
    }
  }

  // A season is one loss at most, so no single date of it earns a chance.
  reward = if draw.season is none { ", which earns you another chance" } else { "" }
  loss = "You came {ordinal(place)} of {draw.entrant_count}{reward}."
  if draw.next == own.apartment { "{loss} You're next in line." } else { loss }
}
