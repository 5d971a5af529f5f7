// Phrases that several screens use.
import locale
import ../../src/draws { Summary }

pub fn title(draw: Summary) -> Text { "{draw.holiday.title} {draw.date.year}" }

// As in "Friday, Dec 24 · in 3 days".
pub fn when(draw: Summary) -> Text {
  day = "{locale.date(draw.date, :weekday)}, {locale.date(draw.date, :month_and_day)}"
  match draw.days_away {
    0 => "{day} · today"
    1 => "{day} · tomorrow"
    days if days > 1 => "{day} · in {days} days"
    else => day
  }
}

pub fn apartments(count: Int) -> Text { count.with_noun("apartment", "apartments") }

pub fn turnout(draw: Summary) -> Text {
  match draw.entrant_count {
    0 => "Nobody has entered yet."
    1 => "1 apartment has entered."
    else => "{draw.entrant_count} apartments have entered."
  }
}

pub fn chances(count: Int) -> Text { count.with_noun("chance", "chances") }

pub fn percent(odds: F64) -> Text { locale.percent(odds, max_decimals: 1) }
