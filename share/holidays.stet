// The holidays that can be drawn, and the condominium's calendar.
import time { Date }

// Draws are saved with these names, so add to the list but don't rename a case.
pub table Holiday   | title: Str            | local_name: Str {
  new_years_day     | "New Year's Day"      | "Ano Novo"
  carnival_saturday | "Carnival Saturday"   | "Sábado de Carnaval"
  carnival          | "Carnival Tuesday"    | "Terça de Carnaval"
  good_friday       | "Good Friday"         | "Sexta-feira Santa"
  easter            | "Easter"              | "Páscoa"
  tiradentes        | "Tiradentes Day"      | "Tiradentes"
  labor_day         | "Labor Day"           | "Dia do Trabalho"
  mothers_day       | "Mother's Day"        | "Dia das Mães"
  corpus_christi    | "Corpus Christi"      | "Corpus Christi"
  saint_john        | "St. John's Day"      | "Festa de São João"
  fathers_day       | "Father's Day"        | "Dia dos Pais"
  independence      | "Independence Day"    | "Sete de Setembro"
  childrens_day     | "Children's Day"      | "Dia das Crianças"
  republic          | "Republic Day"        | "Proclamação da República"
  black_awareness   | "Black Awareness Day" | "Consciência Negra"
  christmas_eve     | "Christmas Eve"       | "Véspera de Natal"
  christmas         | "Christmas Day"       | "Natal"
  new_years_eve     | "New Year's Eve"      | "Réveillon"
}

// As in "Easter 2027".
pub fn Holiday.title_on(self, date: Date) -> Text { "{@title} {date.year}" }

// As in "season from Christmas Eve 2027 to New Year's Eve 2027", given its holidays' titles.
pub fn season_name(titles: [Text]) -> Text {
  if titles.size < 2 { return "season of {titles.join("")}" }
  "season from {titles[0]} to {titles[titles.size - 1]}"
}

// It's none only for a year that the calendar doesn't have.
pub fn Holiday.date_in(self, year: Int) -> Date? {
  claim if 0 <= year <= 9999 { result?.year == year } else { result is none }

  match self {
    :new_years_day => Date.of(year, 1, 1)
    :carnival_saturday => easter_in(year)?.plus_days(-50)
    :carnival => easter_in(year)?.plus_days(-47)
    :good_friday => easter_in(year)?.plus_days(-2)
    :easter => easter_in(year)
    :tiradentes => Date.of(year, 4, 21)
    :labor_day => Date.of(year, 5, 1)
    :mothers_day => second_sunday(year, 5)
    :corpus_christi => easter_in(year)?.plus_days(60)
    :saint_john => Date.of(year, 6, 24)
    :fathers_day => second_sunday(year, 8)
    :independence => Date.of(year, 9, 7)
    :childrens_day => Date.of(year, 10, 12)
    :republic => Date.of(year, 11, 15)
    :black_awareness => Date.of(year, 11, 20)
    :christmas_eve => Date.of(year, 12, 24)
    :christmas => Date.of(year, 12, 25)
    :new_years_eve => Date.of(year, 12, 31)
  }
}

// The first time that the holiday falls on or after `day`.
pub fn Holiday.next_from(self, day: Date) -> Date? {
  claim if result is some(date) { date >= day and @date_in(date.year) == date }

  this_year = try @date_in(day.year)
  if this_year >= day { this_year } else { @date_in(day.year + 1) }
}

// There can be two, as when Easter is also Tiradentes Day.
pub fn falling_on(date: Date) -> List<Holiday> {
  claim every holiday: Holiday { result.has(holiday) == (holiday.date_in(date.year) == date) }

  Holiday.all.filter(holiday => holiday.date_in(date.year) == date)
}

// Last year's date of each holiday that falls on this one.
pub fn last_years_dates(date: Date) -> List<Date> {
  claim every day: Date { result.has(day) == is_a_year_before(day, date) }

  var dates = List<Date>()
  falling = falling_on(date)
  for done, holiday in falling {
    invariant every day: Date {
      dates.has(day) == any seen in falling[..done] { seen.date_in(date.year - 1) == day }
    }

    if holiday.date_in(date.year - 1) is some(last) { dates.push(last) }
  }

  dates
}

pub spec fn is_a_year_before(day: Date, date: Date) -> Bool {
  opaque

  any holiday: Holiday {
    holiday.date_in(date.year) == date and holiday.date_in(date.year - 1) == day
  }
}

// Last year's date has gone by for each holiday on this one, so no winner can change any more.
pub spec fn is_in_turn(date: Date, today: Date) -> Bool {
  opaque

  every last: Date {
    if is_a_year_before(last, date) { last < today }
  }
}

// Brasília is three hours behind UTC, and has had no summer time since 2019.
pub fn day_of(moment: Moment) -> Date {
  claim if 0 < result.year < 9999 { 0s <= moment - (result.start_of_day() + 3h) < 24h }

  time.date(moment - 3h)
}

// As in "1 December 2027", for the text that the server writes. The page uses the reader's locale.
pub fn in_words(day: Date) -> Text { "{day.day} {time.month_names[day.month - 1]} {day.year}" }

fn second_sunday(year: Int, month: Int) -> Date? {
  eighth = try Date.of(year, month, 8)
  eighth.monday().plus_days(6)
}

// This is the Gregorian computus, as in Meeus's Astronomical Algorithms.
fn easter_in(year: Int) -> Date? {
  march_22 = try Date.of(year, 3, 22)
  (cycle, century, rest) = (year % 19, year / 100, year % 100)
  lunar_shift = (century - (century + 8) / 25 + 1) / 3
  to_full_moon = (19 * cycle + century - century / 4 - lunar_shift + 15) % 30
  to_sunday = (32 + 2 * (century % 4) + 2 * (rest / 4) - to_full_moon - rest % 4) % 7
  weeks_early = (cycle + 11 * to_full_moon + 22 * to_sunday) / 451
  march_22.plus_days(to_full_moon + to_sunday - 7 * weeks_early)
}
