// Reads a date that's written in a test.
pub fn on(text: Str) -> Date { Date.parse(text) else panic("not a date") }

test "the holidays of 2027" {
  dates = Holiday.all.filter_map(holiday => holiday.date_in(2027))
  expect dates.map(date => "{date.day}/{date.month}").join(" ")
    == "1/1 6/2 9/2 26/3 28/3 21/4 1/5 9/5 27/5 24/6 8/8 7/9 12/10 15/11 20/11 24/12 25/12 31/12"
}

test "Easter, at its earliest and latest too" {
  easter = on(each("2024-03-31", "2028-04-16", "2038-04-25", "2049-04-18", "2285-03-22"))
  expect Holiday.easter.date_in(easter.year) == easter
}

test "Mother's Day, when May begins on a Sunday or on a Monday" {
  expect Holiday.mothers_day.date_in(2022) == on("2022-05-08")
  expect Holiday.mothers_day.date_in(2028) == on("2028-05-14")
}

test "every holiday falls within its year" (year: time.Year, holiday: Holiday) {
  expect holiday.date_in(year)?.year == year
}

test "a holiday's next date is today until the day is over" {
  expect Holiday.christmas.next_from(on("2027-12-25")) == on("2027-12-25")
  expect Holiday.christmas.next_from(on("2027-12-26")) == on("2028-12-25")
}

test "the day changes at midnight in Brasília" {
  midnight = on("2027-12-25").start_of_day() + 3h
  expect day_of(midnight - 1ms) == on("2027-12-24")
  expect day_of(midnight) == on("2027-12-25")
}
