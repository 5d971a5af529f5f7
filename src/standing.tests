fn date_of(holiday: Holiday, year: Int) -> Date { holiday.date_in(year) else panic("no such year") }

fn past(holiday: Holiday, year: Int, order: List<Text>, times_given_up: Size = 0) -> PastDraw {
  passed_at(holiday, year, order, List.filled(times_given_up, 10))
}

// The date was given up that many days before the holiday, by each apartment in turn.
fn passed_at(holiday: Holiday, year: Int, order: List<Text>, days_left: [Int]) -> PastDraw {
  date = date_of(holiday, year)
  days = days_left.filter_map(count => date.plus_days(-count))
  PastDraw {
    date,
    holiday,
    order,
    position: days.size,
    times_given_up: days.size,
    first_given_up_on: days.first(),
    received_on: days.last() else date,
  }
}

test "losses add up over every holiday, and a win doesn't clear them" {
  history = [
    past(:easter, 2025, ["101", "102", "103"]),
    past(:christmas, 2025, ["103", "102"]),
    past(:easter, 2026, ["102", "101"]),
  ]

  expect ["101", "102", "103", "104"].map(it => count_losses(history, it)) == [1, 2, 1, 0]
}

test "when a date has been passed down twice" {
  draw = past(:easter, 2026, ["101", "102", "103", "104"], times_given_up: 2)
  expect draw.order.filter_map(it => draw.outcome_for(it)) == [:gave_up, :lost, :won, :lost]
  expect draw.order.filter(it => entrant([draw], it, date_of(:easter, 2027)).won_last_year)
    == ["103"]
}

test "a date that everyone gave up has no winner" {
  draw = past(:easter, 2026, ["101", "102"], times_given_up: 2)
  expect draw.drawn_holder() is none
  expect not entrant([draw], each("101", "102"), date_of(:easter, 2027)).won_last_year
}

test "a win only holds an apartment back for that holiday, in the next year" {
  history = [past(:christmas_eve, 2026, ["101", "102"])]
  expect entrant(history, "101", date_of(:christmas_eve, 2027)).won_last_year
  expect not entrant(history, "101", date_of(:christmas_eve, 2028)).won_last_year
  expect not entrant(history, "101", date_of(:christmas, 2027)).won_last_year
}

// Good Friday is Tiradentes Day in 2079.
test "a date with two holidays holds back the winners of both, and its winner for both" {
  (name, other) = each<(Holiday, Holiday)>((:good_friday, :tiradentes), (:tiradentes, :good_friday))
  history = [past(name, 2078, ["101"]), past(other, 2078, ["102"]), past(name, 2079, ["103"])]
  (holiday, year, last) = each<(Holiday, Int, Text)>(
    (other, 2079, "101 102"),
    (name, 2080, "103"),
    (other, 2080, "103"),
    (:easter, 2080, ""),
  )

  everyone = ["101", "102", "103"].map(it => entrant(history, it, date_of(holiday, year)))
  expect everyone.filter(it => it.won_last_year).map(it => it.apartment).join(" ") == last
}

test "who has the win, and who a loss, by the days on which a date was passed down" {
  (days_left, outcomes, winners) = each<(List<Int>, Text, List<Text>)>(
    ([], "won lost lost", ["A"]),
    ([2], "gave_up won lost", ["B"]),
    ([1], "gave_up got_it_late lost", []),
    ([0], "gave_up_on_the_day got_it_late lost", ["A"]),
    ([2, 2], "gave_up lost won", ["C"]),
    ([2, 1], "gave_up lost got_it_late", []),
    ([1, 0], "gave_up lost got_it_late", []),
    ([0, 0], "gave_up_on_the_day lost got_it_late", ["A"]),
    ([1, 0, 0], "gave_up lost lost", []),
    ([0, 0, 0], "gave_up_on_the_day lost lost", ["A"]),
  )

  // New Year's Day has its eve in the year before.
  holiday = each(Holiday.christmas, Holiday.new_years_day)
  draw = passed_at(holiday, 2027, ["A", "B", "C"], days_left)
  expect draw.order.filter_map(it => draw.outcome_for(it)?.name).join(" ") == outcomes
  expect draw.order.filter(it => entrant([draw], it, date_of(holiday, 2028)).won_last_year)
    == winners
  expect draw.order.filter(it => count_losses([draw], it) == 1)
    == draw.order[1..].filter(it => not winners.has(it))
}

// ## Seasons

// At the closing, the date went to the apartment at position `first`.
fn shared(holiday: Holiday, order: List<Text>, first: Size, year: Int = 2027) -> PastDraw {
  PastDraw {
    ..past(holiday, year, order),
    season: "{year}",
    first_position: first,
    position: first,
  }
}

fn year_end(year: Int = 2027) -> List<PastDraw> {
  [
    shared(:christmas_eve, ["101", "103", "104"], 1, year: year),
    shared(:christmas, ["101", "104", "102"], 0, year: year),
    shared(:new_years_eve, ["101", "102", "103"], 1, year: year),
  ]
}

test "a season is one loss for an apartment that got nothing, and none for the rest" {
  everyone = ["101", "102", "103", "104", "105"]
  expect everyone.map(it => count_losses(year_end(), it)) == [0, 0, 0, 1, 0]
  expect year_end().map(it => is_loss(year_end(), it, "104")) == [true, false, false]

  history = year_end() + [past(:easter, 2028, ["104", "101"])] + year_end(year: 2028)
  expect everyone.map(it => count_losses(history, it)) == [1, 0, 0, 2, 0]
}

test "in a season, it's the apartment that got a date that comes last for it" {
  (holiday, winner) =
    each<(Holiday, Str)>((:christmas_eve, "103"), (:christmas, "101"), (:new_years_eve, "102"))
  expect ["101", "102", "103", "104"].filter(
    it => entrant(year_end(), it, date_of(holiday, 2028)).won_last_year
  ) == [winner]
}

test "a date that nobody asked for has no winner, and is nobody's loss" {
  history = [shared(:christmas, ["101"], 0), shared(:new_years_eve, ["101"], 1)]
  expect history[1].drawn_holder() is none and history[1].winner() is none
  expect count_losses(history, "101") == 0
}

test "the next in line is the next apartment, or in a season the next with no win" {
  expect year_end().map(it => next_position(year_end(), it)) == [2, 1, 3]
  singles = [past(:easter, 2027, ["101", "102"]), past(:christmas, 2027, ["102", "101"])]
  expect singles.map(it => next_position(singles, it)) == [1, 1]
}
