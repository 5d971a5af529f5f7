fn past(holiday: Holiday, year: Int, order: List<Text>, passes: Size = 0) -> PastDraw {
  PastDraw { date: holiday.date_in(year) else panic("no such year"), holiday, order, passes }
}

test "losses add up over every holiday, and a win doesn't clear them" {
  history = [
    past(:easter, 2025, ["101", "102", "103"]),
    past(:christmas, 2025, ["103", "102"]),
    past(:easter, 2026, ["102", "101"]),
  ]

  expect ["101", "102", "103", "104"].map(it => count_losses(history, it)) == [1, 2, 1, 0]
}

test "when a date has been passed down twice" {
  draw = past(:easter, 2026, ["101", "102", "103", "104"], passes: 2)
  expect draw.order.filter_map(it => draw.outcome_for(it)) == [:gave_up, :lost, :won, :lost]
  expect draw.order.filter(it => entrant([draw], it, :easter, 2027).won_last_year) == ["103"]
}

test "a date that everyone gave up has no winner" {
  draw = past(:easter, 2026, ["101", "102"], passes: 2)
  expect draw.holder() is none
  expect not entrant([draw], each("101", "102"), :easter, 2027).won_last_year
}

test "a win only holds an apartment back for that holiday, in the next year" {
  history = [past(:christmas_eve, 2026, ["101", "102"])]
  expect entrant(history, "101", :christmas_eve, 2027).won_last_year
  expect not entrant(history, "101", :christmas_eve, 2028).won_last_year
  expect not entrant(history, "101", :christmas, 2027).won_last_year
}
