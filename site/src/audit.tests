import time { Date }
import ../../share/lottery { Entrant }
import ../../src/draws { Details, Notice, Passing, Ranking, Summary }

test "a swapped seed or a changed order doesn't check out" {
  entrants = ["101", "102"].map(apartment => Entrant { apartment, losses: 0, won_last_year: false })
  steps = lottery.draw(entrants, "sealed")
  honest = Drawing { entrants, seed: "sealed", steps, at: Moment.epoch() }
  expect checks_out(honest, lottery.fingerprint("sealed"))
  expect not checks_out(honest, lottery.fingerprint("another"))
  expect not checks_out(
    Drawing { ..honest, steps: steps.reversed() },
    lottery.fingerprint("sealed"),
  )
}

fn december(day: Int) -> Date { Date.of(2027, 12, day) else panic("that's a date") }

// 101 is alone in the order, and has the date unless it was passed.
fn drawn_on(day: Int, passed: List<Passing>) -> Details {
  entrants = [Entrant { apartment: "101", losses: 0, won_last_year: false }]
  holder: Text? = if passed.is_empty() { "101" } else { none }
  Details {
    summary: Summary {
      date: december(day),
      holiday: :christmas,
      season: "year-end",
      notice: Notice {},
      stage: :drawn,
      days_away: 0,
      entrant_count: 1,
      holder,
      is_taken: false,
      is_free: holder is none,
      winner: holder,
      next: none,
      passed,
      own: none,
    },
    fingerprint: lottery.fingerprint("{day}"),
    entrants,
    drawing: Drawing {
      entrants,
      seed: "{day}",
      steps: lottery.draw(entrants, "{day}"),
      at: Moment.epoch(),
    },
  }
}

fn wishing(days: [Int], dates: List<Details>) -> Season {
  Season { dates, wishes: [Ranking { apartment: "101", dates: days.map(december) }] }
}

test "a season checks out only if its orders and wishes give its sharing" {
  (has, passed_over) = (drawn_on(25, []), drawn_on(31, [:preferred(:christmas)]))
  expect season_checks_out(wishing([25, 31], [has, passed_over]))
  expect season_checks_out(wishing([25, 31], [drawn_on(25, [:gave_up]), passed_over]))

  expect not season_checks_out(wishing([31, 25], [has, passed_over]))
  expect not season_checks_out(wishing([25], [has, passed_over]))
  expect not season_checks_out(wishing([25, 31], [has, drawn_on(31, [])]))
  expect not season_checks_out(wishing([25, 31], [drawn_on(25, [:had_a_win]), passed_over]))
  expect not season_checks_out(wishing([25, 31], [Details { ..has, fingerprint: "" }, passed_over]))

  var stolen = copy has
  stolen.summary.holder = "102"
  expect not season_checks_out(wishing([25, 31], [stolen, passed_over]))
}

test "a taken date checks out only if its order had left it to nobody" {
  var dates = [drawn_on(25, []), drawn_on(31, [:preferred(:christmas)])].list()
  taken = each(0, 1)
  dates[taken].summary.holder = "102"
  dates[taken].summary.is_taken = true
  expect season_checks_out(wishing([25, 31], dates)) == (taken == 1)
}
