const entrants: List<Entrant> = [
  Entrant { apartment: "101", losses: 0, won_last_year: false },
  Entrant { apartment: "102", losses: 4, won_last_year: true },
  Entrant { apartment: "103", losses: 2, won_last_year: false },
]

test "last year's winner has no odds unless it's alone" {
  expect entrants.map(it => of_winning(entrants, it.apartment)) == [0.25, 0.0, 0.75]
  expect of_winning(entrants[1..2], "102") == 1.0
}

test "the ticket that each step drew is one that its apartment is shown to hold" (seed: Text) {
  var remaining = copy entrants
  for step in lottery.draw(entrants, seed) {
    runs = number_tickets(bowl(remaining))
    holder = runs.first_where(run => run.first <= step.ticket <= run.last)
    expect holder?.apartment == step.entrant.apartment and runs.last()?.last == step.ticket_count
    remaining.retain(entrant => entrant != step.entrant)
  }
}
