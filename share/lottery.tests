fn entrant(apartment: Str, losses: u32 = 0, won_last_year: Bool = false) -> Entrant {
  Entrant { apartment, losses, won_last_year }
}

// The answers here were worked out with Python's hashlib.
test "a draw that was worked out by hand" {
  entrants = [
    entrant("101"),
    entrant("102", losses: 2),
    entrant("103", losses: 4, won_last_year: true),
    entrant("201", losses: 1),
    entrant("301"),
  ]

  expect draw(entrants, "party").map(it => "{it.entrant.apartment} {it.ticket}/{it.ticket_count}")
    == ["201 6/7", "102 2/5", "301 2/2", "101 1/1", "103 3/5"]
  expect lucky_number("party", 1) == 0x5cd3e87a4d29
  expect fingerprint("party") == "1d0fea39ec33ff7543f345be85d1ccd34d6d864297d4151b737802cb294a338c"
}

test "the example in README.md" {
  entrants = [
    entrant("101", won_last_year: true),
    entrant("102"),
    entrant("103", losses: 2),
    entrant("104", losses: 1),
  ]

  expect draw(entrants, "festa").map(it => "{it.entrant.apartment} {it.ticket}/{it.ticket_count}")
    == ["103 4/6", "104 3/3", "102 1/1", "101 1/1"]
  expect fingerprint("festa") == "068f4ebf81d780dc10b28f578b59ba51935e2caedb1812c58d289eb085914790"
}

test "last year's winner wins if nobody else enters" {
  expect draw([entrant("101", won_last_year: true)], "party")[0].entrant.apartment == "101"
  expect draw([], "party").is_empty()
}

type FewLosses = u32 where it <= 20

test "matches a bowl of paper tickets" (records: List<(FewLosses, Bool)>, seed: Text) {
  var entrants = List<Entrant>(), order = List<Text>()
  for i, (losses, won) in records { entrants.push(entrant("{i}", losses, won)) }

  for is_late in [false, true] {
    var tickets = List<Text>()
    for one in entrants.filter(it => it.won_last_year == is_late) {
      for _ in 0..=one.losses { tickets.push(one.apartment) }
    }

    while not tickets.is_empty() {
      drawn = copy tickets[lucky_number(seed, order.size + 1) % tickets.size]
      tickets.retain(ticket => ticket != drawn)
      order.push(drawn)
    }
  }

  expect draw(entrants, seed).map(step => step.entrant.apartment) == order
}

test "over many seeds, apartments win in proportion to their chances" {
  entrants = [entrant("101"), entrant("102", losses: 1), entrant("103", losses: 2)]
  winners = List.filled_by(6000, seed => copy draw(entrants, "{seed}")[0].entrant.apartment)

  // The margin is about four standard deviations.
  for (apartment, expected) in [("101", 1000), ("102", 2000), ("103", 3000)] {
    expect (winners.count(winner => winner == apartment) - expected).abs() < 150
  }
}
