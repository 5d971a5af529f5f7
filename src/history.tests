import server/scenarios
import ./account { signed_in }
import ./apartments
import ./draws
import ./give_ups { give_up_as }
import ./main { play }
import ./results { drawing_of, drawn, enter_all, populate }
import ./schedule { go_to, opened }
import ./state { Draw, Entry, Notice }

test "a loss on every holiday for a hundred years counts" {
  var db = State {}, count = 0
  steps = ["101", "102"].map(apartment => lottery.Step {
    entrant: Entrant { apartment, losses: 0, won_last_year: false },
    ticket: 1,
    ticket_count: 1,
  })

  for year in 2027..2127 {
    for holiday in Holiday.all {
      date = holiday.date_in(year) else panic("the calendar has that year")
      if db.draws.has(date) { continue }
      db.draws.put(date, Draw { holiday, notice: Notice {}, fingerprint: "" })
      db.drawings.put(date, Drawing { entrants: [], seed: "", steps, at: Moment.epoch() })
      count += 1
    }
  }

  christmas = holidays.on("2127-12-25")
  for apartment in ["101", "102"] {
    db.entries.put((christmas, Text(apartment)), Entry { user_id: "", at: Moment.epoch() })
  }

  weighed = entrants(db, past_draws(db), christmas, :christmas)
  expect count > 1700
  expect weighed.map(it => (Int(it.losses), it.won_last_year)) == [(0, true), (count, false)]
}

// The tally is kept from the orders as they come out, and calls none of the server's code.
test "after two years of every holiday, each weight agrees with a tally" with scenarios {
  set_time_limit(2m)
  play(() => {
    everyone = ["101", "102", "103"]
    populate(everyone)
    var losses = Map.of(everyone, apartment => (Text(apartment), 0))
    var winners = Map<Holiday, Text>()
    for year in [2028, 2029] {
      go_to("{year - 1}-12-28")
      for holiday in Holiday.all {
        (date, order) = drawn(holiday, everyone)
        for entrant in drawing_of(signed_in("manager"), date).entrants {
          expect losses.get(entrant.apartment) == Int(entrant.losses)
          expect entrant.won_last_year == (winners.get(holiday) == entrant.apartment)
        }

        passes = Int(holiday) % 3
        for apartment in order[..passes] { give_up_as(apartment, date) }
        winners[holiday] = order[passes]
        for place, apartment in order {
          if place != 0 and place != passes { losses.get_or_insert(apartment, 0) += 1 }
        }
      }
    }

    // Residents are shown the same weights.
    go_to("2030-01-01")
    (date, ana) = (opened(:christmas), signed_in("101"))
    enter_all(date, everyone)
    expect ana.send(Server.draws.one(date)).entrants.map(it => Int(it.losses)) == losses.values()
    expect ana.send(Server.apartments.list()).map(it => it.chances - 1) == losses.values()
  })
}
