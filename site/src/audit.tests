import ../../share/lottery { Entrant }

test "a swapped seed or a changed order doesn't check out" {
  entrants = ["101", "102"].map(apartment => Entrant { apartment, losses: 0, won_last_year: false })
  steps = lottery.draw(entrants, "sealed")
  honest = Drawing { entrants, seed: "sealed", steps, at: Moment.epoch() }
  expect checks_out(honest, lottery.fingerprint("sealed"))
  expect not checks_out(honest, lottery.fingerprint("another"))
  expect not checks_out(
    Drawing { ..honest, steps: steps.reversed() },
    lottery.fingerprint("sealed"),
  )
}
