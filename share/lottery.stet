// Draws an order from a seed. The page has this file too, so it can check the server's draws.
//
// Every chance is a numbered ticket in a bowl. Each step draws one ticket. Its apartment takes the
// next place, the apartment's other tickets come out, and the rest are numbered afresh.
import codec
import sha256

pub data Entrant { key apartment: Text, losses: u32, won_last_year: Bool }

pub fn chances_after(losses: u32) -> Int { 1 + Int(losses) }

pub fn Entrant.chances(self) -> Int { chances_after(@losses) }

// Tickets are numbered from 1 to `ticket_count`.
pub data Step { entrant: Entrant, ticket: Int, ticket_count: Int }

pub fn count_tickets(bowl: [Entrant]) -> Int {
  claim result == bowl.sum(it => 1 + it.losses)

  bowl.sum(entrant => entrant.chances())
}

// Last year's winner waits in a bowl of its own until the first is empty.
pub fn draw(entrants: [Entrant], seed: Str) -> List<Step> {
  // Every entrant gets one place, and nobody else gets any.
  claim is_permutation(result.map(step => step.entrant), entrants)

  // Nobody comes after last year's winner.
  claim every later in 0..result.size {
    every earlier in 0..later {
      if result[earlier].entrant.won_last_year { result[later].entrant.won_last_year }
    }
  }

  // Each place goes to the holder of the ticket that the seed picks.
  spec others = entrants.filter(it => not it.won_last_year)
  spec held_back = entrants.filter(it => it.won_last_year)
  claim result.map(step => step.entrant)
    == by_hand(others, seed, 1) + by_hand(held_back, seed, others.size + 1)

  first = empty_bowl(entrants.filter(entrant => not entrant.won_last_year), seed, 0)
  first + empty_bowl(entrants.filter(entrant => entrant.won_last_year), seed, first.size)
}

// The order as README.md tells anyone to work it out, from step `number` on.
spec fn by_hand(bowl: [Entrant], seed: Str, number: Int) -> [Entrant] {
  require 1 <= number and number + bowl.size <= Int.max_value()
  decreases bowl.size

  if bowl.is_empty() { return [] }
  ticket = lucky_number(seed, number) % bowl.sum(it => 1 + it.losses) + 1
  position = count_off(bowl, ticket)
  [bowl[position]] + by_hand(bowl.without(position), seed, number + 1)
}

// The position of the entrant that has this ticket, when each has one and another for each loss.
spec fn count_off(bowl: [Entrant], ticket: Int) -> Int {
  claim 0 <= result < max(bowl.size, 1)

  if bowl.size <= 1 or ticket <= 1 + bowl[0].losses { return 0 }
  1 + count_off(bowl[1..], ticket - (1 + bowl[0].losses))
}

fn empty_bowl(entrants: [Entrant], seed: Str, steps_before: Size) -> List<Step> {
  claim is_permutation(result.map(step => step.entrant), entrants)
  claim result.map(step => step.entrant) == by_hand(entrants, seed, steps_before + 1)

  var bowl: List<Entrant> = entrants, steps = List<Step>()
  while not bowl.is_empty() {
    invariant is_permutation(steps.map(step => step.entrant) + bowl, entrants)
    invariant steps.map(step => step.entrant) + by_hand(bowl, seed, steps_before + steps.size + 1)
      == by_hand(entrants, seed, steps_before + 1)

    ticket_count = count_tickets(bowl)
    ticket = pick_ticket(seed, steps_before + steps.size + 1, ticket_count)
    entrant = bowl.remove(find_holder(bowl, ticket))
    steps.push(Step { entrant, ticket, ticket_count })
  }

  steps
}

// Returns the position in the bowl of the entrant that holds this ticket.
fn find_holder(bowl: [Entrant], ticket: Int) -> Size {
  require ticket >= 1

  // An entrant holds a run of tickets: one, and another for each of its losses.
  claim result < bowl.size
  claim 1 <= ticket - bowl[..result].sum(it => 1 + it.losses) <= 1 + bowl[result].losses
  claim result == count_off(bowl, ticket)

  var handed_out = 0
  for position, entrant in bowl {
    invariant handed_out == bowl[..position].sum(it => 1 + it.losses) and handed_out < ticket
    invariant position == bowl.size
      or count_off(bowl, ticket) == position + count_off(bowl[position..], ticket - handed_out)

    handed_out += entrant.chances()
    if ticket <= handed_out { return position }
  }

  panic("every ticket has a holder")
}

fn pick_ticket(seed: Str, step_number: Int, ticket_count: Int) -> Int {
  require ticket_count > 0
  claim 1 <= result <= ticket_count

  lucky_number(seed, step_number) % ticket_count + 1
}

// The first 12 hex digits of the SHA-256 of "seed:step", which anyone can work out with ordinary
// tools. With 2^48 of these, no ticket is likelier than another by enough to measure.
pub fn lucky_number(seed: Str, step_number: Int) -> Int {
  claim result >= 0

  Int(sha256.sha256("{seed}:{step_number}").load_be64(0) >> 16)
}

// This is shown while the seed is secret, so that nobody can swap the seed unnoticed.
pub fn fingerprint(seed: Str) -> Text { codec.hex(sha256.sha256(seed)) }
