// The rules that every change has to pass, whichever mutation, job or sign-up made it. If one is
// broken, nothing is saved. rules.tests breaks each on purpose.
import time { Date }
import server/saved_state { Tx }
import ../share/lottery
import ./history
import ./roles
import ./state { Drawing, State }

pub fn check_people(before: State, after: State, edit tx: Tx) {
  is_manager = roles.is_manager(tx.role)

  only_own_name = after.names.all_changes(before.names, (id, _, _) => id == tx.user_id)
  tx.guard_rule("only a manager can set someone else's name", is_manager or only_own_name)

  same_apartments = after.apartments.all_changes(before.apartments, (_, _, _) => false)
  tx.guard_rule("only a manager can add or remove an apartment", is_manager or same_apartments)

  only_unused = after.apartments.all_changes(before.apartments, (label, _, apartment) => {
    apartment is not none or after.is_unused(label)
  })

  tx.guard_rule("an apartment that has residents or entries isn't removed", only_unused)

  same_homes = after.homes.all_changes(before.homes, (_, _, _) => false)
  tx.guard_rule("only a manager can say who lives where", is_manager or same_homes)
}

pub fn check_draws(before: State, after: State, edit tx: Tx) {
  same_draws = after.draws.all_changes(before.draws, (_, _, _) => false)
  tx.guard_rule("only a manager can open or change a draw", roles.is_manager(tx.role) or same_draws)

  // A draw's key is its date, so this leaves room for one draw of each holiday in each year.
  on_their_dates = after.draws.all_changes(before.draws, (date, old_draw, new_draw) => {
    draw = new_draw else return true
    old_draw?.holiday == draw.holiday or draw.holiday.date_in(date.year) == date
  })

  tx.guard_rule("a draw is on its holiday's date", on_their_dates)

  keep_their_seals = after.draws.all_changes(before.draws, (_, old_draw, new_draw) => {
    (some(was), some(draw)) = (old_draw, new_draw) else return true
    draw.holiday == was.holiday and draw.fingerprint == was.fingerprint
  })

  tx.guard_rule("a draw keeps its holiday and its seed's fingerprint", keep_their_seals)
}

pub fn check_entries(before: State, after: State, edit tx: Tx) {
  own_apartment = before.homes.get(tx.user_id)?.apartment
  only_own_entry = after.entries.all_changes(before.entries, (key, _, _) => own_apartment == key.1)
  tx.guard_rule("only someone who lives in an apartment can enter or withdraw it", only_own_entry)

  none_dropped = after.draws.all_changes(before.draws, (date, _, draw) => {
    draw is not none or after.entries.count_under(date) == 0
  })

  tx.guard_rule("a draw that has entries isn't removed", none_dropped)
}

pub fn check_drawings(before: State, after: State, edit tx: Tx) {
  are_final = after.drawings.all_old_rows(before.drawings, _ => false)
  tx.guard_rule("nobody can rerun a draw or change its order", are_final)

  are_closed = after.entries.all_changes(
    before.entries,
    (key, _, _) => not after.drawings.has(key.0),
  ) and after.draws.all_changes(before.draws, (date, _, _) => not after.drawings.has(date))
  tx.guard_rule("a draw and its entries don't change once it's made", are_closed)

  none_made = after.drawings.all_changes(before.drawings, (_, _, _) => false)
  tx.guard_rule("only a manager can close a draw", roles.is_manager(tx.role) or none_made)

  are_fair = after.drawings.all_changes(before.drawings, (date, _, new_drawing) => {
    drawing = new_drawing else return true
    is_fair(before, date, drawing)
  })

  tx.guard_rule("an order comes from the entries, their weights and the sealed seed", are_fair)
}

fn is_fair(before: State, date: Date, drawing: Drawing) -> Bool {
  draw = before.draws.get(date) else return false
  lottery.fingerprint(drawing.seed) == draw.fingerprint
    and drawing.entrants == history.entrants(before, history.past_draws(before), date, draw.holiday)
    and drawing.steps == lottery.draw(drawing.entrants, drawing.seed)
}

pub fn check_give_ups(before: State, after: State, edit tx: Tx) {
  are_final = after.give_ups.all_old_rows(before.give_ups, _ => false)
  tx.guard_rule("a date that's given up never comes back", are_final)

  own_apartment = before.homes.get(tx.user_id)?.apartment
  by_holder = after.give_ups.all_changes(before.give_ups, (key, _, _) => {
    (date, position) = key
    step = before.drawings.get(date)?.steps.get(position) else return false
    position == before.give_ups.count_under(date) and own_apartment == step.entrant.apartment
  })

  tx.guard_rule("only someone in the apartment that has a date can give it up", by_holder)
}

pub fn check_logbook(before: State, after: State, edit tx: Tx) {
  is_final = after.logbook.all_old_rows(before.logbook, _ => false)
  tx.guard_rule("nobody can change or remove a line of the logbook", is_final)
}
