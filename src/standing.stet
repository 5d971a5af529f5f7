// How an apartment's past draws decide its weight in the next one.
import time { Date }
import ../share/holidays { Holiday }
import ../share/lottery { Entrant }

// A draw that has been made.
pub data PastDraw {
  date: Date,
  holiday: Holiday,
  order: List<Text>,
  passes: Size,            // How many apartments have given its date up.
  first_passed_on: Date?,  // When the one that was drawn first did.
  received_on: Date,       // When the latest did, or else when the draw was made.
}

pub type Outcome =
  | won
  | gave_up
  | gave_up_on_the_day  // That's still a win.
  | lost
  | got_it_late  // That's still a loss.

// The apartment that may use the room. It's none if every entrant has given the date up.
pub fn PastDraw.holder(self) -> Text? { @order.get(@passes) }

// The apartment that has the win on its record, and so comes last next year.
pub fn PastDraw.winner(self) -> Text? {
  // Otherwise it could hold its party, and then disown the win.
  if @first_passed_on is some(day) and day >= @date { return @order.first() }
  came_late = @passes > 0 and time.days_between(@received_on, @date) <= 1
  if came_late { none } else { @holder() }
}

// It was drawn first and didn't give up before the holiday, or it kept a date that came before the
// eve.
spec fn has_won(past: PastDraw, apartment: Str) -> Bool {
  first_had_the_day = past.passes == 0 or (past.first_passed_on is some(day) and day >= past.date)
  if first_had_the_day { return past.order.get(0) == apartment }
  past.order.get(past.passes) == apartment and time.days_between(past.received_on, past.date) >= 2
}

// Places count from 1.
pub fn PastDraw.place_of(self, apartment: Str) -> Int? {
  @order.find_where(it => it == apartment).map(position => position + 1)
}

// It's none if the apartment didn't enter.
pub fn PastDraw.outcome_for(self, apartment: Str) -> Outcome? {
  if not @order.any(it => it == apartment) { return none }
  has_date = @holder() == apartment
  if @winner() == apartment {
    return if has_date { :won } else { :gave_up_on_the_day }
  }

  if @order[0] == apartment { return :gave_up }

  // An apartment that was passed the date, and couldn't use it, still lost the draw.
  if has_date { :got_it_late } else { :lost }
}

pub fn count_losses(history: [PastDraw], apartment: Str) -> u32 {
  // A loss is a draw that it entered, wasn't drawn first in, and didn't come to win.
  claim result == history.count(past => {
    past.order.any(it => it == apartment)
      and past.order.get(0) != apartment
      and not has_won(past, apartment)
  })

  // Nobody is rewarded for a draw that they stayed out of, or for a date that they had in good
  // time.
  claim result <= history.count(past => past.order.any(it => it == apartment))
  claim result <= history.count(past => {
    past.order.get(past.passes) != apartment
      or (past.passes > 0 and time.days_between(past.received_on, past.date) <= 1)
      or (past.first_passed_on is some(day) and day >= past.date)
  })

  u32(history.count(past => past.outcome_for(apartment) is some(:lost | :got_it_late)))
}

// The apartment as it would go into the draw for this holiday and year.
pub fn entrant(history: [PastDraw], apartment: Str, holiday: Holiday, year: Int) -> Entrant {
  claim result.apartment == apartment and result.losses == count_losses(history, apartment)
  claim result.won_last_year == any past in history {
    past.holiday == holiday and past.date.year + 1 == year and has_won(past, apartment)
  }

  Entrant {
    apartment,
    losses: count_losses(history, apartment),
    won_last_year: history.any(
      past => past.holiday == holiday and past.date.year == year - 1 and past.winner() == apartment
    ),
  }
}
