// How an apartment's past draws decide its weight in the next one.
import time { Date }
import ../share/holidays { Holiday }
import ../share/lottery { Entrant }

// A draw that has been made. `passes` is how many apartments have given its date up.
pub data PastDraw { date: Date, holiday: Holiday, order: List<Text>, passes: Size }

pub type Outcome = won | gave_up | lost

// It's none if every entrant has given the date up.
pub fn PastDraw.holder(self) -> Text? { @order.get(@passes) }

// Places count from 1.
pub fn PastDraw.place_of(self, apartment: Str) -> Int? {
  @order.find_where(it => it == apartment).map(position => position + 1)
}

// It's none if the apartment didn't enter.
pub fn PastDraw.outcome_for(self, apartment: Str) -> Outcome? {
  if not @order.any(it => it == apartment) { return none }
  if @holder() == apartment { return :won }

  // An apartment that was passed the date, and couldn't use it, still lost the draw.
  if @order[0] == apartment { :gave_up } else { :lost }
}

pub fn count_losses(history: [PastDraw], apartment: Str) -> u32 {
  // A loss is a draw that it entered, wasn't drawn first in, and doesn't have the date of.
  claim result == history.count(past => {
    past.order.any(it => it == apartment)
      and past.order.get(0) != apartment
      and past.order.get(past.passes) != apartment
  })

  // Nobody is rewarded for a draw that they stayed out of, or for a date that they have.
  claim result <= history.count(past => past.order.any(it => it == apartment))
  claim result <= history.count(past => past.order.get(past.passes) != apartment)

  u32(history.count(past => past.outcome_for(apartment) == :lost))
}

// The apartment as it would go into the draw for this holiday and year.
pub fn entrant(history: [PastDraw], apartment: Str, holiday: Holiday, year: Int) -> Entrant {
  claim result.apartment == apartment and result.losses == count_losses(history, apartment)
  claim result.won_last_year == any past in history {
    past.holiday == holiday
      and past.date.year + 1 == year
      and past.order.get(past.passes) == apartment
  }

  Entrant {
    apartment,
    losses: count_losses(history, apartment),
    won_last_year: history.any(
      past => past.holiday == holiday and past.date.year == year - 1 and past.holder() == apartment
    ),
  }
}
