// How an apartment's past draws decide its weight in the next one.
import time { Date }
import ../share/holidays { Holiday }
import ../share/lottery { Entrant }

// ## One past draw

// A draw that has been made. A position is an index into its order, from 0. One that's past the end
// means that the order gives the date to nobody.
//
// A single draw's date starts at 0, and moves down by one each time that it's given up. A season's
// can also pass over apartments, as this one does with the order A, B, C, D:
//
//   What happened                            Who has it  first_position  position  times_given_up
//   A got a better wish at the closing.      B           1               1         0
//   B gave up, and C had a win already.      D           1               3         1
//   D gave up.                               nobody      1               4         2
pub data PastDraw {
  date: Date,
  holiday: Holiday,
  season: Text? = none,
  order: List<Text>,
  first_position: Size = 0,  // Where the date went at the closing.
  position: Size,            // Where it is now.
  times_given_up: Size,
  first_given_up_on: Date?,
  received_on: Date,  // When it was last given up, or else when the draw was made.
} where times_given_up > 0 or position == first_position

// The apartment that had the date at the closing.
pub fn PastDraw.drawn_first(self) -> Text? { @order.get(@first_position) }

// The apartment that the order gives the date to now. If there's none, another may have taken it,
// so ask takings.holder who has the room.
pub fn PastDraw.drawn_holder(self) -> Text? { @order.get(@position) }

// The apartment that has the win on its record, and so comes last next year.
pub fn PastDraw.winner(self) -> Text? {
  // Otherwise it could hold its party, and then disown the win.
  if @first_given_up_on is some(day) and day >= @date { return @drawn_first() }
  came_late = @times_given_up > 0 and time.days_between(@received_on, @date) <= 1
  if came_late { none } else { @drawn_holder() }
}

// Places count from 1.
pub fn PastDraw.place_of(self, apartment: Str) -> Int? {
  @order.find_where(it => it == apartment).map(position => position + 1)
}

// How an apartment fared in one draw. In a season, `is_loss` says whether losing it counts.
pub type Outcome =
  | won
  | gave_up
  | gave_up_on_the_day  // That's still a win.
  | lost
  | got_it_late  // That's still a loss.

// It's none if the apartment didn't enter.
pub fn PastDraw.outcome_for(self, apartment: Str) -> Outcome? {
  if not @order.any(it => it == apartment) { return none }
  has_date = @drawn_holder() == apartment
  if @winner() == apartment {
    return if has_date { :won } else { :gave_up_on_the_day }
  }

  if @drawn_first() == apartment { return :gave_up }

  // An apartment that was passed the date, and couldn't use it, still lost the draw.
  if has_date { :got_it_late } else { :lost }
}

// ## The next draw's weights

// Whether this draw of the history gives the apartment another chance. A season is a loss if it
// missed every date that it was in, and that's counted at the earliest of them.
pub fn is_loss(history: [PastDraw], past: PastDraw, apartment: Str) -> Bool {
  if past.outcome_for(apartment) is not some(:lost | :got_it_late) { return false }
  past.season is none or history.all(other => {
    if other.season != past.season { return true }
    outcome = other.outcome_for(apartment) else return true
    outcome is :lost | :got_it_late and past.date <= other.date
  })
}

pub fn count_losses(history: [PastDraw], apartment: Str) -> u32 {
  // A loss is a single draw that it missed, or the first date of a season in which it missed all.
  claim result == history.count(past => {
    has_missed(past, apartment)
      and (past.season is none or history.all(other => {
        other.season != past.season
          or not has_entered(other, apartment)
          or (has_missed(other, apartment) and past.date <= other.date)
      }))
  })

  u32(history.count(past => is_loss(history, past, apartment)))
}

// The apartment as it would go into the draw for this date. That counts as every holiday that falls
// on it, whichever name it's opened under.
pub fn entrant(history: [PastDraw], apartment: Str, date: Date) -> Entrant {
  claim result.apartment == apartment and result.losses == count_losses(history, apartment)
  claim result.won_last_year == any past in history {
    holidays.is_a_year_before(past.date, date) and has_won(past, apartment)
  }

  Entrant {
    apartment,
    losses: count_losses(history, apartment),
    won_last_year: history.any(
      past => past.winner() == apartment and holidays.last_years_dates(date).has(past.date)
    ),
  }
}

// ## Who is next in line

// Where in its order the date would go if it were given up now. That's past the end if nobody is
// left. `history` has to have the rest of its season.
pub fn next_position(history: [PastDraw], past: PastDraw) -> Int {
  // It only moves down, past the apartments that have a win in the season and no others.
  claim result > past.position
  claim every position in past.position + 1..result {
    past.order.get(position) is some(apartment) and has_win(history, past.season, apartment)
  }

  claim if past.order.get(result) is some(apartment) {
    not has_win(history, past.season, apartment)
  }

  claim if past.season is none { result == past.position + 1 }

  var next = past.position + 1
  while past.order.get(next) is some(apartment) and has_win(history, past.season, apartment) {
    next += 1
  }

  next
}

fn has_win(history: [PastDraw], season: Text?, apartment: Str) -> Bool {
  claim result
    == (season is not none
      and any past in history { past.season == season and has_won(past, apartment) })

  season is not none and history.any(past => past.season == season and past.winner() == apartment)
}

// ## Specs

// These say what a win and a loss are, for the claims. They don't call the code above, so that a
// slip in it can't change them too.

// It was drawn first and didn't give up before the holiday, or it kept a date that came before the
// eve.
pub spec fn has_won(past: PastDraw, apartment: Str) -> Bool {
  first_had_the_day =
    past.times_given_up == 0 or (past.first_given_up_on is some(day) and day >= past.date)
  if first_had_the_day { return past.order.get(past.first_position) == apartment }
  past.order.get(past.position) == apartment and time.days_between(past.received_on, past.date) >= 2
}

spec fn has_entered(past: PastDraw, apartment: Str) -> Bool {
  past.order.any(it => it == apartment)
}

// It entered, wasn't drawn first, and didn't come to win.
spec fn has_missed(past: PastDraw, apartment: Str) -> Bool {
  has_entered(past, apartment)
    and past.order.get(past.first_position) != apartment
    and not has_won(past, apartment)
}

// ## Lemmas

// A season is a loss just if the apartment was in one of its orders, had no date at the closing and
// has no win in it. That loss is never counted at two dates.
pub proof fn a_season_is_one_loss(history: [PastDraw], season: Text, apartment: Str) {
  spec dates = history.filter(past => past.season == season and has_entered(past, apartment))
  claim dates.any(past => is_loss(history, past, apartment))
    == (dates.size > 0 and dates.all(past => has_missed(past, apartment)))
  claim every past in dates {
    every other in dates {
      if is_loss(history, past, apartment) and is_loss(history, other, apartment) {
        past.date == other.date
      }
    }
  }

  if dates.min_by(past => past.date) is some(earliest) {
    prove if dates.all(past => has_missed(past, apartment)) {
      is_loss(history, earliest, apartment)
    }
  }
}

// Nobody is rewarded for a draw that they stayed out of, or for a date that they had in good time.
// That follows from the claim of `count_losses`, but doesn't use the specs. So it would catch a
// slip that's made in both those and the code.
pub proof fn losses_are_earned(history: [PastDraw], apartment: Str) {
  spec losses = count_losses(history, apartment)
  claim losses <= history.count(past => past.order.any(it => it == apartment))
  claim losses <= history.count(past => {
    past.order.get(past.position) != apartment
      or (past.times_given_up > 0 and time.days_between(past.received_on, past.date) <= 1)
      or (past.first_given_up_on is some(day) and day >= past.date)
  })
}
