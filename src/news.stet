// Who is told of each thing that happens, and in what words.
import time { Date }
import server/saved_state { Tx }
import ../share/holidays
import ./account
import ./letters { Letter }
import ./rounds { Round }
import ./seasons
import ./standing { PastDraw }
import ./state { State }

pub fn round_opened(edit db: State, edit tx: Tx, round: Round, planned_day: Date) {
  subject = "Entries are open for {round.name(db)}"
  letters.to_everyone(edit db, edit tx, call_for_entries(db, subject, round, planned_day))
}

pub fn round_brought_forward(edit db: State, edit tx: Tx, round: Round, planned_day: Date) {
  subject = "The draw for {round.name(db)} was brought forward"
  letters.to_everyone(edit db, edit tx, call_for_entries(db, subject, round, planned_day))
}

fn call_for_entries(db: State, subject: Text, round: Round, planned_day: Date) -> Letter {
  in_time = "before {holidays.in_words(planned_day)}, when the draw is planned"
  match round {
    :single(date) => Letter {
      subject,
      text: "If you'd like the party room for that holiday, enter your apartment {in_time}.",
      draw: date,
    }
    :season(season) => {
      titles = seasons.titles(db, seasons.dates_of(db, season)).join(", ")
      text = "These holidays are drawn together, and an apartment wins one at most: {titles}. "
        + "Enter those that you'd like, and rank them, {in_time}."
      Letter { subject, text, season }
    }
  }
}

pub fn draw_made(edit db: State, edit tx: Tx, made: PastDraw) {
  title = made.holiday.title_on(made.date)
  for position, apartment in made.order {
    place = "Your apartment is number {position + 1} of {made.order.size} in the order."
    letter = if position == 0 {
      Letter { subject: "You won the party room for {title}", text: pass_it_on }
    } else {
      Letter { subject: "Apartment {made.order[0]} won {title}", text: "{place} {hope}" }
    }

    letters.to_apartment(edit db, edit tx, apartment, Letter { ..letter, draw: made.date })
  }
}

// Each apartment gets one letter, however many of the orders it's in.
pub fn season_drawn(edit db: State, edit tx: Tx, season: Text, name: Str, made: [PastDraw]) {
  for apartment in Set.of(made.flat_map(it => it.order)) {
    letter = if made.first_where(it => it.drawn_holder() == apartment) is some(won) {
      Letter {
        subject: "You won the party room for {won.holiday.title_on(won.date)}",
        text: pass_it_on,
        draw: won.date,
      }
    } else {
      places = made.filter_map(it => {
        "number {try it.place_of(apartment)} of {it.order.size} for {it.holiday.title_on(it.date)}"
      })

      Letter {
        subject: "You didn't get a date in {name}",
        text: "Your apartment is {places.join(", and ")}. {hope_in_season}",
      }
    }

    letters.to_apartment(edit db, edit tx, apartment, Letter { ..letter, season })
  }
}

const hope_in_season =
  "A date may still pass down to you. If not, you have one more chance next time."

const pass_it_on = "If you can't use the date, please give it up, so that a neighbor can."
const hope = "The date may still pass down to you. If not, you have another chance next time."

const not_a_win = "It came on the eve or later, so it isn't a win: you keep your extra chance, and won't come last next year."

// An apartment that had a date at the closing has no extra chance to keep.
const not_a_win_in_season = "It came on the eve or later, so it isn't a win: it costs you no chance, and you won't come last for it next year."

// `made` is the draw as it is once `apartment` has given its date up.
pub fn date_given_up(edit db: State, edit tx: Tx, made: PastDraw, apartment: Str) {
  title = made.holiday.title_on(made.date)
  letters.to_apartment(edit db, edit tx, apartment, Letter {
    subject: "Your apartment gave up {title}",
    text: "{account.name_of(db, tx.user_id)} gave up the date for {apartment}.",
    draw: made.date,
  })

  heir = made.drawn_holder() else return
  (next, if_late) = if made.season is none {
    ("next in the order", not_a_win)
  } else {
    ("the next in the order with no win in the season", not_a_win_in_season)
  }

  var text = "Apartment {apartment} gave up the date, and you were {next}."
  if made.winner() != heir { text += " {if_late}" }
  letters.to_apartment(edit db, edit tx, heir, Letter {
    subject: "The party room is yours for {title}",
    text: "{text} {pass_it_on}",
    draw: made.date,
  })
}

pub fn date_taken(edit db: State, edit tx: Tx, made: PastDraw, apartment: Str) {
  name = account.name_of(db, tx.user_id)
  letters.to_apartment(edit db, edit tx, apartment, Letter {
    subject: "Your apartment took {made.holiday.title_on(made.date)}",
    text: "{name} took the date for {apartment}, so the party room is yours. That's neither a win nor a loss. {pass_it_on}",
    draw: made.date,
  })
}

// Everyone in the apartment is told, so that nobody is moved in behind their backs.
pub fn moved_in(edit db: State, edit tx: Tx, name: Str, apartment: Str) {
  letters.to_apartment(edit db, edit tx, apartment, Letter {
    subject: "A resident was assigned to {apartment}",
    text: "{name} can now enter party room draws for apartment {apartment}.",
  })
}

pub fn moved_out(edit db: State, edit tx: Tx, user_id: Str, apartment: Str) {
  letters.to_person(edit db, edit tx, user_id, Letter {
    subject: "You're no longer assigned to {apartment}",
    text: "If you still live there, tell the manager.",
  })
}
