// Taking a date that nobody has. Takings are kept apart from the draws' history, so none of them
// can count as a win or a loss.
import calls
import time { Date }
import server/backend { After, Tx, User }
import server/rate
import ../share/holidays
import ../share/lottery { Entrant }
import ./access
import ./history
import ./logbook
import ./news
import ./standing { PastDraw }
import ./state { State, Taking }

export mutation take_date(user: User, date: Date, apartment: Text) -> After<Asking, ()> {
  claim logbook.only_charges(user, fails)
  claim never uses rate.Rates except [rate.spend]
  claim never panics
  claim if succeeds { result.value == Asking { date, apartment } }

  logbook.spend_allowance(user)
  After(Asking { date, apartment })
}

data Asking { date: Date, apartment: Text }

Asking is backend.Change {
  fn save(self, _user: User, edit db: State, edit tx: Tx) {
    spec lives_there = old db.homes.row(tx.user_id)?.apartment == @apartment
    spec gave_it_up = history.gave_up(old db, @date, @apartment)
    claim succeeds == (lives_there and is_free(old db, @date, old tx.now) and not gave_it_up)
    claim if succeeds {
      every label: Text { has_date(db, @date, label) == (label == @apartment) }
    }

    _ = access.own_home(db, tx, @apartment)
    made = history.made_on(db, @date) else fail calls.invalid("That date hasn't been drawn.")
    match availability(db, made, @apartment, holidays.day_of(tx.now)) {
      :gone_by => fail calls.invalid("That holiday has gone by.")
      :held_by(label) => {
        prove has_date(db, @date, label)
        fail calls.invalid("Apartment {label} already has this date.")
      }
      :free_for_others =>
        fail calls.invalid("{@apartment} gave up this date, so it can't get it back.")
      :free => {}
    }

    db.takings.put((@date, @apartment), Taking { at: tx.now })
    title = made.holiday.title_on(@date)
    logbook.record(edit db, edit tx, "took {title} on behalf of {@apartment}", draw: @date)
    news.date_taken(edit db, edit tx, made, @apartment)
  }
}

// ## Who has a date, and who may take it

// A date is free if it has been drawn, nobody has it and its holiday hasn't ended.
pub type Availability = gone_by | held_by(Text) | free | free_for_others

// Whether the asker could take the date today. A manager who has no apartment asks for none.
pub fn availability(db: State, made: PastDraw, asker: Text?, today: Date) -> Availability {
  if today > made.date { return :gone_by }
  if holder(db, made) is some(label) { return :held_by(label) }

  // Otherwise a winner could shed its win, and still have the party.
  if asker is some(label) and history.has_given_up(db, made, label) { return :free_for_others }
  :free
}

// The apartment that may use the room, whether the order gives it the date or it took it.
pub fn holder(db: State, made: PastDraw) -> Text? { made.drawn_holder() else taker(db, made.date) }

// The apartment that took the date, and hasn't given it up.
pub fn taker(db: State, date: Date) -> Text? {
  claim if result is some(label) {
    has_taken(db, date, label)
  } else {
    every label: Text { not has_taken(db, date, label) }
  }

  db.takings.all_with_key(it => it.kept, date).keys().first()?.1
}

// It's none unless the apartment took the date, and hasn't given it up.
pub fn kept_by(db: State, date: Date, apartment: Text) -> Taking? {
  taking = try db.takings.get((date, apartment))
  if taking.is_given_up { none } else { taking }
}

// ## Specs and proofs

pub spec fn has_taken(db: State, date: Date, apartment: Text) -> Bool {
  db.takings.row((date, apartment))?.is_given_up == false
}

pub spec fn has_date(db: State, date: Date, apartment: Text) -> Bool {
  history.drawn_holder(db, date) == apartment or has_taken(db, date, apartment)
}

spec fn is_free(db: State, date: Date, now: Moment) -> Bool {
  db.drawings.row(date) is not none
    and holidays.day_of(now) <= date
    and every label: Text { not has_date(db, date, label) }
}

// A taken date has been drawn, its order gives it to nobody, and no other apartment has taken it.
// State.rules proves that every change keeps this true.
pub spec fn are_sound(db: State) -> Bool {
  every date: Date {
    every label: Text {
      if has_taken(db, date, label) {
        db.draws.row(date) is not none
          and db.drawings.row(date) is not none
          and history.drawn_holder(db, date) is none
          and every other: Text { other == label or not has_taken(db, date, other) }
      }
    }
  }
}

// That's a new server, or the data of an earlier release.
pub proof fn are_sound_at_first(db: State) {
  require db.takings.size() == 0
  claim are_sound(db)
}

pub proof fn no_two_have_one_date(db: State, date: Date, one: Text, other: Text) {
  require are_sound(db) and has_date(db, date, one) and has_date(db, date, other)
  claim one == other
}

// Other takings would make no difference to any order, win or loss so far, nor to who has how many
// chances or comes last in any draw to come. Nothing calls this code.
pub fn no_standing_depends_on_a_taking(
  edit db: State,
  other: State,
  date: Date,
) -> ProofOnly<Bool> {
  claim result

  first = standings(db, date)
  db.takings = copy other.takings
  proof_only(identical(first, standings(db, date)))
}

fn standings(db: State, date: Date) -> (List<PastDraw>, List<Entrant>) {
  past = history.past_draws(db)
  (past, history.entrants(db, past, date))
}
