// What the server saves. Rows are held in memory, and each change is synced to a log on disk before
// the reply is sent.
import calls
import json { Json }
import time { Date }
import server/members
import server/private_rows { Private }
import server/saved_state
import server/store
import ../share/holidays { Holiday }
import ../share/lottery { Entrant, Step }
import ../share/sharing { Sharing }
import ./letters { Unsent }
import ./roles { Role }
import ./rules
import ./seals
import ./takings

// A form shows the message that follows each `where`.
pub type UserName = Text
  where not it.is_blank() and it.char_count() <= 100, "Enter a name of up to 100 characters."

pub type ClaimedHome = Text
  where not it.is_blank() and it.char_count() <= 30, "Enter your apartment's number."

pub data Apartment { added_at: Moment }

// Where someone lives, and when the manager put them there.
pub data Home { apartment: Text, since: Moment }

pub data HomeIndexes { apartment: store.Index<Text> }

pub HomeIndexes is store.Indexes<Text, Home> {
  fn add_keys(edit self, _user_id: Text, home: Home) { @apartment.add(home.apartment) }
}

pub type Note = Text where it.char_count() <= 500, "Keep the note to 500 characters."

// What the manager tells residents about a draw. It can't be closed before its planned day, which
// only a draw from an earlier release can lack.
pub data Notice { planned_for: Date? = none, note: Note = "" }

// A season's draws have its id, and each has a copy of its notice.
pub data Draw { holiday: Holiday, notice: Notice, fingerprint: Text, season: Text? = none }

pub data DrawIndexes { season: store.Index<Text> }

pub DrawIndexes is store.Indexes<Date, Draw> {
  fn add_keys(edit self, _date: Date, draw: Draw) {
    if draw.season is some(season) { @season.add(season) }
  }
}

// The owner of every seed, which is no user's id.
pub const seed_owner = "the draw"

// Who entered an apartment, and when. In a season, it wants a date with a lower rank more.
pub data Entry { user_id: Text, at: Moment, rank: Int = 0 }

pub data EntryIndexes { apartment: store.Index<Text> }

pub EntryIndexes is store.Indexes<(Date, Text), Entry> {
  fn add_keys(edit self, key: (Date, Text), _entry: Entry) { @apartment.add(key.1) }
}

// All that went into a draw, and all that came out. The steps are in the order of the places.
pub data Drawing { entrants: List<Entrant>, seed: Text, steps: List<Step>, at: Moment }

pub Drawing is Json  // Residents are meant to see all of it.

// `passed_over` is a running total of the apartments that a season's date has gone past without
// their having it, from the closing on. In the example in standing.stet it's 2 for both rows: A and
// C. To learn where a date stands, read `PastDraw.position` instead.
pub data GiveUp { user_id: Text, at: Moment, passed_over: Size = 0 }

// When an apartment last took a date that was free.
pub data Taking { at: Moment, is_given_up: Bool = false }

pub data TakingIndexes { apartment: store.Index<Text>, kept: store.Index<Date> }

pub TakingIndexes is store.Indexes<(Date, Text), Taking> {
  fn add_keys(edit self, key: (Date, Text), taking: Taking) {
    @apartment.add(key.1)
    if not taking.is_given_up { @kept.add(key.0) }
  }
}

// This keeps the author's name as it was, and the date of the draw that it's about, or the dates of
// the season.
pub data LogEntry { at: Moment, author: Text, deed: Text, draw: Date?, season: List<Date> = [] }

pub type State {
  // By user id. Show these to others, and not email addresses.
  pub names: store.Table<Text, UserName> = store.Table(),

  // By label. An apartment can't be renamed, since that would change who is in a drawn order.
  pub apartments: store.Table<Text, Apartment> = store.Table(),

  // By user id. A claimed home is only where a newcomer says that they live.
  pub homes: store.Table<Text, Home, store.InMemory, HomeIndexes> = store.Table(),
  pub claimed_homes: store.Table<Text, ClaimedHome> = store.Table(),

  // By the holiday's date, so the room can't be drawn twice for one day.
  pub draws: store.Table<Date, Draw, store.InMemory, DrawIndexes> = store.Table(),
  pub seeds: store.Table<Date, Private<Text>> = store.Table(),
  pub drawings: store.Table<Date, Drawing> = store.Table(),

  // By season. A season gets its row when it's closed.
  pub sharings: store.Table<Text, Sharing> = store.Table(),

  // By date and apartment, so an apartment has room for only one entry in each draw.
  pub entries: store.Table<(Date, Text), Entry, store.InMemory, EntryIndexes> = store.Table(),

  // By date, and by how many had given it up before.
  pub give_ups: store.Table<(Date, Int), GiveUp> = store.Table(),

  // By date and apartment. A row stays when its date is given up, for the apartment's record.
  pub takings: store.Table<(Date, Text), Taking, store.InMemory, TakingIndexes> = store.Table(),

  // By an id that sorts after earlier ones.
  pub logbook: store.Table<Text, LogEntry> = store.Table(),

  // By user id, and then by an id that sorts after earlier ones.
  pub outbox: store.Table<(Text, Text), Unsent> = store.Table(),
}

pub State is store.Tables

pub const database = saved_state.Database<State>.new()

// Users sign in with an email address that they've shown is theirs. Their session is in a cookie.
pub const store_options: saved_state.Options = saved_state.Options {
  members: members.Options {
    token_transport: :cookie,
    names: :confirmed_emails,
    top_role: Role.manager.rank(),  // So that a new manager can demote the last one.
  },
}

pub State is saved_state.Stored {
  keeps_members = true
  keeps_jobs = true
  staff_role = Role.manager.rank()

  // This runs after every change, whichever mutation, job or sign-up made it. If a rule is broken,
  // nothing is saved. `proved require` has `stet prove` show that no change ever breaks it.
  // The headings are NOTES.md's rules that must always hold. rules.stet has the same ones.
  fn rules(before: State, after: State, edit tx: saved_state.Tx) {
    // A new table won't compile until it's listed here, which is a reminder to give it a rule.
    State {
      names: _,
      apartments: _,
      homes: _,
      claimed_homes: _,
      draws: _,
      seeds: _,
      drawings: _,
      sharings: _,
      entries: _,
      give_ups: _,
      takings: _,
      logbook: _,
      outbox: _,
    } = after

    // ## 1. Results are final

    kept_final_orders = tx.keeps_rule(
      "nobody can rerun a draw or change its order",
      after.drawings.all_old_rows(before.drawings, _ => false),
    )
    proved require kept_final_orders

    kept_final_sharings = tx.keeps_rule(
      "nobody can change how a season was shared out",
      after.sharings.all_old_rows(before.sharings, _ => false),
    )
    proved require kept_final_sharings

    kept_final_give_ups = tx.keeps_rule(
      "nobody can change or remove a saved giving up",
      after.give_ups.all_old_rows(before.give_ups, _ => false),
    )
    proved require kept_final_give_ups

    kept_entered_draws = tx.keeps_rule(
      "a draw that has entries isn't removed",
      rules.entered_draws_stay(before, after),
    )
    proved require kept_entered_draws

    kept_closed = tx.keeps_rule(
      "a draw and its entries don't change once it's made",
      rules.made_draws_are_closed(before, after),
    )
    proved require kept_closed

    kept_on_holidays =
      tx.keeps_rule("a draw is on its holiday's date", rules.draws_are_on_holidays(before, after))
    proved require kept_on_holidays

    // ## 2. Who may act

    kept_own_names = tx.keeps_rule(
      "only a manager can set someone else's name",
      rules.names_are_own(before, after, tx),
    )
    proved require kept_own_names

    kept_managed = tx.keeps_rule(
      "only a manager can change apartments, homes or draws",
      rules.only_managers_manage(before, after, tx),
    )
    proved require kept_managed

    kept_own_entries = tx.keeps_rule(
      "only someone who lives in an apartment can enter or withdraw it",
      rules.entries_are_own(before, after, tx),
    )
    proved require kept_own_entries

    kept_by_holder = tx.keeps_rule(
      "only someone in the apartment that has a date can give it up",
      rules.holders_give_up(before, after, tx),
    )
    proved require kept_by_holder

    kept_own_takings = tx.keeps_rule(
      "a date is only taken or freed by the apartment's own resident, until its holiday ends",
      rules.takings_are_own_and_in_time(before, after, tx),
    )
    proved require kept_own_takings

    // ## 3. The week's wait

    kept_wait = tx.keeps_rule(
      "someone who moved in after an entry waits a week to withdraw it or give up its date",
      rules.new_residents_wait(before, after, tx),
    )
    proved require kept_wait

    kept_wishes = tx.keeps_rule(
      "someone who moved in after any wish was entered waits a week to add or rank one",
      rules.new_residents_leave_wishes_alone(before, after, tx),
    )
    proved require kept_wishes

    kept_taking_wait = tx.keeps_rule(
      "someone who moved in after a date was taken waits a week to give it up",
      rules.new_residents_wait_after_a_taking(before, after, tx),
    )
    proved require kept_taking_wait

    // The wait goes by the times that these three keep true.
    kept_times = tx.keeps_rule(
      "a move or an entry is saved with the time that it was made",
      rules.moves_and_entries_are_dated(before, after, tx),
    )
    proved require kept_times

    kept_stays = tx.keeps_rule(
      "someone who stays in their apartment keeps the time that they moved in",
      rules.stays_are_unbroken(before, after),
    )
    proved require kept_stays

    kept_takings = tx.keeps_rule(
      "a taking is saved with its time, which stands until it's given up and taken again",
      rules.takings_are_kept(before, after, tx),
    )
    proved require kept_takings

    // ## 4. The luck is sealed

    kept_seals = tx.keeps_rule(
      "a draw keeps its holiday and its seed's fingerprint",
      rules.seals_are_kept(before, after),
    )
    proved require kept_seals

    kept_seeds = tx.keeps_rule(
      "a seed comes and goes with its draw, and is never changed",
      rules.seeds_are_fixed(before, after),
    )
    proved require kept_seeds

    // This one's proof rests on `invariants`, and also shows that no change breaks those.
    was_sealed = rules.seeds_were_sealed(before, after)
    tx.guard_rule("a draw uses the seed that was sealed", was_sealed)
    if not tx.skips_proof {
      proved require if seals.all_hold(before) { was_sealed and seals.all_hold(after) }
    }

    // This one can't be proved, since two random seeds are only unlikely to be the same.
    tx.guard_rule(
      "a new draw's seed is no other draw's",
      rules.new_seeds_are_unshared(before, after),
    )

    // ## 5. The order

    kept_fair = tx.keeps_rule(
      "an order comes from the entries, their weights and the seed",
      rules.drawings_are_fair(before, after),
    )
    proved require kept_fair

    kept_next_dates = tx.keeps_rule(
      "a draw is only opened for the next date of each holiday that falls on it",
      rules.draws_open_in_turn(before, after, tx),
    )
    proved require kept_next_dates

    // ## 6. Notice

    kept_planned_days = tx.keeps_rule(
      "no draw is closed before its planned day",
      rules.closings_wait_for_the_plan(before, after, tx),
    )
    proved require kept_planned_days

    kept_notice = tx.keeps_rule(
      "residents get three whole days' notice of a new draw or an earlier day",
      rules.residents_get_notice(before, after, tx),
    )
    proved require kept_notice

    kept_plans = tx.keeps_rule(
      "a draw is only planned for a day from today to its holiday",
      rules.plans_are_in_range(before, after, tx),
    )
    proved require kept_plans

    // ## 7. Passing down

    kept_heirs = tx.keeps_rule(
      "a date passes to the next apartment in its order that has no win in its season",
      rules.dates_pass_down(before, after),
    )
    proved require kept_heirs

    // ## 8. Giving up late

    kept_deadline = tx.keeps_rule(
      "a date is only given up until its deadline",
      rules.give_ups_are_in_time(before, after, tx),
    )
    proved require kept_deadline

    kept_deadline_times = tx.keeps_rule(
      "a closing or a giving up is saved with the time that it was made",
      rules.closings_and_give_ups_are_dated(before, after, tx),
    )
    proved require kept_deadline_times

    kept_chances = tx.keeps_rule(
      "no apartment loses a chance or comes last for a date that's passed on the eve or later",
      rules.late_dates_cost_nothing(before, after, tx),
    )
    proved require kept_chances

    kept_wins = tx.keeps_rule(
      "nobody can undo a win on the holiday itself",
      rules.wins_stand_on_the_holiday(before, after, tx),
    )
    proved require kept_wins

    // ## 9. Seasons

    kept_whole_seasons = tx.keeps_rule(
      "no date of a season is added, replanned or removed alone",
      rules.seasons_change_together(before, after, tx),
    )
    proved require kept_whole_seasons

    kept_one_closing = tx.keeps_rule(
      "a season's dates are drawn all at once or not at all",
      rules.seasons_are_drawn_together(before, after, tx),
    )
    proved require kept_one_closing

    kept_fair_sharings = tx.keeps_rule(
      "a season is shared out by its orders and its wishes",
      rules.sharings_are_fair(before, after),
    )
    proved require kept_fair_sharings

    kept_single_wins = tx.keeps_rule(
      "no apartment has two wins in one season",
      rules.nobody_wins_twice(before, after),
    )
    proved require kept_single_wins

    // ## 10. Taking a free date

    kept_one_holder = tx.keeps_rule(
      "a date is only taken if it's been drawn and nobody has it",
      rules.only_free_dates_are_taken(before, after),
    )
    proved require kept_one_holder

    kept_given_up = tx.keeps_rule(
      "no apartment takes a date that it won or was passed, and gave up",
      rules.nobody_takes_a_date_back(before, after),
    )
    proved require kept_given_up

    kept_standing = tx.keeps_rule(
      "taking a date changes no order, chances or place next year",
      rules.takings_leave_the_draws_alone(before, after),
    )
    proved require kept_standing

    // So two apartments never have the same date at once.
    if not tx.skips_proof {
      proved require if takings.are_sound(before) { takings.are_sound(after) }
    }

    // ## 11. The logbook

    kept_final_lines = tx.keeps_rule(
      "nobody can change or remove a line of the logbook",
      after.logbook.all_old_rows(before.logbook, _ => false),
    )
    proved require kept_final_lines

    kept_logged_names = tx.keeps_rule(
      "a resident's new name gets a line in the logbook, with the old one",
      rules.new_names_are_logged(before, after),
    )
    proved require kept_logged_names

    // ## Other rules

    kept_lapsed = tx.keeps_rule(
      "a draw is only entered, withdrawn from, edited, removed or closed until its holiday ends",
      rules.lapsed_draws_are_closed(before, after, tx),
    )
    proved require kept_lapsed

    kept_apartments = tx.keeps_rule(
      "an apartment that has residents, entries or taken dates isn't removed",
      rules.used_apartments_stay(before, after),
    )
    proved require kept_apartments

    kept_legible_names =
      tx.keeps_rule("a new name is legible", rules.new_names_are_legible(before, after))
    proved require kept_legible_names
  }

  // This runs after every change too, and on all the rows when a new release first starts.
  fn invariants(before: State, after: State, edit checks: saved_state.Checks) {
    are_sealed = seals.still_hold(before, after)
    checks.guard_rule("a draw has the seed of its fingerprint", are_sealed)
    proved require if seals.all_hold(before) and checks.have_passed() and are_sealed {
      seals.all_hold(after)
    }
  }
}

pub spec fn State.takes_entries(self, date: Date, now: Moment) -> Bool {
  @draws.row(date) is not none and @drawings.row(date) is none and holidays.day_of(now) <= date
}

// Returns the draw if it's still taking entries, and otherwise fails with the reason.
pub fn State.open_draw(self, date: Date, now: Moment) -> Draw {
  draw = @draws.get(date) else fail calls.not_found("There's no draw for that date.")
  if @drawings.has(date) {
    fail calls.invalid("This draw has already been made, and can't be changed.")
  }

  if holidays.day_of(now) > date { fail calls.invalid("That holiday has gone by.") }
  draw
}

// The same, for what can't be done to just one date of a season.
pub fn State.single_draw(self, date: Date, now: Moment) -> Draw {
  draw = @open_draw(date, now)
  if draw.season is not none {
    fail calls.invalid("That date is in a season, and can't be closed, changed or removed alone.")
  }

  draw
}

// Whether nobody lives in the apartment, it isn't in any draw, and it has never taken a date.
pub fn State.is_unused(self, label: Str) -> Bool {
  @homes.count_by(it => it.apartment, label) == 0
    and @entries.count_by(it => it.apartment, label) == 0
    and @takings.count_by(it => it.apartment, label) == 0
}
