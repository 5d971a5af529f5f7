// Proves that no query gives away a seed before its draw is made. Nothing calls this code.
import time { Date }
import server/backend { Now, Staff, User }
import server/private_rows { Private }
import server/store
import ./account
import ./apartments
import ./draws
import ./homes
import ./logbook
import ./schedule
import ./state { State }

pub type Seeds = store.Table<Date, Private<Text>>

// Every query that takes `db`, with its arguments. Add a case for each new one.
pub type Query =
  | me
  | my_claim
  | apartment_list
  | apartment(label: Text)
  | draw_list
  | draw(Date)
  | season(id: Text)
  | openable(Staff)
  | log_page(draw: Date?, before: Text?)

type Reply =
  | me(account.Me)
  | my_claim(Text?)
  | apartment_list(List<apartments.ListedApartment>)
  | apartment(apartments.Record)
  | draw_list(List<draws.Summary>)
  | draw(draws.Details)
  | season(draws.Season)
  | openable(List<schedule.Occasion>)
  | log_page(logbook.LogPage)

type Outcome<T, E> = replied(T) | refused(E)

fn outcome<T, E>(call: fn() -> T fails E) -> Outcome<T, E> {
  :replied(call() catch refusal { return :refused(refusal) })
}

fn ask(db: State, user: User, now: Now, query: Query) -> Reply {
  match query {
    :me => :me(account.me(user, db))
    :my_claim => :my_claim(homes.my_claim(user, db))
    :apartment_list => :apartment_list(apartments.list(user, db))
    :apartment(label) => :apartment(apartments.one(user, db, label))
    :draw_list => :draw_list(draws.list(user, db, now))
    :draw(date) => :draw(draws.one(user, db, now, date))
    :season(id) => :season(draws.season(user, db, now, id))
    :openable(manager) => :openable(schedule.openable(manager, db, now))
    :log_page(draw, before) => :log_page(logbook.list(user, db, draw, before))
  }
}

// Other seeds would make no difference to any reply or refusal. The fingerprints stay as they are,
// and so does a made draw's own copy of its seed, since everyone is meant to see those.
pub fn no_reply_depends_on_a_seed(
  edit db: State,
  other_seeds: Seeds,
  user: User,
  now: Now,
  query: Query,
) -> ProofOnly<Bool> fails nothing {
  claim result

  first = outcome(() => ask(db, user, now, query))
  db.seeds = copy other_seeds
  second = outcome(() => ask(db, user, now, query))
  proof_only(identical(first, second))
}
