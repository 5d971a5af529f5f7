// A record of who did what, which every resident can read and nobody can change.
import calls
import time { Date }
import server/backend { Tx, User }
import server/rate
import ./access
import ./account
import ./names
import ./state { LogEntry, State }

// `deed` follows the name of whoever is making the change, as in "entered 101 for Easter 2027".
pub fn record(
  edit db: State,
  edit tx: Tx,
  deed: Text,
  draw: Date? = none,
  season: List<Date> = [],
) {
  author = account.name_of(db, tx.user_id)
  db.logbook.insert(tx.new_id(), LogEntry { at: tx.now, author, deed, draw, season })
}

// That's enough to withdraw from every holiday's draw twice.
const repeatable_deeds = rate.Rate { name: "repeatable deeds", n: 50, per: 24h }

// Call this before a deed that a resident could repeat without end, since no line is ever removed.
pub fn spend_allowance(user: User) {
  if not rate.spend(repeatable_deeds, user.id, 1) {
    fail calls.forbidden("That's too many changes for one day. Try again tomorrow.")
  }
}

// The request was charged once to the user's daily limit, and nothing but that limit refused it.
// An export that claims this also claims that it never panics, and uses no other rate. Those are
// the two other ways in which it could keep a fair request from its `save`.
pub spec fn only_charges(user: User, is_refused: Bool) -> Bool {
  is_refused == (rate.spend returned false)
    and rate.spend.calls.size == 1
    and every rate.spend(limit, key, n) returned _ {
      limit == rate.Rate { name: "repeatable deeds", n: 50, per: 24h } and key == user.id and n == 1
    }
}

pub spec fn gained(before: State, after: State, deed: Str) -> Bool {
  any key: Text {
    before.logbook.row(key) is none and after.logbook.row(key)?.deed == deed
  }
}

pub data Line { key id: Text, at: Moment, author: Text, deed: Text, draw: Date? }

// `next` is what to pass as `before` for the following page, if there is one.
pub data LogPage { lines: List<Line>, next: Text? }

const page_size = 50

// Gives the latest lines first. With `draw`, it gives only those about that draw or its season.
export query list(user: User, db: State, draw: Date?, before: Text?) -> LogPage {
  page = access.logbook(db, access.viewer(db, user))
    .page(before else "", page_size, (id, entry) => {
      if draw is some(date) and entry.draw != date and not entry.season.has(date) { return none }
      (author, deed) = (names.undisturbed(entry.author), names.undisturbed(entry.deed))
      Line { id, at: entry.at, author, deed, draw: entry.draw }
    })

  LogPage { lines: page.items, next: page.next }
}
