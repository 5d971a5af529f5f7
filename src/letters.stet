// The email that tells residents what has happened. A letter is queued in the change that causes
// it, so a crash can't lose it.
//
// A queue's jobs run in any order. So letters wait in `db.outbox`, and each person who has any
// there has one job, which sends their oldest.
import error
import json { Json }
import logging
import smtp
import time { Date }
import server/jobs
import server/mail
import server/saved_state { Tx }
import ./mail_settings { Mailer }
import ./state { database, State }

// A letter links to its draw if it has one, or else to its season, or else to the first screen.
pub data Letter { subject: Text, text: Text, draw: Date? = none, season: Text? = none }

pub Letter is Json { is_saved = true }

pub data Unsent { letter: Letter, written_at: Moment }

// A job's owner and its value are both the person's id.
data Deliveries {}

Deliveries is jobs.Queue { name = "deliveries" }

pub fn to_everyone(edit db: State, edit tx: Tx, letter: Letter) {
  for user_id in db.homes.all().keys() { to_person(edit db, edit tx, user_id, letter) }
}

pub fn to_apartment(edit db: State, edit tx: Tx, apartment: Str, letter: Letter) {
  for user_id in db.homes.all_with_key(it => it.apartment, apartment).keys() {
    to_person(edit db, edit tx, user_id, letter)
  }
}

// Someone who hasn't accepted their invitation hasn't shown that the address is theirs.
pub fn to_person(edit db: State, edit tx: Tx, user_id: Str, letter: Letter) {
  if tx.members.get(user_id) is some(member) and not member.invited {
    line_up(edit db, edit tx, user_id, Unsent { letter, written_at: tx.now })
  }
}

// Puts the letter behind any others that are waiting for that person.
pub fn line_up(edit db: State, edit tx: Tx, user_id: Text, unsent: Unsent) {
  db.outbox.insert((user_id, tx.new_id()), unsent)
  if Deliveries {}.count_for(tx, user_id) == 0 {
    Deliveries {}.add(edit tx, user_id, user_id)
  } else {
    Deliveries {}.retry_now_for(edit tx, user_id)  // After an outage, its next try may be far off.
  }
}

// ## Sending

// The queue mustn't give a job up, or the letters behind that one would be left waiting.
const options = jobs.Options { give_up: :not_ever, max_concurrent_per_owner: 1 }

// This counts the time that a letter spends behind others, so that old news can't pile up.
const keep_trying_for = 72h

// Sends letters until the server stops. With no mail settings they're dropped, since they would be
// old news by the time there were some.
pub fn send_queued() {
  (mailer, site_url) = (mail_settings.mailer(), mail_settings.site_url()) catch _ {
    return deliver_each((_, _, _) => {})
  }

  deliver_each((user_id, id, unsent) => send(mailer, site_url, user_id, id, unsent))
}

// If `deliver` fails, it's called again later, for the same letter.
fn deliver_each(deliver: concurrent fn(Str, Str, Unsent) fails error.Error) {
  Deliveries {}.run(database, :one_peer, job => {
    ((_, id), unsent) = oldest_for(database.state(), job.value)
    deliver(job.value, id, unsent)
    id
  }, go_on_to_the_next, options: options)
}

fn oldest_for(db: State, user_id: Text) -> ((Text, Text), Unsent) {
  db.outbox.all().under(user_id).limit(1).to_list().first() else panic("a job has a letter")
}

fn go_on_to_the_next(edit db: State, edit tx: Tx, user_id: Text, done_id: Text) {
  db.outbox.remove((user_id, done_id))
  if db.outbox.count_under(user_id) > 0 { Deliveries {}.add(edit tx, user_id, user_id) }
}

fn send(mailer: Mailer, site_url: Href, user_id: Str, id: Str, unsent: Unsent) {
  letter = unsent.letter
  member = database.members().get(user_id) else return
  address = smtp.Address.parse_international(member.name) else return
  link: Href = match (letter.draw, letter.season) {
    (some(date), _) => "{site_url}/draws/{date}"
    (_, some(season)) => "{site_url}/seasons/{season}"
    else => site_url
  }

  message = smtp.Mail {
    sender: smtp.Mailbox { name: "Party Room", address: mailer.sender },
    to: [smtp.Mailbox { name: "", address }],
    subject: letter.subject,
    text: "{letter.text}\n\n{link}\n",
  }

  with mail.Transport = mailer.relay {
    verdict = mail.try_send(id, message)
    jobs.require_sent(verdict) catch e {
      is_refused = verdict is :give_up(_, _)
      if not is_refused and Clock.now() < unsent.written_at + keep_trying_for { fail e }
      logging.error("dropped a letter to {user_id}: {e}")
    }
  }
}
