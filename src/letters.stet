// The email that tells residents what has happened. A letter is queued in the change that causes
// it, so a crash can't lose it.
import json { Json }
import smtp
import time { Date }
import server/jobs
import server/mail
import server/saved_state { Tx }
import ./mail_settings { Mailer }
import ./state { database, State }

// A letter links to its draw if it has one, or else to its season, or else to the first screen.
pub data Letter { subject: Text, text: Text, draw: Date? = none, season: Text? = none }

pub Letter is Json { is_saved = true }

data Envelope { user_id: Text, letter: Letter }

Envelope is Json { is_saved = true }

data Outbox {}

Outbox is jobs.Queue {
  name = "letters"
  Value = Envelope
}

pub fn to_everyone(db: State, edit tx: Tx, letter: Letter) {
  for user_id in db.homes.all().keys() { to_person(edit tx, user_id, letter) }
}

pub fn to_apartment(db: State, edit tx: Tx, apartment: Str, letter: Letter) {
  for user_id in db.homes.all_with_key(it => it.apartment, apartment).keys() {
    to_person(edit tx, user_id, letter)
  }
}

// Someone who hasn't accepted their invitation hasn't shown that the address is theirs.
pub fn to_person(edit tx: Tx, user_id: Str, letter: Letter) {
  if tx.members.get(user_id) is some(member) and not member.invited {
    Outbox {}.add(edit tx, "residents", Envelope { user_id, letter })
  }
}

// Sends letters until the server stops. With no mail settings they're dropped, since they would be
// old news by the time there were some.
pub fn send_queued() {
  (mailer, site_url) = (mail_settings.mailer(), mail_settings.site_url()) catch _ {
    return Outbox {}.run_calls(database, :one_peer, _ => {})
  }

  Outbox {}.run_calls(database, :one_peer, job => send(mailer, site_url, job))
}

// If this fails, it's called again later.
fn send(mailer: Mailer, site_url: Href, job: jobs.Job<Envelope>) {
  letter = job.value.letter
  member = database.members().get(job.value.user_id) else return
  address = smtp.Address.parse_international(member.name) else return
  link: Href = match (letter.draw, letter.season) {
    (some(date), _) => "{site_url}/draws/{date}"
    (_, some(season)) => "{site_url}/seasons/{season}"
    else => site_url
  }

  message = smtp.Mail {
    sender: smtp.Mailbox { name: "Party Room", address: mailer.sender },
    to: [smtp.Mailbox { name: "", address }],
    subject: letter.subject,
    text: "{letter.text}\n\n{link}\n",
  }

  with mail.Transport = mailer.relay {
    jobs.require_sent(mail.try_send(job.idempotency_key, message))
  }
}
