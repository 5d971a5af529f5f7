// A one-time upgrade. Releases from before `db.outbox` (saved/0004) queued their letters in another
// way, and this takes over any that one left unsent.
//
// It can go once every server has started on a later release, and no backup from before then will
// be restored. Delete this file, its tests and the call in main.stet, and run the `stet accept`
// that `stet check` then asks for.
import json { Json }
import server/jobs
import server/rules
import server/saved_state { Tx }
import ./letters { Letter, Unsent }
import ./state { database, State }

data Envelope { user_id: Text, letter: Letter }

Envelope is Json { is_saved = true }

// There was a job for each letter, all with one owner.
data EarlierQueue {}

EarlierQueue is jobs.Queue {
  name = "letters"
  Value = Envelope
}

const earlier_owner = "residents"

// Call this before serving, so that they go ahead of any new ones.
pub fn adopt_earlier_letters() {
  queued = database.jobs().count(EarlierQueue {}) + database.jobs().count_given_up(EarlierQueue {})
  if queued > 0 {
    database.change(rules.no_caller(), (db, tx) => adopt(edit db, edit tx))
  }
}

fn adopt(edit db: State, edit tx: Tx) {
  var waiting = List<jobs.Job<Envelope>>()
  while EarlierQueue {}.first_for(tx, earlier_owner) is some(job) {
    EarlierQueue {}.cancel(edit tx, job)
    waiting.push(job)
  }

  EarlierQueue {}.remove_for(edit tx, earlier_owner)  // Those are the ones that it had dropped.
  for job in waiting.sorted_by(it => it.added_at) {
    unsent = Unsent { letter: job.value.letter, written_at: job.added_at }
    letters.line_up(edit db, edit tx, job.value.user_id, unsent)
  }
}
