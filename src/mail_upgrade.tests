import ../share/holidays { on }

test "letters that an earlier release queued are put in line, oldest first" {
  at = on("2027-03-01").start_of_day()
  var db = State {}, tx = saved_state.fake_tx("", at)
  for (user_id, subject) in [("ana", "1"), ("bia", "2"), ("ana", "3"), ("ana", "4")] {
    envelope = Envelope { user_id, letter: Letter { subject, text: "" } }
    EarlierQueue {}.add(edit tx, "residents", envelope)
  }

  adopt(edit db, edit tx)
  expect db.outbox.all().to_list().map(((key, unsent)) => "{key.0} {unsent.letter.subject}")
    == ["ana 1", "ana 3", "ana 4", "bia 2"]
  expect db.outbox.all().values().all(it => it.written_at == at)
  expect EarlierQueue {}.count_for(tx, "residents") == 0
  expect letters.count_deliveries(tx, each("ana", "bia")) == 1
}
