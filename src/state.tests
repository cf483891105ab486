// This breaks the store's rule on purpose, which the commands never do.

test "a message that has been sent can't be corrected" {
  message = Message {
    kind: :message,
    author: "mum",
    sent_at: Moment.epoch(),
    answers: none,
    body: :text("Hello"),
  }

  var before = State {}
  before.post(Set(), message, Damage {})

  var after = copy before, tx = saved_state.fake_tx("", Moment.epoch())
  after.messages.put(MessageId(1), Message { ..message, body: :text("Goodbye") })
  saved_state.run_rules(before, after, edit tx)
  expect tx.broken_rule is not none
}
