// The size of a batch, which `talk.options` relies on for a connection's memory.

test "quotes count toward the size of a batch" {
  (answers, expected) = each((none, 50), (some(MessageId(1)), 25))
  message = Message {
    kind: :message,
    author: "mum",
    sent_at: Moment.epoch(),
    answers: none,
    body: :text("Hello"),
  }

  var state = State()
  state.post(Set(), message, Damage {})
  for _ in 0..60 { state.post(Set(), Message { ..message, answers }, Damage {}) }

  feed = Feed { member: Member { name: "dad", is_child: false }, view: :words, position: 1 }
  expect feed.next_update(state, Set(), Damage {}).deliveries.size == expected
}
