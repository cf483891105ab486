// These tests break each of the store's rules on purpose, which the commands never do.

// Returns whether the rules allow this edit, when message 1 is on Mia's screen and 2 is held.
fn is_allowed(make_edit: fn(edit Screens)) -> Bool {
  var before = Screens()
  before.show("mia", MessageId(1))
  before.held.insert(("mia", MessageId(2)), Held {})

  var after = copy before, tx = saved_state.fake_tx("", Moment.epoch())
  make_edit(edit after)
  after.check_rules(before, edit tx)
  tx.broken_rule is none
}

test "a held message can only leave for its child's screen" {
  expect is_allowed(screens => { _ = screens.release("mia") })
  expect not is_allowed(screens => screens.held.remove(("mia", MessageId(2))))
  expect not is_allowed(screens => {
    screens.held.remove(("mia", MessageId(2)))
    screens.show("leo", MessageId(2))
  })
}

test "what's on a screen can't be replaced" {
  expect not is_allowed(screens => screens.shown.put(("mia", 1), MessageId(2)))
}
