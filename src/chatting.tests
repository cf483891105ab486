// Sending a message, and catching up on those that were missed.
import server/scenarios { power_loss, start, wait, write_bytes }
import ./devices { hello, join, nobody_waiting, receive, run, send, with_broker }

with scenarios

test "a message reaches every device, including its author's" {
  with_broker(() => {
    expect hello("mum") == ["ok mum relative"] + nobody_waiting
    expect hello("gran") == ["ok gran relative"] + nobody_waiting
    expect send("mum", "say Pizza  or pasta? 🍕")
      == ["ok", "message 1 1 mum - text Pizza  or pasta? 🍕"]
    expect receive("gran") == ["message 1 1 mum - text Pizza  or pasta? 🍕"]
  })
}

test "a message says when it was sent" {
  with_broker(() => {
    join(["mum"])
    wait(1h)
    expect write_bytes("mum", "say Hi\n", 1s).bytes().contains(" 2027-03-01T10:00:")
  })
}

test "a device catches up from its position, even after a power failure" {
  with_broker(() => {
    join(["mum"])
    for number in 1..=120 { run("mum", "say {number}") }
    power_loss()
    start([])

    missed = List.filled_by(117, i => "message {i + 4} {i + 4} mum - text {i + 4}")
    expect hello("gran", 3) == ["ok gran relative"] + missed + nobody_waiting
    expect hello("gran/tablet", 121) == ["error unknown_position"]
  })
}
