// Releasing held messages on a timer.
import server/scenarios {
  close, move_clock, send_sigterm, set_disk_fault, start, wait, write_bytes,
}
import ./devices { chat, chat_after, hello, join, only, receive, run, send, with_broker }

with scenarios

// Mia reads a message every 30 seconds. She has the turn, and three messages are held.
fn with_three_held(scene: fn()) {
  with_broker(() => {
    join(["mia", "mum"])
    expect send("mia", "pace 30") == ["ok", "pace 30"]
    run("mia", "claim")
    for line in ["say One", "say Two", "say Three"] { run("mum", line) }
    scene()
  })
}

test "each message comes a full pace after the child saw the one before" {
  with_three_held(() => {
    expect chat_after("mia", 10m) == []
    run("mia", "send hi")
    expect chat_after("mia", 10m) == []

    for index, text in ["One", "Two", "Three"] {
      run("mia", "seen {index + 1}")
      expect chat_after("mia", 29s) == []
      expect chat_after("mia", 1s) == ["message {index + 2} {index + 1} mum - text {text}"]
      expect chat_after("mia", 10m) == []
    }
  })
}

test "a new turn, an urgent message or a return to tapping stops the timer" {
  with_three_held(() => {
    for line in ["send hi", "seen 1"] { run("mia", line) }
    wait(20s)
    run("mia", each("claim", "urgent help", "pace tap"))
    expect chat_after("mia", 10m) == []
  })
}

test "nothing is released while the child is away, and the timer starts again when they look" {
  with_three_held(() => {
    for line in ["send hi", "seen 1"] { run("mia", line) }
    close("mia")
    wait(1h)

    expect hello("mia/again", 1).has("held mia 3")
    expect chat_after("mia/again", 10m) == []
    run("mia/again", "seen 1")
    expect chat_after("mia/again", 29s) == []
    expect chat_after("mia/again", 1s) == ["message 2 1 mum - text One"]
  })
}

test "two devices don't double the pace" {
  with_three_held(() => {
    run("mia", "send hi")
    join(["mia/tablet"])
    set_disk_fault(:slow(2s))  // So both timers run out before either release is saved.
    for device in ["mia", "mia/tablet"] { run(device, "seen 1") }
    expect chat_after("mia/tablet", 10m) == ["message 2 1 mum - text One"]
  })
}

test "a release that can't be saved is tried again" {
  with_three_held(() => {
    for line in ["send hi", "seen 1"] { run("mia", line) }
    set_disk_fault(:full)
    expect chat_after("mia", 45s) == []
    set_disk_fault(:ok)
    expect chat_after("mia", 30s) == ["message 2 1 mum - text One"]
  })
}

test "only the child sets the pace, and a device can't have seen what it wasn't sent" {
  with_three_held(() => {
    expect send("mum", "pace 1") == ["error wrong_role"]
    expect send("mia", each("pace 0", "pace 86401", "pace", "seen")) == ["error bad_argument"]
    expect send("mia", "seen 1") == ["error unknown_position"]
  })
}

test "repeating `seen` gives the child another full pace" {
  with_three_held(() => {
    for line in ["send hi", "seen 1"] { run("mia", line) }
    wait(20s)
    run("mia", "seen 1")
    expect chat_after("mia", 29s) == []
    expect chat_after("mia", 1s) == ["message 2 1 mum - text One"]
  })
}

test "a message that has only been sent to a device doesn't count as seen" {
  with_three_held(() => {
    run("mia", "send hi")
    close("mia")
    expect hello("mia/again", 0).has("message 1 4 mia - words [hi]")
    if each(true, false) { run("mia/again", "seen 0") }
    expect chat_after("mia/again", 10m) == []
  })
}

test "other commands, new chatter and a change of the date neither hurry nor delay the timer" {
  with_three_held(() => {
    for line in ["send hi", "seen 1"] { run("mia", line) }
    wait(10s)
    move_clock(each(1h, -1h))
    for line in ["ping", "draft me"] { run("mia", line) }
    for line in ["say Four", "seen 1"] { run("mum", line) }
    expect chat_after("mia", 18s) == []
    expect chat_after("mia", 2s) == ["message 2 1 mum - text One"]
  })
}

test "`seen` on one device gives the child a full pace, though another saw the message earlier" {
  with_three_held(() => {
    for line in ["send hi", "seen 1"] { run("mia", line) }
    join(["mia/tablet"])
    wait(25s)
    run("mia/tablet", "seen 1")
    expect chat_after("mia/tablet", 29s) == []
    expect chat_after("mia/tablet", 1s) == ["message 2 1 mum - text One"]
  })
}

test "a line that has only partly arrived doesn't hold up the timer" {
  with_three_held(() => {
    for line in ["send hi", "seen 1"] { run("mia", line) }
    _ = write_bytes("mia", "draft me", 200ms)
    expect chat_after("mia", 29s) == []
    expect chat_after("mia", 1s) == ["message 2 1 mum - text One"]
    expect send("mia", " want") == ["ok", "draft me want"]
  })
}

test "time spent in a turn counts toward the pace" {
  with_three_held(() => {
    for line in ["send hi", "seen 1", "claim"] { run("mia", line) }
    expect chat_after("mia", 1m) == []
    expect send("mia", "pass").has("message 2 1 mum - text One")
    expect chat_after("mia", 10m) == []
  })
}

test "a tablet in a bag releases nothing, however often it reconnects" {
  with_broker(() => {
    join(["mia", "mum"])
    for line in ["pace 2", "claim"] { run("mia", line) }
    for line in ["say c1", "say c2", "say c3"] { run("mum", line) }
    expect send("mia", "send yes").has("message 1 4 mia - words [yes]")
    close("mia")
    _ = receive("mum")

    for _ in 0..3 {
      expect chat(hello("mia", 1)) == []
      expect chat_after("mia", 3s) == []
      close("mia")
    }

    expect receive("mum") == []
    expect hello("mia", 1).has("held mia 3")
    run("mia", "seen 1")
    expect chat_after("mia", 1.5s) == []
    expect chat_after("mia", 500ms) == ["message 2 1 mum - text c1"]
    expect receive("mum") == ["held mia 2"]
  })
}

test "the pace goes on after the last held message" {
  with_broker(() => {
    join(["mia", "mum"])
    for line in ["pace 2", "claim"] { run("mia", line) }
    run("mum", "say c1")
    for line in ["send yes", "seen 1"] { run("mia", line) }
    expect chat_after("mia", 2s) == ["message 2 1 mum - text c1"]

    run("mia", "seen 2")
    expect send("mum", "say a\nsay b\nsay c").last() == "held mia 3"
    expect chat_after("mia", 1.4s) == []
    expect chat_after("mia", 500ms) == ["message 3 3 mum - text a"]
    expect chat_after("mia", 10m) == []

    run("mia", "seen 3")
    expect chat_after("mia", 1.5s) == []
    expect chat_after("mia", 500ms) == ["message 4 4 mum - text b"]
  })
}

test "a child who has had their pace gets one new message without delay, and no more" {
  with_broker(() => {
    join(["mia", "mum"])
    for line in ["pace 2", "seen 0"] { run("mia", line) }
    wait(3s)
    mums = if each(true, false) {
      send("mum", "say a") + send("mum", "say b")
    } else {
      send("mum", "say a\nsay b")
    }

    expect chat_after("mia", 0s) == ["message 1 1 mum - text a"]
    expect only("held", mums).last() == "held mia 1"
    expect receive("mum") == []
    expect send("mia", "next") == ["ok", "message 2 2 mum - text b", "held mia 0"]
  })
}

test "a child with a pace comes back to just the urgent messages, even after a restart" {
  with_broker(() => {
    join(["mia", "mum"])
    run("mia", "pace 20")
    close("mia")
    for number in 1..=40 { run("mum", "say {number}") }
    run("mum", "urgent Taxi")
    send_sigterm()
    start([])

    lines = hello("mia")
    expect chat(lines) == ["urgent 1 41 mum - text Taxi"]
    expect lines.has("held mia 40")
    expect chat_after("mia", 10m) == []
  })
}

test "changing the pace neither loses what's held nor releases it" {
  with_broker(() => {
    join(["mia", "mum"])
    for line in ["say a", "say b"] { run("mum", line) }
    expect receive("mia") == ["message 1 1 mum - text a", "message 2 2 mum - text b"]

    run("mia", "pace 2")
    for line in ["say c", "say d"] { run("mum", line) }
    expect receive("mia") == ["held mia 1", "held mia 2"]
    expect send("mia", "pace tap") == ["ok", "pace tap"]
    expect chat_after("mia", 10m) == []

    expect send("mia", "next") == ["ok", "message 3 3 mum - text c", "held mia 1"]
    expect send("mia", "next") == ["ok", "message 4 4 mum - text d", "held mia 0"]
    run("mum", "say e")
    expect receive("mia") == ["message 5 5 mum - text e"]
  })
}

test "a relative's `seen` is checked like a child's, and starts no timer" {
  with_broker(() => {
    join(["mia", "mum"])
    run("mia", "pace 1")
    run("mum", "say One")
    expect send("mum", "seen 1") == ["ok"]
    expect send("mum", "seen 2") == ["error unknown_position"]
    for line in ["seen x", "pace x"] { expect send("mum", line) == ["error bad_argument"] }
    expect send("mum", "pace 5") == ["error wrong_role"]
    expect chat_after("mia", 2s) == []
  })
}
