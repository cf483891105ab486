// Claiming a turn, and what the others see of it.
import server/scenarios { close, day, move_clock, power_loss, start, wait }
import ./devices {
  family_without, hello, join, receive, restart_with, run, send, whole_family, with_broker,
}

with scenarios

test "the others see that a reply is coming, and it arrives tied to the message that it answers" {
  with_broker(() => {
    join(["mia", "mum"])
    run("mum", "say Pizza or pasta?")
    run("mia", "claim 1")
    expect receive("mum") == ["turn mia 1"]

    run("mum", "say Did anyone feed the cat?")
    run("mia", "send pizza")
    expect receive("mum") == [
      "quote message 1 mum text Pizza or pasta?",
      "message 3 3 mia 1 words [pizza]",
      "turn mia none",
    ]
  })
}

test "a turn can be for a new topic, moved to another message, or given up" {
  with_broker(() => {
    join(["mia", "mum"])
    run("mum", "say Hello")
    for (line, notice) in [("claim", "new"), ("claim 1", "1"), ("pass", "none")] {
      run("mia", line)
      expect receive("mum") == ["turn mia {notice}"]
    }

    run("mia", "send hi")
    expect receive("mum") == ["message 2 2 mia - words [hi]"]
  })
}

test "a turn outlasts a lost connection, a power failure and a month" {
  with_broker(() => {
    join(["mia", "mum"])
    run("mum", "say Pizza or pasta?")
    run("mia", "claim 1")
    close("mia")
    power_loss()
    start([])
    move_clock(day * 30)
    wait(1m)

    expect hello("gran").has("turn mia 1")
    expect hello("mia/again").has("turn mia 1")
    run("mia/again", "send pasta")
    expect receive("gran") == [
      "quote message 1 mum text Pizza or pasta?",
      "message 2 2 mia 1 words [pasta]",
      "turn mia none",
    ]
  })
}

test "nobody else can end a child's turn" {
  with_broker(() => {
    join(["mia", "leo", "mum"])
    run("mia", "claim")
    for line in ["claim", "pass", "send hi"] { run("leo", line) }
    expect send("mum", "pass").has("error wrong_role")
    expect hello("gran").has("turn mia new")
  })
}

test "a turn can't be tied to a message that doesn't exist" {
  with_broker(() => {
    join(["mia"])
    expect send("mia", each("claim 0", "claim 1")) == ["error unknown_message"]
    expect send("mia", each("claim x", "claim 99999999999999999999", "pass 1"))
      == ["error bad_argument"]
  })
}

test "a child can't claim a message from before she joined, but can claim an answer to it" {
  with_broker(() => {
    restart_with(family_without("mia"))
    join(["mum"])
    run("mum", "say Adults only: surprise party")
    restart_with(whole_family)
    join(["mia", "dad"])
    expect send("mia", "claim 1") == ["error unknown_message"]
    expect hello("gran").has("turn mia none")

    run("dad", "reply 1 Good")
    expect receive("mia")
      == ["quote message 1 mum text Adults only: surprise party", "message 1 2 dad 1 text Good"]
    expect send("mia", "claim 2") == ["ok", "turn mia 2"]
    expect send("mia", "claim 1") == ["error unknown_message"]
    expect hello("mia/again").has("turn mia 2")
  })
}

test "a child can't claim a message that was sent while she was left out" {
  with_broker(() => {
    join(["mum"])
    run("mum", "say One")
    restart_with(family_without("mia"))
    join(["mum/second"])
    run("mum/second", "say Two")
    restart_with(whole_family)
    join(["mum/third"])
    run("mum/third", "say Three")

    join(["mia"])
    for id in [1, 3] { expect send("mia", "claim {id}") == ["ok", "turn mia {id}"] }
    expect send("mia", "claim 2") == ["error unknown_message"]
  })
}
