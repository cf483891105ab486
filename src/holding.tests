// Holding chatter during a turn, and releasing it.
import server/scenarios { power_loss, set_disk_fault, start, wait }
import ./devices { chat, hello, join, receive, run, send, with_broker }

with scenarios

test "a child's screen stays still during their turn, and then chatter comes one tap at a time" {
  with_broker(() => {
    join(["mia", "leo", "mum"])
    run("mum", "say Pizza or pasta?")
    expect receive("mia") == ["message 1 1 mum - text Pizza or pasta?"]
    expect send("mia", "claim 1") == ["ok", "turn mia 1"]

    run("mum", "say Who fed the cat?")
    for line in ["claim 2", "send me"] { run("leo", line) }
    wait(1h)
    expect receive("mia") == []

    expect send("mia", "send pizza")[..3]
      == ["ok", "quote message 1 mum text Pizza or pasta?", "message 2 4 mia 1 words [pizza]"]
    wait(1h)
    expect receive("mia") == []
    expect send("mia", "next") == ["ok", "message 3 2 mum - text Who fed the cat?", "held mia 1"]
    expect send("mia", "next") == [
      "ok",
      "quote message 2 mum text Who fed the cat?",
      "message 4 3 leo 2 words [me]",
      "held mia 0",
    ]
    expect send("mia", "next") == ["error nothing_held"]

    run("mum", "say Pizza it is")
    expect receive("mia") == ["message 5 5 mum - text Pizza it is"]
  })
}

test "the others see how much the child has yet to read, and their own chat isn't held" {
  with_broker(() => {
    join(["mia", "leo", "mum"])
    run("mia", "claim")
    run("mum", "say One")
    expect receive("leo") == ["turn mia new", "message 1 1 mum - text One", "held mia 1"]
  })
}

test "new chatter doesn't overtake what's held, even after a restart" {
  with_broker(() => {
    join(["mia", "mum"])
    run("mia", "claim")
    run("mum", "say One")
    expect send("mia", "pass").has("held mia 1")
    run("mum", "say Two")
    expect receive("mia") == ["held mia 2"]

    power_loss()
    start([])
    expect chat(hello("mia/again")) == []
    expect send("mia/again", "next").has("message 1 1 mum - text One")
    expect send("mia/again", "next").has("message 2 2 mum - text Two")
  })
}

test "a child may look at a held message during their turn, and only then answer it" {
  with_broker(() => {
    join(["mia", "mum"])
    run("mia", "claim")
    for line in ["say One", "say Two"] { run("mum", line) }
    expect send("mia", "claim 1") == ["error unknown_message"]
    expect send("mia", "next") == ["ok", "message 1 1 mum - text One"]
    expect send("mia", "claim 1") == ["ok", "turn mia 1"]
  })
}

test "nobody else can release a child's messages" {
  with_broker(() => {
    join(["mia", "leo", "mum"])
    run("mia", "claim")
    run("mum", "say One")
    expect send("mum", "next") == ["error wrong_role"]
    expect send("leo", "next").has("error nothing_held")
    expect receive("mia") == []
  })
}

test "chatter that was sent just before a claim arrives before the `turn` line, and none after" {
  with_broker(() => {
    join(["mia", "mum", "gran"])
    set_disk_fault(:slow(2s))  // So all three arrive before the first is saved.
    _ = send("mum", "say Before")
    _ = send("mia", "claim")
    _ = send("gran", "say After")
    wait(10s)
    expect receive("mia") == ["ok", "message 1 1 mum - text Before", "turn mia new"]
  })
}
