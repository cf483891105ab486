// Urgent messages, which are never held.
import server/scenarios { set_disk_fault, wait, write_bytes }
import ./devices { hello, join, receive, run, send, with_broker }

with scenarios

test "an urgent message passes a turn and everything that's held, and leaves both as they were" {
  with_broker(() => {
    join(["mia", "mum"])
    run("mia", "claim")
    run("mum", "say One")
    run("mum", "urgent Fire alarm, come outside")
    expect receive("mia") == ["urgent 1 2 mum - text Fire alarm, come outside"]

    expect send("mia", "pass").has("held mia 1")
    run("mum", "urgent All clear")
    expect receive("mia") == ["urgent 2 3 mum - text All clear"]
    expect send("mia", "next") == ["ok", "message 3 1 mum - text One", "held mia 0"]
  })
}

test "a child can call for help in the middle of a turn, and another child sees it at once" {
  with_broker(() => {
    join(["mia", "leo", "mum"])
    run("mum", "say Hello")
    for child in ["mia", "leo"] { run(child, "claim 1") }
    _ = receive("mum")

    run("mia", "word p9 hurts")
    run("mia", "urgent tummy p9")
    expect receive("mum") == ["urgent 2 2 mia - words [tummy] hurts"]
    expect receive("leo") == ["urgent 2 2 mia - words [tummy] hurts"]
  })
}

test "a device that was away gets the urgent message, and none of what's held" {
  with_broker(() => {
    join(["mia", "mum"])
    run("mia", "claim")
    for line in ["say One", "urgent Two", "say Three"] { run("mum", line) }
    expect hello("mia/tablet")
      == ["ok mia child", "urgent 1 2 mum - text Two", "turn mia new", "pace tap", "draft", "ready"]
  })
}

test "the sender is told if an urgent message couldn't be saved" {
  with_broker(() => {
    join(["mia", "mum"])
    set_disk_fault(:full)
    expect send("mum", "urgent One") == ["error not_saved"]
    expect receive("mia") == []

    set_disk_fault(:ok)
    run("mum", "urgent Two")
    expect receive("mia") == ["urgent 1 1 mum - text Two"]
  })
}

test "an urgent message doesn't wait for a long run of the child's own commands" {
  with_broker(() => {
    join(["mia", "mum"])
    set_disk_fault(:slow(1s))
    _ = write_bytes("mia", "word p1 hello\n".repeat(30), 100ms)
    _ = send("mum", "urgent Come here")
    wait(5s)
    expect receive("mia").has("urgent 1 1 mum - text Come here")
  })
}
