// Telling the family that a held message is for a child.
import server/scenarios { close, power_loss, start, wait }
import ./devices { hello, receive, run, send, with_words }

with scenarios

test "after her turn, a child is told what's waiting for her, and it comes closer with each tap" {
  with_words(() => {
    run("mia", "send p3")
    expect send("mia", "claim") == ["ok", "turn mia new"]
    for line in ["say a", "say b"] { run("dad", line) }
    run("mum", "reply 1 Pizza it is")
    expect send("mum", "show mia - p10").last_items(2) == ["held mia 4", "waiting mia 2 3"]
    expect receive("mia") == []

    status = send("mia", "pass")
    expect status.has("held mia 4") and status.has("waiting mia 2 3")
    for (message, held, waiting) in [
      ("2 2 dad - text a", 3, "2 2"),
      ("3 3 dad - text b", 2, "2 1"),
      ("4 4 mum 1 text Pizza it is", 1, "1 1"),
      ("5 5 mum - symbols:mia p10", 0, "none"),
    ] {
      var opening: List<Text> = ["ok"]
      if message.starts_with("4 ") { opening.push("quote message 1 mia symbols p3") }
      expect send("mia", "next")
        == opening + ["message {message}", "held mia {held}", "waiting mia {waiting}"]
    }
  })
}

test "another child's answer is for her, one that's for her twice counts once, and both are saved" {
  with_words(() => {
    for line in ["pace 20", "send p3"] { run("mia", line) }
    close("mia")
    run("mum", "show leo - p3")
    for line in ["claim 1", "send p3"] { run("leo", line) }
    run("mum", "show mia 1 p4")
    power_loss()
    start([])

    expect hello("dad/again").last_items(7) == [
      "turn leo none", "held leo 0", "waiting leo none",
      "turn mia none", "held mia 3", "waiting mia 2 2", "ready",
    ]
  })
}

test "a message in one child's symbols that answers another is for both, at each one's own place" {
  with_words(() => {
    run("mia", each("send p3", "share p3", "urgent p3"))
    run("mia", "claim")
    run("dad", "say a")
    run("leo", "claim")
    expect send("mum", "show leo 1 p3").last_items(4)
      == ["held leo 1", "waiting leo 1 1", "held mia 2", "waiting mia 1 2"]

    // An answer to that is an answer to Mum.
    expect send("dad", "reply 3 Good idea").last_items(3)
      == ["message 4 4 dad 3 text Good idea", "held leo 2", "held mia 3"]
  })
}

test "when the timer releases what was waiting, the place moves on to the next that's for her" {
  with_words(() => {
    for line in ["pace 20", "seen 0"] { run("mia", line) }
    for line in ["show mia - p3", "say a", "say b", "show mia - p4"] { run("mum", line) }
    expect receive("mia").last() == "waiting mia 2 1"
    wait(20s)
    expect receive("mia") == ["message 1 1 mum - symbols:mia p3", "held mia 3", "waiting mia 1 3"]
  })
}
