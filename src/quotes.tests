// The quote that comes before an answer.
import server/scenarios { power_loss, start, wait }
import ./devices {
  chat, child, hello, join, receive, relative, restart_with, run, send, with_broker, with_family,
  with_words,
}

with scenarios

test "a late answer comes with its question, and other messages have no quote" {
  with_words(() => {
    expect chat(send("mum", "say Pizza or pasta?")) == ["message 1 1 mum - text Pizza or pasta?"]
    expect chat(send("mia", "claim 1")) == ["message 1 1 mum - text Pizza or pasta?"]
    run("dad", "say a")
    expect chat(receive("mum")) == ["message 2 2 dad - text a"]

    quote = "quote message 1 mum text Pizza or pasta?"
    expect chat(send("mia", "send p3")) == [quote, "message 2 3 mia 1 symbols p3"]
    expect chat(receive("mum")) == [quote, "message 3 3 mia 1 words pizza"]
  })
}

test "a quote is in the device's view, has the words that were sent, and goes back just one step" {
  with_words(() => {
    for line in ["send p3", "word p3 toast"] { run("mia", line) }
    for device in ["dad", "leo"] { _ = receive(device) }
    run("mum", "show mia 1 p4")
    expect chat(receive("dad"))
      == ["quote message 1 mia words pizza", "message 2 2 mum 1 words:mia pasta"]
    expect chat(receive("leo"))
      == ["quote message 1 mia symbols p3", "message 2 2 mum 1 symbols:mia p4"]

    run("dad", "reply 2 Good")
    expect chat(receive("mum"))
      == ["quote message 2 mum words:mia pasta", "message 3 3 dad 2 text Good"]
  })
}

test "an unfinished message is quoted as one, and has its own quote if it's an answer" {
  with_words(() => {
    run("mia", "share p3 p9")
    _ = receive("dad")
    run("mum", "reply 1 Take your time")
    expect chat(receive("dad"))
      == ["quote unfinished 1 mia words pizza [p9]", "message 2 2 mum 1 text Take your time"]

    for line in ["claim 2", "share p1"] { run("leo", line) }
    expect chat(receive("dad"))
      == ["quote message 2 mum text Take your time", "unfinished 3 3 leo 2 words [p1]"]
  })
}

test "an alert quotes the urgent message that it answers" {
  with_words(() => {
    run("mia", "urgent p3")
    run("mum", "alert mia 1 p4")
    expect chat(receive("mia"))
      == ["quote urgent 1 mia symbols p3", "urgent 2 2 mum 1 symbols:mia p4"]
  })
}

test "a quote waits with its answer, has no position, and is sent to a device that's catching up" {
  with_words(() => {
    for line in ["send p3", "pace 20"] { run("mia", line) }
    run("mum", "reply 1 Yes")
    expect chat(receive("mia")) == []
    expect chat(send("mia", "next"))
      == ["quote message 1 mia symbols p3", "message 2 2 mum 1 text Yes"]
    expect send("mia", "seen 2") == ["ok"]
    expect send("mia", "seen 3") == ["error unknown_position"]

    power_loss()
    start([])
    expect chat(hello("dad/behind", 1))
      == ["quote message 1 mia words pizza", "message 2 2 mum 1 text Yes"]
    expect chat(hello("dad/current", 2)) == []
  })
}

test "an alert doesn't show a child the message that it answers while that's held from her" {
  with_words(() => {
    holding = each("claim", "pace 20")
    run("mia", holding)
    for line in ["say One", "say Two"] { run("dad", line) }
    _ = receive("leo")
    run("mum", "alert mia 2 p4")
    wait(1m)

    (quote, alert) = ("quote message 2 dad text Two", "urgent 1 3 mum 2 symbols:mia p4")
    expect chat(receive("mia")) == [alert]
    expect chat(hello("mia/early", view: "symbols")) == [alert]
    expect chat(receive("leo")) == [quote, "urgent 3 3 mum 2 symbols:mia p4"]

    released: List<Text> = ["message 2 1 dad - text One", "message 3 2 dad - text Two"]
    for line in released { expect chat(send("mia", "next")) == [line] }
    expect chat(hello("mia/late", view: "symbols")) == [quote, alert] + released
  })
}

test "an alert quotes a message that the child already has, even during her turn" {
  with_words(() => {
    run("dad", "say One")
    run("mia", "claim")
    run("dad", "say Two")
    run("mum", "alert mia 1 p4")
    expect chat(receive("mia"))
      == ["quote message 1 dad text One", "urgent 2 3 mum 1 symbols:mia p4"]
  })
}

test "a new child gets a quote from before she joined, and a former child one that was held" {
  with_family([relative("mum"), child("mia")], () => {
    join(["mia", "mum"])
    run("mia", "claim")
    run("mum", "say One")
    power_loss()

    restart_with([relative("mum"), relative("mia"), child("leo")])
    join(["mum/again"])
    run("mum/again", "reply 1 Two")
    quote = "quote message 1 mum text One"
    expect chat(hello("leo")) == [quote, "message 1 2 mum 1 text Two"]
    expect chat(hello("mia/grown", 1)) == [quote, "message 2 2 mum 1 text Two"]
  })
}

test "a long catch-up has each quote straight before its answer, wherever a batch ends" {
  with_broker(() => {
    join(["mum"])
    run("mum", "say 1")
    var expected: List<Text> = ["message 1 1 mum - text 1"]
    for id in 2..=120 {
      run("mum", "reply {id - 1} {id}")
      expected.push("quote message {id - 1} mum text {id - 1}")
      expected.push("message {id} {id} mum {id - 1} text {id}")
    }

    for device in ["dad", "mia"] {
      lines = hello(device)
      expect lines[1..=expected.size] == expected and chat(lines) == expected
      expect lines.last() == "ready"
    }
  })
}
