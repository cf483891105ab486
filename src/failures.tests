// Members who act at the same moment, and machines that fail. `simulate` runs each test many times,
// with another order of the broker's tasks or another fault.
import tasks
import server/scenarios { set_disk_fault, wait }
import ./devices { hello, join, only, receive, receive_after, run, send, with_broker, with_words }

with scenarios

// A slow save can outlast the faults, so its reply may come this much later.
const slow_save = 30s

fn ids(lines: [Text], kind: Str) -> List<Text> {
  only(kind, lines).filter_map(line => copy line.split(' ').get(2))
}

// Takes everything that's held, and returns Mia's whole screen.
fn read_everything() -> List<Text> {
  join(["mia/reader"])
  while not send("mia/reader", "next").has("error nothing_held") {}
  hello("mia/screen")
}

test "when everyone acts at once, the child gets each message once and in order" {
  with_broker(() => {
    join(["mia", "mia/tablet", "leo", "mum", "gran"])
    run("mia", "claim")
    run("mum", "say First")

    requests: List<(Text, Text)> = [
      ("mia", "pass\nnext"),
      ("mia/tablet", "next\nclaim"),
      ("leo", "send hi"),
      ("mum", "say One\nurgent Two"),
      ("gran", "say Three\nsay Four"),
    ]
    simulate(only: [], () => {
      _ = tasks.map(requests, ((device, lines)) => send(device, lines))
    })

    conversation = hello("gran/all")
    expect ids(conversation, "message").size == 5 and ids(conversation, "urgent").size == 1
    expect ids(hello("mia/early"), "urgent") == ids(conversation, "urgent")
    expect ids(read_everything(), "message") == ids(conversation, "message")
  })
}

test "when several people chat at once, a child who is ready on two devices gets just the first" {
  with_broker(() => {
    join(["mia", "mia/tablet", "leo", "mum", "gran"])
    run("mia", "pace 5")
    for device in ["mia", "mia/tablet"] { run(device, "seen 0") }
    wait(10s)

    requests: List<(Text, Text)> = [
      ("leo", "share hi\nsend hi"),
      ("mum", "say One\nsay Two"),
      ("gran", "say Three"),
    ]
    simulate(only: [], () => {
      _ = tasks.map(requests, ((device, lines)) => send(device, lines))
      wait(1m)
    })

    screen = hello("mia/screen")
    expect ids(screen, "message") + ids(screen, "unfinished") == ["1"] and screen.has("held mia 4")
  })
}

test "whatever fails, chatter that's due at once is neither lost nor repeated" {
  set_time_limit(120s)
  with_broker(() => {
    join(["mia", "mum"])
    for line in ["pace 5", "seen 0"] { run("mia", line) }
    wait(10s)
    reply = simulate(() => send("mum", "say One\nsay Two")) + receive_after("mum", slow_save)

    sent = ids(hello("gran"), "message")
    expect sent.size >= reply.count(line => line == "ok")
    expect ids(hello("mia/early"), "message").size <= 1
    expect ids(read_everything(), "message") == sent
  })
}

test "a turn that's being saved as the timer runs out still stops the release" {
  with_broker(() => {
    join(["mia", "mia/tablet", "mum"])
    for line in ["pace 5", "claim"] { run("mia", line) }
    run("mum", "say One")
    for line in ["send hi", "seen 1"] { run("mia", line) }

    set_disk_fault(:slow(8s))
    simulate(only: [], () => {
      _ = send("mia/tablet", "claim")
      wait(1m)
    })

    expect receive("mia") == ["turn mia new"]
  })
}

test "whatever fails, a held message is neither lost nor repeated" {
  with_broker(() => {
    join(["mia", "mum"])
    run("mia", "claim")
    run("mum", "say One")
    reply = simulate(() => {
      _ = send("mia", "next")
      send("mum", "say Two")
    }) + receive_after("mum", slow_save)

    sent = ids(hello("gran"), "message")
    expect sent == ["1", "2"] or (sent == ["1"] and not reply.has("ok"))
    expect ids(read_everything(), "message") == sent
  })
}

test "whatever fails, a reply is either sent whole, or still private with its turn and draft" {
  with_broker(() => {
    join(["mia", "mum"])
    run("mum", "say Pizza?")
    for line in ["claim 1", "draft yes please"] { run("mia", line) }
    reply = simulate(() => send("mia", "send yes please")) + receive_after("mia", slow_save)

    (grans, mias) = (hello("gran", 1), hello("mia/again", 1))
    if grans.any(line => line.contains("yes")) {
      expect grans.has("message 2 2 mia 1 words [yes] [please]") and grans.has("turn mia none")
      expect mias.has("draft")
    } else {
      expect not reply.has("ok") and grans.has("turn mia 1") and mias.has("draft yes please")
    }
  })
}

test "a `show` that races with a change of words is refused, or has the word of that moment" {
  with_words(() => {
    // Mia's own message marks when her words changed.
    requests: List<(Text, Text)> = [
      ("mia", "forget p3\nsend gone\nword p3 toast"),
      ("mum", "show mia - p3 p3\nshow mia - p3 p3\nshow mia - p3 p3"),
      ("dad", "vocabulary mia"),
    ]
    replies =
      simulate(only: [], () => tasks.map(requests, ((device, lines)) => send(device, lines)))
    (mums, dads) = (replies[1] + receive_after("mum", slow_save), replies[2] + receive("dad"))

    var word = "pizza", shown = 0
    for line in only("message", hello("gran")) {
      if line.ends_with("[gone]") {
        word = "toast"
      } else {
        expect line.ends_with("mum - words:mia {word} {word}")
        shown += 1
      }
    }

    expect mums.count(line => line == "ok") == shown
    expect mums.count(line => line == "error unknown_symbol p3") == 3 - shown
    expect dads.count(line => line == "word mia p4 pasta") == 1
  })
}

test "when everyone answers at once, each answer comes straight after its own quote" {
  with_broker(() => {
    join(["mia", "mum", "dad"])
    for line in ["say One", "say Two"] { run("mum", line) }
    run("mia", "claim 1")

    requests: List<(Text, Text)> = [
      ("mia", "share yes\nclaim 2\nsend no"),
      ("mum", "reply 2 Well\nping\nalert mia 1 come"),
      ("dad", "reply 1 Good\nping\nreply 2 Fine"),
    ]
    replies =
      simulate(only: [], () => tasks.map(requests, ((device, lines)) => send(device, lines)))

    for (reply, device) in [(replies[1], "mum"), (replies[2], "dad")] {
      lines = reply + receive_after(device, slow_save)
      var answer_count = 0
      for i, line in lines {
        ["message" | "urgent" | "unfinished", _, _, _, answers, ..] =
          line.split(' ').list()[..] else continue
        if answers == "-" { continue }
        text = if answers == "1" { "One" } else { "Two" }
        expect lines[i - 1] == "quote message {answers} mum text {text}"
        answer_count += 1
      }

      expect answer_count == 6 and only("quote", lines).size == 6
    }
  })
}

test "whatever fails, the place that's given is where the message for the child is" {
  set_time_limit(120s)
  with_words(() => {
    run("mia", "claim")
    for line in ["say a", "say b"] { run("dad", line) }
    reply = simulate(() => {
      _ = send("mia", "next")
      send("mum", "show mia - p3")
    }) + receive_after("mum", slow_save)

    status = hello("gran")
    released = ids(hello("mia/early"), "message").size
    if ids(read_everything(), "message") == ["1", "2", "3"] {
      expect status.has("waiting mia 1 {3 - released}")
    } else {
      expect ids(status, "message") == ["1", "2"] and not reply.has("ok")
      expect status.has("waiting mia none")
    }
  })
}

test "a device that stops reading holds up nobody, and misses nothing" {
  with_broker(() => {
    join(["gran", "mum", "mia"])
    for _ in 0..30 { run("mum", "say {"a".repeat(4_000)}") }
    run("mum", "urgent Come here")
    expect receive("mia").last() == "urgent 31 31 mum - text Come here"
    expect receive("gran").size == 31
  })
}
