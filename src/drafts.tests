// A child's unfinished message.
import server/scenarios { checkpoint, close, power_loss, set_disk_fault, start, wait, write_bytes }
import ./devices { chat, hello, join, receive, run, send, with_broker }

with scenarios

test "a draft goes only to the child's own devices, whatever happens to the turn" {
  with_broker(() => {
    join(["mia", "mia/tablet", "leo", "mum"])
    since = checkpoint()
    run("mia", "draft secret")
    expect receive("mia/tablet") == ["draft secret"]
    expect receive("mum") == [] and receive("leo") == []

    for line in ["claim", "draft secret plan", "urgent help", "pass", "claim"] { run("mia", line) }
    set_disk_fault(:full)
    expect send("mia", "draft secret plan two") == ["error not_saved"]
    set_disk_fault(:ok)
    close("mia")
    wait(24h)

    seen = receive("mum") + receive("leo") + hello("gran") + hello("leo/tablet", view: "symbols")
    expect seen.has("turn mia new") and not seen.any(line => line.contains("secret"))
    expect since.places_reached("secret") == []
  })
}

test "a draft outlasts a pass and a power failure, until it's erased or the message is sent" {
  with_broker(() => {
    join(["mia"])
    for line in ["claim", "draft me want", "pass"] { run("mia", line) }
    power_loss()
    start([])

    expect hello("mia/again").has("draft me want")
    expect send("mia/again", each("draft", "send me want pizza")).has("draft")
  })
}

test "a child can share part of a draft, which is marked as unfinished, and keep their turn" {
  with_broker(() => {
    join(["mia", "mum"])
    run("mum", "say How was school?")
    for line in ["claim 1", "draft me sad because"] { run("mia", line) }
    expect receive("mum") == ["turn mia 1"]

    run("mia", "share me sad")
    expect receive("mum")
      == ["quote message 1 mum text How was school?", "unfinished 2 2 mia 1 words [me] [sad]"]
    run("mia", "draft me sad because loud")
    expect receive("mum") == []
    expect hello("mia/tablet", 2)
      == ["ok mia child", "turn mia 1", "pace tap", "draft me sad because loud", "ready"]
  })
}

test "sending a message doesn't send an older draft with it" {
  with_broker(() => {
    join(["mia", "mum"])
    for line in ["draft no", "send yes"] { run("mia", line) }
    expect receive("mum") == ["message 1 1 mia - words [yes]"]
  })
}

test "a message that's cut off by a lost connection isn't sent" {
  with_broker(() => {
    join(["mia", "mum"])
    _ = write_bytes("mia", "send me want", 1s)
    run("mum", "urgent Come here")
    expect receive("mia") == ["urgent 1 1 mum - text Come here"]

    if each(true, false) { close("mia") }
    wait(5m)
    expect receive("mum") == []
  })
}

// Every command and every refusal that leaves the connection open, for a relative and for a child.
const probes: [Str] = [
  "ping", "seen 0", "seen 99", "say Hi", "say", "urgent help", "word secret x", "forget secret",
  "claim", "claim 1", "claim 99", "draft secret", "share secret", "send secret", "draft", "pass",
  "next", "pace 5", "pace tap",
]

// Returns all that the others are sent, if Mia sends the next of her lines before each of their
// commands.
fn seen_by_others(mias_lines: [Str]) -> List<Text> {
  var seen = List<Text>()
  with_broker(() => {
    join(["mia"])
    seen += hello("mum") + hello("leo")
    for index, probe in probes {
      run("mia", mias_lines[index % mias_lines.size])
      if index == probes.size / 2 { run("mia", "claim") }
      seen += send("mum", probe) + send("leo", probe)
    }

    seen += receive("mum") + hello("gran", view: "symbols") + hello("leo/tablet")
  })

  seen
}

test "the others are sent the very same lines, whether or not a child saves and erases drafts" {
  without_drafts = seen_by_others(["ping"])
  expect without_drafts.has("turn mia new") and without_drafts.has("error unknown_message")
  expect seen_by_others(["draft secret"]) == without_drafts
  expect seen_by_others(["draft secret", "draft secret plan", "draft"]) == without_drafts
}

test "an erased draft is gone from the data folder a day later" {
  set_time_limit(120s)
  with_broker(() => {
    join(["mia"])
    run("mia", "draft secret-plan")
    expect scenarios.count_files_containing("secret-plan") > 0
    run("mia", "draft")
    wait(24h)
    expect scenarios.count_files_containing("secret-plan") == 0
  })
}

test "a `send` from another of the child's devices answers her turn, and erases her draft" {
  with_broker(() => {
    join(["mia/tablet", "mia/phone", "mum"])
    run("mum", "say Pizza or pasta?")
    for line in ["claim 1", "draft p1 p2"] { run("mia/tablet", line) }
    run("mia/phone", "send hi")

    lines = receive("mia/tablet")
    expect chat(lines)
      == ["quote message 1 mum text Pizza or pasta?", "message 2 2 mia 1 words [hi]"]
    expect lines.has("turn mia none") and lines.has("draft")
  })
}
