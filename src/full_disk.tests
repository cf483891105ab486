// A disk with no free space, where only the store's reserve is left. This differs from
// `set_disk_fault(:full)`, which fails every write.
import server/scenarios { main_host, power_loss, start, wait }
import ./devices {
  Entry, child, hello, join, only, receive, relative, run, send, with_broker, with_family,
}
import ./protocol
import ./terms { Pace }

with scenarios

fn set_free_bytes(count: Int) {
  main_host().edit_disk(disk => { disk.free_bytes = count })
}

// Mia has the turn and a pace of 30 seconds, and two messages are held. The broker may or may not
// have found out yet that the disk is full.
fn with_full_disk(scene: fn()) {
  with_broker(() => {
    join(["mia", "mum"])
    for line in ["pace 30", "claim"] { run("mia", line) }
    for line in ["say One", "say Two"] { run("mum", line) }
    set_free_bytes(0)
    if each(true, false) { expect send("mum", "say Three") == ["error not_saved"] }
    scene()
  })
}

test "on a full disk, an urgent message gets through and chatter doesn't" {
  with_full_disk(() => {
    (sender, line, expected) = each(
      ("mum", "urgent Come here", "urgent 1 3 mum - text Come here"),
      ("mum", "alert mia 2 come", "urgent 1 3 mum 2 words:mia [come]"),
      ("mia", "urgent help", "urgent 1 3 mia - words [help]"),
    )
    reply = send(sender, line)
    expect reply.has("ok")
    expect (reply + receive("mia")).has(expected)
    expect send("mum", "say Four").has("error not_saved")

    power_loss()
    start([])
    expect hello("mia/again").has(expected)
  })
}

test "on a full disk, a child can end their turn and take what's held, by tap or by timer" {
  with_full_disk(() => {
    expect send("mia", "pass").has("turn mia none")
    expect send("mia", "next") == ["ok", "message 1 1 mum - text One", "held mia 1"]
    run("mia", "seen 1")
    wait(31s)
    expect receive("mia") == ["message 2 2 mum - text Two", "held mia 0"]
  })
}

test "on a full disk, a child can still take what's waiting for her" {
  with_broker(() => {
    join(["mia", "mum"])
    for line in ["pace 30", "send hi"] { run("mia", line) }
    run("mum", "reply 1 Hello")
    set_free_bytes(0)
    expect send("mum", "reply 1 Again") == ["error not_saved"]
    run("mia", "next")
    expect receive("mum") == ["held mia 0", "waiting mia none"]
  })
}

test "on a full disk, a child can slow her pace" {
  with_broker(() => {
    join(["mia", "mum"])
    run("mia", "pace 30")
    for line in ["say One", "say Two"] { run("mum", line) }
    set_free_bytes(0)
    for line in ["pace 60", "seen 0"] { run("mia", line) }
    wait(31s)
    expect receive("mia") == []
    wait(30s)
    expect receive("mia") == ["message 1 1 mum - text One", "held mia 1"]

    power_loss()
    start([])
    expect hello("mia/again").has("pace 60")
  })
}

// Each way that a child has to say when her held messages come.
type Control = pace(Pace?) | pass | next
type Controls = List<Control> where it.size <= 6

test "on a full disk, a child keeps control of when her messages come" (controls: Controls) {
  set_time_limit(120s)
  with_broker(() => {
    join(["mia", "mum"])
    run("mia", "claim")
    for _ in controls { run("mum", "say Hello") }
    set_free_bytes(0)

    var pace = "pace tap"
    for control in controls {
      if control is :pace(chosen) {
        pace = if chosen is some(seconds) { "pace {seconds}" } else { "pace tap" }
        run("mia", pace)
      } else {
        run("mia", control.name)
      }
    }

    power_loss()
    start([])
    screen = hello("mia/again")
    expect screen.has(pace) and screen.has("turn mia none") == controls.has(:pass)
    expect only("message", screen).size == controls.count(it => it is :next)
  })
}

test "chatter is taken again once the disk has room" {
  with_full_disk(() => {
    run("mum", "urgent Come here")
    set_free_bytes(1_000_000_000)
    wait(1m)
    expect send("mum", "say Four").has("message 4 4 mum - text Four")
  })
}

test "the reserve takes many urgent messages of 1,000 bytes or 20 symbols" {
  with_full_disk(() => {
    for _ in 0..25 {
      run("mum", "urgent {"a".repeat(1_000)}")
      run("mia", "urgent{" p12".repeat(20)}")
    }

    expect only("urgent", hello("mia/again")).size == 50
  })
}

// Each child's screen adds to the change, and so does a long name.
const large_family: List<Entry> = [
  child("m".repeat(64), token_of: "mia"),
  child("l".repeat(64), token_of: "leo"),
  child("a".repeat(64), token_of: "ann"),
  child("b".repeat(64), token_of: "ben"),
  relative("u".repeat(64), token_of: "mum"),
]

test "an urgent message at README.md's limit for a full disk gets through, with four children" {
  with_family(large_family, () => {
    (short, long) = ("s".repeat(16), "l".repeat(64))
    join(["mia", "mum"])
    for line in ["word {short} {short}", "word {long} {"w".repeat(100)}", "claim"] {
      run("mia", line)
    }

    set_free_bytes(0)
    for _ in 0..25 {
      run("mum", "urgent {"a".repeat(1_000)}")
      run("mia", "urgent{" {short}".repeat(10)}")
      run("mia", "urgent{" {long}".repeat(4)}")
      _ = receive("mum")
      run("mum", "alert {"m".repeat(64)} 1{" {short}".repeat(10)}")
      run("mum", "alert {"m".repeat(64)} 1{" {long}".repeat(4)}")
    }

    power_loss()
    start([])
    for device in ["mia/again", "ben"] { expect only("urgent", hello(device)).size == 125 }
  })
}

// The store only lets a small change use its reserve.
test "the sender of an urgent message that's too long for the reserve is told, and can shorten it" {
  with_full_disk(() => {
    (sender, line) = each(
      ("mum", "urgent {"a".repeat(4_000)}"),
      ("mum", "alert mia -{" a".repeat(200)}"),
      ("mia", "urgent{" a".repeat(200)}"),
    )
    expect send(sender, line) == ["error not_saved"]
    expect receive("mia") == [] and receive("mum") == []
    run("mum", "urgent Come here")
    expect receive("mia") == ["urgent 1 3 mum - text Come here"]

    power_loss()
    start([])
    expect only("urgent", hello("gran")) == ["urgent 3 3 mum - text Come here"]
  })
}

// Today the store lets these through unasked, since each removes a row. It only promises that for
// most removals.
test "`pass`, `next` and `pace tap` ask for the reserve" {
  expect protocol.parse(each("pass", "next", "pace tap"), true) is :command(command)
    and command.is_essential()
}
