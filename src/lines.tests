// Lines that are malformed, too long or slow to arrive.
import server/scenarios { wait, write_bytes }
import ./devices { hello, join, nobody_waiting, receive, run, send, with_broker }

with scenarios

test "a bad argument is refused, and a line that isn't a command closes the connection" {
  with_broker(() => {
    join(["mum"])
    expect send("mum", "say a\rmessage 9 gran text b") == ["error bad_argument"]
    expect send("mum", "say {"a".repeat(4_001)}") == ["error bad_argument"]

    (line, expected) = each(("shout", "unknown_command"), ("a".repeat(20_000), "too_long"))
    reply = write_bytes("mum", "{line}\nsay Hi\n", 1s)
    expect reply.bytes() == "error {expected}\n" and reply.is_closed()
    expect hello("gran") == ["ok gran relative"] + nobody_waiting
  })
}

test "a line that isn't UTF-8 closes the connection, and isn't mended" {
  with_broker(() => {
    if each(true, false) { join(["mia"]) }
    reply = write_bytes("mia", concat(["send caf", [0xe9], "\nsend hi\n"]), 1s)
    expect reply.bytes() == "error unknown_command\n" and reply.is_closed()
    expect hello("gran") == ["ok gran relative"] + nobody_waiting
  })
}

test "a line's limit is the same when its end comes later" {
  with_broker(() => {
    join(["mum"])
    longest = "say ".pad_end(16 << 10, 'a')
    expect write_bytes("mum", "{longest}{each("", "\r")}", 1s).bytes() == ""
    expect send("mum", "") == ["error bad_argument"]

    expect write_bytes("mum", longest, 1s).bytes() == ""
    reply = write_bytes("mum", "aa", 1s)
    expect reply.bytes() == "error too_long\n" and reply.is_closed()
  })
}

test "a device that falls silent partway through a line has a minute, whatever it's pushed" {
  with_broker(() => {
    join(["mia", "mum"])
    wait(1h)
    _ = write_bytes("mia", each("send me", "ping\nsend me"), 200ms)
    wait(40s)
    run("mum", "say Hi")
    expect not write_bytes("mia", "", 1s).is_closed()
    wait(15s)
    expect not write_bytes("mia", "", 1s).is_closed()
    wait(10s)
    expect write_bytes("mia", "", 1s).is_closed()
    expect receive("mum") == []
  })
}

test "a device that has finished a slow line may be silent again for hours" {
  with_broker(() => {
    join(["mum"])
    _ = write_bytes("mum", "pi", 50s)
    expect send("mum", "ng") == ["ok"]
    wait(5h)
    _ = write_bytes("mum", "pi", 50s)
    expect send("mum", "ng") == ["ok"]
  })
}

test "a tab or an extra space may separate symbols, but not other arguments" {
  with_broker(() => {
    join(["mia", "mum"])
    for line in ["say a\tb", "alert  mia - p1", "alert mia  - p1"] {
      expect send("mum", line) == ["error bad_argument"]
    }

    expect send("mia", "word p1 a\tb") == ["error bad_argument"]
    run("mum", "alert mia -  p1\tp2")
    expect receive("mia") == ["urgent 1 1 mum - words:mia [p1] [p2]"]
  })
}
