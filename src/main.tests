// Signing in, chatting and catching up.
import server/scenarios { checkpoint, close, power_loss, send_sigterm, start, wait, write_bytes }
import ./devices {
  child, family_file, hello, join, receive, relative, restart_with, run, send, with_broker,
  with_family, with_family_file,
}

with scenarios

const nobody_waiting: List<Text> = [
  "turn leo none", "held leo 0", "waiting leo none", "turn mia none", "held mia 0",
  "waiting mia none", "ready",
]

test "a message reaches every device, including its author's" {
  with_broker(() => {
    expect hello("mum") == ["ok mum relative"] + nobody_waiting
    expect hello("gran") == ["ok gran relative"] + nobody_waiting
    expect send("mum", "say Pizza  or pasta? 🍕")
      == ["ok", "message 1 1 mum - text Pizza  or pasta? 🍕"]
    expect receive("gran") == ["message 1 1 mum - text Pizza  or pasta? 🍕"]
  })
}

test "a message says when it was sent" {
  with_broker(() => {
    join(["mum"])
    wait(1h)
    expect write_bytes("mum", "say Hi\n", 1s).bytes().contains(" 2027-03-01T10:00:")
  })
}

test "a device catches up from its position, even after a power failure" {
  with_broker(() => {
    join(["mum"])
    for number in 1..=120 { run("mum", "say {number}") }
    power_loss()
    start([])

    missed = List.filled_by(117, i => "message {i + 4} {i + 4} mum - text {i + 4}")
    expect hello("gran", 3) == ["ok gran relative"] + missed + nobody_waiting
    expect hello("gran/tablet", 121) == ["error unknown_position"]
  })
}

test "a stranger is sent an error, and nothing that they send is run" {
  with_broker(() => {
    (first_line, expected) = each(
      ("hello token-of-nobody words 0", "error bad_token\n"),
      ("hello token-of-mum-0123456789 words -1", "error bad_argument\n"),
      ("hello token-of-mum-0123456789 pictures 0", "error bad_argument\n"),
      ("say Hi", "error unknown_command\n"),
    )
    reply = write_bytes("stranger", "{first_line}\nsay Hi\n", 1s)
    expect reply.bytes() == expected and reply.is_closed()
    expect hello("mum") == ["ok mum relative"] + nobody_waiting
  })
}

test "a bad argument is refused, and a line that isn't a command closes the connection" {
  with_broker(() => {
    join(["mum"])
    expect send("mum", "say a\rmessage 9 gran text b") == ["error bad_argument"]
    expect send("mum", "say {"a".repeat(4_001)}") == ["error bad_argument"]

    (line, expected) = each(("shout", "unknown_command"), ("a".repeat(20_000), "too_long"))
    reply = write_bytes("mum", "{line}\nsay Hi\n", 1s)
    expect reply.bytes() == "error {expected}\n" and reply.is_closed()
    expect hello("gran") == ["ok gran relative"] + nobody_waiting
  })
}

test "a member may stay silent for hours, and a shutdown doesn't wait for them" {
  with_broker(() => {
    join(["mum"])
    wait(5h)
    expect send("mum", "ping") == ["ok"]

    since = checkpoint()
    send_sigterm()
    expect since.exit_codes() == [0]
    expect checkpoint().at - since.at < 1000
  })
}

test "the broker doesn't start if a member's role is unclear" {
  file = each(
    "mia 2 token-0123456789abcdef\n",
    "mia 0 token-0123456789abcdef\nmia 1 another-0123456789\n",
  )
  with_family_file(file, () => {
    since = checkpoint()
    start([])
    expect since.exit_codes() == [2]
    expect since.was_logged("needs one role")
  })
}

test "a certificate without its key doesn't fall back to plain TCP" {
  with_family_file(family_file([child("mia")]), () => {
    since = checkpoint()
    start((devices.arguments + ["--certificate", "chain.pem"]).map(argument => copy argument))
    expect since.exit_codes() == [2]
    expect since.was_logged("go together")
  })
}

test "a change to the family takes effect at the next start" {
  with_family([child("mia"), relative("mum")], () => {
    join(["mia", "mum"])
    run("mia", "claim")
    run("mum", "say One")

    restart_with([relative("mia"), child("leo")])
    expect hello("mum/again") == ["error bad_token"]
    expect hello("mia/grown") == [
      "ok mia relative",
      "message 1 1 mum - text One",
      "turn leo none",
      "held leo 0",
      "waiting leo none",
      "ready",
    ]
    run("mia/grown", "say Two")
    expect hello("leo")[..2] == ["ok leo child", "message 1 2 mia - text Two"]
  })
}

test "a child whose token is replaced misses nothing, unlike one who's left out for a while" {
  with_family([relative("mum"), child("mia", token_of: "lost")], () => {
    join(["mum"])
    run("mum", "say One")

    restart_with([relative("mum"), child("mia"), child("leo")])
    expect hello("lost") == ["error bad_token"]
    expect hello("mia").has("message 1 1 mum - text One")
    expect hello("leo") == ["ok leo child"] + nobody_waiting[..6] + ["pace tap", "draft", "ready"]
  })
}

test "only a whole token signs anyone in, and a token is never logged" {
  with_broker(() => {
    since = checkpoint()
    token =
      each("mum", "token-of-mum-012345678", "token-of-mum-01234567890", "TOKEN-OF-MUM-0123456789")
    reply = write_bytes("stranger", "hello {token} words 0\nsay Hi\n", 1s)
    expect reply.bytes() == "error bad_token\n" and reply.is_closed()
    expect hello("mum") == ["ok mum relative"] + nobody_waiting
    expect since.places_reached("012345678") == []
  })
}

test "a device that hasn't signed in is sent none of the chat, and is dropped after 30 seconds" {
  with_broker(() => {
    join(["mum"])
    expect receive("stranger") == []
    run("mum", "urgent Come here")
    early = write_bytes("stranger", "", 29s)
    expect early.bytes() == "" and not early.is_closed()
    late = write_bytes("stranger", "", 2s)
    expect late.bytes() == "" and late.is_closed()
  })
}

test "a member can't sign in again as someone else on the same connection" {
  with_broker(() => {
    join(["mum"])
    reply = write_bytes("mum", "hello token-of-mia-0123456789 words 0\nsend hi\n", 1s)
    expect reply.bytes() == "error unknown_command\n" and reply.is_closed()
    expect hello("gran") == ["ok gran relative"] + nobody_waiting
  })
}

test "the broker doesn't start if two members have the same token" {
  with_family_file(family_file([child("mia"), relative("mum", token_of: "mia")]), () => {
    since = checkpoint()
    start([])
    expect since.exit_codes() == [2]
  })
}

test "each of a member's tokens signs them in under their own name and role" {
  with_family([child("mia"), child("mia", token_of: "tablet")], () => {
    for device in ["mia", "tablet"] { expect hello(device)[0] == "ok mia child" }
  })
}

test "a line that isn't UTF-8 closes the connection, and isn't mended" {
  with_broker(() => {
    if each(true, false) { join(["mia"]) }
    reply = write_bytes("mia", concat(["send caf", [0xe9], "\nsend hi\n"]), 1s)
    expect reply.bytes() == "error unknown_command\n" and reply.is_closed()
    expect hello("gran") == ["ok gran relative"] + nobody_waiting
  })
}

test "a device that falls silent partway through a line has a minute, whatever it's pushed" {
  with_broker(() => {
    join(["mia", "mum"])
    wait(1h)
    _ = write_bytes("mia", each("send me", "ping\nsend me"), 200ms)
    wait(40s)
    run("mum", "say Hi")
    expect not write_bytes("mia", "", 1s).is_closed()
    wait(15s)
    expect not write_bytes("mia", "", 1s).is_closed()
    wait(10s)
    expect write_bytes("mia", "", 1s).is_closed()
    expect receive("mum") == []
  })
}

test "a line's limit is the same when its end comes later" {
  with_broker(() => {
    join(["mum"])
    longest = "say ".pad_end(16 << 10, 'a')
    expect write_bytes("mum", "{longest}{each("", "\r")}", 1s).bytes() == ""
    expect send("mum", "") == ["error bad_argument"]

    expect write_bytes("mum", longest, 1s).bytes() == ""
    reply = write_bytes("mum", "aa", 1s)
    expect reply.bytes() == "error too_long\n" and reply.is_closed()
  })
}

test "a device that has finished a slow line may be silent again for hours" {
  with_broker(() => {
    join(["mum"])
    _ = write_bytes("mum", "pi", 50s)
    expect send("mum", "ng") == ["ok"]
    wait(5h)
    _ = write_bytes("mum", "pi", 50s)
    expect send("mum", "ng") == ["ok"]
  })
}
