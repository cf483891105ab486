// Signing in, and keeping strangers out.
import server/scenarios { checkpoint, write_bytes }
import ./devices { hello, join, nobody_waiting, receive, run, with_broker }

with scenarios

test "a stranger is sent an error, and nothing that they send is run" {
  with_broker(() => {
    (first_line, expected) = each(
      ("hello token-of-nobody words 0", "error bad_token\n"),
      ("hello token-of-mum-0123456789 words -1", "error bad_argument\n"),
      ("hello token-of-mum-0123456789 pictures 0", "error bad_argument\n"),
      ("say Hi", "error unknown_command\n"),
    )
    reply = write_bytes("stranger", "{first_line}\nsay Hi\n", 1s)
    expect reply.bytes() == expected and reply.is_closed()
    expect hello("mum") == ["ok mum relative"] + nobody_waiting
  })
}

test "only a whole token signs anyone in, and a token is never logged" {
  with_broker(() => {
    since = checkpoint()
    token =
      each("mum", "token-of-mum-012345678", "token-of-mum-01234567890", "TOKEN-OF-MUM-0123456789")
    reply = write_bytes("stranger", "hello {token} words 0\nsay Hi\n", 1s)
    expect reply.bytes() == "error bad_token\n" and reply.is_closed()
    expect hello("mum") == ["ok mum relative"] + nobody_waiting
    expect since.places_reached("012345678") == []
  })
}

test "a device that hasn't signed in is sent none of the chat, and is dropped after 30 seconds" {
  with_broker(() => {
    join(["mum"])
    expect receive("stranger") == []
    run("mum", "urgent Come here")
    early = write_bytes("stranger", "", 29s)
    expect early.bytes() == "" and not early.is_closed()
    late = write_bytes("stranger", "", 2s)
    expect late.bytes() == "" and late.is_closed()
  })
}

test "a member can't sign in again as someone else on the same connection" {
  with_broker(() => {
    join(["mum"])
    reply = write_bytes("mum", "hello token-of-mia-0123456789 words 0\nsend hi\n", 1s)
    expect reply.bytes() == "error unknown_command\n" and reply.is_closed()
    expect hello("gran") == ["ok gran relative"] + nobody_waiting
  })
}
