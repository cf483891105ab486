// How many connections a member may have, and which one gives way.
import server/scenarios { write_bytes }
import ./devices { hello, join, receive, run, send, with_broker }
import ./main

with scenarios

fn numbered(owner: Str, count: Size) -> List<Text> { List.filled_by(count, i => "{owner}/{i}") }

// The last thing that it's sent is `error replaced`, and then it's closed.
fn was_replaced(device: Str) -> Bool {
  rest = write_bytes(device, "", 1s)
  rest.bytes().utf8_lossy().lines().last() == "error replaced" and rest.is_closed()
}

fn is_open(device: Str) -> Bool { send(device, "ping").last() == "ok" }

test "a member who signs in again and again keeps the last 8, and locks nobody out" {
  with_broker(() => {
    join(["mum"])
    dads = numbered("dad", 20)
    for device in dads { expect hello(device)[0] == "ok dad relative" }
    for device in dads[..12] { expect was_replaced(device) }

    join(["mia"])
    run("mia", "urgent help")
    expect hello("dad/ahead", 99) == ["error unknown_position"]
    for device in dads[12..] + ["mum"] {
      expect send(device, "ping") == ["urgent 1 1 mia - words [help]", "ok"]
    }
  })
}

test "a child's tokens share the limit, and her turn, draft and held messages stay" {
  file = """
    mia 1 token-of-mia-0123456789
    mia 1 token-of-tablet-0123456789
    mum 0 token-of-mum-0123456789

    """
  scenarios.run(main.main, settings: devices.arguments, files: [("family.txt", file)], () => {
    join(["mia", "mum"])
    for line in ["claim", "draft p1 p2"] { run("mia", line) }
    run("mum", "say One")
    join(numbered("tablet", 7))
    expect is_open("mia")

    expect hello("tablet") == ["ok mia child", "turn mia new", "pace tap", "draft p1 p2", "ready"]
    expect was_replaced("mia")
    expect send("tablet", "next") == ["ok", "message 1 1 mum - text One"]
  })
}
