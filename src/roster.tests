// How many connections a member may have, and which one gives way.
import tasks
import server/scenarios { close, wait, write_bytes }
import ./devices {
  chat, chat_after, child, hello, join, receive, relative, run, send, with_broker, with_family,
}

with scenarios

fn numbered(owner: Str, count: Size) -> List<Text> { List.filled_by(count, i => "{owner}/{i}") }

// The last thing that it's sent is `error replaced`, and then it's closed.
fn was_replaced(device: Str) -> Bool {
  rest = write_bytes(device, "", 1s)
  rest.bytes().utf8_lossy().lines().last() == "error replaced" and rest.is_closed()
}

fn is_open(device: Str) -> Bool { send(device, "ping").last() == "ok" }

test "a member who signs in again and again keeps the last 8, and locks nobody out" {
  with_broker(() => {
    join(["mum"])
    dads = numbered("dad", 20)
    for device in dads { expect hello(device)[0] == "ok dad relative" }
    for device in dads[..12] { expect was_replaced(device) }

    join(["mia"])
    run("mia", "urgent help")
    expect hello("dad/ahead", 99) == ["error unknown_position"]
    for device in dads[12..] + ["mum"] {
      expect send(device, "ping") == ["urgent 1 1 mia - words [help]", "ok"]
    }
  })
}

test "a child's tokens share the limit, and her turn, draft and held messages stay" {
  with_family([child("mia"), child("mia", token_of: "tablet"), relative("mum")], () => {
    join(["mia", "mum"])
    for line in ["claim", "draft p1 p2"] { run("mia", line) }
    run("mum", "say One")
    join(numbered("tablet", 7))
    expect is_open("mia")

    expect hello("tablet") == ["ok mia child", "turn mia new", "pace tap", "draft p1 p2", "ready"]
    expect was_replaced("mia")
    expect send("tablet", "next") == ["ok", "message 1 1 mum - text One"]
  })
}

type Owner = mia | dad
type Count = Int where 1 <= it <= 9
type Age = Int where 0 <= it < 8
type Step = sign_in(Owner, Count) | be_refused(Owner) | hang_up(Owner, Age)
type Steps = List<Step> where it.size <= 6

test "whoever comes and goes, just each member's newest 8 connections stay open" (steps: Steps) {
  set_time_limit(120s)
  with_broker(() => {
    var open = List.filled(2, List<Text>())
    for number, step in steps {
      match step {
        :sign_in(owner, count) => {
          for device in numbered("{owner.name}/{number}", count) {
            join([device])
            edit own = open[Int(owner)]
            own.push(device)
            if own.size > 8 { expect was_replaced(own.remove(0)) }
          }
        }
        :be_refused(owner) =>
          expect hello("{owner.name}/{number}", 99) == ["error unknown_position"]
        :hang_up(owner, age) => {
          if age < open[Int(owner)].size { close(open[Int(owner)].remove(age)) }
        }
      }

      for device in open[0] + open[1] { expect is_open(device) }
    }
  })
}

test "when many sign in at once, each is let in, and 8 of each member's stay" {
  set_time_limit(120s)
  with_broker(() => {
    all = numbered("dad", 20) + numbered("mum", 8)
    replies = simulate(only: [], () => tasks.map(all, device => hello(device)))
    wait(5s)

    var staying = List<Text>()
    for i, device in all {
      expect replies[i][0] == "ok {device[..3]} relative"
      if replies[i].last() != "error replaced" and not was_replaced(device) {
        expect is_open(device)
        staying.push(device[..3])
      }
    }

    expect staying.size == 16 and staying.count(owner => owner == "mum") == 8
  })
}

test "a connection that's replaced partway through a line is told, and that line isn't run" {
  with_broker(() => {
    join(["dad"])
    _ = write_bytes("dad", "say Hel", 1s)
    join(numbered("dad", 8))
    expect was_replaced("dad")
    expect hello("mum", 1) == ["error unknown_position"]
  })
}

test "a replaced connection's timer stops, and a newer one's releases a message to all 8" {
  with_broker(() => {
    join(["mia", "mum"])
    run("mia", "pace 2")
    run("mum", "say One")
    run("mia", "seen 0")
    newer = numbered("mia", 8)
    join(newer)
    expect was_replaced("mia")
    expect chat_after(newer[7], 4s) == []

    run(newer[7], "seen 0")
    expect chat_after(newer[7], 1.5s) == []
    wait(500ms)
    for device in newer {
      expect chat(receive(device)) == ["message 1 1 mum - text One"]
    }
  })
}
