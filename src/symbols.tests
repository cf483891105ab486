// A child's messages, as symbols and as words.
import server/scenarios
import ./devices { chat, hello, join, receive, run, send, with_broker }

with scenarios

test "each device gets the child's symbols, or the child's own words, in the child's order" {
  with_broker(() => {
    join(["mia", "gran"])
    _ = hello("mum", view: "symbols")
    for line in ["word p12 pizza", "word p7 me wants", "word 🛑 ALL done"] { run("mia", line) }

    run("mia", "send p12 p12 p7 🛑")
    expect receive("gran") == ["message 1 1 mia - words pizza pizza me wants ALL done"]
    expect receive("mum") == ["message 1 1 mia - symbols p12 p12 p7 🛑"]
  })
}

test "a symbol with no word is passed on, and another child's word isn't borrowed for it" {
  with_broker(() => {
    join(["mia", "leo", "gran"])
    run("leo", "word p3 dog")
    run("mia", "word p4 go")
    run("mia", "send p3 p4")
    expect receive("gran") == ["message 1 1 mia - words [p3] go"]
  })
}

test "changing the vocabulary doesn't change what was said" {
  with_broker(() => {
    join(["mia"])
    for line in ["word p1 nana", "word p1 gran", "forget p1"] {
      run("mia", line)
      run("mia", "send p1")
    }

    expect chat(hello("gran")) == [
      "message 1 1 mia - words nana",
      "message 2 2 mia - words gran",
      "message 3 3 mia - words [p1]",
    ]
  })
}

test "a relative can't change a word or send symbols, and a child's message is symbols" {
  with_broker(() => {
    join(["mum", "mia"])
    expect send("mum", each("word p1 please", "forget p1", "send p1")) == ["error wrong_role"]
    expect send("mia", "say Hello") == ["error wrong_role"]
  })
}

test "a message that's empty or has a bad symbol is refused whole" {
  with_broker(() => {
    join(["mia"])
    line = each("send", "send p1 a\u{1b}b", "send{" p1".repeat(201)}", "word p1", "forget p1 p2")
    expect send("mia", line) == ["error bad_argument"]
  })
}

test "extra white space and a CR LF ending add no symbol" {
  with_broker(() => {
    join(["mia"])
    _ = hello("mum", view: "symbols")
    run("mia", "send  p2   p1\tp2 \r")
    expect receive("mum") == ["message 1 1 mia - symbols p2 p1 p2"]
  })
}
