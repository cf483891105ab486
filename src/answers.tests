// A relative's answers, in text and in a child's own symbols.
import server/scenarios { power_loss, start }
import ./devices { chat, chat_after, hello, receive, run, send, with_words }

with scenarios

test "a reply is tied to any message, even one that's unfinished, or held and so stays held" {
  with_words(() => {
    for line in ["claim", "draft p3 p4", "share p3"] { run("mia", line) }
    expect send("mum", "reply 1 Go  on").has("message 2 2 mum 1 text Go  on")
    expect send("dad", "reply 2 Give her time").has("message 3 3 dad 2 text Give her time")
    expect receive("mia") == []
    expect hello("mia/tablet", 1)
      == ["ok mia child", "turn mia new", "pace tap", "draft p3 p4", "ready"]
    expect send("mia", "next")
      == ["ok", "quote unfinished 1 mia symbols p3", "message 2 2 mum 1 text Go  on"]
  })
}

test "`show` says whose symbols it's in, and keeps the words that they had" {
  with_words(() => {
    run("mum", "show mia - p4 p3 p4")
    for child in ["mia", "leo"] {
      expect receive(child) == ["message 1 1 mum - symbols:mia p4 p3 p4"]
    }

    run("mum", "show leo - p3")
    for line in ["claim 1", "send p3", "forget p4", "word p3 toast"] { run("mia", line) }
    dads: List<Text> = [
      "message 1 1 mum - words:mia pasta pizza pasta",
      "message 2 2 mum - words:leo bath",
      "quote message 1 mum words:mia pasta pizza pasta",
      "message 3 3 mia 1 words pizza",
    ]
    expect chat(receive("dad")) == dads

    power_loss()
    start([])
    expect chat(hello("dad/again")) == dads
    expect send("dad/again", "show mia 3 p3 p4") == ["error unknown_symbol p4"]
    expect send("dad/again", "show mia 3 p3\t p3")
      == ["ok", "quote message 3 mia words pizza", "message 4 4 dad 3 words:mia toast toast"]
  })
}

test "an alert arrives at once, even with no word, and changes no turn, draft or word" {
  with_words(() => {
    run("mum", "say Dinner soon")
    for line in ["claim 1", "draft p4"] { run("mia", line) }
    run("dad", "say a")
    run("mum", "alert mia 1 p3 p9")
    expect receive("mia")
      == ["quote message 1 mum text Dinner soon", "urgent 2 3 mum 1 symbols:mia p3 p9"]
    expect receive("dad")
      == ["quote message 1 mum text Dinner soon", "urgent 3 3 mum 1 words:mia pizza [p9]"]

    expect hello("dad/phone", 3).filter(line => line.contains("mia"))
      == ["turn mia 1", "held mia 1", "waiting mia none"]
    expect hello("mia/tablet").has("draft p4")
    expect send("mum", "show mia - p9") == ["error unknown_symbol p9"]
  })
}

test "an answer waits behind older chatter, and for the child's pace" {
  with_words(() => {
    for line in ["pace 20", "send p3", "seen 1"] { run("mia", line) }
    run("dad", "say Hello")
    (answer, content) = each(("reply 1 Yes", "text Yes"), ("show mia 1 p3", "symbols:mia p3"))
    run("mum", answer)
    expect chat_after("mia", 1m) == ["message 2 2 dad - text Hello"]

    run("mia", "seen 2")
    expect chat_after("mia", 19s) == []
    expect chat_after("mia", 1s)
      == ["quote message 1 mia symbols p3", "message 3 3 mum 1 {content}"]
  })
}

const refusals: List<(Text, Text, Text)> = [
  ("mum", "reply 0 Hi", "unknown_message"),
  ("mum", "reply 1 Hi", "unknown_message"),
  ("mum", "reply - Hi", "bad_argument"),
  ("mum", "reply 1", "bad_argument"),
  ("mum", "reply 1 {"a".repeat(4_001)}", "bad_argument"),
  ("mia", "reply 1 Hi", "wrong_role"),
  ("mia", "reply - Hi", "bad_argument"),
  ("mum", "show mia - p3 p9 p8", "unknown_symbol p9"),
  ("mum", "show leo - p4", "unknown_symbol p4"),
  ("mum", "show mia 1 p9", "unknown_message"),
  ("mum", "show dad 1 p9", "unknown_child"),
  ("mum", "show mia -", "bad_argument"),
  ("mum", "show mia p3 p4", "bad_argument"),
  ("mum", "show mia -{" p3".repeat(201)}", "bad_argument"),
  ("mum", "show dad 1 a\u{1b}b", "bad_argument"),
  ("mia", "show leo - p3", "wrong_role"),
  ("mia", "show mia - p3", "wrong_role"),
  ("mia", "show dad 1 p9", "wrong_role"),
  ("mia", "show leo -", "bad_argument"),
  ("mum", "alert mia 1 p3", "unknown_message"),
  ("mum", "alert dad 1 p3", "unknown_child"),
  ("mum", "alert mia -", "bad_argument"),
  ("mia", "alert leo - p3", "wrong_role"),
]

test "a refused command gets the first reason that applies, and saves nothing" {
  with_words(() => {
    for (sender, line, reason) in refusals { expect send(sender, line) == ["error {reason}"] }
    for device in ["mia", "leo", "mum", "dad"] { expect receive(device) == [] }
    expect send("mum", "say Hi") == ["ok", "message 1 1 mum - text Hi"]
  })
}
