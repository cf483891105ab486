// Asking for a child's words.
import server/scenarios { wait, write_bytes }
import ./devices { join, only, receive, run, send, with_broker, with_words }

with scenarios

test "a relative may list any child's words, a child only her own, and nobody else is told" {
  with_words(() => {
    mias: List<Text> = ["word mia p10 all done", "word mia p3 pizza", "word mia p4 pasta", "ok"]
    expect send("mum", "vocabulary mia") == mias
    for device in ["mia", "leo", "dad"] { expect receive(device) == [] }

    expect send("mia", "vocabulary mia") == mias
    for name in ["mia", "dad", "nobody"] {
      expect send("leo", "vocabulary {name}") == ["error wrong_role"]
    }

    for name in ["dad", "mum", "mi", "Mia"] {
      expect send("mum", "vocabulary {name}") == ["error unknown_child"]
    }

    expect send("mum", "vocabulary leo") == ["word leo p3 bath", "ok"]
    run("leo", "forget p3")
    expect send("mum", "vocabulary leo") == ["ok"]
  })
}

test "`vocabulary` takes one name" {
  with_words(() => {
    for device in ["mum", "mia"] {
      for rest in ["", " ", " mia leo", " {"m".repeat(65)}"] {
        expect send(device, "vocabulary{rest}") == ["error bad_argument"]
      }
    }
  })
}

test "words are listed in byte order wherever a batch ends, and before the next command's reply" {
  with_broker(() => {
    join(["mia", "mum"])
    odd: List<Text> = ["Z", "p1", "p1!", "p10", "p2", "é", "\u{ffff}", "🛑"]
    symbols = List.filled_by(max_batch_size - each(0..=8), i => i.zero_pad(3)) + odd
    for symbol in symbols.reversed() { run("mia", "word {symbol} a  b") }
    expect send("mum", "vocabulary mia\nvocabulary dad\nvocabulary leo")
      == symbols.map(symbol => "word mia {symbol} a  b") + ["ok", "error unknown_child", "ok"]
  })
}

// So many of these don't fit in a connection's buffer.
const long_list_size = 800

fn long_symbol(number: Int) -> Text { number.zero_pad(64) }

fn long_entry(number: Int) -> Text { "{long_symbol(number)} {"w".repeat(100)}" }

fn with_long_list(scene: fn()) {
  with_broker(() => {
    join(["mia", "mum", "dad"])
    for number in 0..long_list_size { run("mia", "word {long_entry(number)}") }
    scene()
  })
}

fn ask_without_reading(device: Str) {
  expect write_bytes(device, "vocabulary mia\n", 0s).bytes() == ""
  wait(3s)
}

test "a stalled list holds up nobody, and has each word that didn't change exactly once" {
  with_long_list(() => {
    ask_without_reading("mum")
    last = long_list_size - 1
    for number in [0, 1, last] { run("mia", "forget {long_symbol(number)}") }
    for line in ["word ! first", "word z last"] { run("mia", line) }
    run("dad", "urgent Taxi")
    expect receive("mia") == ["urgent 1 1 dad - text Taxi"]

    lines = receive("mum")
    expect only("word", lines)
      == List.filled_by(last, number => "word mia {long_entry(number)}") + ["word mia z last"]
    expect lines.filter(line => not line.starts_with("word"))
      == ["urgent 1 1 dad - text Taxi", "ok"]
  })
}

test "neither an urgent message nor a release waits for the end of a child's own list" {
  with_long_list(() => {
    for line in ["pace 5", "seen 0"] { run("mia", line) }
    ask_without_reading("mia")
    (line, expected) =
      each(("urgent Taxi", "urgent 1 1 dad - text Taxi"), ("say Hi", "message 1 1 dad - text Hi"))
    run("dad", line)
    wait(5s)

    lines = receive("mia")
    expect lines[..long_list_size].has(expected) and lines.last() == "ok"
  })
}
