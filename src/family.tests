// Which family files the broker starts with, and what happens when the family changes.
import codec
import sha256
import server/scenarios { checkpoint, start }
import ./devices {
  child, family_file, hello, join, nobody_waiting, relative, restart_with, run, send, with_family,
  with_family_file,
}

with scenarios

// The broker exits with 2 and names this line, and its output has none of the secrets.
fn expect_refusal(line_number: Int, secrets: [Text]) {
  since = checkpoint()
  start([])
  expect since.exit_codes() == [2]
  expect since.was_logged("line {line_number} ")
  for secret in secrets { expect since.places_reached(secret) == [] }
}

test "a token needs 16 bytes" {
  with_family_file("mia 1 abcdefghijklmno\n", () => expect_refusal(1, ["abcdefghijklmno"]))
  with_family_file("mia 1 abcdefghijklmnop\n", () => {
    start([])
    expect send("mia", "hello abcdefghijklmnop words 0")[0] == "ok mia child"
  })
}

test "a line with another role is refused, though the same name has a good line" {
  with_family_file("mia 1 abcdefghijklmnop\nmia 2 ponmlkjihgfedcba\n", () => {
    expect_refusal(2, ["abcdefghijklmnop", "ponmlkjihgfedcba"])
  })
}

table Owner | role: Int | title: Str {
  mia       | 1         | "child"
  mum       | 0         | "relative"
}

type WrongRole = Int where 2 <= it <= 11
type TokenSize = Int where 1 <= it <= 32
type Form = plain | with_tabs_and_crlf | digest | commented_out

data Line { owner: Owner, wrong_role: WrongRole?, token_size: TokenSize, form: Form }

type Lines = List<Line> where 1 <= it.size <= 4

// Each line has a letter of its own, which the broker has no other reason to print.
fn Line.token(self, index: Int) -> Text { "JQXZ"[index..index + 1].repeat(@token_size) }

fn Line.written(self, token: Str) -> Text {
  (name, role) = (@owner.name, @wrong_role else @owner.role)
  match @form {
    :plain => "{name} {role} {token}\n"
    :with_tabs_and_crlf => " {name}\t{role}\t {token} \r\n"
    :digest => "{name} {role} sha256:{codec.hex(sha256.sha256(token))}\n"
    :commented_out => "#{name} {role} {token}\n"
  }
}

fn Line.is_bad(self) -> Bool {
  if @form is :commented_out { return false }
  @wrong_role is not none or (@token_size < 16 and @form is not :digest)
}

test "the broker starts only if every line is good, and then each token has its line's role" (
  lines: Lines,
) {
  tokens = List.filled_by(lines.size, i => lines[i].token(i))
  file = List.filled_by(lines.size, i => lines[i].written(tokens[i])).join("")
  with_family_file(file, () => {
    if lines.find_where(line => line.is_bad()) is some(index) {
      return expect_refusal(index + 1, tokens)
    }

    start([])
    for index, line in lines {
      expect send("device {index}", "hello {tokens[index]} words 0")[0]
        == if line.form is :commented_out {
          "error bad_token"
        } else {
          "ok {line.owner.name} {line.owner.title}"
        }
    }
  })
}

test "a token isn't shown when it's in the wrong place, or its line is cut short" {
  line = each(
    "abcdefghijklmnop 1 mia\n",
    "mia abcdefghijklmnop 1\n",
    "mia abcdefghijklmnop\n",
    "mia 1 abcdefgh ijklmnop\n",
    "mia 1 abcdefgh",
  )
  with_family_file("\u{feff}# Our family\n\n{line}", () => expect_refusal(3, ["abcdefgh"]))
}

test "the broker doesn't start if a member's role is unclear" {
  file = each(
    "mia 2 token-0123456789abcdef\n",
    "mia 0 token-0123456789abcdef\nmia 1 another-0123456789\n",
  )
  with_family_file(file, () => {
    since = checkpoint()
    start([])
    expect since.exit_codes() == [2]
    expect since.was_logged("needs one role")
  })
}

test "the broker doesn't start if two members have the same token" {
  with_family_file(family_file([child("mia"), relative("mum", token_of: "mia")]), () => {
    since = checkpoint()
    start([])
    expect since.exit_codes() == [2]
  })
}

test "each of a member's tokens signs them in under their own name and role" {
  with_family([child("mia"), child("mia", token_of: "tablet")], () => {
    for device in ["mia", "tablet"] { expect hello(device)[0] == "ok mia child" }
  })
}

test "a change to the family takes effect at the next start" {
  with_family([child("mia"), relative("mum")], () => {
    join(["mia", "mum"])
    run("mia", "claim")
    run("mum", "say One")

    restart_with([relative("mia"), child("leo")])
    expect hello("mum/again") == ["error bad_token"]
    expect hello("mia/grown") == [
      "ok mia relative",
      "message 1 1 mum - text One",
      "turn leo none",
      "held leo 0",
      "waiting leo none",
      "ready",
    ]
    run("mia/grown", "say Two")
    expect hello("leo")[..2] == ["ok leo child", "message 1 2 mia - text Two"]
  })
}

test "a child whose token is replaced misses nothing, unlike one who's left out for a while" {
  with_family([relative("mum"), child("mia", token_of: "lost")], () => {
    join(["mum"])
    run("mum", "say One")

    restart_with([relative("mum"), child("mia"), child("leo")])
    expect hello("lost") == ["error bad_token"]
    expect hello("mia").has("message 1 1 mum - text One")
    expect hello("leo") == ["ok leo child"] + nobody_waiting[..6] + ["pace tap", "draft", "ready"]
  })
}

test "a child who's a relative for one run gets her place back, without what was sent meanwhile" {
  family = [child("mia"), relative("mum")]
  with_family(family, () => {
    join(["mia", "mum"])
    for line in ["pace 600", "claim", "draft p1"] { run("mia", line) }
    run("mum", "say One")

    restart_with([relative("mia"), relative("mum")])
    join(["mum/again"])
    run("mum/again", "say Two")

    restart_with(family)
    expect hello("mia/again") == ["ok mia child", "turn mia new", "pace 600", "draft p1", "ready"]
    expect send("mia/again", "next") == ["ok", "message 1 1 mum - text One"]
    expect send("mia/again", "next") == ["error nothing_held"]
    expect send("mia/again", "claim 2") == ["error unknown_message"]
  })
}
