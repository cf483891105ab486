// Which family files the broker starts with.
import server/scenarios { checkpoint, start }
import ./devices { send }
import ./main

with scenarios

fn with_file(file: Str, scene: fn()) {
  files: List<(Str, [u8])> = [("family.txt", file)]
  scenarios.run(main.main, autostart: false, settings: devices.arguments, files: files, scene)
}

// The broker exits with 2 and names this line, and its output has none of the secrets.
fn expect_refusal(line_number: Int, secrets: [Text]) {
  since = checkpoint()
  start([])
  expect since.exit_codes() == [2]
  expect since.was_logged("line {line_number} ")
  for secret in secrets { expect since.places_reached(secret) == [] }
}

test "a token needs 16 bytes" {
  with_file("mia 1 abcdefghijklmno\n", () => expect_refusal(1, ["abcdefghijklmno"]))
  with_file("mia 1 abcdefghijklmnop\n", () => {
    start([])
    expect send("mia", "hello abcdefghijklmnop words 0")[0] == "ok mia child"
  })
}

test "a line with another role is refused, though the same name has a good line" {
  with_file("mia 1 abcdefghijklmnop\nmia 2 ponmlkjihgfedcba\n", () => {
    expect_refusal(2, ["abcdefghijklmnop", "ponmlkjihgfedcba"])
  })
}
