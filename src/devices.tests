// Helpers for tests that run the real main on a simulated network, disk and clock.
import server/scenarios { start, write_bytes, write_file }
import ./main

const family_file = """
  mia 1 token-of-mia-0123456789
  leo 1 token-of-leo-0123456789
  mum 0 token-of-mum-0123456789
  dad 0 token-of-dad-0123456789
  gran 0 token-of-gran-0123456789

  """

pub const arguments: [Str] = ["--listen", "127.0.0.1:8090", "--family", "family.txt"]

pub fn with_broker(scene: fn()) {
  scenarios.run(main.main, settings: arguments, files: [("family.txt", family_file)], scene)
}

// Mia and Leo have a few words and read symbols. Mum and Dad read words.
pub fn with_words(scene: fn()) {
  with_broker(() => {
    for child in ["mia", "leo"] { expect hello(child, view: "symbols").has("ready") }
    join(["mum", "dad"])
    for line in ["word p3 pizza", "word p4 pasta", "word p10 all done"] { run("mia", line) }
    run("leo", "word p3 bath")
    scene()
  })
}

// Restarts the broker, with these members left out of the family file.
pub fn restart_without(names: [Str]) {
  kept = family_file.lines().filter(line => not names.has(line.cut(' ').0))
  write_file("family.txt", "{kept.join("\n")}\n")
  start([])
}

// A device is named after its owner, as in "mia" or "mia/phone". Returns what it's sent.
pub fn hello(device: Str, position: Int = 0, view: Str = "words") -> List<Text> {
  (owner, _) = device.cut('/')
  send(device, "hello token-of-{owner}-0123456789 {view} {position}")
}

pub fn join(devices: [Str]) {
  for device in devices { expect hello(device).has("ready") }
}

// Sends a line, and returns the lines that the device has been sent since it last looked.
pub fn send(device: Str, line: Str) -> List<Text> { exchange(device, "{line}\n") }

pub fn receive(device: Str) -> List<Text> { exchange(device, "") }

// Sends a command that has to succeed, and ignores any pushes.
pub fn run(device: Str, line: Str) { expect send(device, line).has("ok") }

fn exchange(device: Str, text: Str) -> List<Text> {
  write_bytes(device, text, 200ms).bytes().utf8_lossy().lines().map(line => without_time(line))
}

fn without_time(line: Str) -> Text {
  line.split(' ').filter(word => not word.starts_with("2027-")).join(" ")
}
