// Helpers for tests that run the real main on a simulated network, disk and clock.
import server/scenarios { start, wait, write_bytes, write_file }
import ./main

// ## Starting the broker

pub const arguments: [Str] = ["--listen", "127.0.0.1:8090", "--family", "family.txt"]

// A line of the family file. Its token is the one that `hello` gives for a device of that name, or
// of the name `token_of`.
pub data Entry { name: Text, role: Int, token_of: Text? }

pub fn child(name: Str, take token_of: Text? = none) -> Entry { Entry { name, role: 1, token_of } }

pub fn relative(name: Str, take token_of: Text? = none) -> Entry {
  Entry { name, role: 0, token_of }
}

pub const whole_family: List<Entry> = [
  child("mia"),
  child("leo"),
  relative("mum"),
  relative("dad"),
  relative("gran"),
]

pub fn family_without(name: Str) -> List<Entry> { whole_family.filter(entry => entry.name != name) }

pub fn family_file(family: [Entry]) -> Text {
  family.map(it => "{it.name} {it.role} {token(it.token_of else it.name)}\n").join("")
}

fn token(owner: Str) -> Text { "token-of-{owner}-0123456789" }

// The family file has exactly this text, and it's up to the scene to start the broker.
pub fn with_family_file(file: Str, scene: fn()) {
  files: List<(Str, [u8])> = [("family.txt", file)]
  scenarios.run(main.main, autostart: false, settings: arguments, files: files, scene)
}

pub fn with_family(family: [Entry], scene: fn()) {
  scenarios.run(main.main, settings: arguments, files: [("family.txt", family_file(family))], scene)
}

pub fn with_broker(scene: fn()) { with_family(whole_family, scene) }

// Mia and Leo have a few words and read symbols. Mum and Dad read words.
pub fn with_words(scene: fn()) {
  with_broker(() => {
    for device in ["mia", "leo"] { expect hello(device, view: "symbols").has("ready") }
    join(["mum", "dad"])
    for line in ["word p3 pizza", "word p4 pasta", "word p10 all done"] { run("mia", line) }
    run("leo", "word p3 bath")
    scene()
  })
}

pub fn restart_with(family: [Entry]) {
  write_file("family.txt", family_file(family))
  start([])
}

// ## Talking to it

// The status that a relative is sent while no child has a turn or anything held.
pub const nobody_waiting: List<Text> = [
  "turn leo none", "held leo 0", "waiting leo none", "turn mia none", "held mia 0",
  "waiting mia none", "ready",
]

// A device is named after its owner, as in "mia" or "mia/phone". Returns what it's sent.
pub fn hello(device: Str, position: Int = 0, view: Str = "words") -> List<Text> {
  (owner, _) = device.cut('/')
  send(device, "hello {token(owner)} {view} {position}")
}

pub fn join(devices: [Str]) {
  for device in devices { expect hello(device).has("ready") }
}

// Sends a line, and returns the lines that the device has been sent since it last looked.
pub fn send(device: Str, line: Str) -> List<Text> { exchange(device, "{line}\n") }

pub fn receive(device: Str) -> List<Text> { exchange(device, "") }

pub fn receive_after(device: Str, time: Duration) -> List<Text> {
  wait(time)
  receive(device)
}

// Sends a command that has to succeed, and ignores any pushes.
pub fn run(device: Str, line: Str) { expect send(device, line).has("ok") }

fn exchange(device: Str, text: Str) -> List<Text> {
  write_bytes(device, text, 200ms).bytes().utf8_lossy().lines().map(line => without_time(line))
}

fn without_time(line: Str) -> Text {
  line.split(' ').filter(word => not word.starts_with("2027-")).join(" ")
}

// ## Picking out lines

// Leaves out replies and status lines.
pub fn chat(lines: [Text]) -> List<Text> {
  lines.filter(line => line.cut(' ').0 is "quote" | "message" | "urgent" | "unfinished" | "lost")
}

pub fn chat_after(device: Str, time: Duration) -> List<Text> { chat(receive_after(device, time)) }

pub fn only(first_word: Str, lines: [Text]) -> List<Text> {
  lines.filter(line => line.starts_with(first_word))
}
