// Runs generated conversations on both the broker and a plain model of the spec, and compares every
// message and quote that each device gets. The model calls none of the broker's code.
import server/scenarios { close, power_loss, start, wait }
import ./devices { family_without, hello, receive, restart_with, send, whole_family, with_broker }

with scenarios

type Child = mia | leo
type Picture = cat | dog
type Pictures = List<Picture> where 1 <= it.size <= 3

// The id of a message to answer, which may not have been sent yet.
type Target = Int where 1 <= it <= 4

type Action =
  | say
  | say_urgently
  | say_while_left_out(Child)
  | reply(Target)
  | show(Child, Target?, Pictures)
  | alert(Child, Target?, Pictures)
  | claim_latest(Child)
  | claim_any(Child, Target)
  | pass(Child)
  | next(Child)
  | set_slow_pace(Child)
  | return_to_tapping(Child)
  | read_for_a_while(Child)
  | name(Child, Picture)
  | forget(Child, Picture)
  | draft(Child, Pictures)
  | share(Child, Pictures)
  | send(Child, Pictures)
  | send_urgently(Child, Pictures)
  | lose_power

type Actions = List<Action> where it.size <= 30

// `rest` is the end of the message's line, from its author on.
data Said { id: Int, kind: Text, rest: Text, quote: Text? }

data Seat {
  turn: Text? = none,  // The id of the message being answered, or "-".
  has_pace: Bool = false,
  screen: List<Said> = [],
  held: List<Said> = [],
  words: Map<Text, Text> = Map(),
}

data Model { said: List<Said> = [], seats: List<Seat> = [Seat {}, Seat {}] }

fn Said.as_quote(self) -> Text {
  var fields = @rest.split(' ').list()
  _ = fields.remove(1)  // A quote doesn't say what that message answered.
  "quote {@kind} {@id} {fields.join(" ")}"
}

fn Model.post(edit self, kind: Str, author: Str, content: Str, left_out: Child? = none) {
  answers = content.cut(' ').0.to_int()
  quote = answers.map(id => @said[id - 1].as_quote())
  said = Said { id: @said.size + 1, kind, rest: "{author} {content}", quote }
  @said.push(said)
  for child in Child.all {
    if left_out == child { continue }
    edit seat = @seats[Int(child)]
    is_free = seat.turn is none and not seat.has_pace and seat.held.is_empty()
    if is_free or kind == "urgent" or author == child.name {
      overtakes_question = seat.held.any(held => held.id == answers)
      seat.screen.push(if overtakes_question { Said { ..said, quote: none } } else { said })
    } else {
      seat.held.push(said)
    }
  }
}

fn Model.post_pictures(edit self, kind: Str, child: Child, pictures: Pictures) {
  seat = copy @seats[Int(child)]
  words = pictures.map(picture => seat.words.get(picture.name) else "[{picture.name}]")
  answers = if kind == "urgent" { "-" } else { seat.turn else "-" }
  @post(kind, child.name, "{answers} words {words.join(" ")}")
}

fn Model.post_borrowed(edit self, kind: Str, child: Child, target: Target?, pictures: Pictures) {
  known = copy @seats[Int(child)].words
  if target is some(id) and id > @said.size { return }
  if kind != "urgent" and not pictures.all(picture => known.has(picture.name)) { return }
  words = pictures.map(picture => known.get(picture.name) else "[{picture.name}]")
  @post(kind, "mum", "{spell_target(target)} words:{child.name} {words.join(" ")}")
}

fn Model.is_for(self, child: Child, said: Said) -> Bool {
  [_, answers, form, ..] = said.rest.split(' ').list()[..] else panic("a line has those fields")
  form == "words:{child.name}"
    or (answers.to_int() is some(id) and @said[id - 1].rest.starts_with("{child.name} "))
}

fn Model.waiting_line(self, child: Child) -> Text {
  held = @seats[Int(child)].held
  oldest = held.find_where(said => @is_for(child, said)) else return "waiting {child.name} none"
  "waiting {child.name} {held.count(said => @is_for(child, said))} {oldest + 1}"
}

fn Seat.release(edit self) {
  if not @held.is_empty() { @screen.push(@held.remove(0)) }
}

fn spell(pictures: Pictures) -> Text { pictures.map(picture => picture.name).join(" ") }

fn spell_target(target: Target?) -> Text {
  if target is some(id) { "{id}" } else { "-" }
}

// Takes the action in the model, and returns who sends what to do the same on the broker.
fn Model.act(edit self, action: Action, step: Int) -> (Text, Text) {
  match action {
    :say => {
      @post("message", "mum", "- text hello {step}")
      ("mum", "say hello {step}")
    }
    :say_urgently => {
      @post("urgent", "mum", "- text help {step}")
      ("mum", "urgent help {step}")
    }
    :say_while_left_out(child) => {
      @post("message", "mum", "- text surprise {step}", left_out: child)
      ("mum", "say surprise {step}")
    }
    :reply(id) => {
      if id <= @said.size { @post("message", "mum", "{id} text yes {step}") }
      ("mum", "reply {id} yes {step}")
    }
    :show(child, target, pictures) => {
      @post_borrowed("message", child, target, pictures)
      ("mum", "show {child.name} {spell_target(target)} {spell(pictures)}")
    }
    :alert(child, target, pictures) => {
      @post_borrowed("urgent", child, target, pictures)
      ("mum", "alert {child.name} {spell_target(target)} {spell(pictures)}")
    }
    :claim_latest(child) => {
      edit seat = @seats[Int(child)]
      id = if seat.screen.last() is some(said) { "{said.id}" } else { "" }
      seat.turn = if id == "" { "-" } else { id }
      (child.name, "claim {id}")
    }
    :claim_any(child, id) => {
      edit seat = @seats[Int(child)]
      if seat.screen.any(said => said.id == id) { seat.turn = "{id}" }
      (child.name, "claim {id}")
    }
    :pass(child) => {
      @seats[Int(child)].turn = none
      (child.name, "pass")
    }
    :next(child) => {
      @seats[Int(child)].release()
      (child.name, "next")
    }
    :set_slow_pace(child) => {
      @seats[Int(child)].has_pace = true
      (child.name, "pace 86400")  // This never runs out during the test.
    }
    :return_to_tapping(child) => {
      @seats[Int(child)].has_pace = false
      (child.name, "pace tap")
    }
    :read_for_a_while(child) => {
      edit seat = @seats[Int(child)]
      position = seat.screen.size
      if seat.turn is none { seat.release() }
      seat.has_pace = false  // The test sends `pace tap` afterward.
      (child.name, "seen {position}\npace 1")
    }
    :name(child, picture) => {
      @seats[Int(child)].words[picture.name] = "word {step}"
      (child.name, "word {picture.name} word {step}")
    }
    :forget(child, picture) => {
      _ = @seats[Int(child)].words.swap_remove(picture.name)
      (child.name, "forget {picture.name}")
    }
    :draft(child, pictures) => (child.name, "draft secret {spell(pictures)}")
    :share(child, pictures) => {
      @post_pictures("unfinished", child, pictures)
      (child.name, "share {spell(pictures)}")
    }
    :send(child, pictures) => {
      @post_pictures("message", child, pictures)
      @seats[Int(child)].turn = none
      (child.name, "send {spell(pictures)}")
    }
    :send_urgently(child, pictures) => {
      @post_pictures("urgent", child, pictures)
      (child.name, "urgent {spell(pictures)}")
    }
    :lose_power => ("mum", "ping")
  }
}

fn lines_of(screen: [Said]) -> List<Text> {
  var lines = List<Text>()
  for i, said in screen {
    if said.quote is some(quote) { lines.push(quote) }
    lines.push("{said.kind} {i + 1} {said.id} {said.rest}")
  }

  lines
}

// Every line that each device has been sent.
data Transcripts { lines: Map<Text, List<Text>> = Map() }

fn Transcripts.add(edit self, device: Str, lines: List<Text>) {
  @lines.get_or_insert(device, []).append(lines)
}

fn Transcripts.starting(self, device: Str, starts: [Str]) -> List<Text> {
  lines = @lines.get(device) else return []
  lines.filter(line => starts.any(prefix => line.starts_with(prefix)))
}

const kinds: List<Str> = ["message ", "urgent ", "unfinished "]

fn Transcripts.messages(self, device: Str) -> List<Text> { @starting(device, kinds) }

// The messages, each quote, and whatever line came straight after a quote.
fn Transcripts.chat(self, device: Str) -> List<Text> {
  var chat = List<Text>(), follows_quote = false
  for line in @starting(device, [""]) {
    is_quote = line.starts_with("quote ")
    if is_quote or follows_quote or kinds.any(kind => line.starts_with(kind)) { chat.push(line) }
    follows_quote = is_quote
  }

  chat
}

const everyone: [Str] = ["mum", "mia", "leo"]

fn Transcripts.connect(edit self, device: Str) {
  position = @messages(device).size
  @add(device, hello(device, position))
}

fn Transcripts.connect_everyone(edit self) {
  for device in everyone { @connect(device) }
}

// Sends the line to a broker whose family file doesn't have this child, and then puts them back.
fn Transcripts.send_without(edit self, child: Child, sender: Str, line: Str) {
  for device in everyone { close(device) }
  restart_with(family_without(child.name))
  @connect(sender)
  @add(sender, send(sender, line))
  close(sender)
  restart_with(whole_family)
  @connect_everyone()
}

fn expect_agreement(model: Model, transcripts: Transcripts) {
  expect transcripts.chat("mum") == lines_of(model.said)
  expect transcripts.starting("mum", ["draft"]) == []
  for child in Child.all {
    seat = model.seats[Int(child)]
    expect transcripts.chat(child.name) == lines_of(seat.screen)

    turn = if seat.turn == "-" { "new" } else { seat.turn else "none" }
    expect transcripts.starting("mum", ["turn {child.name}"]).last() == "turn {child.name} {turn}"
    expect transcripts.starting("mum", ["held {child.name}"]).last()
      == "held {child.name} {seat.held.size}"
    for device in ["mum", child.name] {
      if device != "mum" and seat.turn is not none { continue }
      expect transcripts.starting(device, ["waiting {child.name}"]).last()
        == model.waiting_line(child)
    }
  }
}

fn compare_with_model(actions: [Action]) {
  with_broker(() => {
    var model = Model {}, transcripts = Transcripts {}
    transcripts.connect_everyone()
    for step, action in actions {
      if action is :lose_power {
        power_loss()
        for device in everyone { close(device) }
        start([])
        transcripts.connect_everyone()
      }

      (sender, line) = model.act(action, step)
      if action is :say_while_left_out(child) {
        transcripts.send_without(child, sender, line)
      } else {
        transcripts.add(sender, send(sender, line))
      }

      if action is :read_for_a_while(_) {
        wait(5s)
        transcripts.add(sender, send(sender, "pace tap"))
      }

      for device in everyone { transcripts.add(device, receive(device)) }
      expect_agreement(model, transcripts)
    }
  })
}

test "the broker agrees with a plain model of the spec" (actions: Actions) {
  set_time_limit(120s)
  compare_with_model(actions)
}

// From an empty chat, most answers are refused, or arrive without being held.
test "it also agrees once both children have a word, a message and a pace" (actions: Actions) {
  set_time_limit(120s)
  var opening = List<Action>()
  for child in Child.all { opening += [:name(child, :cat), :send(child, [:cat])] }
  for child in Child.all { opening.push(:set_slow_pace(child)) }
  compare_with_model(opening + actions)
}
