// Parses the lines that a device sends. README.md lists the commands.
import ./error_code { ErrorCode }
import ./messages { View }
import ./terms { MessageId, Name, Pace, Prose, Sentence, Symbol, Word }

pub const max_line_size = 16 << 10

// A connection's first line. `position` is how many messages the device already has.
pub data Hello { token: Text, view: View, position: Size }

pub type Request = ping | seen(position: Size) | vocabulary(child: Name) | command(Command)

// The requests that change what's saved.
pub type Command = relative(RelativeCommand) | child(ChildCommand)

pub type RelativeCommand =
  | say(Prose)
  | urgent(Prose)
  | reply(answers: MessageId, text: Prose)
  | show(Pictures)
  | alert(Pictures)

// What a relative says in a child's symbols.
pub data Pictures { child: Name, answers: MessageId?, sentence: Sentence }

pub type ChildCommand =
  | define(Symbol, Word)
  | forget(Symbol)
  | claim_turn(answers: MessageId?)
  | pass
  | next
  | set_pace(Pace?)
  | save_draft(Sentence)
  | erase_draft
  | share(Sentence)
  | send(Sentence)
  | urgent(Sentence)

// Whether the command may use the store's reserve when the disk is full or memory is short.
pub fn Command.is_essential(self) -> Bool {
  self is :relative(:urgent(_) | :alert(_)) | :child(:urgent(_) | :pass | :next | :set_pace(_))
}

pub fn parse_hello(line: [u8]) -> Hello {
  text = line.utf8() else fail ErrorCode.unknown_command
  match text.words().list()[..] {
    ["hello", token, view, position] => Hello {
      token,
      view: View.from_name(view) else fail ErrorCode.bad_argument,
      position: parse_number(position),
    }
    ["hello", ..] => fail ErrorCode.bad_argument
    else => fail ErrorCode.unknown_command
  }
}

pub fn parse(line: [u8], is_child: Bool) -> Request {
  // A line only ever becomes the command that it spells.
  claim if succeeds and result is :command(command) { spells(line, command) }

  // A line that spells a command for this member's role is never refused, or taken for another.
  claim every command: Command {
    if is_utf8(line) and spells(line, command) and (command is :child(_)) == is_child {
      succeeds and result == :command(command)
    }
  }

  text = line.utf8() else fail ErrorCode.unknown_command
  (verb, rest) = text.cut(' ')
  match verb {
    "ping" => :ping
    "seen" => :seen(parse_number(rest else ""))
    "vocabulary" => :vocabulary(parse_name(rest else ""))
    else => :command(parse_command(verb, rest else "", is_child))
  }
}

fn parse_command(verb: Str, rest: Str, is_child: Bool) -> Command {
  match verb {
    "say" => :relative(:say(parse_prose(rest)))
    "urgent" if is_child => :child(:urgent(parse_sentence(rest)))
    "urgent" => :relative(:urgent(parse_prose(rest)))
    "reply" => {
      (id, text) = rest.cut(' ')
      :relative(:reply(MessageId(parse_number(id)), parse_prose(text else "")))
    }
    "show" => :relative(:show(parse_pictures(rest)))
    "alert" => :relative(:alert(parse_pictures(rest)))
    "word" => {
      (symbol, word) = rest.cut(' ')
      :child(:define(parse_symbol(symbol), parse_word(word else "")))
    }
    "forget" => :child(:forget(parse_symbol(rest)))
    "claim" if rest == "" => :child(:claim_turn(none))
    "claim" => :child(:claim_turn(MessageId(parse_number(rest))))
    "pass" | "next" if rest != "" => fail ErrorCode.bad_argument
    "pass" => :child(:pass)
    "next" => :child(:next)
    "pace" if rest == "tap" => :child(:set_pace(none))
    "pace" => :child(:set_pace(parse_pace(rest)))
    "draft" if rest == "" => :child(:erase_draft)
    "draft" => :child(:save_draft(parse_sentence(rest)))
    "share" => :child(:share(parse_sentence(rest)))
    "send" => :child(:send(parse_sentence(rest)))
    else => fail ErrorCode.unknown_command
  }
}

fn parse_number(text: Str) -> Size {
  Size.of(text.parse_digits(10) else fail ErrorCode.bad_argument) else fail ErrorCode.bad_argument
}

fn parse_pace(text: Str) -> Pace { Pace.of(parse_number(text)) else fail ErrorCode.bad_argument }

fn parse_name(text: Str) -> Name { Name.of(text) else fail ErrorCode.bad_argument }

fn parse_prose(text: Str) -> Prose { Prose.of(text) else fail ErrorCode.bad_argument }

fn parse_word(text: Str) -> Word { Word.of(text) else fail ErrorCode.bad_argument }

fn parse_symbol(text: Str) -> Symbol { Symbol.of(text) else fail ErrorCode.bad_argument }

fn parse_sentence(text: Str) -> Sentence {
  claim if succeeds { lists(text, result) }
  claim every sentence: Sentence {
    if lists(text, sentence) { succeeds }
  }

  var symbols = List<Symbol>()
  for word in text.words() { symbols.push(parse_symbol(word)) }
  Sentence.of(symbols) else fail ErrorCode.bad_argument
}

fn parse_pictures(text: Str) -> Pictures {
  (child, rest) = text.cut(' ')
  (answers, symbols) = (rest else "").cut(' ')
  Pictures {
    child: parse_name(child),
    answers: if answers == "-" { none } else { MessageId(parse_number(answers)) },
    sentence: parse_sentence(symbols else ""),
  }
}

// ## Terms for claims

spec fn argument_of(line: [u8]) -> [u8] { line.cut(' ').1 else "" }

// The sentence has each word of the text, in the same place, and nothing else.
spec fn lists(text: [u8], sentence: Sentence) -> Bool {
  words = text.word_list()
  sentence.size == words.size and every i, symbol in sentence { symbol == words[i] }
}

spec fn spells_pictures(text: [u8], pictures: Pictures) -> Bool {
  rest = argument_of(text)
  answers = rest.cut(' ').0
  text.cut(' ').0 == pictures.child
    and lists(argument_of(rest), pictures.sentence)
    and if pictures.answers is some(id) { is_number(answers, Int(id)) } else { answers == "-" }
}

// The table of commands in README.md.
spec fn spells(line: [u8], command: Command) -> Bool {
  (verb, rest) = (line.cut(' ').0, argument_of(line))
  match command {
    :relative(:say(text)) => verb == "say" and rest == text
    :relative(:urgent(text)) => verb == "urgent" and rest == text
    :relative(:reply(id, text)) => {
      verb == "reply" and is_number(rest.cut(' ').0, Int(id)) and argument_of(rest) == text
    }
    :relative(:show(pictures)) => verb == "show" and spells_pictures(rest, pictures)
    :relative(:alert(pictures)) => verb == "alert" and spells_pictures(rest, pictures)
    :child(:send(sentence)) => verb == "send" and lists(rest, sentence)
    :child(:share(sentence)) => verb == "share" and lists(rest, sentence)
    :child(:urgent(sentence)) => verb == "urgent" and lists(rest, sentence)
    :child(:save_draft(sentence)) => verb == "draft" and lists(rest, sentence)
    :child(:erase_draft) => verb == "draft" and rest == ""
    :child(:define(symbol, word)) => {
      verb == "word" and rest.cut(' ').0 == symbol and argument_of(rest) == word
    }
    :child(:forget(symbol)) => verb == "forget" and rest == symbol
    :child(:claim_turn(none)) => verb == "claim" and rest == ""
    :child(:claim_turn(some(id))) => verb == "claim" and is_number(rest, Int(id))
    :child(:set_pace(none)) => verb == "pace" and rest == "tap"
    :child(:set_pace(some(seconds))) => verb == "pace" and is_number(rest, seconds)
    :child(:pass) => verb == "pass" and rest == ""
    :child(:next) => verb == "next" and rest == ""
  }
}

spec fn is_number(text: [u8], number: Int) -> Bool {
  text.parse_digits(10) == some(number) and number <= Size.largest()
}
