// A message, as it's saved and as a device reads it.
import time
import ./terms { MessageId, Name, Prose, Symbol, Word }

// A symbol, and the child's word for it when it was sent. The word is saved with the message, so
// that a later change to the vocabulary can't change what the child said.
pub data Sign { symbol: Symbol, word: Word? }

pub type Body =
  | text(Prose)
  | signs(List<Sign>)                         // The author's own symbols.
  | borrowed(child: Name, signs: List<Sign>)  // A relative's message in that child's symbols.

// The case's name is the first word of a message's line.
pub type Kind = message | urgent | unfinished

pub data Message { kind: Kind, author: Name, sent_at: Moment, answers: MessageId?, body: Body }

pub fn Message.borrows_from(self, child: Name) -> Bool {
  @body is :borrowed(owner, _) and owner == child
}

// How a device wants to be sent a message in symbols.
pub type View = symbols | words

pub fn Message.line(self, position: Int, id: MessageId, view: View) -> Text {
  claim result == @header(position, id) + " " + @exact_content(view)

  answers = if @answers is some(earlier) { "{Int(earlier)}" } else { "-" }
  "{@kind.name} {position} {Int(id)} {time.format(@sent_at)} {@author} {answers} {@content(view)}"
}

// The line that goes before an answer to this message.
pub fn Message.quote(self, id: MessageId, view: View) -> Text {
  claim result == @quote_fields(id).join(" ") + " " + @exact_content(view)

  "quote {@kind.name} {Int(id)} {@author} {@content(view)}"
}

// FORM and CONTENT, which end both the message's own line and its quote.
fn Message.content(self, view: View) -> Text {
  claim result == @exact_content(view)

  match @body {
    :text(text) => "text {text}"
    :signs(signs) => "{view.name} {render(signs, view).join(" ")}"
    :borrowed(child, signs) => "{view.name}:{child} {render(signs, view).join(" ")}"
  }
}

// A relative's exact text, or the child's items in their order. It says whose they are, unless
// they're the author's.
spec fn Message.exact_content(self, view: View) -> [u8] {
  match @body {
    :text(text) => "text ".bytes + text
    :signs(signs) => view.name.bytes + " " + signs.map(sign => item(sign, view)).join(" ")
    :borrowed(child, signs) => {
      view.name.bytes + ":" + child + " " + signs.map(sign => item(sign, view)).join(" ")
    }
  }
}

spec fn Message.header(self, position: Int, id: MessageId) -> [u8] {
  @fields(position, id).join(" ")
}

spec fn Message.fields(self, position: Int, id: MessageId) -> List<List<u8>> {
  [
    @kind.name.bytes,
    signed_decimal(position),
    signed_decimal(Int(id)),
    time.format(@sent_at).bytes,
    @author.bytes,
    if @answers is some(earlier) { signed_decimal(Int(earlier)) } else { "-" },
  ]
}

spec fn Message.quote_fields(self, id: MessageId) -> List<List<u8>> {
  ["quote", @kind.name.bytes, signed_decimal(Int(id)), @author.bytes]
}

spec fn item(sign: Sign, view: View) -> [u8] {
  if view is :symbols { return sign.symbol }
  if sign.word is some(word) { word } else { "[".bytes + sign.symbol + "]" }
}

// A symbol that has no word is shown in brackets, and never guessed at.
fn render(signs: [Sign], view: View) -> List<Text> {
  // The reader gets one item for each symbol, in the same place, and nothing but the child's word.
  claim result.size == signs.size
  claim every i, sign in signs {
    if view is :symbols {
      result[i] == sign.symbol
    } else if sign.word is some(word) {
      result[i] == word
    } else {
      result[i] == "[{sign.symbol}]"
    }
  }

  signs.map(sign => match (view, sign.word) {
    (:symbols, _) => "{sign.symbol}"
    (:words, some(word)) => "{word}"
    (:words, none) => "[{sign.symbol}]"
  })
}

// ## What a device reads

// Nothing in a message can end its line, and so pass for a line from someone else.
pub proof fn is_always_one_line(message: Message, position: Int, id: MessageId, view: View) {
  claim not message.line(position, id, view).has('\n')

  terms.has_no_line_feed(message.author)
  content_has_no_line_feed(message, view)
}

// Nor can anything end a quote. Its first word marks it as one, which no message's does, and a
// device that splits it at its spaces finds the quoted message's own kind, id and author.
pub proof fn quote_reads_back(message: Message, position: Int, id: MessageId, view: View) {
  spec fields = message.quote(id, view).parts(' ')

  claim not message.quote(id, view).has('\n')
  claim fields.size > 4 and fields[0] == "quote" and fields[1] == message.kind.name
  claim fields[2] == signed_decimal(Int(id)) and fields[3] == message.author
  claim not message.line(position, id, view).starts_with("quote")

  content_has_no_line_feed(message, view)
}

proof fn content_has_no_line_feed(message: Message, view: View) {
  claim not message.exact_content(view).has('\n')

  match message.body {
    :text(text) => terms.has_no_line_feed(text)
    :signs(signs) | :borrowed(_, signs) => {
      prove every sign in signs { not item(sign, view).has('\n') }
    }
  }
}

// A device that splits a line of symbols at its spaces gets them back, in order, after seven
// fields. Those say who sent them, and whether they're borrowed.
pub proof fn symbols_read_back(message: Message, position: Int, id: MessageId, signs: List<Sign>) {
  require message.body is :signs(sent) | :borrowed(_, sent) and sent == signs, signs.size > 0

  spec fields = message.line(position, id, :symbols).parts(' ')
  spec form = if message.body is :borrowed(child, _) {
    "symbols:".bytes + child
  } else {
    "symbols".bytes
  }

  claim fields.size == 7 + signs.size
  claim fields[4] == message.author and fields[6] == form
  claim every i, sign in signs { fields[7 + i] == sign.symbol }

  items = signs.map(sign => item(sign, :symbols))
  header = message.header(position, id)
  header_has_six_fields(message, position, id)
  split_undoes_join(items)
  parts_join(form, ' ', items.join(" "))
  parts_join(header, ' ', form + " " + items.join(" "))
  prove message.line(position, id, :symbols).bytes
    == header + [' '] + (form + [' '] + items.join(" "))
}

proof fn header_has_six_fields(message: Message, position: Int, id: MessageId) {
  claim message.header(position, id).parts(' ').size == 6
  claim message.header(position, id).parts(' ')[4] == message.author

  split_undoes_join(message.fields(position, id))
}

proof fn split_undoes_join(items: [[u8]]) {
  require items.size > 0, every each in items { not each.has(' ') }
  claim items.join(" ").parts(' ') == items

  if items.size > 1 { split_undoes_join(items[..items.size - 1]) }
}
