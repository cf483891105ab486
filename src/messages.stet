// A message, as it's saved and as a device reads it.
import time
import ./terms { MessageId, Name, Prose, Symbol, Word }

// A symbol, and the child's word for it when it was sent. The word is saved with the message, so
// that a later change to the vocabulary can't change what the child said.
pub data Sign { symbol: Symbol, word: Word? }

pub type Body = text(Prose) | signs(List<Sign>)

// The case's name is the first word of a message's line.
pub type Kind = message | urgent | unfinished

pub data Message { kind: Kind, author: Name, sent_at: Moment, answers: MessageId?, body: Body }

// How a device wants to be sent a child's messages.
pub type View = symbols | words

pub fn Message.line(self, position: Int, id: MessageId, view: View) -> Text {
  content = match @body {
    :text(text) => "text {text}"
    :signs(signs) => "{view.name} {render(signs, view).join(" ")}"
  }

  answers = if @answers is some(earlier) { "{Int(earlier)}" } else { "-" }
  "{@kind.name} {position} {Int(id)} {time.format(@sent_at)} {@author} {answers} {content}"
}

// A symbol that has no word is shown in brackets, and never guessed at.
fn render(signs: [Sign], view: View) -> List<Text> {
  // The reader gets one item for each symbol, in the same place, and nothing but the child's word.
  claim result.size == signs.size
  claim every i, sign in signs {
    if view is :symbols {
      result[i] == sign.symbol
    } else if sign.word is some(word) {
      result[i] == word
    } else {
      result[i] == "[{sign.symbol}]"
    }
  }

  signs.map(sign => match (view, sign.word) {
    (:symbols, _) => "{sign.symbol}"
    (:words, some(word)) => "{word}"
    (:words, none) => "[{sign.symbol}]"
  })
}
