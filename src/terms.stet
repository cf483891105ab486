// The small values that the chat is made of. Each one's limits are part of its type, so they're
// checked once, where it's read from a device or from the disk.

const max_text_size = 4_000
const max_word_size = 100
const max_symbols = 200

// Messages are numbered from 1, in the order that they were saved.
pub type MessageId = distinct Int

pub type Name = Text where 1 <= it.size <= 64 and is_one_word(it)
pub type Prose = Text where it.size <= max_text_size and not it.is_blank() and is_one_line(it)

// A picture's id, which only has to mean something to the family's devices.
pub type Symbol = Text where 1 <= it.size <= 64 and is_one_word(it)
pub type Sentence = List<Symbol> where 1 <= it.size <= max_symbols

// What a symbol stands for, which may be a phrase such as "all done".
pub type Word = Text where it.size <= max_word_size and not it.is_blank() and is_one_line(it)

// How many seconds a child has with each message before the next is released.
pub type Pace = Int where 1 <= it <= 86_400

// A line break could make the rest of a message pass for a line from the broker.
fn is_one_line(text: Str) -> Bool {
  text.char_list().all(c => Int(c) is not 0..=0x1f | 0x7f..=0x9f | 0x2028 | 0x2029)
}

pub proof fn has_no_line_feed(text: Str) {
  require is_one_line(text)
  claim not text.has('\n')
}

fn is_one_word(text: Str) -> Bool { is_one_line(text) and not text.has(' ') }

expect Prose.of("שלום\u{200f} 👩‍👧") is not none
expect Prose.of(each("", "  ", "a\rb", "a\u{85}b", "a\u{2028}b", "\u{1b}[2J")) is none
expect Name.of(each("", "aunt jo")) is none
