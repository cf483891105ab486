// What each child's symbols mean to that child.
import server/store
import ./messages { Sign }
import ./terms { Name, Sentence, Symbol, Word }

pub type Vocabulary { pub readonly words: store.Table<(Name, Symbol), Word> = store.Table() }

pub Vocabulary is store.Tables

pub fn Vocabulary.new() -> Vocabulary { Vocabulary {} }

pub fn Vocabulary.define(edit self, child: Name, symbol: Symbol, word: Word) {
  @words.put((child, symbol), word)
}

pub fn Vocabulary.forget(edit self, child: Name, symbol: Symbol) { @words.remove((child, symbol)) }

// Pairs each symbol with this child's word for it. One that has no word is kept, since refusing it
// would silence the child.
pub fn Vocabulary.signs(self, child: Name, sentence: Sentence) -> List<Sign> {
  claim result.size == sentence.size
  claim every i in 0..sentence.size { result[i].symbol == sentence[i] }
  claim every sign in result { sign.word == @words.row((child, sign.symbol)) }

  sentence.map(symbol => Sign { symbol, word: @words.get((child, symbol)) })
}
