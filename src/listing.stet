// Lists a child's words for a device that asked for them. They go out a batch at a time, each read
// afresh, so a long list or a slow reader holds neither memory nor anyone else.
import ./error_code { ErrorCode }
import ./family { Member }
import ./terms { Name, Symbol }
import ./vocabulary { Vocabulary }

const max_batch_size = 100

// How far a list has got. Only `start` begins one, so the device that has it may read those words.
pub type Listing { pub readonly child: Name, last_sent: Symbol? = none }

// The lines to send, and what's left of the list once they've been sent.
pub data Batch { lines: List<Text>, rest: Listing? }

pub fn start(asker: Member, children: Set<Name>, child: Name) -> Listing {
  claim succeeds == (children.has(child) and (not asker.is_child or asker.name == child))
  claim if succeeds { result.child == child and result.last_sent is none }

  if asker.is_child and asker.name != child { fail ErrorCode.wrong_role }
  if not children.has(child) { fail ErrorCode.unknown_child }
  Listing { child }
}

pub fn Listing.next_batch(self, vocabulary: Vocabulary) -> Batch {
  // A list never turns into another child's.
  claim if result.rest is some(rest) { rest.child == @child }

  var unsent = vocabulary.words.all().under(@child)
  if @last_sent is some(symbol) { unsent = unsent.after((@child, symbol)) }
  rows = unsent.limit(max_batch_size).to_list()
  ((_, last_sent), _) = rows.last() else return Batch { lines: ["ok"], rest: none }
  Batch {
    lines: rows.map((((_, symbol), word)) => "word {@child} {symbol} {word}"),
    rest: Listing { child: @child, last_sent },
  }
}
