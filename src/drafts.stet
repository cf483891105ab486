// Each child's unfinished message. It's saved only so that the child can carry on from any of their
// devices. No command posts it: `send` and `share` carry the very symbols that the child chose.
import server/store
import ./terms { Name, Sentence }

pub type Drafts { by_child: store.Table<Name, Sentence> = store.Table() }

pub Drafts is store.Tables

pub fn Drafts.new() -> Drafts { Drafts {} }

pub spec fn Drafts.of(self, child: Name) -> Sentence? { @by_child.row(child) }

pub fn Drafts.save(edit self, child: Name, sentence: Sentence) { @by_child.put(child, sentence) }

pub fn Drafts.erase(edit self, child: Name) { @by_child.remove(child) }

// The line that gives a child their own draft.
pub fn Drafts.line_for(self, child: Name) -> Text {
  if @by_child.get(child) is some(sentence) { "draft {sentence.join(" ")}" } else { "draft" }
}
