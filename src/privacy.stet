// Proves that nobody learns anything about another's draft, not even whether there is one. Each
// function does the same thing with two sets of drafts, and compares. Nothing calls them.
import ./commands { Context }
import ./damage { Damage }
import ./drafts { Drafts }
import ./error_code { ErrorCode }
import ./feed { Feed }
import ./protocol { Command }
import ./state { State }
import ./terms { MessageId, Name, Symbol }

// Other people's drafts make no difference to what a device is pushed, to whether it's woken, or to
// the positions that it may sign in with.
pub fn pushes_ignore_other_drafts(
  edit state: State,
  take other_drafts: Drafts,
  feed: Feed,
  children: Set<Name>,
  damage: Damage,
) -> ProofOnly<Bool> fails nothing {
  claim result

  spec has_same_own_draft = state.drafts.of(feed.member.name) == other_drafts.of(feed.member.name)
  before = (
    feed.next_update(state, children, damage),
    feed.has_news(state, children),
    feed.last_position(state),
  )
  state.drafts = other_drafts
  after = (
    feed.next_update(state, children, damage),
    feed.has_news(state, children),
    feed.last_position(state),
  )

  // These steps keep the search short.
  prove after.2 == before.2
  prove after.0.position == before.0.position
  prove if has_same_own_draft { after.0.status == before.0.status }
  prove if has_same_own_draft { after.1 == before.1 }
  proof_only(not has_same_own_draft or after == before)
}

// No draft makes any difference to a command's reply or refusal, or to anything else that it saves.
pub fn commands_ignore_drafts(
  edit state: State,
  take other_drafts: Drafts,
  context: Context,
  command: Command,
) -> ProofOnly<Bool> fails nothing {
  claim result

  var other = copy state

  // allow(lost-edit): this state is only compared.
  other.drafts = other_drafts
  refusal = refusal_of(edit state, context, command)
  other_refusal = refusal_of(edit other, context, command)
  prove refusal == other_refusal
  prove has_same_messages(state, other)
  prove every child: Name { has_same_place(state, other, child) }
  proof_only(
    refusal == other_refusal
      and has_same_messages(state, other)
      and every child: Name { has_same_place(state, other, child) }
  )
}

spec fn has_same_messages(state: State, other: State) -> Bool {
  state.newest_id() == other.newest_id()
    and every id: MessageId { state.messages.row(id) == other.messages.row(id) }
}

// The child has the same screen, held messages, turn, pace and words.
spec fn has_same_place(state: State, other: State, child: Name) -> Bool {
  state.screens.has_stayed_still(other.screens, child)
    and (every id: MessageId {
      state.screens.is_held(child, id) == other.screens.is_held(child, id)
    })
    and state.screens.turns.row(child) == other.screens.turns.row(child)
    and state.screens.paces.row(child) == other.screens.paces.row(child)
    and every symbol: Symbol {
      state.vocabulary.words.row((child, symbol)) == other.vocabulary.words.row((child, symbol))
    }
}

inline fn refusal_of(edit state: State, context: Context, command: Command) -> ErrorCode? {
  commands.run(edit state, context, command) catch refusal { return refusal }
  none
}
