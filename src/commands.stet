// Carries out a member's commands. Each one edits a copy of the State, which is discarded if the
// command is refused.
import ./damage { Damage }
import ./error_code { ErrorCode }
import ./family { Member }
import ./messages { Body, Kind, Message, Sign }
import ./protocol { ChildCommand, Command, Pictures, RelativeCommand }
import ./screens { Turn }
import ./state { State }
import ./terms { MessageId, Name, Sentence, Symbol }
import ./vocabulary { Vocabulary }

pub data Context {
  sender: Member,
  now: Moment,
  children: Set<Name>,     // Any message has to reach all of these.
  damage: Damage,          // This has the message that's being answered, if that's damaged.
  claimed_position: Int?,  // Where the message in a `claim ID` was found on the sender's screen.
}

pub fn run(edit state: State, context: Context, command: Command) {
  // ## Refusals

  claim succeeds == is_allowed(old state, context, command)

  // ## Messages

  // Only a command that sends a message adds one. It's from the sender, and says what they said.
  claim if succeeds and sends_message(command) {
    state.has_posted_one(old state)
      and state.messages.row(state.newest_id()) is some(message)
      and message.author == context.sender.name
      and message.sent_at == context.now
      and message.kind == kind_of(command)
      and message.answers == answered_by(old state, context.sender.name, command)
      and is_body_of(message.body, context.sender.name, command, (old state).vocabulary)
  } else {
    identical(state.messages, old state.messages)
  }

  // Whatever a relative sends, it never has the form of a child's own message, and only in an
  // emergency does it have a symbol that the child has no word for. The claims above cover this. It
  // stays as an independent check of `is_allowed` and `is_body_of`.
  claim if succeeds and not context.sender.is_child {
    state.has_posted_one(old state)
      and state.messages.row(state.newest_id()) is some(message)
      and match message.body {
        :text(_) => true
        :signs(_) => false
        :borrowed(child, signs) => message.kind is :urgent or every sign in signs {
          (old state).vocabulary.words.row((child, sign.symbol)) is not none
        }
      }
  }

  // ## Screens

  // Only a child's own `next` releases anything, and then just their oldest held message. Otherwise
  // all that can happen to a screen is that the command's one new message is shown or held.
  claim every child: Name {
    if succeeds and command is :child(:next) and child == context.sender.name {
      state.screens.has_released_one(old state.screens, child)
    } else if succeeds and sends_message(command) and context.children.has(child) {
      state.messages.row(state.newest_id()) is some(message)
        and state.screens.has_delivered(old state.screens, child, state.newest_id(), message)
    } else {
      state.screens.has_left_alone(old state.screens, child)
    }
  }

  // That covers the next three, which stay as independent checks of `has_delivered`. First, an
  // urgent message goes straight to every child's screen.
  claim if succeeds and is_urgent(command) {
    every child in context.children {
      state.screens.has_added(old state.screens, child, state.newest_id())
    }
  }

  // During a child's turn, nobody else can add anything but an urgent message to their screen.
  claim every child: Name {
    if child != context.sender.name and (old state).screens.has_turn(child) {
      is_urgent(command) or state.screens.has_stayed_still(old state.screens, child)
    }
  }

  // A child who has set a pace is never flooded. Unless they ask by `next`, the most that a command
  // adds to their screen is one message that's urgent or their own.
  claim every child: Name {
    if (old state).screens.has_pace(child)
        and not (command is :child(:next) and child == context.sender.name) {
      state.screens.has_stayed_still(old state.screens, child)
        or (state.screens.has_added(old state.screens, child, state.newest_id())
          and (is_urgent(command) or child == context.sender.name))
    }
  }

  // ## Turns and paces

  // A child's `claim` records the message that they asked for, and their `send` or `pass` ends the
  // turn. Every other command leaves it as it was, and so does one that's refused.
  claim every child: Name {
    spec is_own = succeeds and child == context.sender.name
    match command {
      :child(:claim_turn(answers)) if is_own => {
        state.screens.turns.row(child) is some(turn) and turn.answers == answers
      }
      :child(:send(_) | :pass) if is_own => not state.screens.has_turn(child)
      else => state.screens.turns.row(child) == (old state).screens.turns.row(child)
    }
  }

  // Only the child sets their pace.
  claim every child: Name {
    state.screens.paces.row(child) == match command {
      :child(:set_pace(pace)) if succeeds and child == context.sender.name => pace
      else => (old state).screens.paces.row(child)
    }
  }

  // ## Drafts

  // A draft stays as its child saved it, until they erase it or send a message.
  claim every child: Name {
    spec is_own = succeeds and child == context.sender.name
    state.drafts.of(child) == match command {
      :child(:save_draft(sentence)) if is_own => some(sentence)
      :child(:erase_draft | :send(_)) if is_own => none
      else => (old state).drafts.of(child)
    }
  }

  // Saving or erasing one changes nothing else.
  claim if command is :child(:save_draft(_) | :erase_draft) {
    identical(state.messages, old state.messages)
      and identical(state.screens, old state.screens)
      and identical(state.vocabulary, old state.vocabulary)
  }

  // ## Words

  // A word changes only when its own child sets or removes it.
  claim every child: Name {
    every symbol: Symbol {
      spec is_own = succeeds and child == context.sender.name
      state.vocabulary.words.row((child, symbol)) == match command {
        :child(:define(named, word)) if is_own and named == symbol => some(word)
        :child(:forget(named)) if is_own and named == symbol => none
        else => (old state).vocabulary.words.row((child, symbol))
      }
    }
  }

  match (context.sender.is_child, command) {
    (true, :child(action)) => run_for_child(edit state, context, action)
    (false, :relative(action)) => run_for_relative(edit state, context, action)
    (true, :relative(_)) | (false, :child(_)) => fail ErrorCode.wrong_role
  }
}

fn run_for_relative(edit state: State, context: Context, command: RelativeCommand) {
  match command {
    :say(text) => post(edit state, context, :message, none, :text(text))
    :urgent(text) => post(edit state, context, :urgent, none, :text(text))
    :reply(id, text) => {
      if not can_answer(state, context, id) { fail ErrorCode.unknown_message }
      post(edit state, context, :message, id, :text(text))
    }
    :show(pictures) => post_pictures(edit state, context, :message, pictures)
    :alert(pictures) => post_pictures(edit state, context, :urgent, pictures)
  }
}

fn run_for_child(edit state: State, context: Context, command: ChildCommand) {
  child = context.sender.name
  match command {
    :define(symbol, word) => state.vocabulary.define(child, symbol, word)
    :forget(symbol) => state.vocabulary.forget(child, symbol)
    :claim_turn(answers) => {
      if answers is some(id) and not can_claim(state, context, id) {
        fail ErrorCode.unknown_message
      }

      state.screens.claim_turn(child, Turn { answers })
    }
    :pass => state.screens.end_turn(child)
    :next => if state.screens.release(child) is none { fail ErrorCode.nothing_held }
    :set_pace(pace) => state.screens.set_pace(child, pace)
    :save_draft(sentence) => state.drafts.save(child, sentence)
    :erase_draft => state.drafts.erase(child)
    :share(sentence) => post_sentence(edit state, context, :unfinished, sentence)
    :send(sentence) => {
      post_sentence(edit state, context, :message, sentence)
      state.drafts.erase(child)
      state.screens.end_turn(child)
    }
    :urgent(sentence) => post_sentence(edit state, context, :urgent, sentence)
  }
}

fn can_answer(state: State, context: Context, id: MessageId) -> Bool {
  not context.damage.messages.has(id) and state.messages.has(id)
}

fn can_claim(state: State, context: Context, id: MessageId) -> Bool {
  position = context.claimed_position else return false
  state.screens.shown.get((context.sender.name, position)) == some(id)
}

// An urgent message interrupts the child's turn, so it isn't the answer that the turn is for.
fn post_sentence(edit state: State, context: Context, kind: Kind, sentence: Sentence) {
  child = context.sender.name
  answers = if kind is :urgent { none } else { state.screens.turns.get(child)?.answers }
  post(edit state, context, kind, answers, :signs(state.vocabulary.signs(child, sentence)))
}

fn post_pictures(edit state: State, context: Context, kind: Kind, pictures: Pictures) {
  Pictures { child, answers, sentence } = pictures
  if not context.children.has(child) { fail ErrorCode.unknown_child }
  if answers is some(id) and not can_answer(state, context, id) { fail ErrorCode.unknown_message }

  // An emergency can't wait for a word.
  signs = state.vocabulary.signs(child, sentence)
  if kind is not :urgent and signs.first_where(sign => sign.word is none) is some(unknown) {
    fail ErrorCode.unknown_symbol(unknown.symbol)
  }

  post(edit state, context, kind, answers, :borrowed(child, signs))
}

fn post(edit state: State, context: Context, kind: Kind, answers: MessageId?, body: Body) {
  message = Message { kind, author: context.sender.name, sent_at: context.now, answers, body }
  state.post(context.children, message, context.damage)
}

// ## Terms for claims

// A command is refused if it's for the other role, and only those named here for anything else. So
// a child's sentence never is, whatever is in the vocabulary, and nor is an urgent text.
spec fn is_allowed(state: State, context: Context, command: Command) -> Bool {
  (command is :child(_)) == context.sender.is_child and match command {
    :child(:claim_turn(some(id))) => {
      context.claimed_position is some(position)
        and state.screens.shown.row((context.sender.name, position)) == some(id)
    }
    :child(:next) => state.screens.held_size(context.sender.name) > 0
    :relative(:reply(id, _)) => is_readable(state, context, id)
    :relative(:show(pictures)) => {
      can_address(state, context, pictures) and has_words(state.vocabulary, pictures)
    }
    :relative(:alert(pictures)) => can_address(state, context, pictures)
    else => true
  }
}

spec fn can_address(state: State, context: Context, pictures: Pictures) -> Bool {
  context.children.has(pictures.child)
    and (pictures.answers is not some(id) or is_readable(state, context, id))
}

spec fn is_readable(state: State, context: Context, id: MessageId) -> Bool {
  state.messages.row(id) is not none and not context.damage.messages.has(id)
}

spec fn has_words(vocabulary: Vocabulary, pictures: Pictures) -> Bool {
  every symbol in pictures.sentence { vocabulary.words.row((pictures.child, symbol)) is not none }
}

spec fn sends_message(command: Command) -> Bool {
  command is :relative(_) | :child(:send(_) | :share(_) | :urgent(_))
}

spec fn is_urgent(command: Command) -> Bool {
  command is :relative(:urgent(_) | :alert(_)) | :child(:urgent(_))
}

spec fn kind_of(command: Command) -> Kind {
  if is_urgent(command) { return :urgent }
  if command is :child(:share(_)) { :unfinished } else { :message }
}

// A child's answer is tied to the message that their turn is for, but their urgent message isn't.
spec fn answered_by(state: State, sender: Name, command: Command) -> MessageId? {
  match command {
    :child(:send(_) | :share(_)) => state.screens.turns.row(sender)?.answers
    :relative(:reply(id, _)) => id
    :relative(:show(pictures) | :alert(pictures)) => pictures.answers
    else => none
  }
}

// It's exactly the command's text or symbols, and a relative's symbols say whose they are.
spec fn is_body_of(body: Body, sender: Name, command: Command, vocabulary: Vocabulary) -> Bool {
  match command {
    :child(:send(sentence) | :share(sentence) | :urgent(sentence)) => {
      body is :signs(signs) and are_signs_of(signs, sender, sentence, vocabulary)
    }
    :relative(:say(text) | :urgent(text) | :reply(_, text)) => body == :text(text)
    :relative(:show(pictures) | :alert(pictures)) => {
      body is :borrowed(child, signs)
        and child == pictures.child
        and are_signs_of(signs, child, pictures.sentence, vocabulary)
    }
    else => false
  }
}

spec fn are_signs_of(
  signs: [Sign],
  child: Name,
  sentence: Sentence,
  vocabulary: Vocabulary,
) -> Bool {
  signs.size == sentence.size and every i, symbol in sentence {
    signs[i].symbol == symbol and signs[i].word == vocabulary.words.row((child, symbol))
  }
}
