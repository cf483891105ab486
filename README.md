# Family Chat That Waits
This is a chat server, called the broker, for a family with a child who composes messages slowly with
picture symbols. By the time such a child has built a sentence, an ordinary chat has often moved on.

Here the child claims a turn, and the others see that a reply is coming. New chatter is held back from
the child's screen, and released afterward at the child's pace. An urgent message is never held. Since
answers come late, each is sent with a quote of the message that it's for.

Relatives read the child's messages as symbols, or as words from the child's own vocabulary. They can
also read all of a child's words, even those that the child has never sent, and answer in that child's
symbols. The child is told when a held message is for them.

One broker serves one family, which may have several such children, and it saves everything on disk.
This project has no app for a tablet or a phone. A device talks to the broker in lines of UTF-8 over
TCP, so you can try it from a terminal.

Start with [a first chat](#a-first-chat), or go to [what's proved](#whats-proved-and-whats-only-tested).

## A first chat
You need `stet`, `bash` and `openssl`. Run all of these commands in one bash terminal, from this folder.

First, build the broker, which takes a minute or two.

```sh
stet build
```

Give Mia, Mum and Dad a secret token each, list them in a family file, and start the broker. The 1 marks
Mia as a child. This chat is kept in a temporary folder, so it can't touch a real one.

```sh
trial=$(mktemp -d)
MIA=$(openssl rand -hex 16) MUM=$(openssl rand -hex 16) DAD=$(openssl rand -hex 16)
printf '%s\n' "mia 1 $MIA" "mum 0 $MUM" "dad 0 $DAD" > "$trial/family.txt"
tmp/main --listen 127.0.0.1:7000 --family "$trial/family.txt" --data "$trial/data" &
broker=$!
sleep 2
```

The broker warns that it has no data or backup yet, and prints `listening on 127.0.0.1:7000`. Next,
define a command for each person's device. It sends a line, if you give it one, and then prints all that
the device has been sent since you last looked.

```sh
device() {
  if [ -n "$2" ]; then echo "$2" >&"$1"; fi
  while read -r -t 1 -u "$1" line; do echo "$line"; done
}
mia() { device 3 "$1"; }
mum() { device 4 "$1"; }
dad() { device 5 "$1"; }
```

From here on, type what follows each `$`. You'll see the lines below it, though with your own times.
Mia and Mum connect and sign in. Mia reads symbols, and Mum reads words.

```console
$ exec 3<>/dev/tcp/127.0.0.1/7000; mia "hello $MIA symbols 0"
ok mia child
turn mia none
held mia 0
waiting mia none
pace tap
draft
ready
$ exec 4<>/dev/tcp/127.0.0.1/7000; mum "hello $MUM words 0"
ok mum relative
turn mia none
held mia 0
waiting mia none
ready
```

Mia gives two of her symbols a word. Mum asks a question, and Mia claims a turn to answer it. The two
numbers in a message are its position on this person's screen, and its id.

```console
$ mia "word p7 me want"
ok
$ mia "word p12 pizza"
ok
$ mum "say Pizza or pasta?"
ok
message 1 1 2027-01-08T17:00:00.000Z mum - text Pizza or pasta?
$ mia "claim 1"
message 1 1 2027-01-08T17:00:00.000Z mum - text Pizza or pasta?
ok
turn mia 1
$ mia "draft p7"
ok
draft p7
```

Mum is told that Mia is answering, but doesn't see the draft. Her next message is held, and only her
urgent one reaches Mia.

```console
$ mum "say Who fed the cat?"
turn mia 1
ok
message 2 2 2027-01-08T17:01:00.000Z mum - text Who fed the cat?
held mia 1
$ mum "urgent Taxi is here in 5 minutes"
ok
urgent 3 3 2027-01-08T17:02:00.000Z mum - text Taxi is here in 5 minutes
$ mia
urgent 2 3 2027-01-08T17:02:00.000Z mum - text Taxi is here in 5 minutes
```

Mia sends her answer, and Mum gets it in Mia's own words, with the question.

```console
$ mia "send p7 p12"
ok
quote message 1 mum text Pizza or pasta?
message 3 4 2027-01-08T17:04:00.000Z mia 1 symbols p7 p12
turn mia none
held mia 1
waiting mia none
draft
$ mum
quote message 1 mum text Pizza or pasta?
message 4 4 2027-01-08T17:04:00.000Z mia 1 words me want pizza
turn mia none
```

When Mia is ready, she releases the message that was held.

```console
$ mia "next"
ok
message 4 2 2027-01-08T17:01:00.000Z mum - text Who fed the cat?
held mia 0
```

### Answering in pictures
The same chat goes on. Mia sets a pace, so all chatter now waits for her. Dad signs in at position 4,
which skips the four messages so far.

```console
$ mia "word p5 yes"
ok
$ mia "pace 20"
ok
pace 20
$ exec 5<>/dev/tcp/127.0.0.1/7000; dad "hello $DAD words 4"
ok dad relative
turn mia none
held mia 0
waiting mia none
ready
$ dad "say I fed the cat"
ok
message 5 5 2027-01-08T17:05:00.000Z dad - text I fed the cat
held mia 1
```

Mum looks up Mia's words, and answers her message in them.

```console
$ mum "vocabulary mia"
held mia 0
message 5 5 2027-01-08T17:05:00.000Z dad - text I fed the cat
held mia 1
word mia p12 pizza
word mia p5 yes
word mia p7 me want
ok
$ mum "show mia 4 p5 p12"
ok
quote message 4 mia words me want pizza
message 6 6 2027-01-08T17:06:00.000Z mum 4 words:mia yes pizza
held mia 2
waiting mia 1 2
```

That answer waits behind Dad's message, but Mia is told that one message is for her, in second place.

```console
$ mia
held mia 1
held mia 2
waiting mia 1 2
$ mia "next"
ok
message 5 5 2027-01-08T17:05:00.000Z dad - text I fed the cat
held mia 1
waiting mia 1 1
$ mia "next"
ok
quote message 4 mia symbols p7 p12
message 6 6 2027-01-08T17:06:00.000Z mum 4 symbols:mia p5 p12
held mia 0
waiting mia none
```

When you've finished, stop the broker and remove the trial chat.

```sh
kill "$broker"; wait "$broker"; rm -r "$trial"
```

## Running it for your family
For real use, build it with `stet release`, which runs the proofs and tests first. Then write a family
file, with a line for each member: a name, a role (1 for a child who uses symbols, 0 for anyone else) and
a secret token.

    echo "mia 1 $(openssl rand -hex 16)" > family.txt
    echo "mum 0 $(openssl rand -hex 16)" >> family.txt
    out/main --listen 127.0.0.1:7000 --family family.txt --data data

Only this computer can reach 127.0.0.1, so for other devices, give its address on your network instead.
A member may have several lines with the same role, to give each of their devices its own token. A change
to the file takes effect at the next start.

A token needs at least 16 bytes. If any line has a shorter one, or another role, the broker names that
line and exits with status 2. In place of a token, a line may have `sha256:` and the token's digest
in hex. That can't be measured, so it's up to you to make the token long enough.

If a child's tablet is lost, replace its token, keep the child's line and restart the broker. A child
who's left out of the file never gets what's sent meanwhile.

Tokens and messages cross the network as they are, so anywhere but on a network that you trust, add
`--certificate chain.pem --key key.pem`, which makes every device connect with TLS.

## The protocol
A device begins with `hello TOKEN VIEW POSITION`. VIEW is `symbols` or `words`. POSITION is that of
the last message it has, or 0. It gets `ok NAME child` or `ok NAME relative`, the messages that it
missed, every status line, and then `ready`.

Connecting never counts as having seen a message. So if the child is looking, their device should
send `seen POSITION` after `ready`, with `seen 0` for an empty screen. A relative's `seen` is allowed,
and does nothing.

A member may have 8 signed-in connections, across all of their tokens. A ninth is let in, and the one
that signed in earliest is sent `error replaced` and closed. If that one has stopped reading, it may be
closed without the line, even partway through another. A refused `hello` closes no other connection.
Turns, drafts and held messages stay, as after any lost connection.

| Who | Command | What it does |
|-|-|-|
| relative | `say TEXT` | Sends a message |
| relative | `urgent TEXT` | Sends one that's never held |
| relative | `reply ID TEXT` | Sends one that answers any message, even an unfinished or held one |
| relative | `show CHILD ANSWERS SYMBOL…` | Sends one in symbols that the child has words for. ANSWERS is an id or `-` |
| relative | `alert CHILD ANSWERS SYMBOL…` | The same, but it's urgent, and a symbol needn't have a word |
| child | `claim [ID]` | Takes a turn to answer a message on the child's own screen or start a topic, or moves the open turn |
| child | `draft [SYMBOL…]` | Saves the whole unfinished message in private, or erases it |
| child | `share SYMBOL…` | Shows the family these symbols, marked as unfinished. The turn goes on |
| child | `send SYMBOL…` | Sends these symbols, erases the draft and ends the turn, if there is one |
| child | `urgent SYMBOL…` | Sends these, never to be held. The turn and the draft stay as they are |
| child | `pass` | Ends the turn and keeps the draft |
| child | `next` | Releases the oldest held message |
| child | `pace SECONDS`, `pace tap` | Brings all chatter at that pace, or (at first) releases only by `next` |
| child | `seen POSITION` | Starts the pace. Send it whenever a message comes into the child's view |
| child | `word SYMBOL TEXT`, `forget SYMBOL` | Sets or removes the child's word for a symbol |
| anyone | `vocabulary CHILD` | Gets `word CHILD SYMBOL TEXT` for each word, in byte order of symbol, and then `ok`. A child may only ask for their own |
| anyone | `ping` | Checks the connection |

Each command gets `ok` or `error REASON`, in order, and `ok` means that any change is on disk. Between
the replies, and between the lines of a list, the broker pushes messages:

    KIND POSITION ID TIME AUTHOR ANSWERS FORM CONTENT

- KIND is `message`, `urgent` or `unfinished`.
- POSITION counts the messages that this member has been given. ID is the same for everyone.
- ANSWERS is the id of the message that it answers, or `-`.
- FORM is `text`, `symbols` or `words`. In words, a symbol that has none appears as `[SYMBOL]`.
- For `show` and `alert`, AUTHOR is the relative, and FORM is `symbols:CHILD` or `words:CHILD`.
- Any message keeps the words that its symbols had when it was sent.

Straight before a message that has an id in ANSWERS, it pushes the message that's answered:

    quote KIND ID AUTHOR FORM CONTENT

- The fields are as in that message's own line for this device's view, and are never shortened.
- Only that one message is quoted, even if it's an answer itself.
- A quote isn't a new message. It has no position, and isn't counted in any status.
- A child isn't sent a quote of a message that's still held from them. An `alert` can answer such a
  message, and then it comes at once with no quote.

In place of a message that's damaged on the disk, it pushes this, and goes on:

    lost POSITION

- It counts as that position for `hello`, `seen` and the pace. If it's held, it's released in its place.
- An answer to a damaged message comes with no quote.
- A disk that's only slow or failing doesn't give `lost`. The device gets `error down`, and should sign
  in again at its position.

It also pushes a status line whenever that status changes. A device may be sent one again.

| Status | Meaning |
|-|-|
| `turn CHILD ID`, `turn CHILD new`, `turn CHILD none` | A reply is coming, a new topic is, or neither |
| `held CHILD COUNT` | How many messages are held for that child |
| `waiting CHILD COUNT PLACE`, `waiting CHILD none` | How many of those are *for* the child, and where the oldest stands among all that are held. Place 1 is next |
| `pace …`, `draft …` | As in those commands. Only the child's own devices get these |

A message is for a child if it's a `show` in their symbols, or anyone's answer to a message of theirs.
One that was held by a broker from before `waiting` is for nobody. An answer to a message that's
already damaged isn't for that message's author, who can't be known.

| Error | Meaning |
|-|-|
| `bad_argument` | An argument is missing, malformed or too long, or a text, word, name or symbol has a control character or a line break in it. A tab between symbols is allowed |
| `wrong_role` | That command is only for a child, or only for a relative, or a child asked for another's words |
| `unknown_child` | That name isn't a child in the family file |
| `unknown_message` | There's no such message, it's damaged, or it isn't on the screen of the child who claims it |
| `unknown_symbol SYMBOL` | That's the first symbol in a `show` that the child has no word for |
| `unknown_position` | This member hasn't been given that many messages |
| `nothing_held` | `next` has nothing to release |
| `not_saved`, `maybe_saved` | The disk is full or failing |
| `bad_token`, `unknown_command`, `too_long`, `full`, `down`, `replaced` | The connection closes, as it does after any error in `hello` |

If several of the first five apply, the first is given.

After `maybe_saved` or a lost connection, catch up before sending a message again. It may be there
already, since everyone is sent their own.

The limits are 4,000 bytes for a text, 200 symbols for a message, 64 bytes for a symbol or a name,
100 bytes for a word, a day for a pace and 16 KB for a line that a device sends. A line that it's
pushed can be up to 21 KB. A symbol is any id without a space or a control character, and any run of
ASCII white space, tabs included, separates one from the next. The broker never turns text into symbols.
Anyone may mark a message urgent, however often.

On a full disk, keep an urgent message to 1,000 bytes of text, or 10 symbols whose ids and words have
up to 16 bytes each, or 4 symbols of any length. `alert` has the same limit on its symbols. Those get
through while the store's reserve lasts, in a family with up to four children. A longer one may get
`error not_saved`, and then it has reached nobody, so send a shorter one. A child's `pace`, `pass`
and `next` also get through while the reserve lasts.

## When chatter reaches a child
Urgent messages and the child's own always appear at once. Everything else is chatter, and what's
held of it is released oldest first and one at a time.

With `pace tap`, chatter is held while the child has the turn, and after that for as long as anything
is still held. Only `next` releases it.

With a pace in seconds, all chatter is held, even while the child has no turn or isn't connected. A
message is released by `next`, or as soon as all of these are so:
- The child has no turn.
- One of their devices is still connected, and its latest `seen` names the screen's last position.
- A full pace has passed since their last `seen` on any device.

Changing the pace leaves what's held in place.

## Looking after the data
### Upgrading
An older broker's data opens as it is. But one from before `show` and `waiting` may refuse data that
this one has written, so copy the data folder before you upgrade, with the broker stopped.
A turn that an older broker saved stays open, even if its message isn't on the child's screen.

### Keeping copies of the data
Copy the whole data folder regularly, such as every night, to another disk. Stop the broker first, and
start it again afterward. Keep older copies too, since damage only shows once it's read, and by then
the newest copy may have it. A copy holds every message and draft, so keep it as private as the data.

    cp -a data "/backups/chat-$(date +%F)"

To restore one, stop the broker, put the copy in the folder's place, and start it again. Everything
that was saved since that copy is gone.

    mv data data-damaged
    cp -a /backups/chat-2027-01-08 data

**After a restore, every device has to start again from position 0. So do a member's devices after
their role changes.** Each should drop the messages that it has. The broker can't tell that a position
is out of date. A device that keeps its old one gets `error unknown_position` if that's past the end.
Otherwise it gets `ready` with no warning, and never gets the messages that are now at or before that
position, even urgent ones.

### If the data is damaged
The broker goes past a damaged message, and devices get `lost` in its place. One bad bit spoils a block
of a file, which holds one long message or some dozens of short ones. A block may instead record about
a hundred positions of a child's screen. Those are then `lost` to that child, who can't claim them.

Some damage is too bad to get past:
- If it's in the journal, a file's index or another block that's read at startup, the broker exits with
  status 4. In a short chat, that's much of the data.
- If it's in the block where a child's screen begins or ends, that child gets `error down`. Nobody can
  send then, and a connection that tries is reset.
- While the disk gives an error for any part of a `.table` file, the broker can't tell what's really
  lost. A device that reaches an unreadable message gets `error down`, however long that lasts.
- A damaged file can't be merged with newer ones, so **saving may stop later,** even of urgent messages.
  A restart doesn't help.

So don't leave it. The log names the damaged file. If a copy has a good `store/*.table` file of the
same name, stop the broker and put back just that file. Nothing is lost then and positions stay as they
are, but a device has to sign in at an earlier one to get what it was told was `lost`. Otherwise,
restore a whole copy.

## What's proved, and what's only tested
A test tries some conversations, and checks what happens. A proof is checked by the computer, and covers
every conversation that there could be. These things are proved of what the broker decides to save and
to send:
- Nobody else is sent your child's unfinished message, unless your child shares it.
- Your child's symbols keep their order, and no word is added or corrected.
- While your child has the turn, other people's chatter waits unless your child asks for it.
- No held message is dropped, and they're released in the order that they were sent.
- An urgent message is never held.

Getting those messages to a device is only tested. So are signing in, timing the pace, and recovering
from a crash or a bad disk. A full or failing disk can stop any message, even an urgent one, so this
shouldn't be a child's only way to call for help.

### In detail
The numbers are those of the rules in NOTES.md. The proofs cover what a command does once it's run,
and which lines are chosen for a device. They take the store library at its word, and are about calls
that finish. All of the rules share these gaps:
- That every command is run, that the chosen lines are sent, and that a connection keeps track of
  what it has sent are only tested.
- "Refused" means by the chat's rules. A full or failing disk can stop any message, even an urgent one.
- They take it as given which messages are damaged. Finding that out, and telling it from a failing
  disk, are only tested.
- A child's "screen" is the broker's saved list of what they've been given. A device that's behind
  may still be catching up on it during a turn.

Within those limits, these are proved:
1. **Drafts.** Nobody else's draft, or whether they have one, makes any difference to the lines that
   are chosen for a device. No draft affects whether or why a command is refused, or the messages,
   screens, turns and words that it saves. Saving or erasing one changes nothing else. Nothing covers
   how long a reply takes, or the room that a draft takes on the disk.
2. **Symbols.** A child posts only by `send`, `share` or `urgent`, and those are never refused if
   they're well formed. The message has exactly the symbols on the child's line, in order, each with
   that child's own word, which only they can change. The line that's pushed has one item for each
   symbol, in the same order, in either view.
3. **A still screen.** During a turn, a child's screen only gains urgent messages, their own, and
   those that they ask for by `next`. Any of those may come with a quote, but never of a held message.
4. **Holding and pace.** Chatter is held exactly when the child has the turn or a pace in seconds, or
   something is already held.
   - Only the child's own `next` or timer releases anything, and then just the oldest message. If
     anything is held, `next` is never refused.
   - After any history that began with an empty chat, no held message has been lost, no screen has a
     message twice, and each has its chatter in the order that it was sent.
   - The messages that are chosen for a device are the next ones after its position, with none
     skipped, though a damaged one is only a `lost`. If it's behind, at least one is chosen.
   - Only the child sets their pace. A device's timer only releases a message if the child has no turn,
     that device has named the screen's last position in a `seen`, and the timer has counted a full
     pace. That this `seen` was the device's latest, that the time is counted rightly and that the timer
     fires are only tested.
5. **Urgent messages** go straight onto every child's screen. A well-formed `urgent` is never refused,
   but an `alert` is if it names a child or a message that doesn't exist, or a damaged message.
6. **Turns.** `claim` records the message that was asked for, and only the child's own `claim`,
   `send` or `pass` moves or ends a turn. A `send` or `share` is tied to the message that the turn is
   for, and a `share` is marked as unfinished. A device that has caught up is told of each child's
   turn, unless its own child has one.
7. **Who is speaking.** A connection runs commands, and is pushed messages, only as the one member
   that it signed in as. A line is never taken for a different command. A relative's text has their
   name and is exactly theirs, and no message's line has a line feed in it. Reading the family file
   and matching a token to a member are only tested.
8. **A relative's symbols.** The message has exactly the symbols on the relative's line, in order,
   each with the named child's word.
   - The line that's pushed has one item for each, in order, with the relative as AUTHOR and that child
     in FORM. A relative never posts in the form of a child's own.
   - Unless it's urgent, it has only symbols that the child has a word for.
   - A relative's well-formed `reply`, `show` or `alert` is refused exactly when it names a child or a
     message that doesn't exist, or a damaged message, or it's a `show` with a symbol that has no word.
     Which reason is given, and which symbol it names, are only tested.
9. **Places.** When a message is held, it's marked as waiting exactly if it's for that child. A device
   that has caught up is told the place of each child's oldest marked message, unless its own child
   has the turn. A release takes the message at place 1 and moves the rest up by one, and nothing else
   moves any. COUNT is only tested, and so is that a mark stays as it is until its message is released.
10. **Quotes.** An answer's line is paired with a quote that has the answered message's kind, id and
    author, and the same FORM and CONTENT as that message's own line. There's none if that message is
    damaged or held from the device's child, and none for a message that isn't an answer. A quote has no
    line feed, starts with a word that no message's line starts with, and isn't counted in a position.
    That it's written straight before its answer is only tested.
11. **Claims.** A child can only claim a message that's on their own screen. A claim for a new topic is
    never refused, nor is one for a message that was found there. Finding it is only tested, and so is
    refusing a damaged one.
12. **Damage.** A position that was found to be damaged gets `lost` and its number, and every other
    gets its message. That nothing else is held up by the damage is only tested.
13. **Connections.** The broker's list of a member's signed-in connections never has more than 8. Adding
    a ninth takes just the earliest off it, and changes nobody else's list. That every connection is
    listed, and that a replaced one is told, closed and frees its slot, are only tested.

Only a relative or the child can start a list of that child's words. What's in it is only tested.

Three more rules are proved of every change, and also checked as it's made, so that nothing is saved
if one is broken. A message is never changed or removed, nor is anything on a screen, and a held
message only leaves for the screen.

The rest is only tested: reading `hello` and `seen`; the wording of `ok` and `error`; TLS; what the
`held`, `pace` and `draft` lines say; pushing a status as soon as it changes; using a full disk's
reserve; and surviving crashes, races and a bad disk.

## The code
| In src/ | |
|-|-|
| main, family | Start up, and read the family file |
| talk | Serve each connection, by deciding what it needs next |
| sign_in, roster, closing | Sign a device in; limit each member's connections; tell one why it's ending |
| timer, attention | Release held messages at a child's pace; share their last `seen` among their devices |
| protocol, terms, error_code | Parse a line into a checked command; word each `error` line |
| saving, lookup | Save a command, after looking up the message that it refers to |
| commands, state | Carry it out as one change to the store |
| screens, drafts, vocabulary | Turns, holding and pace; private drafts; each child's words |
| feed, messages, listing | Work out a device's next messages and status lines, or its list of words |
| push | Write those to the device |
| damage, table_files | Get past damaged rows; tell them from a failing disk |
| privacy, places | Prove that drafts stay private, and that a held message comes at its place |

`stet prove --thorough` checks the proofs, and `stet test --thorough --scripts` runs the tests. Most of
those run the broker on a simulated network and disk, with the helpers in src/devices.tests. test/run.py
tries the built broker at full size. After a change to the first chat above, run slow/first_chat.py,
which checks that it still runs as shown.
