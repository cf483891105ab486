# Notes

## Rules that must always hold
1. Nobody sees my unfinished message unless I choose to share it.
2. My symbols arrive in the order that I put them in, with no word added, dropped or corrected.
3. While I have the turn, no new chatter reaches my screen unless I ask for it.
4. Every held message reaches me, once, in the order that it was sent, and at my pace. With a pace in
   seconds, no chatter comes unless I ask for it, or I've seen the message before it and had my full
   pace.
5. An urgent message is never held.
6. My turn waits for me however long I take, and my answer stays tied to the message that I was
   answering, even if that's damaged meanwhile.
7. Only the family can read or write the chat, and nobody can speak as someone else.
8. A relative's message in my symbols arrives in their order, with nothing added or dropped, and never
   passes for something that I said. Unless it's urgent, it has only symbols that I had a word for when
   it was sent.
9. When I'm told that something is waiting for me at place N, it's the Nth message to be released.
10. A quote is exactly the message that's being answered, and never passes for a new message or for
    someone else's.
11. As a child, I can only claim a message that I've been given.
12. A damaged message never keeps a readable one from me, and I'm told where it was. That's within the
    limits under [If the data is damaged](README.md#if-the-data-is-damaged) in README.md. A disk's error
    isn't damage, and never gives `lost`, however long it lasts.
13. No one member's signed-in devices can keep mine out.

## Other rules
SPEC.md and README.md give the rest.

### The family
- The family file is read twice at startup, so it can't be a pipe.
- A new relative can read the whole history, and a new child's screen starts empty.
- An answer to a message from before a child joined, or from while they were left out, still reaches
  that child with its quote, and they may claim that answer.
- Drafts, words and held messages belong to a name, so a name must never be given to someone else.

### Connections and lines
- A device has 30 seconds to start signing in, and may fall silent for a minute partway through a
  line. A line that's cut off is never run.
- A device that closes its sending side is sent all that it has missed, and is then disconnected.
- A replaced connection finishes the command that it's running, and runs no more. If a write to it then
  takes over half a second, it counts as having stopped reading.
- While more than 8 of a member's replaced connections are still closing, that member's next `hello`
  waits for its `ok`.
- Exactly one space comes before CHILD, ANSWERS or ID.
- A CHILD that couldn't be anyone's name, such as one of 65 bytes, is a `bad_argument`.
- A device's later commands wait for the end of its `vocabulary` list, but its timer doesn't. A word
  that's set or removed meanwhile may be listed or not, but no symbol is listed twice.

### Turns and drafts
- Several children can each have a turn at once, and a turn never stops anyone from sending.
- During their turn, a child isn't sent `held`, `waiting` or other children's turns. Those follow
  afterward.
- Chatter that was sent just before a `claim` can still arrive after its `ok`, but always before the
  `turn` line.
- Saving a draft doesn't claim a turn, so a child can compose without anyone knowing.

### Held messages and the pace
- A `seen` of an older message starts the pace again too, but `hello` doesn't put it off.
- Time spent in a turn counts toward the pace, so `pass` can release a message at once.
- A release that's being saved isn't called back by a later `seen` or a lost connection. Until it's
  saved, the message is counted in `held`, even if it was already due when it was sent.
- A message that comes as `lost` still counts in `held` and `waiting` until it's released.
- Another child's unfinished answer is *for* a child too, and so is an answer to their unfinished or
  urgent message. A `show` in one child's symbols that answers another child is for both.
- An `alert` that came with no quote of a held message has one on a device that catches up after the
  release.

### The disk
- Messages are kept forever, with no quota. An erased draft may stay in the data folder for a day.
- On a full disk, the store's reserve is kept for what README.md lists, and for the timer's releases.
  Any other change may be refused, even `claim`, `draft` and `share`, though a `send` that ends a turn or
  erases a draft may get through. The store only lets a change of about 2 KB use the reserve, and the
  longest message is over 30 KB. The broker doesn't get round that, as by saving an urgent message in
  pieces, since every later release and call for help depends on the reserve.
