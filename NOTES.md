# Notes

## Open questions
- How long may a disk fail before that's no longer "briefly"? A bad sector gives the same error as a
  passing fault, and the ticket gives no time. So for now a disk's error never gives `lost`, and a
  device gets `error down` there until the file is put back from a copy. That falls short of rule 14,
  and README.md lists it with the damage that's too bad to get past.

## Rules that must always hold
1. Nobody sees my unfinished message unless I choose to share it.
2. My symbols arrive in the order that I put them in, with no word added, dropped or corrected.
3. While I have the turn, no new chatter reaches my screen unless I ask for it.
4. Every held message reaches me, once, in the order that it was sent, and at my pace.
5. An urgent message is never held.
6. My turn waits for me, and my answer stays tied to the message that I was answering.
7. Only the family can read or write the chat, and nobody can speak as someone else.
8. With a pace in seconds, no chatter reaches my screen unless I ask for it, or I've seen the message
   before it and had my full pace.
9. Unless it's urgent, a relative's message in my symbols has only symbols that I had a word for when
   it was sent.
10. A relative's symbols arrive in their order, with nothing added or dropped, and never pass for
    something that I said.
11. When I'm told that something is waiting for me at place N, it's the Nth message to be released.
12. A quote is exactly the message that's being answered, and never passes for a new message or for
    someone else's.
13. As a child, I can only claim a message that I've been given.
14. A message that can't be read never keeps a readable one from me, and I'm told where it was.
15. No one member's signed-in devices can keep mine out.

## Other rules
- An `alert` that came with no quote of a held message has one on a device that catches up after the
  release.
- A turn never runs out. If a child walks away, chatter stays held until they come back.
- Anyone may mark a message urgent, however often, and there's no quota.
- The broker never turns text into symbols. It arrives as text, for the device to show or speak.
- Only a child's own devices change their words.
- A device's later commands wait for the end of its `vocabulary` list. Its pushes and its timer don't.
- A word that's set or removed during a list may be in it or not, but no symbol is listed twice.
- A CHILD that couldn't be anyone's name, such as one of 65 bytes, is a `bad_argument`.
- Exactly one space comes before CHILD, ANSWERS or ID.
- Another child's unfinished answer is *for* a child too, and so is an answer to her unfinished or
  urgent message. A `show` in one child's symbols that answers another child is for both.
- Chatter that's already due is still counted in `held` for the moment that it takes to release it.
- Chatter that was sent just before a `claim` can still arrive after its `ok`, but always before the
  `turn` line.
- A child's own messages go straight to their own screen. Another child's are held like any chatter.
- A child may ask for the next held message during their turn.
- During their turn, a child isn't sent held counts or other children's turns. Those follow afterward.
- Saving a draft doesn't claim a turn, so a child can compose without anyone knowing.
- Several children can each have a turn at once, and a turn never stops anyone from sending.
- Any run of ASCII white space, tabs included, separates one symbol from the next.
- A message keeps the words that its symbols had when it was sent.
- A `seen` of an older message starts the pace again too. `hello` neither starts it nor puts it off.
- A release that's already being saved isn't called back by a later `seen` or a lost connection.
- Time spent in a turn counts toward the pace, so `pass` can release a message at once.
- A member may use several devices at once, and the family file may give each its own token.
- A replaced connection finishes the command that it's running, and runs no more. If a write to it then
  takes over half a second, it counts as having stopped reading.
- While more than 8 of a member's replaced connections are still closing, that member's next `hello`
  waits for its `ok`.
- The family file is read at startup, so removing a token takes a restart. A new relative can read the
  whole history, and a new child's screen starts empty. The file is read twice, so it can't be a pipe.
- A child who's left out of the family file doesn't get what's sent meanwhile. An answer to such a
  message, or to one from before she joined, still comes with its quote, and she may claim that answer.
- A turn that an older broker saved stays open, even if its message isn't on the child's screen.
- Drafts, words and held messages belong to a name, so a name must never be given to someone else.
- Messages are kept forever, with no quota. An erased draft may stay in the data folder for a day.
- A turn for a message that's since been damaged stays, and the answer is still tied to that id.
- A message that comes as `lost` still counts in `held` and `waiting` until it's released.
- A full disk may refuse `claim`, `draft` and `share`, which leaves the reserve for urgent messages.
- When the disk is full, `pass`, `pace`, releases and urgent messages within README.md's limit may use
  the store's reserve. A `send` that ends a turn or erases a draft may get through too.
- A longer urgent message may be refused then, because the store only lets a change of about 2 KB use
  its reserve, and has no setting for that. The longest message is over 30 KB with its words. Saving
  it in pieces, or removing some padding in the same change, would go round the store's protection of
  the reserve, which every later release and call for help depends on.
- A device has 30 seconds to start signing in, and may fall silent for a minute partway through a
  line. A line that's cut off is never run.
- A device that closes its sending side is sent all that it has missed, and is then disconnected.
