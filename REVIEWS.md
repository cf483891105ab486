# Reviews

## 2027-01-08, at d600dbe
No bug found.

### What was tried
All on the built broker, except the full disk, which was simulated.
- Random conversations among two children and two relatives, on eight devices in both views, with
  kills between. Messages, quotes, statuses, word lists and refusals matched a model of README.md.
- The edges of the limits, odd text and white space, and two dozen odd family files.
- Four members sending 30,000 commands at once, and 150,000 held messages, which a relative caught up
  on in 1.3 s.
- The pace with two devices, a turn, a change of pace and a lost connection.
- Slow, half-closed and silent devices, half a line, half a TLS record, the longest quotes over TLS,
  300 bad tokens and 900 silent strangers.
- A kill or a stop while busy, a second broker on the same data, a linked data folder, and data from
  the first version. With each data file removed, cut or damaged, it kept every message or exited
  with 4.
- A full disk, where 3,000 urgent messages of 1,000 bytes got through, and outlasted a power cut.

### For the owner to decide
Each was seen, and the worst is first. README.md or NOTES.md allows 1 to 5, at least in part.
1. **A child can read the chat from before she joined.** Mum says `Adults only: surprise party`, and
   then Mia is added to the family file. Her screen starts empty, but `claim 1` and `share p1` get her
   `quote message 1 mum text Adults only: surprise party`. Any id will do. NOTES.md allows the quote,
   but doesn't say that she can fetch it for herself. Should that history be closed to her?
2. **On a full disk, a long urgent message reaches nobody.** One of 1,500 bytes got `error not_saved`,
   as did a child's `claim`, `draft`, `share` and a `send` outside a turn. Devices have to show that
   error. Is that enough for a call for help?
3. **A child who's left out of the family file never gets what's sent meanwhile,** even if it's
   urgent. Commenting out her line for one run did it, and Mum's `urgent` still got `ok`.
4. **An `alert` that answers a held message has no quote,** though the ticket asks for one. Mia sends
   `claim`, and Mum sends `say Come downstairs` and `alert mia 1 p5`. Mia gets just "yes", in answer to
   something that she can't see. This is the open question in NOTES.md.
5. **A draft can outlast its owner's wish.** An erased one was still in plain text in the data folder.
   A saved one goes to whoever next has a token for that name.
6. **A device whose position is out of date skips messages without warning.** NOTES.md says to start
   from 0 after a change of role, but nothing makes a device do so: Mia, made a relative, signed in at
   1 and never got the message that had been held. Nothing mentions that going back to a copy of the
   data does the same. With a copy that had one message, Mum sent `urgent Call me`, and Dad signed in
   at his old position of 2 and got `ready` without it. Should README.md warn of that?
7. **A relative's `seen 0` gets `ok`.** README.md lists `seen` as a child's command, which would make
   it `error wrong_role`. It does no harm, and a test expects the `ok`. Which is meant?

## 2027-01-08, at 5d9d0c0
No bug found. This review looked where the one above didn't, and that one's questions still stand.

### What was tried
All on the built broker, except the last item, which was simulated.
- A child's screen of 240,000 messages, mostly answers, in 128 MB of memory. An urgent message still
  took about 1 ms, even after a restart. Her own got through at once during a slow catch-up.
- Full memory, 12,000 connections that were reset, and strangers who took every slot with silence,
  a trickle of bytes or half a TLS handshake. Nothing leaked, and no signed-in device was dropped.
- The timer, while another of the child's devices raced it with `claim`, `pass` and `pace`.
- Writes that failed and then worked again, and a data folder that was moved, removed or replaced in
  use. One bit flipped in each `.table` file of a long chat never gave a wrong message (but see 1).
- Going back to the brokers from before `show` and before quotes, and forward again. The older one
  either opened the data or exited with 2, and nothing was lost.
- TLS 1.2 and 1.3 with three kinds of key, a key that doesn't match, and the TLS helper killed.
- Tokens that look like HTTP or aren't ASCII, `--data .`, a device that sends `urgent` and hangs up,
  a child made a relative and back, and README.md's first conversation on the `stet release` build.
- A clock set decades wrong, and an erased draft's removal across frequent restarts and on a full disk.

### For the owner to decide
Each was seen, and the worst is first. None breaks a rule in README.md or NOTES.md.
1. **One damaged old message can cut a child off, even from urgent ones.** With 8,000 messages held
   for Mia, one bit was flipped in the middle of `data/store/*.table`. The broker started as usual.
   When her `next` reached the damage, her device got `error down`, and again each time it signed in at
   its position, even after a restart. Mum's `urgent Taxi` got `ok`, but only reached Mia once her
   device skipped a position, which nothing tells it to do. A new relative's device stuck there too.
   Even a chat of one message has such a file within a day. The log says to restore it from a backup,
   but README.md only suggests a copy before an upgrade. Should a device be taken past a message that
   can't be read, or is it enough to tell the family to keep backups?
2. **Any `send` erases the draft, even one that has nothing to do with it.** Mia sent `claim 1` and
   `draft p1 p2 p3` from one device, and `send hi` from another. Her draft was gone from both, and "hi"
   went out as her answer to message 1. README.md says so, but that draft may have taken her many
   minutes. Should she have a way to say something quick, other than `urgent`, and keep it?
3. **One member's devices can lock out the rest.** With 256 file descriptors, the broker has 96 slots.
   Once Dad's open connections had taken those that were left, a child's new one got `error full`.
   An app that reconnects without closing could do that. Over TLS the line comes before the handshake,
   so the device only sees a TLS error. Should a member have a limit?
4. **On a full disk, a child can't slow her pace.** `pace 60` got `error not_saved`, which leaves the
   old pace in force. `pace tap` worked. NOTES.md names only `claim`, `draft` and `share` as commands
   that a full disk may refuse her. Should `pace` use the reserve?
