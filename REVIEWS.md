# Reviews

## 2027-01-08, at d600dbe
No bug found.

### What was tried
All on the built broker, except the full disk, which was simulated.
- Random conversations among two children and two relatives, on eight devices in both views, with
  kills between. Messages, quotes, statuses, word lists and refusals matched a model of README.md.
- The edges of the limits, odd text and white space, and two dozen odd family files.
- Four members sending 30,000 commands at once, and 150,000 held messages, which a relative caught up
  on in 1.3 s.
- The pace with two devices, a turn, a change of pace and a lost connection.
- Slow, half-closed and silent devices, half a line, half a TLS record, the longest quotes over TLS,
  300 bad tokens and 900 silent strangers.
- A kill or a stop while busy, a second broker on the same data, a linked data folder, and data from
  the first version. With each data file removed, cut or damaged, it kept every message or exited
  with 4.
- A full disk, where 3,000 urgent messages of 1,000 bytes got through, and outlasted a power cut.

### For the owner to decide
Each was seen, and the worst is first. README.md or NOTES.md allows 1 to 5, at least in part.
1. **A child can read the chat from before she joined.** Mum says `Adults only: surprise party`, and
   then Mia is added to the family file. Her screen starts empty, but `claim 1` and `share p1` get her
   `quote message 1 mum text Adults only: surprise party`. Any id will do. NOTES.md allows the quote,
   but doesn't say that she can fetch it for herself. Should that history be closed to her?
2. **On a full disk, a long urgent message reaches nobody.** One of 1,500 bytes got `error not_saved`,
   as did a child's `claim`, `draft`, `share` and a `send` outside a turn. Devices have to show that
   error. Is that enough for a call for help?
3. **A child who's left out of the family file never gets what's sent meanwhile,** even if it's
   urgent. Commenting out her line for one run did it, and Mum's `urgent` still got `ok`.
4. **An `alert` that answers a held message has no quote,** though the ticket asks for one. Mia sends
   `claim`, and Mum sends `say Come downstairs` and `alert mia 1 p5`. Mia gets just "yes", in answer to
   something that she can't see. This is the open question in NOTES.md.
5. **A draft can outlast its owner's wish.** An erased one was still in plain text in the data folder.
   A saved one goes to whoever next has a token for that name.
6. **A device whose position is out of date skips messages without warning.** NOTES.md says to start
   from 0 after a change of role, but nothing makes a device do so: Mia, made a relative, signed in at
   1 and never got the message that had been held. Nothing mentions that going back to a copy of the
   data does the same. With a copy that had one message, Mum sent `urgent Call me`, and Dad signed in
   at his old position of 2 and got `ready` without it. Should README.md warn of that?
7. **A relative's `seen 0` gets `ok`.** README.md lists `seen` as a child's command, which would make
   it `error wrong_role`. It does no harm, and a test expects the `ok`. Which is meant?
