# Notes

## Open questions
The spec is silent on these. Each has the answer that the program gives today.
- **Should a turn ever run out?** It doesn't, since a time limit would hurry the child. So if a child
  walks away, chatter stays held until they come back. Urgent messages still get through.
- **Who decides what's urgent?** Whoever sends it, with no limit on how often.
- **Should a relative's text be turned into symbols for the child?** It isn't, since that would be
  guessing. It arrives as text, for the child's device to show or speak.
- **Who may change a child's vocabulary?** Only that child's own devices.

## Rules that must always hold
1. Nobody sees my unfinished message unless I choose to share it.
2. My symbols arrive in the order that I put them in, with no word added, dropped or corrected.
3. While I have the turn, no new chatter reaches my screen unless I ask for it.
4. Every held message reaches me, once, in the order that it was sent, and at my pace.
5. An urgent message is never held.
6. My turn waits for me, and my answer stays tied to the message that I was answering.
7. Only the family can read or write the chat, and nobody can speak as someone else.
