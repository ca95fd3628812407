# Notes

## Open questions
- Is a run of spaces inside a motto kept? Extra spaces don't matter, yet a motto appears as typed.
  Here a run counts as one space, both in what's shown and toward the 50 characters.

## Rules that must always hold
1. Every cicada is always counted as buried, climbing, eaten or safe, and only ever moves forward.
2. Both broods decide at once. Neither sees the other's choice or knows the birds' appetite. A brood
   may learn from its own counts.
3. The birds never eat more than their appetite, and nobody gets past a bird that's still hungry.
4. No two cicadas share a perch, and a latecomer never gets a better branch than an earlier one.
5. Every pairing is played once, and the standings add up what happened.
6. The match that's filmed is the closest one, or with `--broods` the closest that has an entered
   brood.
7. The film shows that match exactly as played, and no title card says anything untrue of it.
8. A match comes out the same whichever other broods are entered, and whatever their rules.
9. An entered brood does just what its rules say, and is bound by the game like any other.
10. If the file of broods is refused, no standings are printed and no film is saved. The film never
    replaces that file.

## Other rules that a user would notice
- Every brood waits through the first two turns, so "Still nobody moved." is true of every film.
- A seed draws one appetite for all matches, and each built-in brood's habits: when it starts on its
  plan, when its nerve goes and how many scouts it sends. A brood remembers nothing between matches.
- In a match with an entered brood, the order of those who come out together is drawn from the seed
  and the two names, left first. So renaming a brood, or swapping two in the file, changes its luck.
- A brood never plays itself.
- Everyone who comes out is eaten or safe by the end of that turn, even the last.
- The Gentlefolk never go until they've heard 40 footsteps, and so can miss the dawn. Every other
  built-in brood is out by the last turn.
- Broods with equal points are ranked by matches won, and then in the order of the `Strategy` table,
  with entered broods after those, in file order.
- Of equally close matches, the film shows the one with the fewest still turns, and then the first.
- A card only puts a built-in brood's rush down to footsteps if they're enough to send it out.
- A card gives a reason for an entered brood's rush only if the rule that it followed needed it: the
  last turn, a survivor, or the footsteps of the turn before. Otherwise they just "ran for it".
- In the film, an entered motto is in quotation marks, and any emoji in it is gray. Words too wide for
  their place are set smaller.
- A motto's characters are Unicode code points. Tabs, control characters, invisible formatting marks
  and unassigned code points aren't printable.
- In a file of broods, keywords are in lower case, a comment takes a whole line, tabs count as spaces
  outside a motto, and `turn=3` needs no spaces. Only the first bad line is reported.
- The film hurries through still turns, but leaves none out.
