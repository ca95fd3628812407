# Notes

## Open questions
- Does rule 12 go for a file that the shell has opened to be overwritten, as in
  `--out /dev/stdout 1<> notes.txt`? Here the film goes wherever standard output does, as it does after
  `>`, so it overwrites that file.

## Rules that must always hold
1. Every cicada is always counted as buried, climbing, eaten or safe, and only ever moves forward.
2. Both broods decide at once. Neither sees the other's choice or knows the birds' appetite. A brood
   may learn from its own counts.
3. The birds never eat more than their appetite, and nobody gets past a bird that's still hungry.
4. No two cicadas share a perch, and a latecomer never gets a better branch than an earlier one.
5. Every pairing is played once, and the standings add up what happened.
6. The match that's filmed is the closest one, or with `--broods` the closest that has an entered
   brood. With `--film`, it's that of the two broods named, with the first on the left.
7. The film shows that match exactly as played, and no title card says anything untrue of it. Naming
   the broods the other way round swaps their sides, and changes nothing that happened.
8. A match comes out the same whichever other broods are entered, and whatever their rules.
9. An entered brood does just what its rules say, and is bound by the game like any other.
10. If the file of broods or the value of `--film` is refused, no standings are printed and no film
    is saved. The film never replaces that file.
11. `--film` adds one last line to the text, and changes no other.
12. The film never replaces a file that has something in it and doesn't begin with `<svg`.
13. No option, and no line of the file of broods, is dropped without a word, except blank lines and
    comments.

## Other rules that a user would notice
- Every brood waits through the first two turns, so "Still nobody moved." is true of every film.
- A seed draws one appetite for all matches, and each built-in brood's habits: when it starts on its
  plan, when its nerve goes and how many scouts it sends. A brood remembers nothing between matches.
- In a match with an entered brood, the order of those who come out together is drawn from the seed
  and the two names, left first. So renaming a brood, or swapping two in the file, changes its luck.
- A brood never plays itself.
- Everyone who comes out is eaten or safe by the end of that turn, even the last.
- The Gentlefolk never go until they've heard 40 footsteps, and so can miss the dawn. Every other
  built-in brood is out by the last turn.
- Broods with equal points are ranked by matches won, and then in the order of the `Strategy` table,
  with entered broods after those, in file order.
- Of equally close matches, the film shows the one with the fewest still turns, and then the first.
- A card only puts a built-in brood's rush down to footsteps if they're enough to send it out.
- A card gives a reason for an entered brood's rush only if the rule that it followed needed it: the
  last turn, a survivor, or the footsteps of the turn before. Otherwise they just "ran for it".
- In the film, every motto is in quotation marks, on a line to itself, and any emoji in it is gray.
  Words too wide for their place are set smaller.
- A motto's characters are Unicode code points. Tabs, control characters, invisible formatting marks
  and unassigned code points aren't printable.
- A run of spaces inside a motto counts as one, both in what's shown and toward the 50 characters.
- In a file of broods, keywords are in lower case, a comment takes a whole line, tabs count as spaces
  outside a motto, and `turn=3` needs no spaces. Only the first bad line is reported.
- Tabs and line ends around a name in `--film` count as spaces. If the file of broods is refused too,
  only the file's fault is reported. A message shows about the first 1,000 bytes of a bad name.
- The verdict's sentence names the winner alone, and the score under it has FIRST first.
- The file that the film would replace is looked at last, just before the save, so any other refusal
  comes first. It isn't locked, so what another program puts there in that moment may be replaced.
- `<svg` has to be a file's first four bytes, so one that begins with `<?xml` or a space is refused.
- A link to the file that standard output or error is writing to stands for that stream, so after `>>`
  the film is added. That file's own name doesn't, so `--out notes.txt >> notes.txt` is refused.
- Footsteps get no caption over a brood that had nobody buried when the turn began. One whose last
  cicadas leave in that turn still gets it.
- The film hurries through still turns, but leaves none out.
