# Notes

## Rules that must always hold
1. Every cicada is always counted as buried, climbing, eaten or safe, and only ever moves forward.
2. Both broods decide at once. Neither sees the other's choice or knows the birds' appetite. A brood
   may learn from its own counts.
3. The birds never eat more than their appetite, and nobody gets past a bird that's still hungry.
4. No two cicadas share a perch, and a latecomer never gets a better branch than an earlier one.
5. Every pairing is played once, and the standings add up what happened.
6. A match comes out the same whichever other broods are entered, and whatever their rules.
7. An entered brood does just what its rules say, and is bound by the game like any other.
8. The match that's filmed is the closest one, or with `--broods` the closest that has an entered
   brood. With `--film`, it's that of the two broods named, with the first on the left, and the text
   only differs by one more line at its end.
9. The film shows that match exactly as played, and no title card says anything untrue of it. Naming
   the broods the other way round swaps their sides, and changes nothing that happened.
10. If the file of broods or the value of `--film` is refused, no standings are printed and no film
    is saved.
11. The film never replaces the file of broods, nor a file that has something in it and doesn't begin
    with `<svg`. But a link to the file that standard output or error is writing to stands for that
    stream. So `--out /dev/stdout` goes wherever the shell has sent standard output, unless that's the
    file of broods. After `>>` the film is added to the file, and after `1<>` it's written over it.
12. No option, and no line of the file of broods, is dropped without a word, except blank lines and
    comments.

## Other rules that a user would notice
- The seed draws each built-in brood's habits: when it starts on its plan, when its nerve goes and how
  many scouts it sends. A brood remembers nothing between matches.
- In a match with an entered brood, the order of those who come out together is drawn from the seed
  and the two names, left first. So renaming a brood, or swapping two in the file, changes its luck.
- The Gentlefolk never go until they've heard 40 footsteps.
- Of a brood's moves, only its first feint, its first party and its rush get a card. A rush empties the
  burrow, and is at least twice any party that the brood sent before.
- A card only puts a built-in brood's rush down to footsteps if they're enough to send it out.
- A card gives a reason for an entered brood's rush only if the rule that it followed needed it: the
  last turn, a survivor, or the footsteps of the turn before. Otherwise they just "ran for it".
- The verdict's sentence names the winner alone, and the score under it has the left brood first.
- The film hurries through turns in which both broods wait.
- In the film, a motto has a line to itself, and any emoji in it is gray.
- A motto's characters are Unicode code points. Tabs, control characters, invisible formatting marks
  and unassigned code points aren't printable.
- A run of spaces inside a motto counts as one, both in what's shown and toward the 50 characters.
- In a file of broods, keywords are in lower case, a comment takes a whole line, tabs count as spaces
  outside a motto, and `turn=3` needs no spaces. Only the first bad line is reported.
- Tabs and line ends around a name in `--film` count as spaces. A message shows about the first 1,000
  bytes of a bad name.
- Only one refusal is reported. The file of broods is looked at first, then `--film`, and last the file
  that the film would replace.
- That file isn't locked, so what another program puts there just before the save may be replaced.
- `<svg` has to be a file's first four bytes, so one that begins with `<?xml` or a space is refused.
- A file's own name never stands for a stream, so `--out notes.txt >> notes.txt` is refused.
