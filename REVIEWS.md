# Reviews

## 2027-01-06, at e7c800c
**No bug found.**

### What was tried
- 1,500 nights with random seeds and up to eight random broods, some named like keywords. In each, one
  match was filmed both ways round and read back from the SVG by a separate script. The counts, points,
  footsteps, entered broods' moves and the cards on feints, volunteers and reasons for a rush agreed
  with the rules, and the score with the printed text. Taking the other broods out changed no film.
- About 70 odd files of broods: the edge of each limit, broken rules, repeated names, markup, many
  scripts, UTF-16 and the program's own output. Also README.md's example cut short at every byte. None
  caused a panic or a malformed film. A 22 MB file of rules took a second.
- Odd values of `--seed` and `--film`. Saving over the file of broods through links and standard
  streams, which is refused. A full disk for the standings, and eight runs saving one film at once.
- Twenty frames in Chromium, of a mirrored match and of the widest names and mottoes. There were no
  Hindi or Japanese fonts, so how those look wasn't seen.

### For the owner to decide
None of these breaks a written rule, but each could surprise a user.
1. **A repeated option drops the earlier one without a word.** `-b larks.txt -b owls.txt` enters only
   the Owls. `--film` does the same. Should a repeat be refused?
2. **The order of the file can decide who wins.** Give Larks and Owls the one rule `send all`. With
   `--seed 6`, the Larks win 97 to 73 if they're first in the file, and lose 81 to 89 if they're second.
   NOTES.md says that this changes their luck.
3. **Some ordinary mottoes are refused as not printable,** and the message doesn't say which character
   is at fault. Seen with a Japanese space (U+3000), no-break spaces (U+00A0, U+202F), Persian with
   U+200C, and the blackbird emoji, which has U+200D in it.
4. **A right-to-left motto's closing punctuation is at the wrong end.** The card for
   `brood A: שלום, אחריך בבקשה!` has the "!" on the right, where the sentence begins.
5. **A lone carriage return doesn't end a comment.** `brood A: m\n# note\rsend all\r` is accepted as a
   brood with no rules, which scores 0, though some editors show `send all` on a line of its own.
6. **Standings sent to standard error can be lost without warning.** `--out /dev/stdout 2>/dev/full`
   writes the film and exits with 0.
7. **NOTES.md's open question stands.** With README.md's broods, `--seed 6 --film echoes,lurkers` has
   "The Lurkers won by 14 points." above "Echoes 78, Lurkers 92", so that card names SECOND first.

### What's called proved
These four slips were made together in a scratch copy, and all 112 claims were still proved. The
committed program has none of them. README.md now says which part of each rule is proved.
- `read_entrants` treats a refused file as having no broods, so that a film is saved.
- `main` exits with 2 on a good `--film`.
- Two entered broods swap sides, and so change their luck, when a third is entered.
- `announce_rush` asks for a reason with the counts from after the rush.
