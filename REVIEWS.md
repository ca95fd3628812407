# Reviews

## 2027-01-06, at e7c800c
**No bug found.**

### What was tried
- 1,500 nights with random seeds and up to eight random broods, some named like keywords. In each, one
  match was filmed both ways round and read back from the SVG by a separate script. The counts, points,
  footsteps, entered broods' moves and the cards on feints, volunteers and reasons for a rush agreed
  with the rules, and the score with the printed text. Taking the other broods out changed no film.
- About 70 odd files of broods: the edge of each limit, broken rules, repeated names, markup, many
  scripts, UTF-16 and the program's own output. Also README.md's example cut short at every byte. None
  caused a panic or a malformed film. A 22 MB file of rules took a second.
- Odd values of `--seed` and `--film`. Saving over the file of broods through links and standard
  streams, which is refused. A full disk for the standings, and eight runs saving one film at once.
- Twenty frames in Chromium, of a mirrored match and of the widest names and mottoes. There were no
  Hindi or Japanese fonts, so how those look wasn't seen.

### For the owner to decide
None of these breaks a written rule, but each could surprise a user.
1. **A repeated option drops the earlier one without a word.** `-b larks.txt -b owls.txt` enters only
   the Owls. `--film` does the same. Should a repeat be refused?
2. **The order of the file can decide who wins.** Give Larks and Owls the one rule `send all`. With
   `--seed 6`, the Larks win 97 to 73 if they're first in the file, and lose 81 to 89 if they're second.
   NOTES.md says that this changes their luck.
3. **Some ordinary mottoes are refused as not printable,** and the message doesn't say which character
   is at fault. Seen with a Japanese space (U+3000), no-break spaces (U+00A0, U+202F), Persian with
   U+200C, and the blackbird emoji, which has U+200D in it.
4. **A right-to-left motto's closing punctuation is at the wrong end.** The card for
   `brood A: שלום, אחריך בבקשה!` has the "!" on the right, where the sentence begins.
5. **A lone carriage return doesn't end a comment.** `brood A: m\n# note\rsend all\r` is accepted as a
   brood with no rules, which scores 0, though some editors show `send all` on a line of its own.
6. **Standings sent to standard error can be lost without warning.** `--out /dev/stdout 2>/dev/full`
   writes the film and exits with 0.
7. **NOTES.md's open question stands.** With README.md's broods, `--seed 6 --film echoes,lurkers` has
   "The Lurkers won by 14 points." above "Echoes 78, Lurkers 92", so that card names SECOND first.

### What's called proved
These four slips were made together in a scratch copy, and all 112 claims were still proved. The
committed program has none of them. README.md now says which part of each rule is proved.
- `read_entrants` treats a refused file as having no broods, so that a film is saved.
- `main` exits with 2 on a good `--film`.
- Two entered broods swap sides, and so change their luck, when a third is entered.
- `announce_rush` asks for a reason with the counts from after the rush.

## 2027-01-06, at 646f516
**No bug found.** This review looked where the one above didn't. It didn't check what's called proved.

### What was tried
- The printed text of 2,000 nights with random broods, and seeds that were small, negative or huge. A
  separate script checked the points, wins, draws and losses, the order of the standings and of the
  matches, and the closest match, with its tie-break in 399 nights. It also replayed 34,791 matches in
  which luck plays no part, and got the same scores.
- That nothing changed for those who don't use the new options. On 500 seeds, the text and the film are
  byte for byte those of the builds from before `--broods` (39315b3) and before `--film` (503783e).
- Nine whole films in Chromium, read about ten times a second, some on their second or 21st loop. The
  counts always added up to 40, and agreed with the cicadas eaten and perched. Also a film playing in
  real time in an `<img>`, and one in a phone's window and in a very wide one.
- Every printable character of Unicode 14 in a motto. Each reached the standings and a well-formed film
  unchanged. For 5,034 of them, a motto of 50 was measured in Chromium with two fonts. Only some
  combining marks were too wide for the card.
- About 45 ways of giving options and paths, including named pipes, a reader or a writer that stalls
  for 70 seconds, a closed standard output, and a save that fails partway, which keeps the old film.

### For the owner to decide
The seven points above still stand. Of these, 8 and 9 come closest to breaking a written rule.

8. **A built-in brood's motto is given as a fact, even when the film contradicts it.** With
   `--seed 6 --film Bluffers,Gentlefolk`, a card says "The Gentlefolk, in top hats, wait until the others
   have all gone." Then all 40 go while every Bluffer is still buried. On 28 of seeds 0 to 499, such as 9,
   the default film has that card, and the two broods go together. NOTES.md's rule 7 forbids an untrue
   card. This isn't counted as a bug, since the card gives their plan and the feint is meant to fool
   them. Should these mottoes be in quotation marks too?
9. **Some mottoes are stretched, though they'd fit as they are.** `Mời bạn đi trước, chúng tôi sẽ đợi` is
   drawn 1.4 times its natural width, and Arabic with vowel marks, `تَفَضَّلْ أَنْتَ أَوَّلًا`, 2.6 times. A
   motto of `a` and 49 of U+030A is drawn 21 times as wide, and its marks pile up over both broods'
   names. That one doesn't fit its place, but isn't counted, since it would only be typed as a prank.
10. **A card can blame footsteps for a rush that would have happened anyway.** Give Larks the rules
    `send all if heard > 0 and turn = 10` and `send all if turn = 10`. `--film Larks,Commuters` says
    "Footsteps overhead! The Larks ran for it." NOTES.md allows this, as only the rule followed counts.
11. **A brood's main rush can go without a card.** Give Larks `send 1 if turn = 3` and
    `send 38 if turn = 5`. `--film Larks,Stragglers` has a card for the one volunteer, and none for the
    38. Nor do the last 26 get one with `send 14 if turn = 3` and `send all`.
12. **Point 1 can cost a file.** `-b a.txt -b b.txt --out a.txt` replaces the broods in a.txt with the
    film, and exits with 0. With a single `-b a.txt`, that's refused.
13. **Point 6 needs no full disk.** `tmp/main > standoff.svg 2>&1` saves the film and exits with 0, and
    the standings are lost.

## 2027-01-07, at a36264e
**No bug found.** This review looked where the two above didn't. It didn't check what's called proved.

### What was tried
- The program that `stet release` makes. On 3,000 nights, most with random broods, its text and film
  were byte for byte those of `stet build`'s. In each film, the ids were unique, every reference had
  its target, and every animation's times were in order. The 16 given cases pass too.
- 900 runs interrupted, terminated or killed at a random moment. The film was always the whole old one
  or the whole new one. A third left a temporary file, which the next save removed.
- About 60 ways of running it: on a terminal, a socket or a non-blocking pipe, in a deleted folder, with
  few descriptors, with odd or very long file names, and through dangling or looping links. A private
  film stays private, `>>` keeps what was there, and the file given to `--broods` was never replaced.
- That the film is black and white on screen, and not just in its text. About 14,000 characters in
  mottoes, emoji among them, gave no colored pixel in Chromium with a color emoji font. With the gray
  filter taken out, they did.
- That luck is even. Four broods with the one rule `send all` met on 24,000 seeds, and in no pairing
  did a side win more often than chance allows. On 4,000 seeds, each appetite came up about equally.
- Files of broods joined by `cat`, rules that can never hold, and about 20 more mistyped values of
  `--film`. A file of 50 million blank lines took a second, and 815 MB of memory.

No other browser was at hand. All runs were as root, so a file or folder that's denied wasn't tried.

### For the owner to decide
The 13 points above still stand, since the program hasn't changed. None of these breaks a written rule.

14. **`-o` typed for `-b` costs the file of broods.** `tmp/main -o broods.txt` replaces it with the film,
    and exits with 0. README.md says that an existing film is replaced, but so is any other file.
    Should one that isn't an SVG be refused?
15. **A rule that can never be followed is accepted without a word.** Larks with the one rule
    `send all if turn = 1` never come out, and score 0. So it goes for `turn = 0` and `turn = 13`.
    README.md does say that every brood waits through turns 1 and 2. Should there be a warning?
16. **Joining two good files of broods can lose a brood.** If a.txt ends in a comment with no line end,
    `cat a.txt b.txt` puts b.txt's first heading inside that comment. That brood isn't entered, its rules
    go to the brood before it, and the exit code is 0.
17. **Joining them can also be refused, for a fault that can't be seen.** If b.txt begins with a
    byte-order mark, its `brood` line gets "a line has to begin with brood, wait, send, feint or #". So
    does a rule that's indented with no-break spaces, as when it's pasted from a web page.
18. **A motto can be blank, or close its own quotation marks.** U+FE0F alone is accepted, and its card
    has quotation marks around nothing. `x” The Owls lie. “y` is shown as `“x” The Owls lie. “y”`, so that
    the middle reads as the film's own words. Both would only be typed as a prank.
19. **Some films are shorter than README.md's "a minute or two".** The 3,000 ran from 47 to 90 seconds.
