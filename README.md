# After You, After Seventeen Years

Eight broods of cicadas wait under the soil, each hoping that another will go first and fill the
birds. This command plays every pairing, prints the standings and saves the closest match as a silent
film: an animated SVG of a minute or two, which loops in a web browser. The film flickers faintly.

    stet build                             # builds tmp/main
    tmp/main                               # prints the standings, and saves standoff.svg
    tmp/main --seed 6 --out bluff.svg      # another night, on which the Bluffers try their luck
    tmp/main --broods broods.txt           # enters broods of your own (see below)
    tmp/main --film Hotheads,Stragglers    # films that match in place of the closest (see below)

The same seed always gives the same standings and film. The default is 17. If the film goes where
standard output does, as with `--out /dev/stdout | gzip`, the standings are printed to standard error.
An option that's given more than once is refused, in its short or long form, even with the same value.

The film replaces an ordinary file only if that file is empty or begins with `<svg`. Any other, or one
that can't be read, is refused. This goes for standoff.svg too, and through links. **An SVG that isn't a
film may still be replaced.** Pipes, devices and `--out /dev/stdout >> FILE` replace nothing, so they
aren't checked.

The command exits with 1 if it can't save the film or write to standard output. If it refuses an option,
a file of broods or to replace a file, it says why, exits with 2, prints no standings and changes no file.

## The game
- A match is two broods of 40, and twelve half-hour turns from midnight to dawn.
- In each turn both broods choose at once to **wait**, to **send** some cicadas out or to **feint**,
  which is to stamp about and stay buried. Each then hears how many footsteps the other made, and
  can't tell a feint from the real thing.
- Those who come out reach the tree in a random order. The birds swallow the first 16 to 24 of the
  night, and then they're full. No brood is told the number.
- The rest take the best perch that's free. There are 6 worth five points, 12 worth four, 16 worth
  three, 20 worth two and 26 worth one. Whoever is still buried at dawn scores nothing.
- The standings go by total points, and give each brood's rule. The closest match is the one with the
  smallest gap in points.

## Broods of your own
`-b FILE` or `--broods FILE` enters one to eight broods beside the built-in ones. Save this as
broods.txt, and run `tmp/main --seed 6 --broods broods.txt`:

    # Blank lines, and lines like this one, are skipped.
    brood Lurkers: let the others feed the birds
      send all if safe > 0
      send 2 if heard > 11 and buried = 40
      feint 20 if turn = 3
      send all if turn = 6

- The file is UTF-8, and extra spaces don't matter. A line ends at a line feed, a carriage return, or a
  carriage return and then a line feed, which count as one. A file may mix them.
- A name is 1 to 12 ASCII letters, and differs from every other brood's, ignoring case. The motto is 1
  to 50 printable characters. Up to 20 rules follow, one a line.
- A rule is `wait`, `send N` or `feint N`, where N is 1 to 40 or `all`. It may go on with `if` and
  tests joined by `and`. A test is one of these words, then `<`, `=` or `>`, then a number from 0 to 999.

| Word | Its value |
|-|-|
| `turn` | this turn, from 1 to 12 |
| `heard` | the other brood's footsteps in the turn before |
| `total` | the other brood's footsteps in all earlier turns |
| `buried`, `eaten`, `safe` | the brood's own counts |

Every brood waits through turns 1 and 2. After that, yours follows its first rule whose tests all hold,
and waits if there's none. A move takes at most those still buried. Your brood may miss the dawn.

After the standings comes each match that has an entered brood, and by default the film is of the
closest of those. Here the Lurkers come fifth, and the text ends:

    Lurkers 78, Gentlefolk 92

    Closest match with an entered brood: Lurkers 87, Skeptics 83.

If the file can't be read, has no brood, has a bad line or is where the film would go, the command
says so, with the number of a bad line. It exits with 2, prints no standings and saves no film.

## Choosing the match to film
`-f FIRST,SECOND` or `--film FIRST,SECOND` films the match between any two of the night's broods, built
in or entered. FIRST is on the left, in bowlers, and SECOND on the right, in top hats. Either way round,
it's the match that the standings count. Case doesn't matter, nor do spaces around a name.

The text gets one more line, so `tmp/main --seed 6 --broods broods.txt --film "echoes, lurkers"` ends:

    Closest match with an entered brood: Lurkers 87, Skeptics 83.
    Filmed: Echoes 78, Lurkers 92.

If the value isn't two names with a comma between them, names one brood twice or has a name that isn't
playing, the command says so. It exits with 2, prints no standings and saves no film.

## What's proved
These hold for every seed, and whatever broods are entered.

**A match,** as it's recorded for the standings and the film:
- A brood's buried, climbing, eaten and safe always add up to 40. The buried never grow in number,
  and the eaten and the safe never shrink.
- It has twelve turns, each starting where the last one ended. In each, as many come out as were
  sent, a wait or a feint moves nobody, and nobody is left climbing. A brood's counts and points
  change by just what that turn's arrivals show.
- The birds eat the first that come, and never more than their appetite. The rest take the perches in
  order, and score the points given above. No two get the same place on a branch, and a latecomer's
  is never worth more.
- Both moves of a turn are chosen before either is made. A brood's move depends only on its own rule
  and habits, its own four counts and the number of footsteps that it heard in earlier turns.
- A brood only moves cicadas that are still buried, and never in the first two turns. Only the
  Gentlefolk and entered broods can have any still buried at dawn.
- After those two turns, an entered brood makes the move of its first rule whose tests all hold, cut
  down to those still buried. It waits if no rule holds, or none are buried.

**The tournament:**
- Every two broods meet once, and none meets itself. All matches have the same appetite, from 16 to 24,
  and a brood has the same habits or rules in each. Playing them never panics.
- A match doesn't depend on who else is entered. The built-in broods' 28 are decided by the seed alone,
  and each of the rest by the seed, its two broods and which of them plays on the left. When two entered
  broods meet, it's only tested that the one that's earlier in the file always plays on the left.
- The standings have one row for each brood, whose seven numbers are its totals over the matches. They
  go by points, then by wins, and then by the order of the `Strategy` table, with entered broods after
  those, in order.
- The closest match has the smallest gap in points. A tie goes to the one with the fewest turns in which
  both broods waited, and then to the first played. If broods are entered, only their matches count.

**The match that's filmed:**
- Without `--film`, it's the closest match.
- With `--film`, it's the night's match between the two broods named, with the first on the left. If
  they have to swap sides, each keeps its moves, counts and points in every turn, and each cicada its
  fate and its place in the queue.
- If `--film` isn't the names of two different broods that are playing, with a comma between them, no
  film is saved. If it is, the search for their match never refuses it.

**The file of broods** gives one to eight broods if it's accepted, and their names differ from each
other's and the built-in ones', ignoring case. The rest is only tested: which files are accepted, that
the broods and rules that play are those in the file, and that a refused file saves no film.

**The file that the film replaces.** The command saves at most one file. If an ordinary file is already
there, it's only replaced if it was empty or began with `<svg` when it was looked at, just before the
save. That leaves out a path that's taken for a link to standard output or error. Telling those from
other links is only tested.

**The reason for an entered brood's rush** fits the counts and footsteps that it's worked out from. It's
never footsteps after a silent turn, a survivor when there's none, or the last minute before the last
turn. That the film works it out from the right turn, and that the brood's rule asked for it, is only
tested.

**The film's plan:** the list of shots has every turn once, in order. When a turn is timed for the
screen, each cicada that came out keeps its brood, its fate and its place in the queue.

The proofs stop there. They say which match a film is of, but not that a film gets made or saved, or
that it follows its plan. They don't say that the printed table is the standings of all the matches, or
that the cards' words are true. They only rule out a panic while the matches are played.

## What's only tested
- That each strategy does what its rule says, by examples and against a plain model. That neither
  side tends to reach the tree first when both come out together, and that a brood's habits don't
  follow from the birds' appetite.
- Reading a file of broods, each of its limits and each message, and that no rule is lost however the
  lines end. That the film never replaces that file, by any name or link. The order in which entered
  broods' matches are listed.
- That a repeated option is refused.
- That the film does replace an empty file or an SVG, and goes down a pipe or after `>>`. The message
  and the exit code for a file that's in the way. One that can't be read is only tried on a simulated disk.
- The words of the `Filmed:` line, and that the film names FIRST first. The message and the exit code
  for a `--film` that's refused, and that no standings are printed.
- That the printed text and the saved file are those of the seed's tournament, and that both arrive
  whole through pipes, links and redirections.
- That the film shows the match as played. The tests play back the SVG's own text, and compare each
  cicada, the scoreboard and the footsteps with the record of every turn. They also work out what's
  visible in a frame, and where, and check:
  - that each name is beside its own counts, and each brood wears the hats that its card says
  - that the tags on the branches add up to the points
  - that footsteps are shown over the brood that hears them, unless it had nobody buried when the turn
    began
  - that cicadas reach the tree in order, that a bird stoops for each one that's eaten, and that the
    birds only sit back once they're full
  - the close-ups, the sunrise, and that a card covers the picture
- That every line of every title card is true of the record, including the reason it gives for a rush.
  A motto is only quoted, since a match may not bear it out.
- That names and mottoes appear as typed, and that wide ones are set smaller. Whether they then fit
  was measured by hand, in Chromium with two fonts.
- That the file is well formed and all gray, by a Python 3 script.

The tests' player is a model of a browser. It knows where a drawing stands, but not how it looks, and
only solid rectangles hide things from it. How the film looks was checked by eye, in Chromium only.

## What's checked as it runs
Making the film stops with a panic, and saves nothing, if an animation's steps are out of order or
run past the end, or if the birds are shown eating more than their appetite.

## The code
In src/, `brood`, `field`, `standoff` and `tournament` play the game, and `standings` ranks the broods.
`turns` has the night's length, and `decision` what a brood knows and can do.
A `player` is built in, from `strategy`, or is an `entrant` that `brood_file` has read. `rules` says what a true record of a match
is, and `fair_play` proves what can't happen in one. `film_choice` finds the match to film.
`screenplay` turns the record into shots and
cards, and `film` shoots them, with a module for each layer of the picture. The fixed drawings are in
src/art/. `destination` decides where the film may go, and saves it. The film's tests watch it through
`projector` and `viewer`.
