# After You, After Seventeen Years

This command plays a small game of nerve, and makes a silent film of it. Broods of cicadas wait under
the soil, each hoping that another will go first and fill the birds. The command plays every pairing of
its eight broods, prints the standings and saves the closest match as an animated SVG. You can also
write broods of your own, and see how they do.

## Running it
Build the command, and run it from the project's folder:

    stet build
    tmp/main

It prints the night's standings:

    28 matches. The birds had room for 21 cicadas in each, but nobody was told.

    Brood       Points  Won  Drawn  Lost  Safe  Eaten  Buried  Their rule
    Bluffers       678    5      0     2   218     62       0  feint, and wait for somebody to believe it
    Echoes         641    4      0     3   207     73       0  rush when the other side rushes
    Skeptics       628    3      0     4   224     56       0  hear a rush, and send someone to check
    Stragglers     626    7      0     0   259     21       0  hold until the last minute
    Hotheads       582    1      0     6   139    141       0  all go early, whatever they hear
    Scouts         536    2      0     5   174    106       0  send up a few, and follow if any live
    Commuters      467    1      0     6   151    129       0  leave in even batches until dawn
    Gentlefolk     450    5      0     2   200      0      80  wait until the others have all gone

    Closest match: Scouts 81, Stragglers 90.

It also saves the film of that match as standoff.svg. **To watch it, open that file in a web browser.**
A film runs for about 46 to 90 seconds, and then starts again. It flickers faintly.

The seed decides the night, and the same seed always gives the same standings and film. The default is
17. This plays another night, on which the Bluffers try their luck, and saves its film as bluff.svg:

    tmp/main --seed 6 --out bluff.svg

## The game
- A match has two broods of 40, and twelve half-hour turns from midnight to dawn. This page counts the
  turns from 1.
- In each turn both broods choose at once to **wait**, to **send** some cicadas out or to **feint**,
  which is to stamp about and stay buried. Each then hears how many footsteps the other made, and
  can't tell a feint from the real thing. Every brood waits through turns 1 and 2.
- Those who come out reach the tree in a random order. The birds swallow the first 16 to 24 of the
  night, and then they're full. No brood is told the number.
- The rest take the best perch that's free. There are 6 worth five points, 12 worth four, 16 worth
  three, 20 worth two and 26 worth one. Whoever is still buried at dawn scores nothing.
- The standings go by total points, and then by matches won. Broods that are still level keep the order
  of the table in src/strategy.stet, and entered broods follow those, in the order of their file.
- The closest match has the smallest gap in points. A tie goes to the match with the fewest turns in
  which both broods waited, and then to the one that was played first.

## Broods of your own
`-b FILE` or `--broods FILE` enters one to eight broods beside the built-in ones. Save this as
broods.txt, and run `tmp/main --seed 6 --broods broods.txt`:

    # Blank lines, and lines like this one, are skipped.
    brood Lurkers: let the others feed the birds
      send all if safe > 0
      send 2 if heard > 11 and buried = 40
      feint 20 if turn = 3
      send all if turn = 6

After the standings comes each match that has an entered brood, and by default the film is of the
closest of those. Here the Lurkers come fifth, and the text ends:

    Lurkers 78, Gentlefolk 92

    Closest match with an entered brood: Lurkers 87, Skeptics 83.

The file is written like this:
- It's UTF-8, and extra spaces don't matter. A line ends at a line feed, a carriage return, or a
  carriage return and then a line feed, which count as one. A file may mix them.
- A brood begins with its name and its motto. A name is 1 to 12 ASCII letters, and differs from every
  other brood's, ignoring case. Up to 20 rules follow, one a line.
- A rule is `wait`, `send N` or `feint N`, where N is 1 to 40 or `all`. It may go on with `if` and
  tests joined by `and`. A test is one of these words, then `<`, `=` or `>`, then a number from 0 to 999.

| Word | Its value |
|-|-|
| `turn` | this turn, from 1 to 12 |
| `heard` | the other brood's footsteps in the turn before |
| `total` | the other brood's footsteps in all earlier turns |
| `buried`, `eaten`, `safe` | the brood's own counts |

From turn 3 on, your brood follows its first rule whose tests all hold, and waits if there's none. A
move takes at most those still buried. Your brood may miss the dawn.

A motto is 1 to 50 printable characters, and has these limits:
- No-break spaces and joiners are refused, so some Persian words and some emoji can't be used.
- Some scripts, such as Vietnamese and Arabic, are drawn stretched in the film.
- In a right-to-left motto, the closing punctuation lands at the wrong end.

## Choosing the match to film
`-f FIRST,SECOND` or `--film FIRST,SECOND` films the match between any two of the night's broods, built
in or entered. FIRST is on the left, in bowlers, and SECOND on the right, in top hats. Either way round,
it's the match that the standings count. Case doesn't matter, nor do spaces around a name.

The text gets one more line, so `tmp/main --seed 6 --broods broods.txt --film "echoes, lurkers"` ends:

    Closest match with an entered brood: Lurkers 87, Skeptics 83.
    Filmed: Echoes 78, Lurkers 92.

## Where the film goes
`-o FILE` or `--out FILE` saves the film somewhere other than standoff.svg. The film only replaces an
ordinary file if that file is empty or begins with `<svg`. This goes for standoff.svg too, and through
links. **An SVG that isn't a film may still be replaced.**

The film can also go to a pipe or a device. `--out /dev/stdout` sends it wherever the shell has sent
standard output, without looking at what's there. So `>> FILE` adds the film to that file, and
`1<> FILE` writes over it. If the film goes where standard output does, as with
`--out /dev/stdout | gzip`, the standings are printed to standard error.

## Refusals and exit codes
The command says why, exits with 2, prints no standings and changes no file if:
- An option is unknown, has a bad value or is given more than once, in its short or long form, even
  with the same value.
- The file of broods can't be read, has no brood, has a bad line or is where the film would go. The
  message gives the number of a bad line.
- The value of `--film` isn't two names with a comma between them, names one brood twice or has a name
  that isn't playing.
- The film would replace a file that it may not, or one that can't be read.

It exits with 1 if it can't save the film or write to standard output.

## What's proved
`stet prove` shows that these hold for every seed, and whatever broods are entered.

**A match is played by the rules.**
- A brood's buried, climbing, eaten and safe always add up to 40. The buried never grow in number, and
  the eaten and the safe never shrink.
- There are twelve turns, and each starts where the last one ended. As many come out as were sent, and
  all of them are eaten or safe by the end of that turn. Nothing else changes the counts or the points.
- The birds eat the first that come, and never more than their appetite. The rest take the perches in
  order, and score as above. No two share a perch, and a latecomer's is never worth more.
- Both moves are chosen before either is made. A brood's move depends only on its own rule and habits,
  its own counts and the footsteps that it heard in earlier turns.
- A brood only moves cicadas that are still buried, and never in the first two turns. Only the
  Gentlefolk and entered broods can miss the dawn. An entered brood follows its rules as described above.

**The tournament is fair, and adds up.**
- Every two broods meet once, and none meets itself. All matches have the same appetite, from 16 to 24,
  and a brood has the same habits or rules in each. Playing them never panics.
- The built-in broods' 28 matches are decided by the seed alone. Each of the rest is decided by the seed,
  its two broods and which of them plays on the left.
- The standings have one row for each brood, with its totals, in the order given above.
- An accepted file gives one to eight broods, whose names differ from each other's and from the built-in
  ones', ignoring case.

**The right match is filmed.**
- Without `--film`, it's the closest match. If broods are entered, only their matches count.
- With `--film`, it's the night's match between the two broods named, with the first on the left.
  Swapping their sides changes nothing that happened.
- The search for that match never refuses the names of two different broods that are playing, with a
  comma between them. With any other value, no film is saved.
- The film's list of shots has every turn once, in order. When a turn is timed for the screen, each
  cicada that came out keeps its brood, its fate and its place in the queue.
- The reason for an entered brood's rush fits the counts and footsteps that it's worked out from. It's
  never footsteps after a silent turn, a survivor when there's none, or the last minute too early.

**At most one file is saved.** An ordinary file is only replaced if it was empty or began with `<svg`
just before the save, or if its path is taken for a link to standard output or error.

## What's only tested
The proofs don't say that a film gets made or saved, or what's in it or in the printed text. They only
rule out a panic while the matches are played. `stet test --scripts` tests the following.

**The broods behave as described.**
- Each built-in brood does what its rule says, and its habits don't give away the birds' appetite.
- Neither side tends to reach the tree first. When two entered broods meet, the earlier in the file plays
  on the left.
- A file of broods is accepted or refused as described. The broods and rules that play are those in
  the file.

**The command prints, saves and refuses as described.**
- The printed text and the saved film are those of the seed's tournament, and both arrive whole through
  pipes, links and redirections.
- Each refusal gives its message and exit code, prints no standings and changes no file. A file that
  can't be read is only tried on a simulated disk.
- The film does replace an empty file or an SVG. It never replaces the file of broods, by any name, and
  no other link is taken for a link to standard output or error.

**The film shows the match as played.** The tests play back the SVG, and compare it with the record.
- The cicadas, the scoreboard, the hats, the birds and the branches' tags agree with every turn. The
  close-ups, the cards and the sunrise come when they should.
- Footsteps are captioned over the brood that hears them, unless it had nobody buried when the turn began.
- Every line of every card is true, including the reason for a rush. A motto is only quoted, since a
  match may not bear it out.
- Names and mottoes appear as typed, and wide ones are set smaller. The file is well formed and all gray.

The tests' model of a browser knows where a drawing stands, but not how it looks. How the film looks, and
whether wide words fit, was checked by hand, in Chromium only.

A few things are checked on every run. Making the film stops with a panic, and saves nothing, if an
animation's steps are out of order or run past the end, or if the birds eat more than their appetite.

## The code
The modules are in src/, with their tests beside them. NOTES.md has the rules that a change has to keep.
- `main` has the command's steps. `report` writes the text, and `destination` decides where the film may
  go and saves it. The command's tests are in main.tests, and in a main_*.tests for each larger option.
- `standoff` plays one match, on a `field` that has two `brood`s and a `tree`. `tournament` plays every
  pairing, `standings` ranks the broods and `film_choice` finds the match to film.
- A `player` is built in, from `strategy`, or is an `entrant` that `brood_file` has read. `decision` has
  what either may know and do, and `turns` has the night's length. The code counts turns from 0.
- `rules` says what a true record of a match is, and `fair_play` proves what can't happen in one.
- `screenplay` turns the record into shots and cards, and `film` shoots them, with a module for each
  layer of the picture. The fixed drawings are in src/art/. The film's tests watch it through
  `projector` and `viewer`, and take their broods and matches from `fixtures`.

The Python 3 scripts in test/ try the built command, and share the helpers in test/program.py.
