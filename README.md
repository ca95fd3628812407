# After You, After Seventeen Years

Eight broods of cicadas wait under the soil, each hoping that another will go first and fill the
birds. This command plays every pairing, prints the standings and saves the closest match as a silent
film: an animated SVG of a minute or two, which loops in a web browser. The film flickers faintly.

    stet build                             # builds tmp/main
    tmp/main                               # prints the standings, and saves standoff.svg
    tmp/main --seed 6 --out bluff.svg      # another night, on which the Bluffers try their luck

The same seed always gives the same standings and film. The default is 17. An existing film is
replaced. The command exits with 1 if it can't save the film, and with 2 for a wrong option.

## The game
- A match is two broods of 40, and twelve half-hour turns from midnight to dawn.
- In each turn both broods choose at once to **wait**, to **send** some cicadas out or to **feint**,
  which is to stamp about and stay buried. Each then hears how many footsteps the other made, and
  can't tell a feint from the real thing.
- Those who come out reach the tree in a random order. The birds swallow the first 16 to 24 of the
  night, and then they're full. No brood is told the number.
- The rest take the best perch that's free. There are 6 worth five points, 12 worth four, 16 worth
  three, 20 worth two and 26 worth one. Whoever is still buried at dawn scores nothing.
- The standings go by total points, and give each brood's rule. The closest match is the one with the
  smallest gap in points.

## What's proved
- A brood's buried, climbing, eaten and safe always add up to 40. The buried never grow in number,
  and the eaten and the safe never shrink.
- The birds never eat more than their appetite, and nobody is safe until they're full.
- Each survivor takes the next free perch and scores its points. No two perches are the same place on
  a branch, and a later one is never worth more.
- Both moves of a turn are chosen before either is made. A brood's move depends only on its own rule
  and habits, its own four counts and the number of footsteps that it heard in earlier turns.
- A brood only moves cicadas that are still buried, and never in the first two turns.
- The match that's picked as closest has the smallest gap of all that it's picked from.

## What's only tested
- That each strategy does what its rule says, that as many come out as were sent, and that neither
  side is favored.
- That every pairing is played once, that the standings add up and that the match picked is the one
  that's saved.
- That the film shows the match as played. The tests play back the SVG's own text, and compare each
  cicada, the scoreboard and the footsteps with the record of every turn. They check the title cards
  against the record too. A Python 3 script checks that the file is well formed and all gray.

How the film looks was checked by eye, in Chromium only.

## The code
In src/, `brood`, `field`, `strategy`, `standoff` and `tournament` play the game. `screenplay` turns
the record of a match into shots and cards, and `film` shoots them, with a module for each layer of
the picture. The fixed drawings are in src/art/.
