# Notes

## Open questions
- May a brood learn from its own losses? The spec says that broods don't know the birds' appetite,
  yet scouts are pointless unless a brood hears what became of them. So a brood knows its own four
  counts, and may guess from those. It isn't told its points, which would give the other brood away.
  In about two films in five, a brood that's still waiting has lost exactly the birds' appetite and
  has a survivor, so it knows that they're full. The alternative is to tell it only how many are
  still buried, which would leave the Scouts and the Skeptics with nothing to learn.
- What does a brood get for cicadas that are still buried at dawn? Here they stay buried and score
  nothing, just as if they had been eaten. It only happens to the Gentlefolk, who usually come last.
- Should the standings go by points or by wins? Here it's points, so on about four seeds in five
  some brood has won more matches than the one at the top.

## Rules that must always hold
1. Every cicada is always counted as buried, climbing, eaten or safe, and only ever moves forward.
2. Both broods decide at once. Neither sees the other's choice or knows the birds' appetite.
3. The birds never eat more than their appetite, and nobody gets past a bird that's still hungry.
4. No two cicadas share a perch, and a latecomer never gets a better branch than an earlier one.
5. Every pairing is played once, and the standings add up what happened.
6. The match that's filmed is the closest one.
7. The film shows that match exactly as played, and no title card says anything untrue of it.

## Other rules that a user would notice
- Every brood waits through the first two turns, so "Still nobody moved." is true of every film.
- A seed draws one appetite for all 28 matches, and each brood's habits: when it starts on its plan,
  when its nerve goes and how many scouts it sends. A brood remembers nothing between matches.
- A brood never plays itself.
- Everyone who comes out is eaten or safe by the end of that turn, even the last.
- The Gentlefolk never go until they've heard 40 footsteps, and so can miss the dawn. Every other
  brood is out by the last turn.
- Broods with equal points are ranked by matches won, and then in the order of the `Strategy` table.
- Of equally close matches, the film shows the one with the fewest still turns, and then the first.
- A card only puts a rush down to footsteps if they're enough to send that brood out.
- The film hurries through still turns, but leaves none out.
