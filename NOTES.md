# Notes

## Open questions
- May a brood learn from its own losses? The spec says that broods don't know the birds' appetite,
  yet scouts are pointless unless a brood hears what became of them. So a brood knows its own four
  counts, and may guess from those. It isn't told its points, which would give the other brood away.
- What does a brood get for cicadas that are still buried at dawn? Here they stay buried and score
  nothing, just as if they had been eaten.

## Rules that must always hold
1. Every cicada is always counted as buried, climbing, eaten or safe, and only ever moves forward.
2. Both broods decide at once. Neither sees the other's choice or knows the birds' appetite.
3. The birds never eat more than their appetite, and nobody gets past a bird that's still hungry.
4. No two cicadas share a perch, and a latecomer never gets a better branch than an earlier one.
5. Every pairing is played once, and the standings add up what happened.
6. The match that's filmed is the closest one.
7. The film shows that match exactly as played, and no title card says anything untrue of it.
