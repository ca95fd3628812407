// The turns of a night. The code counts them from 0, while README.md and the rules in a file of
// broods count them from 1.

// A turn is half an hour. The first begins at midnight, and dawn follows the last.
pub const turns_per_night = 12

// Nobody wants to be first out, so every night opens with this many turns of stillness.
pub const opening_turns = 2

pub type Turn = Int where 0 <= it < turns_per_night
