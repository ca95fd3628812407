// Plays one match between two broods, from midnight to dawn, and keeps a record of it.
import random
import ./brood { Count }
import ./decision { Move, View }
import ./field { Appetite, Fate, Field }
import ./player { Player }
import ./rules
import ./sides { Pair, Side }
import ./turns { Turn, turns_per_night }

// One cicada reaches the foot of the tree.
pub data Arrival { side: Side, fate: Fate }

// What happened in one turn. The arrivals are in order, and `after` is how the turn ended.
pub data Round { moves: Pair<Move>, arrivals: List<Arrival>, after: Field }

pub data Match { players: Pair<Player>, rounds: List<Round>, at_dawn: Field }

// A match in progress. `heard` is what each side has heard of the other.
pub type Standoff { players: Pair<Player>, field: Field, heard: Pair<List<Count>> }
  // Nobody is left climbing between turns.
  claim @field.broods.left.climbing == 0 and @field.broods.right.climbing == 0

fn Standoff.view(self, side: Side) -> View {
  View { own: @field.broods.of(side), heard: @heard.of(side) }
}

fn Standoff.is_night(self) -> Bool { max(@heard.left.size, @heard.right.size) < turns_per_night }

fn Standoff.choices(self) -> Pair<Move> {
  require @is_night()

  Pair { left: @players.left.choose(@view(:left)), right: @players.right.choose(@view(:right)) }
}

// Change the birds, the other brood and whatever it's about to do, and a brood still makes the same
// move, as long as it has heard the same footsteps and its own counts are the same.
pub proof fn broods_decide_blind(a: Standoff, b: Standoff, side: Side) {
  require a.is_night() and b.is_night()
  require a.players.of(side) == b.players.of(side)
  require a.heard.of(side) == b.heard.of(side)
  require a.field.broods.of(side) == b.field.broods.of(side)

  claim a.choices().of(side) == b.choices().of(side)
}

fn Standoff.play_turn(edit self, edit rng: random.Rng) -> Round {
  // Both moves are chosen before either is made.
  claim result.moves == (old self).choices()

  // Each side hears how many footsteps the other made, and so can't tell a feint from a rush.
  claim @heard.left == (old @heard).left + [rules.footsteps(result.moves.right)]
  claim @heard.right == (old @heard).right + [rules.footsteps(result.moves.left)]

  // The moves are carried out, and the round records just what happened.
  claim rules.follows(result, old @field) and result.after == @field
  claim @players == old @players

  moves = @choices()
  @heard.left.push(moves.right.footsteps())
  @heard.right.push(moves.left.footsteps())

  for side in Side.all { @field.emerge(side, moves.of(side).sent()) }
  arrivals = reach_tree(edit @field, line_up(moves, edit rng))
  Round { moves, arrivals, after: @field }
}

// Those who come out together reach the tree in a random order, so that neither side is favored.
fn line_up(moves: Pair<Move>, edit rng: random.Rng) -> List<Side> {
  claim result.count_of(:left) == rules.sent(moves.left)
  claim result.count_of(:right) == rules.sent(moves.right)

  var queue = List<Side>()
  queue.grow_by(moves.left.sent(), :left)
  queue.grow_by(moves.right.sent(), :right)
  rng.shuffle(edit queue)
  queue
}

// The queue has everyone who's climbing.
fn reach_tree(edit field: Field, queue: [Side]) -> List<Arrival> {
  proved require every side: Side { field.broods.of(side).climbing == queue.count_of(side) }
  claim field.appetite == old field.appetite and rules.meet_their_fates(result, old field)
  claim rules.arrived(field) == rules.arrived(old field) + result.size
  claim every side: Side {
    rules.tallies(result, side, old field, field)
      and result.count(it => it.side == side) == queue.count_of(side)
      and field.broods.of(side).buried == (old field).broods.of(side).buried
      and field.broods.of(side).climbing == 0
  }

  var arrivals = List<Arrival>()
  for at, next in queue {
    invariant arrivals.size == at and rules.arrived(field) == rules.arrived(old field) + at
    invariant field.appetite == old field.appetite and rules.meet_their_fates(arrivals, old field)
    invariant every side: Side {
      rules.tallies(arrivals, side, old field, field)
        and arrivals.count(it => it.side == side) == queue[..at].count_of(side)
        and field.broods.of(side).buried == (old field).broods.of(side).buried
        and field.broods.of(side).climbing == queue[at..].count_of(side)
    }

    prove field.broods.of(next).climbing > 0
    arrivals.push(Arrival { side: next, fate: field.arrive(next) })
  }

  arrivals
}

pub fn play(players: Pair<Player>, appetite: Appetite, edit rng: random.Rng) -> Match {
  claim result.players == players and result.at_dawn.appetite == appetite
  claim rules.is_true_record(result)
  claim rules.are_chosen_blind(result.rounds, players, Field(appetite))
  claim never panics

  var standoff = Standoff { players, field: Field(appetite), heard: Pair { left: [], right: [] } }
  var rounds = List<Round>()
  spec midnight = standoff.field
  for turn in 0..turns_per_night {
    invariant rounds.size == turn and standoff.players == players
    invariant standoff.field == rules.field_before(rounds, turn, midnight)
    invariant rules.was_heard(standoff.heard.left, rounds, :left)
    invariant rules.was_heard(standoff.heard.right, rounds, :right)
    invariant rules.are_chosen_blind(rounds, players, midnight)

    // The record is true so far.
    invariant rules.follow_on(rounds, midnight)

    rounds.push(standoff.play_turn(edit rng))
  }

  Match { players, rounds, at_dawn: standoff.field }
}

// The same match, with each brood on the other side. Playing it again that way round wouldn't do,
// since those who came out together would reach the tree in another order.
pub fn Match.mirrored(self) -> Match {
  claim rules.is_mirror(result, self)

  Match {
    players: @players.swapped(),
    rounds: @rounds.map(round => round.mirrored()),
    at_dawn: @at_dawn.mirrored(),
  }
}

fn Round.mirrored(self) -> Round {
  claim rules.is_mirror_round(result, self)

  Round {
    moves: @moves.swapped(),
    arrivals: @arrivals.map(it => Arrival { side: it.side.other(), fate: it.fate }),
    after: @after.mirrored(),
  }
}

// How things stood when a turn began.
pub fn Match.field_before(self, turn: Turn) -> Field {
  claim result == rules.field_before(@rounds, turn, Field(@at_dawn.appetite))

  if turn == 0 { Field(@at_dawn.appetite) } else { @rounds[turn - 1].after }
}

pub fn Match.margin(self) -> Int { (@at_dawn.points.left - @at_dawn.points.right).abs() }

pub fn Match.winner(self) -> Side? {
  Side.all.first_where(side => @at_dawn.points.of(side) > @at_dawn.points.of(side.other()))
}

pub fn Match.title(self, side: Side) -> Str { @players.of(side).title() }

// Whether both broods waited.
pub fn Round.is_still(self) -> Bool { @moves.left is :wait and @moves.right is :wait }
