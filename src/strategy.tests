import ./brood { Brood, Count }
import ./fixtures { brood_after }

// The move of a brood whose cue is turn 3, whose nerve goes in turn 9 and whose party is 4. Turns
// count from 0 in this file, so a brood that has heard `silence(3)` is in turn 3, the fourth.
fn move_of(strategy: Strategy, heard: List<Count>, own: Brood = Brood()) -> Move {
  BuiltIn { strategy, cue: 3, nerve: 9, party: 4 }.choose(View { own, heard })
}

fn silence(length: Size) -> List<Count> { List.filled_by(length, _ => 0) }

test "scouts go a few at a time, until one lives or time runs out" {
  expect move_of(:scouts, silence(2)) == :wait
  expect move_of(:scouts, silence(3)) == :send(4)
  expect move_of(:scouts, silence(4), brood_after(4, 0)) == :send(4)
  expect move_of(:scouts, silence(4), brood_after(3, 1)) == :send(36)
  expect move_of(:scouts, silence(10), brood_after(38, 0)) == :send(2)
  expect move_of(:scouts, silence(11), brood_after(32, 0)) == :send(8)
}

test "echoes follow a rush, but not a few scouts" {
  expect move_of(:echoes, [0, 0, 11]) == :wait
  expect move_of(:echoes, [0, 0, 12]) == :send(40)
  expect move_of(:echoes, silence(8)) == :wait
  expect move_of(:echoes, silence(9)) == :send(40)
}

test "bluffers feint twice, and go once the other side has" {
  expect move_of(:bluffers, silence(3)) == :feint(20)
  expect move_of(:bluffers, silence(4)) == :wait
  expect move_of(:bluffers, silence(5)) == :feint(40)
  expect move_of(:bluffers, [0, 0, 0, 0, 40]) == :send(40)
  expect move_of(:bluffers, silence(9)) == :send(40)
}

test "stragglers, hotheads and commuters go by the clock" {
  expect move_of(:stragglers, silence(9) + [40]) == :wait
  expect move_of(:stragglers, silence(11)) == :send(40)
  expect move_of(:hotheads, silence(2)) == :wait
  expect move_of(:hotheads, silence(3)) == :send(40)
  expect move_of(:commuters, silence(3)) == :send(5)
  expect move_of(:commuters, silence(11), brood_after(20, 16)) == :send(4)
}

test "skeptics check a rush before they follow it" {
  expect move_of(:skeptics, [0, 0, 40]) == :send(4)
  expect move_of(:skeptics, [0, 0, 40, 0], brood_after(4, 0)) == :wait
  expect move_of(:skeptics, [0, 0, 40, 0], brood_after(0, 4)) == :send(36)
  expect move_of(:skeptics, silence(9)) == :send(40)
}

test "gentlefolk wait for a whole brood's footsteps, even if that means missing the dawn" {
  expect move_of(:gentlefolk, [0, 0, 20, 0, 20]) == :send(40)
  expect move_of(:gentlefolk, silence(10) + [39]) == :wait
}

// Each strategy by itself, as its motto and NOTES.md describe it, once the opening turns are over.
fn model(player: BuiltIn, own: Brood, heard: [Count]) -> Move {
  turn = heard.size
  everyone = Move.send(own.buried)
  a_few = Move.send(min(player.party, own.buried))
  heard_rush = heard[turn - 1] >= 12
  match player.strategy {
    :scouts if own.safe > 0 or turn == 11 => everyone
    :scouts => if turn < player.cue { :wait } else { a_few }
    :echoes => if heard_rush or turn >= player.nerve { everyone } else { :wait }
    :bluffers if heard_rush or turn >= player.nerve => everyone
    :bluffers => match turn - player.cue {
      0 => :feint((own.buried + 1) / 2)
      2 => :feint(own.buried)
      else => :wait
    }
    :stragglers => if turn == 11 { everyone } else { :wait }
    :hotheads => if turn < player.cue { :wait } else { everyone }
    :commuters => if turn < player.cue {
      :wait
    } else {
      :send((own.buried + 11 - turn) / (12 - turn))
    }
    :skeptics if own.safe > 0 or turn >= player.nerve => everyone
    :skeptics => if heard_rush { a_few } else { :wait }
    :gentlefolk => if heard.sum(it => Int(it)) < 40 { :wait } else { everyone }
  }
}

test "every strategy agrees with its model, for all habits and in every turn" {
  var players = List<BuiltIn>()
  for strategy in Strategy.all {
    for cue in 2..=7 {
      for nerve in 8..=10 {
        for party in 3..=6 { players.push(BuiltIn { strategy, cue, nerve, party }) }
      }
    }
  }

  own = each(Brood(), brood_after(5, 0), brood_after(4, 1), brood_after(39, 0))
  for turn in 2..12 {
    for earlier in [0, 12, 28] {
      for latest in [0, 11, 12, 40] {
        heard: List<Count> = [earlier] + silence(turn - 2) + [latest]
        for player in players {
          expect player.choose(View { own, heard }) == model(player, own, heard)
        }
      }
    }
  }
}
