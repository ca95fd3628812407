// Shoots a match's screenplay, and puts the layers together as one animated SVG.
import markup
import ./birds { Birds }
import ./cards { Cards }
import ./cast { Cast }
import ./footsteps { Footsteps }
import ./report
import ./scenery
import ./scoreboard { Scoreboard }
import ./screenplay { Shot }
import ./sides { Side }
import ./standoff { Match }
import ./strategy { Turn, opening_turns, turns_per_night }
import ./trips

type Film {
  played: Match,
  birds: Birds,
  cards: Cards = Cards(),
  cast: Cast = Cast(),
  footsteps: Footsteps = Footsteps(),
  scoreboard: Scoreboard = Scoreboard(),
}

pub fn make(played: Match) -> Text {
  var film = Film { played, birds: Birds(played.at_dawn.appetite) }, now = 0
  for shot in screenplay.write(played) { now = film.shoot(shot, now) }
  film.draw(now).xml()
}

// Returns when the shot ends.
fn Film.shoot(edit self, shot: Shot, start: Int) -> Int {
  match shot {
    :card(card) => @cards.show(card, start)
    :turn(turn) => @shoot_turn(turn, start)
    :dawn => {
      @scoreboard.set_clock(start, turns_per_night)
      start + 3600
    }
    :crowds | :eye => start + 1000
  }
}

fn Film.shoot_turn(edit self, turn: Turn, start: Int) -> Int {
  round = @played.rounds[turn]
  @scoreboard.set_clock(start, turn)
  if round.is_still() { return start + @pause(turn) }

  action = start + 400
  var end = action
  for side in Side.all {
    if round.moves.of(side) is :feint(count) {
      end = max(end, @cast.feint(side, trips.first_seat(round, side), count, action))
    }
  }

  schedule = trips.schedule(round, action)
  @scoreboard.count(schedule)
  for trip in schedule {
    @cast.travel(trip)
    if trip.fate is :eaten { @birds.swallow(trip) }
    end = max(end, trip.ends)
  }

  @footsteps.hear(round, turn, action, end)
  end + 650
}

// A still turn is held for suspense at first, and hurried once there's nobody left to wait.
fn Film.pause(self, turn: Turn) -> Int {
  broods = @played.rounds[turn].after.broods
  if turn < opening_turns {
    1800
  } else if broods.left.buried + broods.right.buried > 0 {
    700
  } else {
    250
  }
}

fn Film.draw(self, length: Int) -> Html {
  """
    <svg xmlns="http://www.w3.org/2000/svg" viewBox="0 0 960 720" style="background:#000" text-anchor="middle" font-family="Georgia, 'Liberation Serif', 'Times New Roman', serif">
    <title>After You, After Seventeen Years: {report.score_line(@played)}</title>
    {scenery.sky()}{scenery.land()}
    {@birds.draw(length)}
    {@cast.draw(length)}
    {@footsteps.draw(length)}
    {@scoreboard.draw(@played, length)}
    {@cards.draw(length)}
    </svg>

    """
}
