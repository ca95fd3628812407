// Shoots a match's screenplay, and puts the layers together as one animated SVG.
import markup
import ./birds { Birds }
import ./camera { Camera }
import ./cards { Cards }
import ./cast { Cast }
import ./footsteps { Footsteps }
import ./report
import ./scenery
import ./scoreboard { Scoreboard }
import ./screenplay { Shot }
import ./sides { Side }
import ./sky { Sky }
import ./standoff { Match }
import ./track { point }
import ./trips
import ./turns { Turn, opening_turns, turns_per_night }
import ./wear

type Film {
  played: Match,
  birds: Birds,
  camera: Camera = Camera(),
  cards: Cards = Cards(),
  cast: Cast = Cast(),
  footsteps: Footsteps = Footsteps(),
  scoreboard: Scoreboard = Scoreboard(),
  sky: Sky = Sky(),
}

pub fn make(played: Match) -> Text {
  var film = Film { played, birds: Birds(played.at_dawn.appetite) }, now = 0
  for shot in screenplay.write(played) { now = film.shoot(shot, now) }
  film.draw(now).xml()
}

// Returns when the shot ends.
fn Film.shoot(edit self, shot: Shot, start: Int) -> Int {
  match shot {
    :card(card) => @cards.show(card, start)
    :crowds => @shoot_crowds(start)
    :turn(turn) => {
      end = @shoot_turn(turn, start)
      @sky.pass(turn, start, end)
      end
    }
    :eye => @shoot_eye(start)
    :dawn => @shoot_dawn(start)
  }
}

// Opens on one crowd, pans through the roots to the other, and pulls back to show what's above.
fn Film.shoot_crowds(edit self, start: Int) -> Int {
  @camera.close_iris(start, 0, 1)
  @camera.open_iris(start, 1200)
  @camera.frame(start, 0, point(190, 540), 3)
  @camera.frame(start + 1300, 2600, point(770, 540), 3)
  @camera.pull_back(start + 4400, 1300)
  start + 6600
}

fn Film.shoot_eye(edit self, start: Int) -> Int {
  @camera.frame(start, 1500, birds.watching_eye, 9)
  @camera.close_iris(start + 700, 1900, 165)
  done = @birds.watch(start + 2300)
  @camera.close_iris(done, 450, 1)

  // A card comes next, and hides the cut back.
  end = done + 650
  @camera.pull_back(end, 0)
  @camera.open_iris(end, 0)
  end
}

fn Film.shoot_dawn(edit self, start: Int) -> Int {
  @scoreboard.set_clock(start, turns_per_night)
  @sky.break_day(start, 2200)
  start + 4000
}

fn Film.shoot_turn(edit self, turn: Turn, start: Int) -> Int {
  round = @played.rounds[turn]
  @scoreboard.set_clock(start, turn)
  if round.is_still() { return start + @pause(turn) }

  action = start + 400
  var end = action
  for side in Side.all {
    if round.moves.of(side) is :feint(count) {
      end = max(end, @cast.feint(side, trips.first_seat(@played, turn, side), count, action))
    }
  }

  schedule = trips.schedule(@played, turn, action)
  @scoreboard.count(schedule)
  for trip in schedule {
    @cast.travel(trip)
    if trip.fate is :eaten { @birds.swallow(trip) }
    end = max(end, trip.ends)
  }

  @footsteps.hear(@played, turn, action, end)
  end + 650
}

// A still turn is held for suspense at first, and hurried once there's nobody left to wait.
fn Film.pause(self, turn: Turn) -> Int {
  broods = @played.rounds[turn].after.broods
  if turn < opening_turns {
    1800
  } else if broods.left.buried + broods.right.buried > 0 {
    700
  } else {
    250
  }
}

fn Film.draw(self, length: Int) -> Html {
  set = Html.join([
    scenery.sky(),
    @sky.draw(length),
    scenery.land(),
    @birds.draw(length),
    @cast.draw(length),
    @footsteps.draw(length),
  ])
  picture = Html.join([
    @camera.view(length, set),
    @scoreboard.draw(@played, length),
    @camera.draw_iris(length),
    @cards.draw(length),
  ])

  """
    <svg xmlns="http://www.w3.org/2000/svg" viewBox="0 0 960 720" style="background:#000" text-anchor="middle" font-family="Georgia, 'Liberation Serif', 'Times New Roman', serif">
    <title>After You, After Seventeen Years: {report.score_line(@played)}</title>
    {wear.age(picture)}
    </svg>

    """
}
