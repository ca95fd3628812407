// These tests watch the film as its audience does. They go by the words and drawings in each frame,
// and by where those are. The tests in film.tests go by the groups' ids, which nobody can see.
import ./film
import ./fixtures { Fixture }
import ./sides { Side }
import ./standoff { Match }
import ./viewer { Frame, Viewer }

const board_top = 652.0

// The scoreboard's words from left to right, with each number just before the label under it.
fn board(frame: Frame) -> Text {
  words = frame.words.filter(it => it.y > board_top)
  words.sorted_by(it => (it.x, it.y)).map(it => it.label).join(" ")
}

fn recorded_counts(played: Match, turn: Int, side: Side) -> Text {
  field = played.rounds[turn].after
  counts = field.broods.of(side)
  living = "{counts.buried} buried {counts.climbing} climbing"
  "{living} {counts.eaten} eaten {counts.safe} safe {field.points.of(side)} points"
}

const hours = [
  "12:00", "12:30", "1:00", "1:30", "2:00", "2:30", "3:00", "3:30", "4:00", "4:30", "5:00", "5:30",
]

// The last moment of each turn with no card up. The ids are only used to find it.
fn ends_of_turns(viewer: Viewer) -> List<Int> {
  screen = viewer.screen
  var ends = List<Int>(), time = 0
  for _ in hours {
    clock = screen.value("clock", time)
    while screen.value("clock", time + 50) == clock { time += 50 }

    var end = time
    while screen.value("zoom", end) != [1.0] or screen.card_ids().any(id => screen.shows(id, end)) {
      end -= 50
    }

    ends.push(end)
    time += 50
  }

  ends
}

test "the scoreboard has each brood's name beside its own counts" (fixture: Fixture) {
  set_time_limit(120s)
  played = fixture.play()
  viewer = Viewer(film.make(played))
  for turn, end in ends_of_turns(viewer) {
    halves = Side.all.map(side => "{played.title(side)} {recorded_counts(played, turn, side)}")
    expect board(viewer.frame(end)) == halves.join(" {hours[turn]} ")
  }
}
