import ./fixtures { Fixture, hours, match_of }
import ./layout
import ./projector { Projector }
import ./tournament
import ./tree

type Sighting = buried | climbing | eaten | safe(Int)

// What a viewer would take this cicada to be, from where it is and how it looks.
fn sighting(screen: Projector, side: Side, seat: Int, time: Int) -> Sighting {
  id = "{side}-{seat}"
  if not screen.shows("{id}-body", time) { return :eaten }

  [x, y] = screen.value(id, time) else panic("a position has two numbers")
  if screen.shows("{id}-wings", time) {
    return :safe(perches.find_where(it => F64(it.x) == x and F64(it.y) == y) else panic("no perch"))
  }

  home = layout.seat(side, seat)
  if x == F64(home.x) and (y - F64(home.y)).abs() < 14.0 { :buried } else { :climbing }
}

const perches = List.filled_by(80, number => layout.perch(number))

// Each side's cicadas after these rounds, in the order of their seats.
fn recorded(rounds: [standoff.Round], side: Side) -> List<Sighting> {
  arrivals = rounds.flat_map(round => round.arrivals.filter(it => it.side == side))
  var seats =
    arrivals.map(it => if it.fate is :safe(perch) { Sighting.safe(perch) } else { Sighting.eaten })
  seats.grow_to(40, :buried)
  seats
}

fn crowd(screen: Projector, side: Side, time: Int) -> List<Sighting> {
  List.filled_by(40, seat => sighting(screen, side, seat, time))
}

test "every cicada starts buried, and ends as the match left it" {
  for played in [match_of(:bluffers, :commuters), match_of(:stragglers, :gentlefolk)] {
    screen = Projector(make(played))
    for side in Side.all {
      expect crowd(screen, side, 0) == recorded([], side)
      expect crowd(screen, side, screen.length - 1) == recorded(played.rounds, side)
    }
  }
}

// The label that's in a dial's window.
fn reading(screen: Projector, id: Str, time: Int) -> Text {
  row = (-screen.value(id, time)[1] / 40.0).to_int() else panic("no row")
  screen.texts_of(id)[row]
}

fn expect_board_matches_picture(screen: Projector, side: Side, time: Int) {
  seen = crowd(screen, side, time)
  points = seen.sum(it => if it is :safe(perch) { tree.points_for(perch) } else { 0 })
  expect reading(screen, "{side}-buried", time) == "{seen.count(it => it is :buried)}"
  expect reading(screen, "{side}-climbing", time) == "{seen.count(it => it is :climbing)}"
  expect reading(screen, "{side}-eaten", time) == "{seen.count(it => it is :eaten)}"
  expect reading(screen, "{side}-safe", time) == "{seen.count(it => it is :safe(_))}"
  expect reading(screen, "{side}-points", time) == "{points}"
}

test "at any moment, the scoreboard counts the cicadas that are on screen" {
  screen = Projector(make(each(match_of(:scouts, :bluffers), match_of(:echoes, :skeptics))))
  for time in 0..screen.length by 97 {
    for side in Side.all { expect_board_matches_picture(screen, side, time) }
  }
}

// Watches the film, going only by the clock on screen, and compares each turn with the record.
fn expect_shown_as_played(played: Match) {
  screen = Projector(make(played))
  var start = 0
  for turn, round in played.rounds {
    var end = start
    while reading(screen, "clock", end) == hours[turn] { end += 50 }
    expect end > start

    for side in Side.all {
      expect crowd(screen, side, end) == recorded(played.rounds[..turn + 1], side)
      expect_board_matches_picture(screen, side, end)
      expect reading(screen, "{side}-points", end) == "{round.after.points.of(side)}"

      // As many cicadas stir as made footsteps, and the other side hears them if any were buried.
      footsteps = round.moves.of(side).footsteps()
      stirred = List.filled_by(40, seat => screen.changes("{side}-{seat}", start, end))
      expect stirred.count(it => it) == footsteps

      caption = "{side.other()}-hears-{turn}"
      is_heard = footsteps > 0 and recorded(played.rounds[..turn], side.other()).has(:buried)
      expect screen.has(caption) == is_heard
      if is_heard {
        expect screen.texts_of(caption)[0].starts_with("((( {footsteps} footstep")
        expect screen.changes(caption, start, end) and not screen.shows(caption, end)
      }
    }

    start = end
  }

  expect reading(screen, "clock", start) == "Dawn"
}

test "the film shows every turn as it was played" (fixture: Fixture) {
  set_time_limit(120s)
  expect_shown_as_played(fixture.play())
}

test "that goes for every match of a real tournament" {
  for played in tournament.play(17).matches { expect_shown_as_played(played) }
}

test "and for one whose broods have swapped sides" {
  for played in tournament.play(6).matches { expect_shown_as_played(played.mirrored()) }
}

test "the birds peck once for each cicada that's eaten, and then doze" {
  screen = Projector(make(match_of(:hotheads, :commuters, 17)))
  var pecks = 0
  for side in Side.all {
    var is_down =
      List.filled_by(screen.length / 20, step => screen.value("bird-{side}", step * 20)[0] > 30.0)
    is_down.dedup()
    pecks += is_down.count(it => it)
    expect screen.value("bird-{side}-belly", screen.length - 1)[0] > 1.5
    expect screen.value("bird-{side}-lid", screen.length - 1) == [0.0, 10.0]
  }

  expect pecks == 17
}

// What the cards say, in the order that they come up.
fn cards_seen(screen: Projector) -> List<Text> {
  var seen = List<Text>()
  for time in 0..screen.length by 100 {
    up = screen.card_ids().filter(id => screen.shows(id, time))
    expect up.size <= 1
    if up is [id] { seen.push(screen.texts_of(id).join(" ")) }
  }

  seen.dedup()
  seen
}

test "the screenplay's cards come up one at a time, in order" {
  played = match_of(:bluffers, :echoes)
  written = screenplay.write(played).filter_map(shot => {
    :card(card) = shot else return none
    (card.sentences + card.small_print).join(" ")
  })

  expect cards_seen(Projector(make(played))) == written
}

test "the iris closes on a bird's eye, and the next card is that still nobody moved" {
  screen = Projector(make(match_of(:hotheads, :echoes)))
  var time = 0
  while not (screen.value("zoom", time)[0] > 5.0 and screen.value("iris", time)[0] < 0.05) {
    time += 10
  }

  // The left bird's eye is drawn at (408, 318), and the iris is centered on (480, 326).
  zoom = screen.value("zoom", time)[0]
  expect screen.value("shift", time) == [480.0 - 408.0 * zoom, 326.0 - 318.0 * zoom]
  expect screen.value("bird-left", time) == [0.0]
  expect screen.shows("card-4", time + 300) and screen.texts_of("card-4") == ["Still nobody moved."]
}

test "the whole set is in view whenever a cicada is climbing" {
  screen = Projector(make(match_of(:scouts, :commuters)))
  for time in 0..screen.length by 50 {
    if Side.all.all(side => reading(screen, "{side}-climbing", time) == "0") { continue }
    expect screen.value("zoom", time) == [1.0] and screen.value("shift", time) == [0.0, 0.0]
    expect screen.value("iris", time)[0] > 6.0
    expect screen.card_ids().all(id => not screen.shows(id, time))
  }
}
