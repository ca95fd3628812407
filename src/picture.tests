// These tests watch the film as its audience does. They go by the words and drawings in each frame,
// and by where those are. The tests in film.tests go by the groups' ids, which nobody can see.
import html
import ./entrant { Entrant }
import ./film
import ./fixtures { Fixture, enter, hours, match_between, match_of }
import ./screenplay
import ./sides { Pair, Side }
import ./standoff { Match }
import ./tournament
import ./viewer { Frame, Mark, Viewer }

const middle = 480.0
const ground = 430.0
const board_top = 652.0

// The scoreboard's words from left to right, with each number just before the label under it.
fn board(frame: Frame) -> Text {
  words = frame.words.filter(it => it.y > board_top)
  words.sorted_by(it => (it.x, it.y)).map(it => it.label).join(" ")
}

fn recorded_counts(played: Match, turn: Int, side: Side) -> Text {
  field = played.rounds[turn].after
  counts = field.broods.of(side)
  living = "{counts.buried} buried {counts.climbing} climbing"
  "{living} {counts.eaten} eaten {counts.safe} safe {field.points.of(side)} points"
}

// The last moment of each turn with no card up. The ids are only used to find it.
fn ends_of_turns(viewer: Viewer) -> List<Int> {
  screen = viewer.screen
  var ends = List<Int>(), time = 0
  for _ in hours {
    clock = screen.value("clock", time)
    while screen.value("clock", time + 50) == clock { time += 50 }

    var end = time
    while screen.value("zoom", end) != [1.0] or screen.card_ids().any(id => screen.shows(id, end)) {
      end -= 50
    }

    ends.push(end)
    time += 50
  }

  ends
}

test "the scoreboard has each brood's name beside its own counts" (fixture: Fixture) {
  set_time_limit(120s)
  played = fixture.play()
  viewer = Viewer(film.make(played))
  for turn, end in ends_of_turns(viewer) {
    halves = Side.all.map(side => "{played.title(side)} {recorded_counts(played, turn, side)}")
    expect board(viewer.frame(end)) == halves.join(" {hours[turn]} ")
  }
}

fn is_on(side: Side, mark: Mark) -> Bool { (mark.x < middle) == (side is :left) }

fn Frame.has_at(self, label: Str, place: Mark) -> Bool { @drawings.has(Mark { ..place, label }) }

// A bowler's crown is a curve, and a top hat's is flat.
fn hats(viewer: Viewer, frame: Frame, kind: Str) -> List<Mark> {
  crown: u8 = match kind {
    "bowlers" => 'C'
    "top hats" => 'H'
    else => panic("nobody wears {kind}")
  }

  frame.drawings.filter(it => it.label.starts_with("hat") and viewer.outline(it).has(crown))
}

// The hats that the card which introduces the broods gives to this one.
fn hats_announced(viewer: Viewer, name: Str) -> Text {
  var time = 0
  while time < viewer.screen.length {
    for line in viewer.frame(time).words {
      if line.label.strip_prefix("The {name}, in ") is some(rest) { return rest.cut(',').0 }
    }

    time += 1000
  }

  panic("no card introduces the {name}")
}

// The number on the nearer tip of the branch that this cicada sits on.
fn branch_tag(frame: Frame, cicada: Mark) -> Int {
  level = frame.words.filter(it => (it.y - cicada.y).abs() < 10.0)
  [tag] = level.filter(it => (it.x < middle) == (cicada.x < middle)) else panic("a tip has one tag")
  expect (cicada.x - middle).abs() < (tag.x - middle).abs()
  tag.label.to_int() else panic("a tag is a number")
}

test "counting hats and adding up the branches' tags gives each brood's record" (fixture: Fixture) {
  set_time_limit(120s)
  played = fixture.play()
  if played.title(:left) == played.title(:right) { return }  // A brood never meets itself.

  viewer = Viewer(film.make(played))
  kinds = Side.all.map(side => hats_announced(viewer, played.title(side)))
  for turn, end in ends_of_turns(viewer) {
    frame = viewer.frame(end)
    field = played.rounds[turn].after
    for side in Side.all {
      all = hats(viewer, frame, kinds[Int(side)])
      worn = all.filter(hat => frame.has_at("cicada", hat))
      buried = worn.filter(hat => hat.y > ground)
      safe = worn.filter(hat => frame.has_at("wings", hat))

      // A brood's burrow is over its half of the scoreboard.
      expect buried.all(hat => is_on(side, hat))
      expect buried.size == field.broods.of(side).buried
      expect safe.size == field.broods.of(side).safe and worn.size == buried.size + safe.size
      expect all.size - worn.size == field.broods.of(side).eaten
      expect safe.sum(hat => branch_tag(frame, hat)) == field.points.of(side)
    }
  }
}

test "the branches are numbered 5 to 1 from the top, at both tips" {
  viewer = Viewer(film.make(match_of(:hotheads, :echoes)))
  tags = viewer.frame(ends_of_turns(viewer)[0]).words.filter(it => it.y < ground)
  expect tags.sorted_by(it => it.y).map(it => it.label).join("") == "5544332211"
}

// Whether these words are in the soil between the grass and this side's burrow.
fn is_over_burrow(side: Side, words: Mark) -> Bool {
  is_on(side, words) and 100.0 < (words.x - middle).abs() < 400.0 and ground < words.y < 474.0
}

test "footsteps are shown over the brood that hears them, in the turn that they're made" (
  fixture: Fixture,
) {
  set_time_limit(120s)
  played = fixture.play()
  viewer = Viewer(film.make(played))
  var start = 0
  for turn, end in ends_of_turns(viewer) {
    var seen = List<Mark>()
    for time in start..end by 1000 {
      for words in viewer.frame(time).words {
        if words.label.starts_with("(((") { seen.push_unique(words) }
      }
    }

    // Only those who could be seen in their burrow as the turn began can hear anything.
    buried = viewer.frame(start).drawings.filter(it => it.label == "cicada" and it.y > ground)
    moves = played.rounds[turn].moves
    var captions = 0
    for (maker, listener) in [(moves.left, Side.right), (moves.right, Side.left)] {
      (:send(count) | :feint(count)) = maker else continue
      if not buried.any(cicada => is_on(listener, cicada)) { continue }

      caption = "((( {count} {if count == 1 { "footstep" } else { "footsteps" }} overhead )))"
      expect seen.any(words => words.label == caption and is_over_burrow(listener, words))
      captions += 1
    }

    expect seen.size == captions
    start = end
  }
}

test "a card hides the picture, and can be read from top to bottom" {
  played = match_of(:scouts, :gentlefolk, each(6, 40))
  viewer = Viewer(film.make(played))
  var seen = List<Text>()
  for time in 0..viewer.screen.length by 500 {
    frame = viewer.frame(time)
    if not board(frame).is_empty() { continue }  // Only a card hides the scoreboard.

    expect frame.drawings.is_empty()
    expect frame.words.all(it => it.x == middle and 90.0 < it.y < 600.0)
    expect Set.of(frame.words.map(it => it.y.bits())).size == frame.words.size
    seen.push(frame.words.sorted_by(it => it.y).map(it => it.label).join(" "))
  }

  seen.dedup()
  expect seen == screenplay.write(played).filter_map(shot => {
    :card(card) = shot else return none
    (card.sentences + card.small_print).join(" ")
  })
}

fn distance(a: Mark, b: Mark) -> F64 { ((a.x - b.x).powi(2) + (a.y - b.y).powi(2)).sqrt() }

const foot_of_tree = Mark { label: "cicada", x: middle, y: ground }

fn place_of(viewer: Viewer, id: Str, time: Int) -> Mark {
  [x, y] = viewer.screen.value(id, time) else panic("a position has two numbers")
  Mark { label: "cicada", x, y }
}

// Follows a cicada from some time before it's out, and returns when it gets to the tree.
fn follow_to_tree(viewer: Viewer, side: Side, id: Str, start: Int) -> Int {
  var time = start
  while distance(place_of(viewer, id, time), foot_of_tree) > 6.0 {
    expect is_on(side, place_of(viewer, id, time)) and time < viewer.screen.length
    time += 10
  }

  time
}

fn pupils(frame: Frame) -> List<Mark> { frame.drawings.filter(it => it.label == "bird-pupil") }

fn is_near_a_bird(frame: Frame, place: Mark) -> Bool {
  pupils(frame).any(eye => distance(eye, place) < 100.0)
}

test "cicadas reach the tree in the record's order, and a bird stoops for each that's eaten" (
  fixture: Fixture,
) {
  set_time_limit(120s)
  played = fixture.play()
  viewer = Viewer(film.make(played))
  var seats = Pair { left: 0, right: 0 }, previous = 0
  for arrival in played.rounds.flat_map(round => round.arrivals) {
    id = "{arrival.side}-{seats.of(arrival.side)}"
    seats.of(arrival.side) += 1
    var time = follow_to_tree(viewer, arrival.side, id, max(previous - 2000, 0))
    expect time > previous
    previous = time
    if arrival.fate is not :eaten { continue }

    // Only a bird that stoops is near the foot of the tree.
    expect is_near_a_bird(viewer.frame(time), foot_of_tree)
    while viewer.screen.shows("{id}-body", time) and time < previous + 500 { time += 10 }
    expect not viewer.screen.shows("{id}-body", time)
    expect is_near_a_bird(viewer.frame(time), place_of(viewer, id, time))
  }
}

test "the birds sit back once they're full, and never while they're hungry" (fixture: Fixture) {
  set_time_limit(120s)
  played = fixture.play()
  viewer = Viewer(film.make(played))
  for turn, end in ends_of_turns(viewer) {
    eaten = played.rounds[turn].after.eaten()
    eyes = pupils(viewer.frame(end))
    expect eyes.size == 2
    expect eyes.all(eye => (eye.y < 314.0) == (0 < eaten and eaten == fixture.appetite))
  }
}

test "the camera looks closely at each crowd, and then closes on one bird's eye" {
  viewer = Viewer(film.make(match_of(:scouts, :echoes)))
  screen = viewer.screen
  var close_ups = List<Text>()
  for time in 0..screen.length by 100 {
    if screen.value("zoom", time)[0] < 3.0 { continue }

    frame = viewer.frame(time)
    iris_radius = screen.value("iris", time)[0] * 100.0
    for kind in ["bowlers", "top hats"] {
      if iris_radius > 600.0 and hats(viewer, frame, kind).size > 20 { close_ups.push(kind) }
    }

    center = Mark { label: "iris", x: middle, y: 326.0 }
    if iris_radius < 50.0 and pupils(frame) is [eye] and distance(eye, center) < 15.0 {
      close_ups.push("eye")
    }
  }

  close_ups.dedup()
  expect close_ups == ["bowlers", "top hats", "eye"]
}

test "every turn is seen through an open iris, and the sun only comes up after the last" {
  viewer = Viewer(film.make(match_of(:stragglers, :commuters)))
  screen = viewer.screen
  for end in ends_of_turns(viewer) {
    expect screen.value("iris", end)[0] > 6.0 and screen.value("sun", end)[1] > ground
  }

  var time = screen.length - 1
  while board(viewer.frame(time)).is_empty() { time -= 100 }
  expect board(viewer.frame(time)).contains(" Dawn ")
    and screen.value("sun", time)[1] < ground - 50.0
}

test "names and mottoes appear as typed, even if they look like markup" {
  motto = "</text><g> & \"they\" didn't ]]> {"\{"}é} &amp; 蝉"
  played = match_between(:entered(Entrant { name: "oWLs", motto }), :entered(enter("X")))
  viewer = Viewer(film.make(played))
  expect viewer.frame(4000).words.map(it => it.label) == [
    "The oWLs",
    "and the X",
    "The oWLs, in bowlers, say:",
    "“{motto}”",
    "The X, in top hats, say:",
    "“trust us”",
  ]

  words = board(viewer.frame(ends_of_turns(viewer)[0]))
  expect words.starts_with("oWLs 40 buried") and words.contains(" 12:00 X 40 buried")
}

// Each text that has a size of its own, with that size.
fn sized_words(svg: Str) -> List<(Text, Int)> {
  var found = List<(Text, Int)>(), size: Int? = none
  for token in html.tokens(svg) {
    if token is :text(words) and size is some(points) { found.push((words, points)) }
    size = if token is :start(tag) and tag.name == "text" {
      tag.get("font-size")?.to_int()
    } else {
      none
    }
  }

  found
}

// A W is about as wide as its size, and the other letters here about half as wide.
test "the widest names and mottoes fit the scoreboard and the cards" {
  wide = Entrant { ..enter("W".repeat(12), "send 1 if turn = 3"), motto: "W".repeat(50) }
  lines = sized_words(film.make(match_between(:entered(wide), :entered(enter("X")))))
  expect lines.count(((words, _)) => words.contains(wide.name)) > 6
  for (words, size) in lines {
    room = if words == wide.name { 130 } else { 850 }
    expect (words.char_count() + words.count("W")) * size / 2 <= room
  }
}

test "no built-in brood's name or card has to be set smaller" {
  for played in tournament.play(17).matches + [match_of(:gentlefolk, :bluffers)] {
    for (words, size) in sized_words(film.make(played)) {
      expect size is 13 | 15 | 18 | 22 | 48
        or (size == 21 and Side.all.any(it => played.title(it) == words))
    }
  }
}
