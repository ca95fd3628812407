// The strip under the picture, with the time and each brood's counts as they change.
import markup
import ./brood { brood_size }
import ./layout
import ./lettering { Place }
import ./sides { Pair, Side }
import ./standoff { Match }
import ./track { Point, Track, point }
import ./tree
import ./trips { Trip }
import ./turns { turns_per_night }

const row_height = 40

// An animation can't change a text, so a dial slides a column of labels past a window.
type Dial { row: Int, highest: Int, offset: Track<Point> }

fn Dial.new(row: Int) -> Dial { Dial { row, highest: row, offset: Track(offset_of(row)) } }

fn offset_of(row: Int) -> Point { point(0, -row * row_height) }

fn Dial.set(edit self, at: Int, row: Int) {
  @row = row
  @highest = max(@highest, row)
  @offset.cut(at, offset_of(row))
}

fn Dial.draw(self, id: Str, x: Int, y: Int, length: Int, label: fn(Int) -> Text) -> Html {
  labels: List<Html> = List.filled_by(
    @highest + 1,
    row => "<text x='50' y='{26 + row * row_height}'>{label(row)}</text>",
  )
  column = track.moved(id, @offset, length, Html.join(labels))

  // A nested <svg> would clip too, but Chromium gives it a timeline of its own.
  "<g transform='translate({x - 50} {y - 26})' clip-path='url(#dial-window)'>{column}</g>"
}

type Column = buried | climbing | eaten | safe | points

data Change { at: Int, side: Side, column: Column, by: Int }

// Each side has a dial for each column.
pub type Scoreboard { clock: Dial, dials: Pair<List<Dial>> }

pub fn Scoreboard.new() -> Scoreboard {
  dials = Column.all.map(column => Dial(if column is :buried { brood_size } else { 0 }))
  Scoreboard { clock: Dial(0), dials: Pair { left: dials, right: dials } }
}

// Dawn counts as the turn after the last.
pub fn Scoreboard.set_clock(edit self, at: Int, turn: Int) { @clock.set(at, turn) }

fn time_of(turn: Int) -> Text {
  if turn == turns_per_night { return "Dawn" }

  hour = if turn < 2 { 12 } else { turn / 2 }
  "{hour}:{(turn % 2 * 30).zero_pad(2)}"
}

// Counts the trips of one turn.
pub fn Scoreboard.count(edit self, trips: [Trip]) {
  for change in trips.flat_map(trip => changes_of(trip)).sorted_by(it => it.at) {
    edit dial = @dials.of(change.side)[Int(change.column)]
    dial.set(change.at, dial.row + change.by)
  }
}

// A cicada joins one column at the very moment that it leaves another.
fn changes_of(trip: Trip) -> List<Change> {
  leaving = Change { at: trip.leaves, side: trip.side, column: :climbing, by: 1 }
  ending = Change { ..leaving, at: trip.ends }
  var changes: List<Change> = [
    Change { ..leaving, column: :buried, by: -1 },
    leaving,
    Change { ..ending, by: -1 },
  ]

  match trip.fate {
    :eaten => changes.push(Change { ..ending, column: :eaten })
    :safe(perch) => {
      changes.push(Change { ..ending, column: :safe })
      changes.push(Change { ..ending, column: :points, by: tree.points_for(perch) })
    }
  }

  changes
}

pub fn Scoreboard.draw(self, played: Match, length: Int) -> Html {
  var parts: List<Html> = [@clock.draw("clock", layout.trunk_x, 693, length, turn => time_of(turn))]
  for side in Side.all {
    left_edge = if side is :left { 22 } else { 540 }
    nameplate = Place { x: left_edge + 62, y: 693, width: 130, size: 21, is_italic: true }
    parts.push(lettering.set(played.title(side), nameplate))
    for column in Column.all {
      x = left_edge + 150 + Int(column) * 56
      dial = @dials.of(side)[Int(column)]
      parts.push(dial.draw("{side}-{column}", x, 684, length, number => "{number}"))
      parts.push("<text x='{x}' y='703' font-size='13' fill='#bbb'>{column}</text>")
    }
  }

  """
    <clipPath id="dial-window"><rect width="100" height="36"/></clipPath>
    <rect x="-10" y="652" width="980" height="78" fill="#000"/>
    <path d="M0 653H960M436 664V708M524 664V708" stroke="#999"/>
    <g fill="#f2f2f2" font-size="24">{parts}</g>
    """
}
