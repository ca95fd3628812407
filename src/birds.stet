// The two birds at the foot of the tree. They share one appetite, and take turns to peck.
import markup
import ./layout { ground_y }
import ./sides { Pair, Side }
import ./track { Point, Track, point }
import ./trips { Trip, lift_ms }

const definitions: Html = embed "art/bird.html"

// A bird is drawn facing right, and pivots on its hip. `eye` is measured from there.
const hip_from_trunk = 122
const hip_y = ground_y - 45
const eye = point(50, -67)
const peck_degrees = 43

// How far the eyelid has come down.
const lid_open = point(0, 0)
const lid_narrowed = point(0, 6)
const lid_shut = point(0, 18)
const lid_drowsy = point(0, 10)

const looking_ahead = point(2, 1)

data Bird {
  tilt: Track<Int> = Track(0),
  belly: Track<F64> = Track(1.0),
  lid: Track<Point> = Track(lid_open),
  pupil: Track<Point> = Track(looking_ahead),
}

pub type Birds { appetite: Int, eaten: Int = 0, birds: Pair<Bird> }

pub fn Birds.new(appetite: Int) -> Birds {
  Birds { appetite, birds: Pair { left: Bird {}, right: Bird {} } }
}

// Where the left bird's eye is, while it stands upright.
pub const watching_eye = point(layout.beside_trunk(:left, hip_from_trunk) + eye.x, hip_y + eye.y)

// The left bird looks down at one burrow and then the other, blinks and narrows its eye. Returns
// when it's done.
pub fn Birds.watch(edit self, start: Int) -> Int {
  edit bird = @birds.left
  bird.pupil.glide(start, 200, point(-3, 2))
  bird.pupil.glide(start + 750, 200, point(3, 2))
  bird.lid.glide(start + 1400, 110, lid_shut)
  bird.pupil.cut(start + 1510, point(0, 1))
  bird.lid.then(200, lid_open)
  bird.lid.glide(start + 2000, 500, lid_narrowed)
  start + 2800
}

pub fn Birds.swallow(edit self, trip: Trip) {
  require trip.fate is :eaten, @eaten < @appetite

  edit bird = @birds.of(Side.all[@eaten % 2])
  @eaten += 1
  bird.tilt.glide(trip.arrives - lift_ms, lift_ms, peck_degrees)
  bird.tilt.then(lift_ms, 0)
  bird.belly.glide(trip.ends, 200, F64(100 + 60 * @eaten / @appetite) / 100.0)

  if @eaten == @appetite { @doze(trip.ends + 200) }
}

fn Birds.doze(edit self, at: Int) {
  for side in Side.all {
    @birds.of(side).tilt.glide(at, 600, -13)
    @birds.of(side).lid.glide(at, 600, lid_drowsy)
  }
}

pub fn Birds.draw(self, length: Int) -> Html {
  "{definitions}{@birds.left.draw(:left, length)}{@birds.right.draw(:right, length)}"
}

fn Bird.draw(self, side: Side, length: Int) -> Html {
  id = "bird-{side}"
  belly = track.scaled("{id}-belly", @belly, length, "<use href='#bird-belly'/>")
  pupil = track.moved("{id}-pupil", @pupil, length, "<use href='#bird-pupil'/>")
  lid = track.moved("{id}-lid", @lid, length, "<use href='#bird-lid'/>")
  body: Html = """
    <g transform="translate(10 -18)">{belly}</g><use href="#bird-body"/>
    <g transform="translate({eye.x} {eye.y})" clip-path="url(#eyeball)"><circle r="9" fill="#fff"/>{pupil}{lid}</g>
    """

  facing = if side is :left { 1 } else { -1 }
  """
    <g transform="translate({layout.beside_trunk(side, hip_from_trunk)} {hip_y}) scale({facing} 1)">
    <use href="#bird-legs"/>{track.turned(id, @tilt, length, body)}</g>
    """
}
