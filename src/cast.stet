// The eighty cicadas on screen. Each is drawn once, and keeps its identity through the film.
import markup
import random
import ./brood { brood_size }
import ./layout { ground_y, trunk_x }
import ./sides { Pair, Side }
import ./track { Point, Track, point }
import ./trips { Trip, climb_ms, lift_ms, shaft_ms, walk_ms }

const definitions: Html = embed "art/cicadas.html"

const stamps = 6
const stamp_ms = 260
const steps = 10

// `body` and `wings` are opacities. An eaten cicada leaves its hat, and a safe one gets wings.
data Actor { place: Track<Point>, body: Track<F64>, wings: Track<F64> }

// `rng` only scatters the hats.
pub type Cast { actors: Pair<List<Actor>>, rng: random.Rng }

pub fn Cast.new() -> Cast {
  Cast { actors: Pair { left: seated(:left), right: seated(:right) }, rng: random.new(3) }
}

fn seated(side: Side) -> List<Actor> {
  List.filled_by(brood_size, seat => Actor {
    place: Track(layout.seat(side, seat)),
    body: Track(1.0),
    wings: Track(0.0),
  })
}

// These cicadas jump up and down where they sit. Returns when they've all stopped.
pub fn Cast.feint(edit self, side: Side, first_seat: Int, count: Int, start: Int) -> Int {
  for seat in first_seat..first_seat + count {
    home = layout.seat(side, seat)
    edit place = @actors.of(side)[seat].place
    for stamp in 0..stamps {
      at = start + stamp * stamp_ms + seat % 2 * stamp_ms / 2
      place.glide(at, stamp_ms / 2, point(home.x, home.y - 13))
      place.then(stamp_ms / 2, home)
    }
  }

  start + (stamps + 1) * stamp_ms
}

pub fn Cast.travel(edit self, trip: Trip) {
  edit actor = @actors.of(trip.side)[trip.seat]
  walk_to_tree(edit actor.place, trip)
  match trip.fate {
    :safe(number) => {
      perch = layout.perch(number)
      actor.place.then(climb_ms / 2, point(trunk_x, perch.y))
      actor.place.then(climb_ms / 2, perch)
      actor.wings.cut(trip.ends, 1.0)
    }
    :eaten => {
      actor.place.then(lift_ms, layout.between_beaks)
      actor.body.cut(trip.ends, 0.0)

      // The hat flies off. It's drawn at head height, so it lands when the feet are underground.
      distance = @rng.between(40, 290)
      actor.place.then(250, point(layout.beside_trunk(trip.side, distance / 2), ground_y - 96))
      actor.place.then(
        350,
        point(layout.beside_trunk(trip.side, distance), ground_y + @rng.between(24, 30)),
      )
    }
  }
}

fn walk_to_tree(edit place: Track<Point>, trip: Trip) {
  hole = layout.hole_x(trip.side)
  place.glide(trip.leaves, shaft_ms * 2 / 3, point(hole, 505))
  place.then(shaft_ms / 3, point(hole, ground_y))
  for step in 1..=steps {
    place.then(
      walk_ms / steps,
      point(hole + (trunk_x - hole) * step / steps, ground_y - step % 2 * 5),
    )
  }
}

pub fn Cast.draw(self, length: Int) -> Html {
  var out = copy definitions
  for side in Side.all {
    for seat, actor in @actors.of(side) {
      id = "{side}-{seat}"
      wings = track.faded("{id}-wings", actor.wings, length, "<use href='#wings'/>")
      body = track.faded("{id}-body", actor.body, length, "<use href='#body-{side}'/>")
      out.add(track.moved(id, actor.place, length, "{wings}{body}<use href='#hat-{side}'/>"))
      out.add("\n")
    }
  }

  out
}
