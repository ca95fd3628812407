// A value that changes as the film runs, and the SVG animation that plays it. Times are in
// milliseconds from the film's start. Every animation lasts the whole film, so none can drift.
import markup

pub data Point { x: Int, y: Int }

pub fn point(x: Int, y: Int) -> Point { Point { x, y } }

data Key<T> { at: Int, value: T }

// The value moves in a straight line from each key to the next.
pub type Track<T: Copy> { keys: List<Key<T>> }

pub fn Track.new(take value: T) -> Track<T> { Track { keys: [Key { at: 0, value }] } }

fn Track.last(self) -> Key<T> { @keys[@keys.size - 1] }

// Holds the last value until `at`, and then moves to the new one.
pub fn Track.glide(edit self, at: Int, duration: Int, take value: T) {
  require at >= @last().at, duration >= 0

  if at > @last().at { @keys.push(Key { ..@last(), at }) }
  @keys.push(Key { at: at + duration, value })
}

// Moves on to another value as soon as the last move is over.
pub fn Track.then(edit self, duration: Int, take value: T) { @glide(@last().at, duration, value) }

pub fn Track.cut(edit self, at: Int, take value: T) { @glide(at, 0, value) }

table Property | opening: Str {
  position     | `<animateTransform attributeName="transform" type="translate"`
  angle        | `<animateTransform attributeName="transform" type="rotate"`
  scale        | `<animateTransform attributeName="transform" type="scale"`
  opacity      | `<animate attributeName="opacity"`
}

// Html's templates won't fill in `values` or `keyTimes`, so this builds the tag as text. That's
// safe because it's private, and `show` only ever formats numbers.
fn Track.animation(self, property: Property, length: Int, show: fn(T) -> Text) -> Html {
  require @last().at <= length

  if @keys.size == 1 { return "" }

  keys = @keys + [Key { ..@last(), at: length }]
  times = keys.map(key => (F64(key.at) / F64(length)).to_fixed(6)).join(";")
  values = keys.map(key => show(key.value)).join(";")
  timing = "dur=\"{length}ms\" repeatCount=\"indefinite\""
  markup.any_html("{property.opening} {timing} keyTimes=\"{times}\" values=\"{values}\"/>")
}

// Each of these wraps `content` in a group that follows the track. The group also has the first
// value as a plain attribute, so that a viewer that can't animate shows the first frame.

pub fn moved(id: Str, track: Track<Point>, length: Int, content: Html) -> Html {
  first = track.keys[0].value
  animation = track.animation(:position, length, it => "{it.x} {it.y}")
  "<g id='{id}' transform='translate({first.x} {first.y})'>{animation}{content}</g>"
}

pub fn turned(id: Str, track: Track<Int>, length: Int, content: Html) -> Html {
  animation = track.animation(:angle, length, degrees => "{degrees}")
  "<g id='{id}' transform='rotate({track.keys[0].value})'>{animation}{content}</g>"
}

pub fn scaled(id: Str, track: Track<F64>, length: Int, content: Html) -> Html {
  animation = track.animation(:scale, length, factor => "{factor}")
  "<g id='{id}' transform='scale({track.keys[0].value})'>{animation}{content}</g>"
}

pub fn faded(id: Str, track: Track<F64>, length: Int, content: Html) -> Html {
  animation = track.animation(:opacity, length, opacity => "{opacity}")
  "<g id='{id}' opacity='{track.keys[0].value}'>{animation}{content}</g>"
}
