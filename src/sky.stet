// The moon crosses the sky as the turns go by, and then the sun comes up.
import markup
import ./layout { ground_y }
import ./track { Point, Track, point }
import ./turns { turns_per_night }

pub type Sky {
  moon: Track<Point> = Track(moon_at(0)),
  sun: Track<Point> = Track(point(70, 520)),
  daylight: Track<F64> = Track(0.0),
}

pub fn Sky.new() -> Sky { Sky {} }

// It's high at midnight, and sinks toward the hills on the right.
fn moon_at(turn: Int) -> Point { point(730 + turn * 16, 62 + turn * turn * 2) }

pub fn Sky.pass(edit self, turn: Int, start: Int, end: Int) {
  @moon.glide(start, end - start, moon_at(turn + 1))
  if turn == turns_per_night - 1 { @daylight.glide(start, end - start, 0.2) }
}

pub fn Sky.break_day(edit self, start: Int, duration: Int) {
  @moon.glide(start, duration, moon_at(turns_per_night + 2))
  @sun.glide(start, duration, point(110, 338))
  @daylight.glide(start, duration, 0.75)
}

pub fn Sky.draw(self, length: Int) -> Html {
  moon: Html = """
    <circle r="46" fill="#fff" opacity=".08"/><circle r="30" fill="#eee"/>
    <path d="M-17-5q5 5 10 0M6-5q5 5 10 0M-5 13q5 2 10 0M0-1l-2 7h3" fill="none" stroke="#777" stroke-width="1.6" stroke-linecap="round"/>
    """
  sun: Html = """
    <circle r="66" fill="none" stroke="#fff" stroke-width="30" stroke-dasharray="4 16.73"/>
    <circle r="42" fill="#fff" stroke="#777"/>
    """
  daylight: Html = "<rect width='960' height='{ground_y}' fill='#dcdcdc'/>"

  """
    {track.faded("daylight", @daylight, length, daylight)}
    {track.moved("moon", @moon, length, moon)}{track.moved("sun", @sun, length, sun)}
    """
}
