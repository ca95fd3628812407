// The camera, which zooms and pans over the set, and the iris in front of it.
import markup
import ./track { Point, Track, point }

// The middle of the picture, above the scoreboard.
const center = point(480, 326)

// The iris is a black sheet with a hole of radius 100. At this scale, it's out of the frame.
const wide_open = 6.4

pub type Camera {
  zoom: Track<F64> = Track(1.0),
  shift: Track<Point> = Track(point(0, 0)),
  iris: Track<F64> = Track(wide_open),
}

pub fn Camera.new() -> Camera { Camera {} }

// Brings `target` to the middle of the picture. The shift is applied after the zoom, so that the
// target travels there in a straight line.
pub fn Camera.frame(edit self, at: Int, duration: Int, target: Point, zoom: Int) {
  @zoom.glide(at, duration, F64(zoom))
  @shift.glide(at, duration, point(center.x - target.x * zoom, center.y - target.y * zoom))
}

pub fn Camera.pull_back(edit self, at: Int, duration: Int) { @frame(at, duration, center, 1) }

pub fn Camera.close_iris(edit self, at: Int, duration: Int, radius: Int) {
  @iris.glide(at, duration, F64(radius) / 100.0)
}

pub fn Camera.open_iris(edit self, at: Int, duration: Int) { @iris.glide(at, duration, wide_open) }

pub fn Camera.view(self, length: Int, set: Html) -> Html {
  track.moved("shift", @shift, length, track.scaled("zoom", @zoom, length, set))
}

pub fn Camera.draw_iris(self, length: Int) -> Html {
  sheet: Html = """
    <radialGradient id="iris-edge"><stop offset=".9" stop-opacity="0"/><stop offset=".98"/></radialGradient>
    <circle r="102" fill="url(#iris-edge)"/>
    <path d="M-65000-65000H65000V65000H-65000ZM100 0A100 100 0 0 0-100 0A100 100 0 0 0 100 0"/>
    """

  "<g transform='translate({center.x} {center.y})'>{track.scaled("iris", @iris, length, sheet)}</g>"
}
