// A caption over each burrow, with the footsteps that its brood hears from the other.
import markup
import ./layout
import ./sides { Side }
import ./standoff { Match }
import ./track { Track }
import ./turns { Turn }

data Caption { listener: Side, turn: Int, count: Int, opacity: Track<F64> }

pub type Footsteps { captions: List<Caption> = [] }

pub fn Footsteps.new() -> Footsteps { Footsteps {} }

pub fn Footsteps.hear(edit self, played: Match, turn: Turn, start: Int, end: Int) {
  for listener in Side.all {
    count = played.rounds[turn].moves.of(listener.other()).footsteps()

    // Those who leave in this turn were still there to hear it.
    audience = played.field_before(turn).broods.of(listener).buried
    if count == 0 or audience == 0 { continue }

    var opacity = Track(0.0)
    opacity.glide(start, 200, 1.0)
    opacity.cut(end, 0.0)
    @captions.push(Caption { listener, turn, count, opacity })
  }
}

pub fn Footsteps.draw(self, length: Int) -> Html {
  var out: Html = ""
  for caption in @captions {
    words = "((( {caption.count.with_noun("footstep", "footsteps")} overhead )))"
    x = layout.beside_trunk(caption.listener, 186)
    text: Html =
      "<text x='{x}' y='461' font-size='18' font-style='italic' fill='#fff'>{words}</text>"
    out.add(track.faded("{caption.listener}-hears-{caption.turn}", caption.opacity, length, text))
  }

  out
}
