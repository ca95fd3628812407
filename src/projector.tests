// Plays back an SVG as a browser would, from its text alone, so that tests can see what's on
// screen.
import html

data Animation { times: List<F64>, values: List<List<F64>> }

pub type Projector {
  pub readonly length: Int,
  animations: Map<Text, Animation>,
  texts: Map<Text, List<Text>>,
}

fn attribute(tag: html.Tag, name: Str) -> Str { tag.get(name) else panic("no {name}") }

pub fn numbers(text: Str, separator: u8) -> List<F64> {
  text.split(separator).map(word => word.to_float() else panic("{word} isn't a number"))
}

pub fn Projector.new(svg: Str) -> Projector {
  var animations = Map<Text, Animation>(), texts = Map<Text, List<Text>>(), id = "", length = 0
  var property = ""

  // An <svg> inside another would keep its own time.
  expect svg.count("<svg") <= 1
  for token in html.tokens(svg) {
    match token {
      :start(tag) if tag.name == "g" and tag.get("id") is some(name) => {
        id = name
        property = tag.get("transform")?.cut('(').0 else "opacity"
        expect not animations.has(id)
        still = tag.get("opacity") else tag.get("transform")?.split('(').get(1)?.trim_suffix(")")
        if still is some(value) {
          animations[id] = Animation { times: [0.0], values: [numbers(value, ' ')] }
        }
      }
      :start(tag) if tag.name.starts_with("animate") and tag.get("keytimes") is some(keys) => {
        duration = attribute(tag, "dur").trim_suffix("ms").to_int() else panic("no duration")
        expect length == 0 or length == duration
        length = duration

        times = numbers(keys, ';').map(fraction => fraction * F64(duration))
        values = attribute(tag, "values").split(';').map(value => numbers(value, ' '))

        // A browser ignores an animation that breaks any of these.
        expect attribute(tag, "attributename")
          == if tag.name == "animate" { "opacity" } else { "transform" }
        expect (tag.get("type") else "opacity") == property
        expect times.size == values.size and times[0] == 0.0
        expect times[times.size - 1] == F64(duration)
        for index in 1..times.size { expect times[index - 1] <= times[index] }

        // Anything else would put it out of step with the rest, on this showing or the next.
        expect attribute(tag, "repeatcount") == "indefinite"
        expect tag.get("begin") is none and tag.get("calcmode") is none
        animations[id] = Animation { times, values }
      }
      :text(text) if not text.is_blank() => texts.get_or_insert(id, []).push(text.trim())
      else => {}
    }
  }

  Projector { length, animations, texts }
}

pub fn Projector.has(self, id: Str) -> Bool { @animations.has(id) }

// The texts between this group's start and the next named group.
pub fn Projector.texts_of(self, id: Str) -> List<Text> { @texts.get(id) else [] }

// The animated value of a group during this millisecond.
pub fn Projector.value(self, id: Str, time: Int) -> List<F64> {
  animation = @animations.get(id) else panic("no {id}")
  at = F64(time) + 0.5
  next = animation.times.partition_point(it => it <= at)
  from = animation.values[next - 1]
  to = animation.values.get(next) else return from
  share = (at - animation.times[next - 1]) / (animation.times[next] - animation.times[next - 1])
  List.filled_by(from.size, index => from[index] + (to[index] - from[index]) * share)
}

pub fn Projector.shows(self, id: Str, time: Int) -> Bool { @value(id, time)[0] > 0.5 }

// Whether a group's value is ever different between these times.
pub fn Projector.changes(self, id: Str, start: Int, end: Int) -> Bool {
  animation = @animations.get(id) else panic("no {id}")
  before = @value(id, start)
  for index, time in animation.times {
    if F64(start) < time < F64(end) and animation.values[index] != before { return true }
  }

  @value(id, end) != before
}

pub fn Projector.card_ids(self) -> List<Text> {
  var ids = List<Text>()
  while @has("card-{ids.size}") { ids.push("card-{ids.size}") }
  ids
}
