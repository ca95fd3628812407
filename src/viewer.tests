// Works out what a viewer would see in one frame of an SVG: which words and drawings, and where. It
// follows transforms, fades and clips, and a solid rectangle hides whatever was painted before it.
// It leaves out the iris and the wear on the print.
import html
import ./projector { Projector }

// Some words, or the name of a drawing, and the point in the frame where it stands.
pub data Mark { label: Text, x: F64, y: F64 }

pub data Frame { words: List<Mark> = [], drawings: List<Mark> = [] }

// Takes (x, y) to (a x + c y + e, b x + d y + f), as in SVG.
data Matrix { a: F64 = 1.0, b: F64 = 0.0, c: F64 = 0.0, d: F64 = 1.0, e: F64 = 0.0, f: F64 = 0.0 }

fn Matrix.apply(self, x: F64, y: F64) -> (F64, F64) { (@a * x + @c * y + @e, @b * x + @d * y + @f) }

fn Matrix.around(self, inner: Matrix) -> Matrix {
  linear = Matrix { ..self, e: 0.0, f: 0.0 }
  (a, b) = linear.apply(inner.a, inner.b)
  (c, d) = linear.apply(inner.c, inner.d)
  (e, f) = @apply(inner.e, inner.f)
  Matrix { a, b, c, d, e, f }
}

fn matrix_of(kind: Str, values: [F64]) -> Matrix {
  match (kind, values) {
    ("translate", [e]) => Matrix { e }
    ("translate", [e, f]) => Matrix { e, f }
    ("scale", [factor]) => Matrix { a: factor, d: factor }
    ("scale", [a, d]) => Matrix { a, d }
    ("rotate", [degrees]) => {
      angle = degrees.to_radians()
      Matrix { a: angle.cos(), b: angle.sin(), c: -angle.sin(), d: angle.cos() }
    }
    ("matrix", [a, b, c, d, e, f]) => Matrix { a, b, c, d, e, f }
    else => panic("{kind} can't take {values.size} numbers")
  }
}

fn parse_transform(text: Str) -> Matrix {
  var matrix = Matrix {}
  for step in text.split(')') {
    (kind, some(values)) = step.trim().cut('(') else continue
    matrix = matrix.around(matrix_of(kind, projector.numbers(values, ' ')))
  }

  matrix
}

data Area { left: F64, top: F64, right: F64, bottom: F64 }

fn Area.has(self, mark: Mark) -> Bool { @left <= mark.x <= @right and @top <= mark.y <= @bottom }

// `animates` is "opacity" or a kind of transform, if the element follows one of the film's tracks.
data Element {
  tag: html.Tag,
  transform: Matrix,
  animates: Text? = none,
  text: Text = "",
  children: List<Int> = [],
}

fn Element.number(self, name: Str, otherwise: F64 = 0.0) -> F64 {
  text = @tag.get(name) else return otherwise
  text.to_float() else panic("{text} isn't a number")
}

fn Element.area(self, matrix: Matrix) -> Area {
  (left, top) = matrix.apply(@number("x"), @number("y"))
  (right, bottom) = matrix.apply(@number("x") + @number("width"), @number("y") + @number("height"))
  Area { left, top, right, bottom }
}

pub type Viewer { pub readonly screen: Projector, elements: List<Element>, ids: Map<Text, Int> }

pub fn Viewer.new(svg: Str) -> Viewer {
  var elements = List<Element>(), ids = Map<Text, Int>(), open = List<Int>()
  for token in html.tokens(svg) {
    match token {
      :start(tag) => {
        index = elements.size
        if open.last() is some(parent) {
          elements[parent].children.push(index)
          if tag.get("keytimes") is not none {
            elements[parent].animates = tag.get("type") else tag.get("attributename")
          }
        }

        if tag.get("id") is some(id) { ids[id] = index }
        if not tag.is_self_closing { open.push(index) }
        elements.push(Element { tag, transform: parse_transform(tag.get("transform") else "") })
      }
      :end(_) => _ = open.pop()
      :text(text) => if open.last() is some(parent) { elements[parent].text.add(text) }
      :comment(_) => {}
    }
  }

  Viewer { screen: Projector(svg), elements, ids }
}

// Takes a name, "#name" or "url(#name)".
fn Viewer.find(self, reference: Str) -> read Element {
  id = reference.trim_prefix("url(").trim_prefix("#").trim_suffix(")")
  @elements[@ids.get(id) else panic("no {id}")]
}

// The path that a drawing is made of.
pub fn Viewer.outline(self, drawing: Mark) -> Str {
  @find(drawing.label).tag.get("d") else panic("{drawing.label} isn't a path")
}

// What an element inherits from those around it.
data Pen { matrix: Matrix = Matrix {}, opacity: F64 = 1.0, clips: List<Area> = [] }

pub fn Viewer.frame(self, time: Int) -> Frame {
  var frame = Frame {}
  @paint(@elements[0], Pen {}, time, edit frame)
  frame
}

fn Viewer.paint(self, element: Element, outer: Pen, time: Int, edit frame: Frame) {
  if element.tag.name is not "svg" | "g" | "use" | "text" | "rect" { return }

  pen = @pen_for(element, outer, time)
  if pen.opacity <= 0.5 { return }

  (x, y) = pen.matrix.apply(element.number("x"), element.number("y"))
  mark = Mark { label: element.tag.get("href")?.trim_prefix("#") else element.text, x, y }
  is_in_view = pen.clips.all(clip => clip.has(mark))
  match element.tag.name {
    "text" => if is_in_view { frame.words.push(mark) }
    "use" => {
      if is_in_view { frame.drawings.push(mark) }
      @paint(@find(mark.label), pen, time, edit frame)
    }
    "rect" => if pen.opacity == 1.0 and @is_solid(element) {
      area = element.area(pen.matrix)
      frame.words.retain(it => not area.has(it))
      frame.drawings.retain(it => not area.has(it))
    }
    else => for child in element.children { @paint(@elements[child], pen, time, edit frame) }
  }
}

fn Viewer.pen_for(self, element: Element, outer: Pen, time: Int) -> Pen {
  var transform = element.transform, opacity = element.number("opacity", 1.0)
  if element.animates is some(kind) {
    values = @screen.value(element.tag.get("id") else panic("a track has an id"), time)
    if kind == "opacity" { opacity = values[0] } else { transform = matrix_of(kind, values) }
  }

  var pen = Pen {
    ..outer,
    matrix: outer.matrix.around(transform),
    opacity: outer.opacity * opacity,
  }

  if element.tag.get("clip-path") is some(reference) {
    window = @elements[@find(reference).children[0]]
    if window.tag.name == "rect" { pen.clips.push(window.area(pen.matrix)) }
  }

  pen
}

fn Viewer.is_solid(self, shape: Element) -> Bool {
  fill = shape.tag.get("fill") else "#000"
  if not fill.starts_with("url(") { return fill != "none" }

  @find(fill).children.all(stop => @elements[stop].number("stop-opacity", 1.0) == 1.0)
}

test "a viewer sees words where they land, unless they're faded, clipped or painted over" {
  svg = """
    <svg><defs><g id="sign"><text x="1">used</text></g></defs>
    <clipPath id="window"><rect width="10" height="10"/></clipPath>
    <g transform="translate(100 200) scale(2)">
    <use href="#sign" transform="rotate(90)"/><text opacity=".2">faded</text>
    <g clip-path="url(#window)"><text x="5" y="5">inside</text><text y="15">clipped</text></g>
    </g>
    <text x="5" y="5">behind</text><rect width="10" height="10"/><text x="5" y="5">in front</text>
    </svg>
    """

  viewer = Viewer(svg)
  expect viewer.frame(0).words.map(it => "{it.label} {it.x} {it.y}")
    == ["used 100 202", "inside 110 210", "in front 5 5"]
  expect viewer.frame(0).drawings == [Mark { label: "sign", x: 100.0, y: 200.0 }]
}
