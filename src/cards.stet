// Title cards, which cover the whole picture while they're up.
import markup
import ./lettering { Place }
import ./screenplay { Card }
import ./track { Track }

const definitions: Html = embed "art/card.html"

// This many letters fit inside the frame, even in a wide fallback font.
const letters_per_line = 27

// A line with a wide name or motto in it is set smaller, so as to stay within this.
const line_width = 820

data Showing { card: Card, opacity: Track<F64> }

pub type Cards { showings: List<Showing> = [] }

pub fn Cards.new() -> Cards { Cards {} }

// Shows a card for long enough to read it, and returns when it comes down.
pub fn Cards.show(edit self, card: Card, start: Int) -> Int {
  end = start + 1100 + 28 * (card.sentences + card.small_print).sum(it => it.char_count())
  var opacity = Track(if start == 0 { 1.0 } else { 0.0 })
  opacity.cut(start, 1.0)
  opacity.cut(end, 0.0)
  @showings.push(Showing { card, opacity })
  end
}

pub fn Cards.draw(self, length: Int) -> Html {
  var out = copy definitions
  for index, showing in @showings {
    out.add(track.faded("card-{index}", showing.opacity, length, typeset(showing.card)))
  }

  out
}

fn typeset(card: Card) -> Html {
  lines = card.sentences.flat_map(sentence => break_lines(sentence))
  var y = 338 - (lines.size * 64 + card.small_print.size * 42) / 2, texts = List<Html>()
  for line in lines {
    y += 64
    texts.push(lettering.set(line, Place { x: 480, y, width: line_width, size: 48 }))
  }

  y += 20
  for line in card.small_print {
    y += 36
    texts.push(lettering.set(line, Place {
      x: 480,
      y,
      width: line_width,
      size: 22,
      is_italic: true,
    }))
  }

  "<use href='#card-frame'/><g fill='#f2f2f2'>{texts}</g>"
}

// Uses as few lines as it can, and evens them out so that no word is left on its own.
fn break_lines(sentence: Str) -> List<Text> {
  var lines = wrap(sentence, letters_per_line)
  for width in reverse 1..letters_per_line {
    narrower = wrap(sentence, width)
    if narrower.size > lines.size { break }
    lines = narrower
  }

  lines
}

fn wrap(sentence: Str, width: Int) -> List<Text> {
  var lines = List<Text>()
  for word in sentence.words() {
    if lines.last() is some(line) and line.char_count() + 1 + word.char_count() <= width {
      lines[lines.size - 1].add(" {word}")
    } else {
      lines.push(word)
    }
  }

  lines
}

expect break_lines("Still nobody moved.") == ["Still nobody moved."]
expect break_lines("The Scouts found 4 volunteers.") == ["The Scouts found", "4 volunteers."]
