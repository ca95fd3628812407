// Sets a line of words so that it fits its place, whatever a user has typed.
import markup
import unicode

// A place is centered on x. Words are set at `size` if they can be, and otherwise smaller.
pub data Place { x: Int, y: Int, width: Int, size: Int, is_italic: Bool = false }

// The most that a character takes, in hundredths of the font's size. The film can't choose the
// viewer's font, so these are rounded up from a wide one, DejaVu Serif.
fn widest(char: Char) -> Int? {
  match char {
    ' ' | '\'' | ',' | '-' | '.' | '/' | ':' | ';' | '\\' | '|' | 'i' | 'j' | 'l' => 35
    '(' | ')' | '[' | ']' | 'I' | 'f' => 40
    '!' | 'J' | 't' => 45
    '"' | '*' | '_' | '`' | 'r' => 50
    '?' | 's' | 'z' => 55
    'a' | 'c' | 'e' | 'v' | 'x' | 'y' | '‘' | '’' | '“' | '”' => 60
    '&' | 'H' | 'N' | 'w' => 90
    '%' | 'm' => 95
    '@' | 'M' | 'W' => 105
    'a'..='z' | '0'..='9' => 65
    'A'..='C' | 'E'..='G' | 'K' | 'L' | 'P' | 'R'..='T' | 'V' | 'X'..='Z' => 80
    '!'..='~' => 85

    // Accented Latin, Greek, Cyrillic, dashes and so on.
    '¡'..='ſ' | 'Ά'..='џ' | '‐'..='‧' => 120
    else => if unicode.char_width(char) == 2 { 130 } else { none }
  }
}

// A guess for the rest, of which a few are as wide as a whole word.
const usual_width = 70

pub fn set(words: Str, place: Place) -> Html {
  require not words.is_empty()

  chars = words.char_list()
  width = chars.sum(char => widest(char) else usual_width)
  size = min(place.size, place.width * 100 / width)

  // If the width is a guess, the viewer is told to stretch or squeeze the line to it.
  is_guess = chars.any(char => widest(char) is none)
  length: Int? = if is_guess { width * size / 100 } else { none }
  adjust: Literal? = if is_guess { "spacingAndGlyphs" } else { none }
  style: Literal? = if place.is_italic { "italic" } else { none }
  line: Html = "<text x='{place.x}' y='{place.y}' font-size='{size}' font-style='{style}' textLength='{length}' lengthAdjust='{adjust}'>{words}</text>"

  // An emoji would bring its own colors, and each has a character from past the punctuation.
  may_be_colored = chars.any(char => char > '\u{2027}')
  if may_be_colored { "<g style='filter:grayscale(1)'>{line}</g>" } else { line }
}
