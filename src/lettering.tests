fn set_in(width: Int, words: Str) -> Text {
  set(words, Place { x: 1, y: 2, width, size: 20 }).xml().replace("\"", "'")
}

test "words that fit are left as they are, and those that don't are set smaller" {
  expect set_in(210, "W".repeat(10)) == "<text x='1' y='2' font-size='20'>WWWWWWWWWW</text>"
  expect set_in(209, "W".repeat(10)).contains(" font-size='19'>")
  expect set_in(130, "蝉".repeat(10)).contains(" font-size='10'>")
}

test "a line whose width can't be known is held to one that fits" {
  expect set_in(70, "\u{fdfd}".repeat(10))
    .contains(" font-size='10' textLength='70' lengthAdjust='spacingAndGlyphs'>")
}

test "an emoji is shown in gray" {
  expect set_in(800, each("go 🐦", "go ❤️", "go ©️"))
    .starts_with("<g style='filter:grayscale(1)'><text")
  expect set_in(800, "“après vous…”").starts_with("<text")
}
