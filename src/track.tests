import ./projector { Projector }

test "a track holds, glides and cuts" {
  var place = Track(point(0, 0))
  place.glide(100, 100, point(200, 400))
  place.then(50, point(200, 0))
  place.cut(600, point(7, 8))

  screen = Projector(moved("it", place, 1000, "").text())
  rounded = [0, 99, 149, 224, 599, 600, 999].map(at => screen.value("it", at).map(it => it.round()))
  expect "{rounded}" == "[[0, 0], [0, 0], [99, 198], [200, 204], [200, 0], [7, 8], [7, 8]]"
}

expect faded("it", Track(0.5), 1000, "<path/>").text() == "<g id='it' opacity='0.5'><path/></g>"
