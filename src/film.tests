import ./fixtures { match_of }
import ./projector { Projector }

// What the cards say, in the order that they come up.
fn cards_seen(screen: Projector) -> List<Text> {
  var ids = List<Text>(), seen = List<Text>()
  while screen.has("card-{ids.size}") { ids.push("card-{ids.size}") }
  for time in 0..screen.length by 100 {
    up = ids.filter(id => screen.shows(id, time))
    expect up.size <= 1
    if up is [id] { seen.push(screen.texts_of(id).join(" ")) }
  }

  seen.dedup()
  seen
}

test "the screenplay's cards come up one at a time, in order" {
  played = match_of(:bluffers, :echoes)
  written = screenplay.write(played).filter_map(shot => {
    :card(card) = shot else return none
    (card.sentences + card.small_print).join(" ")
  })

  expect cards_seen(Projector(make(played))) == written
}
