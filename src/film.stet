// Shoots a match's screenplay, and puts the layers together as one animated SVG.
import markup
import ./cards { Cards }
import ./report
import ./scenery
import ./screenplay { Shot }
import ./standoff { Match }

type Film { cards: Cards = Cards() }

pub fn make(played: Match) -> Text {
  var film = Film {}, now = 0
  for shot in screenplay.write(played) { now = film.shoot(shot, now) }
  film.draw(played, now).xml()
}

// Returns when the shot ends.
fn Film.shoot(edit self, shot: Shot, start: Int) -> Int {
  match shot {
    :card(card) => @cards.show(card, start)
    :crowds | :turn(_) | :eye | :dawn => start + 1000
  }
}

fn Film.draw(self, played: Match, length: Int) -> Html {
  """
    <svg xmlns="http://www.w3.org/2000/svg" viewBox="0 0 960 720" style="background:#000" text-anchor="middle" font-family="Georgia, 'Liberation Serif', 'Times New Roman', serif">
    <title>After You, After Seventeen Years: {report.score_line(played)}</title>
    {scenery.sky()}{scenery.land()}
    {@cards.draw(length)}
    </svg>

    """
}
