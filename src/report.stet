// The text that the command prints.
import unicode
import ./standings { Standing }
import ./standoff { Match }
import ./tournament { Tournament }

fn standings_table(ranked: [Standing]) -> Text {
  var rows: List<List<Text>> = [
    ["Brood", "Points", "Won", "Drawn", "Lost", "Safe", "Eaten", "Buried", "Their rule"],
  ]
  for row in ranked {
    numbers = [row.points, row.won, row.drawn, row.lost, row.safe, row.eaten, row.buried]
    var cells: List<Text> = [row.player.title()]
    for number in numbers { cells.push("{number}") }
    cells.push(row.player.motto())
    rows.push(cells)
  }

  unicode.format_table(rows, [:left, :right, :right, :right, :right, :right, :right, :right])
}

pub fn score_line(played: Match) -> Text {
  points = played.at_dawn.points
  "{played.title(:left)} {points.left}, {played.title(:right)} {points.right}"
}

// Lists the matches that have an entered brood, if there are any, and names the featured one.
fn ending(challenges: [Match], featured: Match) -> Text {
  if challenges.is_empty() { return "Closest match: {score_line(featured)}." }

  """
    {challenges.map(played => score_line(played)).join("\n")}

    Closest match with an entered brood: {score_line(featured)}.
    """
}

// `chosen` is the match that was filmed in place of the featured one, if the user named one.
pub fn describe(night: Tournament, featured: Match, chosen: Match?) -> Text {
  filmed = chosen.map(played => "Filmed: {score_line(played)}.\n") else ""
  """
    {night.matches.size} matches. The birds had room for {night.appetite} cicadas in each, but nobody was told.

    {standings_table(standings.rank(night.players, night.matches))}
    {ending(night.challenges(), featured)}
    {filmed}
    """
}
