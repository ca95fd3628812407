import ./fixtures { enter }
import ./tournament

test "the match to film has an entered brood, even if another is closer" {
  night = tournament.play(17, [enter("Owls", "send 30 if turn = 3")])
  expect feature(night) == closest(night.matches[28..])
  expect feature(night).margin() > closest(night.matches).margin()
  expect feature(tournament.play(17)) == closest(tournament.play(17).matches)
}

test "of equally close matches, the busier is chosen, and then the first" {
  one = tournament.play(17).matches[0]
  quiet = one.rounds[0]
  busy = one.rounds.first_where(round => not round.is_still()) else panic("somebody moves")
  expect closest([Match { ..one, rounds: [quiet] }, Match { ..one, rounds: [busy] }]).rounds
    == [busy]
  expect closest([Match { ..one, rounds: [busy] }, Match { ..one, rounds: [] }]).rounds == [busy]
}

// These two come out together with others in most turns, so their luck matters.
fn night_of(seed: Int) -> Tournament {
  tournament.play(seed, [enter("oWLs", "send 4"), enter("Owl", "send all if turn = 12; send 3")])
}

test "every match of the night can be chosen, either way round" (seed: Int) {
  night = night_of(seed)
  for played in night.matches {
    (left, right) = (played.title(:left), played.title(:right))
    expect find(night, "{left},{right}") == played
    expect find(night, "{right},{left}") == played.mirrored()
  }
}

test "case doesn't matter, nor do spaces around a name" {
  chosen = find(night_of(17), each("ECHOES,owls", "  echoes , Owls ", "\tEchoes,\toWLs\r\n"))
  expect chosen.title(:left) == "Echoes" and chosen.title(:right) == "oWLs"
}

test "refuses a value that isn't two names with a comma between them" {
  value = each(
    "",
    " ",
    ",",
    "Scouts",
    "Lurkers",
    "Scouts Echoes",
    "Scouts,",
    "Scouts, ",
    " ,Echoes",
    "Scouts,,Echoes",
    "Scouts,Echoes,",
    ",Scouts,Echoes",
    "Scouts,Echoes,Bluffers",
  )

  expect find(night_of(17), value) fails :not_two_names(got) and got == value
}

test "refuses a brood that's named twice, however it's spelled" {
  expect find(night_of(17), "Scouts,Scouts") fails :named_twice("Scouts")
  expect find(night_of(17), "owls, OWLS") fails :named_twice("oWLs")
}

test "refuses each name that isn't playing, even if it's nearly one that is" {
  night = night_of(17)
  expect find(night, "Scout,Echoes") fails :unknown("Scout")
  expect find(night, "Scouts, ech oes ") fails :unknown("ech oes")
  expect find(night, "Scouts,Échoes") fails :unknown("Échoes")
  expect find(night, "Lurkers,larks") fails :both_unknown("Lurkers", "larks")
}
