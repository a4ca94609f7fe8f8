import ../tune { notes }

test "the scale is C major" {
  pitches = solo(:cowhand, notes("1 2 3 4 5 6 7")).map(cue => cue.hertz.to_fixed(0))
  expect pitches == ["262", "294", "330", "349", "392", "440", "494"]
}
