import ./tune { notes }

fn turns(trick: Trick, call: Str, reply: Str) -> Bool { trick.apply(notes(call)) == notes(reply) }

test "Backtrack reverses the notes, with their lengths" {
  expect turns(:backtrack, "1- 2 5", "5 2 1-")
}

test "Straggler moves the first note to the end" {
  expect turns(:straggler, "1- 2 5 7", "2 5 7 1-")
  expect turns(:straggler, "3", "3")
}

test "Do-si-do swaps pairs, and leaves an odd note where it is" {
  expect turns(:do_si_do, "1- 2 3 4", "2 1- 4 3")
  expect turns(:do_si_do, "1 2 3 4 5", "2 1 4 3 5")
}

test "Waterhole flips the scale about its middle" {
  expect turns(:waterhole, "1 2- 3 4 7", "7 6- 5 4 1")
}

test "Uphill raises every note, and takes ti round to do" {
  expect turns(:uphill, "1 6- 7", "2 7- 1")
}

test "Heavy Load lowers only long notes, and takes do round to ti" {
  expect turns(:heavy_load, "1 1- 5- 5", "1 7- 4- 5")
}

test "Horse Trade swaps long and short" { expect turns(:horse_trade, "1 2- 3", "1- 2 3-") }

test "Howl holds every note that ties for highest" {
  expect turns(:howl, "5 2- 5 3 5-", "5- 2- 5- 3 5-")
}

test "Gallop splits long notes" { expect turns(:gallop, "1- 2 3-", "1 1 2 3 3") }

test "Hiccup doubles a note after a leap of three steps or more, up or down" {
  expect turns(:hiccup, "1 3 6- 1 2", "1 3 6- 6- 1 1 2")
  expect turns(:hiccup, "7 5 3", "7 5 3")
}

test "Stepping Stone fills only skips of two steps, with a short note" {
  expect turns(:stepping_stone, "1- 3- 6 4 5", "1- 2 3- 6 5 4 5")
}

test "Tight Lip keeps the first of a run, whatever the lengths" {
  expect turns(:tight_lip, "2 2- 2 5- 5 2", "2 5- 2")
}

test "the tricks that swap things undo themselves" (tune: Tune) {
  trick = each(Trick.backtrack, Trick.do_si_do, Trick.waterhole, Trick.horse_trade)
  expect trick.apply(trick.apply(tune)) == tune
}

test "Gallop takes as many beats as it was given" (tune: Tune) {
  expect Trick.gallop.apply(tune).size == tune.sum(note => Int(note.beats))
}
