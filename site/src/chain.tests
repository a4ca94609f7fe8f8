import ./tune { notes }

test "tricks act in their order" {
  expect reply([:backtrack, :hiccup], notes("1 5 6")) == notes("6 5 1 1")
  expect reply([:hiccup, :backtrack], notes("1 5 6")) == notes("6 5 5 1")
  expect reply([:howl, :heavy_load, :gallop], notes("1 5 3")) == notes("1 4 4 3")
}

test "a trick is triggered only by a call that gives it something to do" {
  expect triggers(notes("1 5"), [:hiccup], 0)
  expect not triggers(notes("1 3"), [:hiccup], 0)
  expect not triggers(notes("1 5 1"), [:backtrack], 0)
}

test "an earlier trick can set up a later one" {
  expect triggers(notes("6 7"), [:uphill, :hiccup], 1)
  expect not triggers(notes("6 7"), [:hiccup, :uphill], 0)
}

test "a trick that a later one covers up doesn't count as triggered" {
  expect not triggers(notes("1 5"), [:hiccup, :tight_lip], 0)
  expect triggers(notes("1 5"), [:hiccup, :tight_lip], 1)
}

test "a trick is triggered just when leaving it out changes the reply" (tricks: Chain, call: Tune) {
  for position in 0..tricks.size {
    var others: List<Trick> = copy tricks
    others.remove(position)
    expect triggers(call, tricks, position) == (reply(others, call) != reply(tricks, call))
  }
}
