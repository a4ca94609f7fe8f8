import ./tune { notes }

test "a call that has been tried is never chosen again, even with the same seed" {
  secret: Chain = [:tight_lip, :stepping_stone, :hiccup]
  var tried = List<Tune>()
  for _ in 0..20 {
    tried.append(choose(secret, tried, 1) else panic("there are calls left"))
  }

  expect Set.of(tried).size == 60
}

test "the search reaches every tune of four notes" {
  count = 14 * 14 * 14 * 14
  expect Set.of(List.filled_by(count, at => numbered_tune(at * stride % count))).size == count
}

test "no calls are chosen for a trick that can never be heard" {
  expect choose([:hiccup, :tight_lip], [], 1) is none
}

test "calls aren't fair if one is tried, repeated or missing, or if a trick sleeps through them" {
  secret: Chain = [:uphill, :hiccup]
  (low, high, leaping) = (notes("1 2 3"), notes("4 5 6"), notes("1 5 6"))
  claim are_fair([low, high, leaping], secret, [])
  claim not are_fair([low, high, leaping], secret, [high])
  claim not are_fair([low, leaping, leaping], secret, [])
  claim not are_fair([low, leaping], secret, [])
  claim not are_fair([low, high, notes("2 3 4")], secret, [])
}

test "calls aren't fair if a reply is too long to tap in" {
  claim are_fair([notes("1 4"), notes("1 5"), notes("1 5 1 5 4")], [:hiccup], [])
  claim not are_fair([notes("1 4"), notes("1 5"), notes("1 5 1 5 1")], [:hiccup], [])
}

test "calls aren't fair if one comes back unchanged" {
  claim are_fair([notes("1 2"), notes("1 3"), notes("1 2 3")], [:backtrack], [])
  claim not are_fair([notes("1 2"), notes("1 3"), notes("1 2 1")], [:backtrack], [])
}

test "the last three fair calls are found, though only one of them triggers the last trick" {
  secret: Chain = [:uphill, :hiccup]
  left = [notes("1 2 3 4-"), notes("2 3 4 5-"), notes("1 5 4 3-")]
  tried = List.filled_by(tune_count, numbered_tune)
    .filter(call => is_tuneful(call) and not left.has(call))
  calls = choose(secret, tried, 1) else []
  expect calls.size == 3 and left.all(call => calls.has(call))
}
