import ./finals
import ./tricks { Trick }
import ./tune { notes }

expect trail.map(canyon => Int(canyon.number)) == [1, 2, 3, 4, 5, 6, 7, 8, 9]
expect trail.map(canyon => Int(canyon.secret.size)) == [1, 1, 1, 2, 2, 2, 3, 3, 3]

test "the trail meets every trick, and each of its jackalopes can be coaxed out" {
  expect Trick.all.all(trick => trail.any(canyon => canyon.secret.has(trick)))
  expect trail.all(canyon => finals.choose(canyon.secret, [], 1) is not none)
}

test "no jackalope on the trail uses a trick twice, or leaves no suspect that fits" {
  expect trail.all(canyon => Set.of(canyon.secret).size == canyon.secret.size)
  calls = ["1 3 3 7- 2 4", "5- 5 6 1 3-", "2 4- 6 6-", "7 1 2"].map(call => notes(call))
  expect trail.all(canyon => not lineup.suspects(canyon.secret, calls).is_empty())
}

test "any number that a link may hold has a jackalope that can be coaxed out" (number: Number) {
  var hunt = numbered(number).new_hunt()
  hunt.start_coaxing(1)
  expect hunt.stage() == :coaxing
}

test "a wild canyon is off the trail, and has the tricks that were asked for" (luck: u16) {
  count = each(1, 2, 3)
  number = wild_number(count, luck)
  expect number > 9 and numbered(number).secret.size == count
}

test "a number keeps its canyon, since people share links to them" {
  expect numbered(1001).name == "Whistling Gulch"
  expect numbered(1001).secret == [:hiccup, :straggler, :backtrack]
}
