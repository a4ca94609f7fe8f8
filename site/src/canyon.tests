import ./finals
import ./tricks { Trick }

expect trail.map(canyon => Int(canyon.number)) == [1, 2, 3, 4, 5, 6, 7, 8, 9]
expect trail.map(canyon => Int(canyon.secret.size)) == [1, 1, 1, 2, 2, 2, 3, 3, 3]

test "the trail meets every trick, and each of its jackalopes can be coaxed out" {
  expect Trick.all.all(trick => trail.any(canyon => canyon.secret.has(trick)))
  expect trail.all(canyon => finals.choose(canyon.secret, [], 1) is not none)
}

test "a wild canyon is off the trail, and has the tricks that were asked for" (luck: u16) {
  count = each(1, 2, 3)
  number = wild_number(count, luck)
  expect number > 9 and numbered(number).secret.size == count
}

test "a number keeps its canyon, since people share links to them" {
  expect numbered(1001).name == "Whistling Gulch"
  expect numbered(1001).secret == [:hiccup, :straggler, :backtrack]
}
