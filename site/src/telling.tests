import ./chain { Chain }
import ./tune { notes }

expect telling_call([:howl, :gallop], [:gallop, :howl]) == notes("1")
expect telling_call([:backtrack, :straggler], [:straggler, :do_si_do]) == notes("1 1 1-")

expect telling_call([:backtrack, :hiccup, :waterhole], [:hiccup, :backtrack, :waterhole])
  == notes("1 4")

expect telling_call([:backtrack, :uphill], [:uphill, :backtrack]) is none
expect telling_call([:hiccup, :tight_lip], [:tight_lip]) is none

test "the hardest two hunches to tell apart take five notes" {
  one: Chain = [:tight_lip, :straggler, :backtrack]
  other: Chain = [:tight_lip, :do_si_do, :straggler]
  call = telling_call(one, other) else panic("they differ")
  expect call == notes("1 2 1 2 1")
  expect reply(one, call) == notes("1 1 2 1 2") and reply(other, call) == notes("1 2 1 1 2")
}

// A separate program, which had its own copy of the tricks, sang all 8.1 million calls in order to
// all 1,464 hunches. These are the only calls that were ever the first to tell two of them apart.
const first_to_tell: List<Tune> = [
  "1", "1-", "2", "1 1", "1 1-", "1 2", "1 2-", "1 3", "1 3-", "1 4", "1 4-", "1 5", "1 5-",
  "1 6", "1 7", "1 7-", "1- 1", "1- 2", "1- 4", "2 3", "2 7", "1 1 1-", "1 1 2", "1 1 4",
  "1 1- 1", "1 1- 2", "1 1- 2-", "1 2 1", "1 2 1-", "1 2 2", "1 2 3", "1 3 1", "1 4 1",
  "1 1 1 1-", "1 1 1 1 1-", "1 1 1 1 2", "1 1 1 1- 1", "1 1 1 1- 2", "1 2 1 2 1",
].map(written => notes(written))

test "some call of those tells any two jackalopes apart, so no search goes far" {
  jackalopes = [1, 2, 3].flat_map(count => lineup.with_trick_count(count))
  expect Set.of(jackalopes.map(tricks => first_to_tell.map(call => reply(tricks, call)))).size
    == 726
}

// Two hunches that are drawn apart nearly always differ on one note, so these are near misses.
test "the search agrees with that program" (one: Chain, swapped_in: Trick, at: u8) {
  set_time_limit(120s)
  var changed: List<Trick> = copy one
  changed[Int(at) % one.size] = swapped_in
  other = each(changed, one.reversed(), one[1..] + one[..1])
  if Set.of(one).size < one.size or Set.of(other).size < other.size { return }
  expect telling_call(one, other)
    == first_to_tell.first_where(call => reply(one, call) != reply(other, call))
}
