// Why the chooser misses nothing: its search reaches every tune, and its early picks never spoil
// its later ones.
part of finals

// Whether a call could join those that have been chosen.
spec fn is_open(call: Tune, secret: Chain, tried: Set<Tune>, chosen: [Tune]) -> Bool {
  is_askable(call)
    and not tried.has(call)
    and not chosen.has(call)
    and reply(secret, call) != call
    and reply(secret, call).size <= longest_guess
}

// Whether it would also trigger the trick at `position`, if one is given.
spec fn suits(call: Tune, secret: Chain, position: Int?, tried: Set<Tune>, chosen: [Tune]) -> Bool {
  is_open(call, secret, tried, chosen)
    and if position is some(at) { 0 <= at < secret.size and triggers(call, secret, at) }
}

// No call is left to add, or else nothing that's left or chosen triggers the trick at `position`.
spec fn is_stuck(secret: Chain, position: Int, tried: Set<Tune>, chosen: [Tune]) -> Bool {
  opaque

  every call: Tune { not suits(call, secret, none, tried, chosen) }
    or (0 <= position < secret.size
      and every call: Tune { not suits(call, secret, position, tried, chosen) }
      and every call in chosen { not triggers(call, secret, position) })
}

// Of three fair calls, one at least hasn't been chosen yet, and one triggers this trick.
proof fn never_stuck(
  secret: Chain,
  tried: [Tune],
  known: Set<Tune>,
  chosen: [Tune],
  position: Int,
) {
  require every call: Tune { known.has(call) == tried.has(call) }
  require chosen.size < 3, 0 <= position < secret.size

  about can_be_fair(secret, tried), is_stuck(secret, position, known, chosen)
  claim not (can_be_fair(secret, tried) and is_stuck(secret, position, known, chosen))
}

spec fn digit_of(note: Note) -> Int { (note.step - 1) * 2 + note.beats - 1 }

spec fn number_of(call: [Note]) -> Int {
  claim 0 <= result < tune_count

  if call.size != 4 { return 0 }
  digit_of(call[0]) + 14 * digit_of(call[1]) + 196 * digit_of(call[2]) + 2744 * digit_of(call[3])
}

// How many strides it takes to get from `start` to a number. Multiplying by 17,833 undoes a stride.
spec fn turn_of(number: Int, start: Int) -> Int {
  opaque

  claim 0 <= result < tune_count

  ((number - start + tune_count) * 17_833).floor_mod(tune_count)
}

proof fn strides_reach(number: Int, start: Int) {
  require 0 <= start < tune_count, 0 <= number < tune_count
  claim (start + turn_of(number, start) * stride) % tune_count == number
}

proof fn numbers_differ(a: [Note], b: [Note]) {
  claim if a.size == 4 and b.size == 4 and number_of(a) == number_of(b) { a == b }
}
