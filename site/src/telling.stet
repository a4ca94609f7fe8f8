// Finds the simplest call to which two hunches reply differently.
import ./chain { reply }
import ./lineup
import ./tricks { Trick }
import ./tune { Note, Tune, longest_call, scale_size }

pub spec fn is_telling(call: [Note], one: [Trick], other: [Trick]) -> Bool {
  1 <= call.size <= 6 and reply(one, call) != reply(other, call)
}

// Fewer notes come first. Then it's note by note: the lower step first, and then short before long.
pub spec fn comes_before(a: [Note], b: [Note]) -> Bool {
  a.size < b.size
    or (a.size == b.size and any at in 0..a.size {
      a[..at] == b[..at]
        and (a[at].step < b[at].step or (a[at].step == b[at].step and a[at].beats < b[at].beats))
    })
}

// Going through all 8 million calls would take too long, so the lineup says which hunches always
// sing alike. For any others, the search ends within the first 47,000.
pub fn telling_call(one: [Trick], other: [Trick]) -> Tune? {
  claim if result is some(call) {
    is_telling(call, one, other) and every another: Tune {
      not (is_telling(another, one, other) and comes_before(another, call))
    }
  }

  claim if result is none and not lineup.sing_alike(one, other) {
    every call: Tune { not is_telling(call, one, other) }
  }

  if lineup.sing_alike(one, other) { return none }
  for size in 1..=longest_call {
    if first_beginning_with([], size, one, other) is some(call) { return call }
  }

  none
}

// The first telling call that has `size` notes and begins with `start`.
fn first_beginning_with(start: Tune, size: Int, one: [Trick], other: [Trick]) -> Tune? {
  require start.size <= size, 1 <= size <= longest_call
  claim if result is some(call) {
    call.size == size and call.starts_with(start) and is_telling(call, one, other)
  }

  claim every another: Tune {
    if another.size == size and another.starts_with(start) and is_telling(another, one, other) {
      result is some(call) and not comes_before(another, call)
    }
  }

  if start.size == size {
    return if reply(one, start) != reply(other, start) { start } else { none }
  }

  for kind in 0..2 * scale_size {
    next = Note { step: kind / 2 + 1, beats: kind % 2 + 1 }
    if first_beginning_with(copy start + [next], size, one, other) is some(call) { return call }
  }

  none
}
