// Chooses the three final calls, whose replies the player has to predict.
import random
import ./chain { Chain, reply, triggers }
import ./tune { Note, Tune, scale_size }

pub const final_count = 3

// The player has to tap in each reply, so none may be longer than this.
pub const longest_guess = 8

// With five notes, a few jackalopes would have no reply that's short enough.
const call_size = 4

const note_kinds = scale_size * 2
const tune_count = note_kinds.pow(call_size)

// This prime doesn't divide the number of tunes, so striding by it visits each of them once.
const stride = 104_729

pub spec fn are_fair(calls: [Tune], secret: Chain, tried: [Tune]) -> Bool {
  opaque

  calls.size == final_count
    and calls[0] != calls[1]
    and calls[0] != calls[2]
    and calls[1] != calls[2]
    and every call in calls {
      not tried.has(call) and reply(secret, call).size <= longest_guess
    }
    // Nobody wins by singing a call straight back.
    and every call in calls { reply(secret, call) != call }
    and every position in 0..secret.size {
      any call in calls { triggers(call, secret, position) }
    }
}

// There are at least as many calls as tricks, so each trick gets a call that's picked to trigger
// it. Returns none if the player has tried every tune that would do.
pub fn choose(secret: Chain, tried: [Tune], seed: Int) -> List<Tune>? {
  claim if result is some(calls) { are_fair(calls, secret, tried) }

  var rng = random.new(seed)
  first = try find_call(secret, 0, tried, [], edit rng)
  second = try find_call(secret, min(1, secret.size - 1), tried, [first], edit rng)
  third = try find_call(secret, secret.size - 1, tried, [first, second], edit rng)
  [first, second, third]
}

// Goes through every tune, from a random one, for a new call that triggers a trick.
fn find_call(
  secret: Chain,
  position: Int,
  tried: [Tune],
  chosen: [Tune],
  edit rng: random.Rng,
) -> Tune? {
  require 0 <= position < secret.size
  claim if result is some(call) { not tried.has(call) and not chosen.has(call) }
  claim if result is some(call) { triggers(call, secret, position) }
  claim if result is some(call) {
    reply(secret, call) != call and reply(secret, call).size <= longest_guess
  }

  start = rng.below(tune_count)
  for offset in 0..tune_count {
    call = numbered_tune((start + offset * stride) % tune_count)
    if not is_tuneful(call) or tried.has(call) or chosen.has(call) { continue }
    answer = reply(secret, call)
    if answer != call and answer.size <= longest_guess and triggers(call, secret, position) {
      return call
    }
  }

  none
}

// Each of the number's digits, in base `note_kinds`, stands for a note.
fn numbered_tune(number: Int) -> Tune {
  List.filled_by(call_size, at => {
    digit = number / note_kinds.pow(at) % note_kinds
    Note { step: digit / 2 + 1, beats: digit % 2 + 1 }
  })
}

// A drone is dull, and a tune that's all of one length asks nothing about rhythm.
fn is_tuneful(call: [Note]) -> Bool {
  Set.of(call.map(note => note.step)).size >= 3 and 1 <= call.count(note => note.is_long()) <= 2
}
