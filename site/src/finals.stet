// Chooses the three final calls, whose replies the player has to predict.
import random
import ./chain { Chain, reply, triggers }
import ./tune { Note, Tune, scale_size }

part proofs/finals

pub const final_count = 3

// The player has to tap in each reply, so none may be longer than this.
pub const longest_guess = 8

// With five notes, a few jackalopes would have no reply that's short enough.
const call_size = 4

const note_kinds = scale_size * 2
const tune_count = note_kinds.pow(call_size)

// This prime doesn't divide the number of tunes, so striding by it visits each of them once.
const stride = 104_729

pub spec fn are_fair(calls: [Tune], secret: Chain, tried: [Tune]) -> Bool {
  opaque

  calls.size == final_count
    and calls[0] != calls[1]
    and calls[0] != calls[2]
    and calls[1] != calls[2]
    and every call in calls {
      not tried.has(call) and reply(secret, call).size <= longest_guess
    }
    // Nobody wins by singing a call straight back.
    and every call in calls { reply(secret, call) != call }
    and every position in 0..secret.size {
      any call in calls { triggers(call, secret, position) }
    }
}

// The jackalope only asks tunes of four notes, on three steps or more, with one or two long notes.
pub spec fn is_askable(call: [Note]) -> Bool {
  call.size == 4
    and any a in call {
      any b in call {
        any c in call { a.step < b.step < c.step }
      }
    }
    and 1 <= call.count(note => note.beats == 2) <= 2
}

pub spec fn can_be_fair(secret: Chain, tried: [Tune]) -> Bool {
  opaque

  any calls: List<Tune> {
    are_fair(calls, secret, tried) and every call in calls { is_askable(call) }
  }
}

// There are at least as many calls as tricks, so each trick gets a call that's picked to trigger
// it. Returns none only if no three tunes would do.
pub fn choose(secret: Chain, tried: [Tune], seed: Int) -> List<Tune>? {
  claim if result is some(calls) { are_fair(calls, secret, tried) }
  claim if result is some(calls) {
    every call in calls { is_askable(call) }
  }

  claim if can_be_fair(secret, tried) { result is not none }
  claim terminates
  claim never panics

  var rng = random.new(seed)
  known = Set.of(tried)
  first = try next_call(secret, 0, known, [], edit rng)
  second = try next_call(secret, min(1, secret.size - 1), known, [first], edit rng)
  third = try next_call(secret, secret.size - 1, known, [first, second], edit rng)
  prove every position in 0..secret.size {
    triggers(first, secret, position)
      or triggers(second, secret, position)
      or triggers(third, secret, position)
  } by {
    cases position == 0, position == 1
  }

  [first, second, third]
}

// If the calls that trigger this trick have run out, but one of them has been chosen, any will do.
fn next_call(
  secret: Chain,
  position: Int,
  tried: Set<Tune>,
  chosen: [Tune],
  edit rng: random.Rng,
) -> Tune? {
  require 0 <= position < secret.size
  claim if result is some(call) { is_open(call, secret, tried, chosen) }
  claim if result is some(call) {
    triggers(call, secret, position) or any other in chosen { triggers(other, secret, position) }
  }

  claim if result is none { is_stuck(secret, position, tried, chosen) }

  if find_call(secret, position, tried, chosen, edit rng) is some(call) { return call }
  if not chosen.any(call => triggers(call, secret, position)) { return none }
  find_call(secret, none, tried, chosen, edit rng)
}

// Goes through every tune, from a random one, for a new call that triggers the trick at `position`,
// or for any new call if that's none.
fn find_call(
  secret: Chain,
  position: Int?,
  tried: Set<Tune>,
  chosen: [Tune],
  edit rng: random.Rng,
) -> Tune? {
  require 0 <= (position else 0) < secret.size
  claim if result is some(call) { suits(call, secret, position, tried, chosen) }
  claim if result is none {
    every call: Tune { not suits(call, secret, position, tried, chosen) }
  }

  start = rng.below(tune_count)
  for offset in 0..tune_count {
    invariant every passed: Tune {
      if suits(passed, secret, position, tried, chosen) {
        turn_of(number_of(passed), start) >= offset
      }
    }

    call = numbered_tune((start + offset * stride) % tune_count)
    prove every other: Tune {
      if other.size == 4 and turn_of(number_of(other), start) == offset { other == call }
    } by {
      strides_reach(number_of(other), start)
      numbers_differ(other, call)
    }

    if not is_tuneful(call) or tried.has(call) or chosen.has(call) { continue }
    answer = reply(secret, call)
    if answer == call or answer.size > longest_guess { continue }
    if position is some(at) and not triggers(call, secret, at) { continue }
    return call
  }

  none
}

// Each of the number's digits, in base `note_kinds`, stands for a note.
fn numbered_tune(number: Int) -> Tune {
  require 0 <= number < tune_count
  claim result.size == 4 and number_of(result) == number

  List.filled_by(call_size, at => {
    digit = number / note_kinds.pow(at) % note_kinds
    Note { step: digit / 2 + 1, beats: digit % 2 + 1 }
  })
}

// A drone is dull, and a tune that's all of one length asks nothing about rhythm.
fn is_tuneful(call: [Note]) -> Bool {
  claim if call.size == 4 { result == is_askable(call) }

  has_middle_step = call.any(middle => {
    call.any(note => note.step < middle.step) and call.any(note => note.step > middle.step)
  })

  has_middle_step and 1 <= call.count(note => note.is_long()) <= 2
}
