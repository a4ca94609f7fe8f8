// A jackalope's secret is a chain of tricks, each of which works on what the one before it sang.
import ./tricks { Trick, by_the_guide }
import ./tune { Note, Tune }

pub const most_tricks = 3

pub type Chain = List<Trick> where 1 <= it.size <= most_tricks

// Tricks act from first to last, so the last one works on what all the others made of the call.
pub spec fn in_order(tricks: [Trick], call: [Note]) -> [Note] {
  last = tricks.last() else return call
  by_the_guide(last, in_order(tricks[..tricks.size - 1], call))
}

// A trick can be heard in a reply if a jackalope without it would have answered differently.
pub spec fn is_audible(call: [Note], tricks: [Trick], position: Int) -> Bool {
  require 0 <= position < tricks.size

  in_order(tricks[..position] + tricks[position + 1..], call) != in_order(tricks, call)
}

// This has only the tricks and the call to go by, so the same call always gets the same reply.
pub fn reply(tricks: [Trick], call: [Note]) -> Tune {
  claim terminates
  claim never panics
  claim result.is_empty() == call.is_empty()
  claim result == in_order(tricks, call)

  var sung = call.list()
  for trick in tricks { sung = trick.apply(sung) }
  sung
}

// A call triggers a trick if the trick changes the tune that reaches it, and if that can still be
// heard in the reply. A change that a later trick covers up would tell the player nothing.
pub fn triggers(call: [Note], tricks: [Trick], position: Int) -> Bool {
  require 0 <= position < tricks.size
  claim result == is_audible(call, tricks, position)
  claim if result {
    in_order(tricks[..position + 1], call) != in_order(tricks[..position], call)
  }

  proof runs_on(tricks[..position + 1], tricks[position + 1..], call)
  before = reply(tricks[..position], call)
  after = tricks[position].apply(before)
  later_tricks = tricks[position + 1..]
  after != before and reply(later_tricks, after) != reply(later_tricks, before)
}

// A chain can be cut anywhere, and its second part run on what the first part sang.
proof fn runs_on(earlier: [Trick], later: [Trick], call: [Note]) {
  claim in_order(earlier + later, call) == in_order(later, in_order(earlier, call))

  if later.size > 0 { runs_on(earlier, later[..later.size - 1], call) }
}
