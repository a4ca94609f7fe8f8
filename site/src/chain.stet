// A jackalope's secret is a chain of tricks, each of which works on what the one before it sang.
import ./tricks { Trick }
import ./tune { Note, Tune }

pub const most_tricks = 3

pub type Chain = List<Trick> where 1 <= it.size <= most_tricks

// This has only the tricks and the call to go by, so the same call always gets the same reply.
pub fn reply(tricks: [Trick], call: [Note]) -> Tune {
  claim terminates
  claim never panics
  claim result.is_empty() == call.is_empty()

  var sung = call.list()
  for trick in tricks { sung = trick.apply(sung) }
  sung
}

// A call triggers a trick if the trick changes the tune that reaches it, and if that can still be
// heard in the reply. A change that a later trick covers up would tell the player nothing.
pub fn triggers(call: [Note], tricks: [Trick], position: Int) -> Bool {
  require 0 <= position < tricks.size

  before = reply(tricks[..position], call)
  after = tricks[position].apply(before)
  later_tricks = tricks[position + 1..]
  after != before and reply(later_tricks, after) != reply(later_tricks, before)
}
