// Follows a call through a hunch, a trick at a time.
import ./chain { in_order, reply }
import ./tricks { Trick }
import ./tune { Note, Tune }

// What one trick of a hunch made of the tune that reached it.
pub data TrickStep { trick: Trick, tune: Tune, is_unchanged: Bool }

// This is given no hunt, so the secret tricks can't show through.
pub fn steps_of(hunch: [Trick], call: [Note]) -> List<TrickStep> {
  claim result.size == hunch.size
  claim every at, step in result {
    step.trick == hunch[at]
      and step.tune == in_order(hunch[..at + 1], call)
      and step.is_unchanged == (step.tune == in_order(hunch[..at], call))
  }

  // The last step is just what a jackalope with these tricks would reply.
  claim if result.last() is some(last) { last.tune == reply(hunch, call) }

  List.filled_by(hunch.size, at => {
    tune = reply(hunch[..at + 1], call)
    TrickStep { trick: hunch[at], tune, is_unchanged: tune == reply(hunch[..at], call) }
  })
}
