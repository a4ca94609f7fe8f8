// The lineup has every jackalope that can be told from the others by singing to it. Two chains that
// always give the same replies, such as Backtrack and Uphill in either order, are one jackalope.
import random
import ./chain { Chain, most_tricks, reply }
import ./tricks { Trick }
import ./tune { Note, Tune, longest_call, scale_size }

// Twelve of the probe calls already tell apart all the chains that 4,000 random calls do.
const probe_count = 16

// This is worked out when the page is built. Each jackalope is listed by its shortest chain, so
// none has a trick that makes no difference.
const jackalopes = distinct_chains()

const probes = probe_calls()

// slow/alike.stet checks that two chains which agree on the probes agree on every call.
pub fn sing_alike(one: [Trick], other: [Trick]) -> Bool {
  probes.all(call => reply(one, call) == reply(other, call))
}

pub fn with_trick_count(count: Int) -> List<Chain> {
  jackalopes.filter(tricks => tricks.size == count)
}

// The jackalopes that know as many tricks as this one, and would have given the same replies.
pub fn suspects(secret: Chain, calls: [Tune]) -> List<Chain> {
  claim every suspect: Chain {
    result.has(suspect)
      == (with_trick_count(secret.size).has(suspect) and fits(suspect, secret, calls))
  }

  var remaining = with_trick_count(secret.size)
  for call in calls {
    heard = reply(secret, call)
    remaining.retain(suspect => reply(suspect, call) == heard)
  }

  remaining
}

spec fn fits(suspect: Chain, secret: Chain, calls: [Tune]) -> Bool {
  every call in calls { reply(suspect, call) == reply(secret, call) }
}

fn distinct_chains() -> List<Chain> {
  var by_replies = Map<List<Tune>, Chain>()
  for tricks in all_chains() {
    replies = probes.map(call => reply(tricks, call))
    if not by_replies.has(replies) { by_replies[replies] = tricks }
  }

  by_replies.values()
}

// Every chain that uses no trick twice, with the shorter ones first.
pub fn all_chains() -> List<List<Trick>> {
  var found = List<List<Trick>>()
  var longest: List<List<Trick>> = [[]]
  for _ in 0..most_tricks {
    longest = longest.flat_map(tricks => with_one_more(tricks))
    found.extend(longest)
  }

  found
}

fn with_one_more(tricks: List<Trick>) -> List<List<Trick>> {
  Trick.all.filter(trick => not tricks.has(trick)).map(trick => tricks + [trick])
}

// Two chains count as one if they agree on all of these calls. Some keep to a few neighboring
// steps, since repeats and skips are rare in a tune that roams the whole scale.
fn probe_calls() -> List<Tune> {
  var rng = random.new(1887)
  List.filled_by(probe_count, _ => {
    span = rng.between(2, scale_size)
    lowest = 1 + rng.below(scale_size - span + 1)
    List.filled_by(rng.between(4, longest_call), _ => {
      Note { step: lowest + rng.below(span), beats: 1 + rng.below(2) }
    })
  })
}
