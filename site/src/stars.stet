// The three stars that a hunt can earn.
import ./hunt { Hunt }

pub type Star = coaxed | thrifty | sure_footed

// The thrifty star allows this many calls of the player's own.
pub fn par(hunt: Hunt) -> Int { 2 * hunt.trick_count() + 1 }

pub fn calls_used(hunt: Hunt) -> Int { hunt.entries().count(entry => entry.guess is none) }

pub fn is_earned(star: Star, hunt: Hunt) -> Bool {
  if hunt.stage() != :won { return false }
  match star {
    :coaxed => true
    :thrifty => calls_used(hunt) <= par(hunt)
    :sure_footed => hunt.hints().is_empty() and not hunt.entries().any(entry => hunt.is_miss(entry))
  }
}

pub fn count(hunt: Hunt) -> Int { Star.all.count(star => is_earned(star, hunt)) }
