// One player's hunt for one jackalope, from the first call until it comes out.
import json { Json }
import ./chain { Chain, reply }
import ./finals { are_fair, can_be_fair, final_count }
import ./lineup
import ./steps { TrickStep, steps_of }
import ./tricks { Trick }
import ./tune { Note, Tune, longest_call }

pub type Stage = calling | coaxing | won

// A call that the jackalope has answered. A final call also has what the player predicted. The
// reply isn't kept, but worked out from the secret, so it can't come to differ from a later one.
pub data Entry is Json { call: Tune, guess: Tune? = none }

pub type Hunt {
  // This is private, so that the page can't work out a reply that the player hasn't earned.
  secret: Chain,
  journal: List<Entry> = [],
  // These are the final calls of the round in progress, and the predictions made in it so far.
  final_calls: List<Tune> = [],
  guesses: List<Tune> = [],
  hint_count: Size = 0,
  // These are tried though the journal may not have them. They were practiced in the corral, taken
  // back, or answered before the player started over.
  also_tried: List<Tune> = [],
  // The one call that has been taken back since the hunt last started.
  pub readonly taken_back: Tune? = none,
}
  // The final calls are untried, none comes back unchanged, and together they trigger every trick.
  claim @final_calls.is_empty() or are_fair(@final_calls, @secret, calls_in(@journal))
  // allow(slow-guard): there are at most three final calls.
  claim every call in @final_calls { not @also_tried.has(call) }
  // A round has only right predictions, so nobody wins without three in a row.
  claim @guesses.size <= @final_calls.size
  claim every at in 0..@guesses.size { @guesses[at] == reply(@secret, @final_calls[at]) }
  // Whatever the player does, the tricks stay the same, and so the same call gets the same reply.
  claim every method { @secret == old @secret }
  // A call that has been answered or practiced stays tried for good.
  claim every method {
    every call: Tune {
      if old @has_tried(call) { @has_tried(call) }
    }
  }
  // No trick is given away unasked.
  claim every method except [take_hint, start_over] { @hint_count == old @hint_count }
  // Only starting over undoes a win, and only a prediction brings one nearer.
  claim every method except [start_over, practice, count_as_tried] {
    if old @stage() == :won { identical(self, old self) }
  }
  claim every method except [predict] { @right_so_far() <= old @right_so_far() }
  // Only these two take anything out of the journal, or change whether there's still a chance to.
  claim every method except [take_back, start_over] {
    @entries().starts_with(old @entries()) and @taken_back == old @taken_back
  }
  // Once the chance is used, it stays used, and the journal loses nothing more.
  claim every method except [start_over] {
    if old @taken_back is not none {
      @taken_back is not none and @entries().starts_with(old @entries())
    }
  }
  // Nobody gets rid of a prediction, right or wrong, without starting over.
  claim every method except [start_over] {
    every at, entry in old @entries() { entry.guess is none or @entries().get(at) == entry }
  }

// Saves keep the key that `also_tried` had at first.
pub Hunt is Json { also_tried as "earlier_calls" }

fn calls_in(entries: [Entry]) -> List<Tune> { entries.map(entry => entry.call) }

pub fn Hunt.new(secret: Chain) -> Hunt {
  claim result.secret == secret
    and result.stage() == :calling
    and result.entries().is_empty()
    and result.hints().is_empty()
    and result.taken_back is none

  Hunt { secret }
}

pub fn Hunt.stage(self) -> Stage {
  claim (result == :won)
    == (@final_calls.size == 3
      and @guesses.size == 3
      and every at in 0..3 { @guesses[at] == reply(@secret, @final_calls[at]) })
  claim (result == :coaxing) == (@question() is not none)

  if @guesses.size == final_count { return :won }
  if @final_calls.is_empty() { :calling } else { :coaxing }
}

pub fn Hunt.trick_count(self) -> Int { @secret.size }

pub fn Hunt.revealed_tricks(self) -> Chain? {
  claim result == if @stage() == :won { some(@secret) } else { none }

  if @stage() == :won { @secret } else { none }
}

// How many jackalopes would have given the replies in the journal.
pub fn Hunt.suspect_count(self) -> Int { lineup.suspects(@secret, calls_in(@entries())).size }

pub fn Hunt.right_so_far(self) -> Int { @guesses.size }

// The final call that's waiting for a prediction.
pub fn Hunt.question(self) -> Tune? {
  // The player is never asked for a reply that they've already been given.
  claim if result is some(call) { not @has_tried(call) }

  @final_calls.get(@guesses.size)
}

// Whether this call has ever been answered or practiced, even if that was before starting over.
pub spec fn Hunt.has_tried(self, call: Tune) -> Bool {
  @also_tried.has(call)
    or any entry in @journal { entry.call == call }
    or any at in 0..@guesses.size { @final_calls[at] == call }
}

// The code learns what's tried only from these two, and each is proved to agree with `has_tried`.
// The corral asks at every note, so `is_tried` doesn't build the list.
fn Hunt.is_tried(self, call: Tune) -> Bool {
  claim result == @has_tried(call)

  @also_tried.has(call) or calls_in(@entries()).has(call)
}

fn Hunt.tried_calls(self) -> List<Tune> {
  claim every call: Tune { result.has(call) == @has_tried(call) }

  @also_tried + calls_in(@entries())
}

// Nothing else adds to `also_tried`.
fn Hunt.count_as_tried(edit self, call: Tune) {
  require @stage() != :coaxing
  claim identical(self, Hunt { ..old self, also_tried: @also_tried })
  claim every other: Tune {
    @has_tried(other) == (other == call or old @has_tried(other))
  }

  if not @is_tried(call) { @also_tried.push(call) }
}

// Everything that the jackalope has answered, oldest first.
pub fn Hunt.entries(self) -> List<Entry> {
  claim result.size == @journal.size + @guesses.size and result.starts_with(@journal)
  claim every at in 0..@guesses.size {
    result[@journal.size + at] == Entry { call: @final_calls[at], guess: @guesses[at] }
  }

  var entries = copy @journal
  for at, guess in @guesses { entries.push(Entry { call: @final_calls[at], guess }) }
  entries
}

// The jackalope's reply to a call, but only once it has answered that call.
pub fn Hunt.reply_to(self, call: Tune) -> Tune? {
  claim (result is not none) == any entry in @entries() { entry.call == call }
  claim if result is some(answer) { answer == reply(@secret, call) and @has_tried(call) }

  // A final call's reply can't be had before it's predicted.
  claim every at in @guesses.size..@final_calls.size { @final_calls[at] != call or result is none }

  is_answered = @journal.any(entry => entry.call == call) or @final_calls[..@guesses.size].has(call)
  if is_answered { reply(@secret, call) } else { none }
}

pub fn Hunt.is_miss(self, entry: Entry) -> Bool {
  claim if @entries().has(entry) {
    result == (entry.guess is some(guess) and guess != reply(@secret, entry.call))
  }

  // A made-up entry can't be used to check a prediction before it's made.
  claim if result { @has_tried(entry.call) }

  entry.guess is some(guess) and @reply_to(entry.call) is some(answer) and guess != answer
}

// The tricks that have been given away, from the start of the chain.
pub fn Hunt.hints(self) -> List<Trick> {
  claim result == @secret[..min(@hint_count, @secret.size)]

  @secret.first_items(@hint_count).list()
}

pub fn Hunt.take_hint(edit self) {
  claim identical(self, Hunt { ..old self, hint_count: @hint_count })
  claim if @stage() != :won { @hints().size == min(old @hints().size + 1, @secret.size) }

  if @stage() != :won and @hint_count < @secret.size { @hint_count += 1 }
}

// A call that has been sung before isn't written down again, so hearing it twice costs nothing.
pub fn Hunt.sing(edit self, call: Tune) {
  claim if old @stage() != :calling { identical(self, old self) }
  claim if old @stage() == :calling and 1 <= call.size <= longest_call {
    calls_in(@journal).has(call)
  }

  claim @journal == old @journal
    or (not old calls_in(@journal).has(call) and @journal == old @journal + [Entry { call }])

  if @stage() != :calling or call.is_empty() or call.size > longest_call { return }
  if not calls_in(@journal).has(call) { @journal.push(Entry { call }) }
}

pub fn Hunt.can_take_back(self, call: Tune) -> Bool {
  claim result
    == (@stage() == :calling
      and @taken_back is none
      and @entries().last() is some(newest)
      and newest.call == call
      and newest.guess is none)

  @stage() == :calling and @taken_back is none and @journal.last() == Entry { call }
}

// Another tab may have moved on since the player saw `call`, so this returns false, and does
// nothing, unless that call can still be taken back. Its reply has been heard, so it stays tried.
pub fn Hunt.take_back(edit self, call: Tune) -> ignorable Bool {
  claim result == old @can_take_back(call)
  claim if result {
    old @entries() == @entries() + [Entry { call }] and @taken_back == call and @stage() == :calling
  } else {
    identical(self, old self)
  }

  claim every other: Tune { @has_tried(other) == old @has_tried(other) }

  if not @can_take_back(call) { return false }
  @journal.truncate(@journal.size - 1)
  @count_as_tried(call)
  @taken_back = call
  true
}

// Whether the corral may show a tune's steps, which it mustn't while that could be a final call.
pub fn Hunt.allows_steps(self, call: Tune) -> Bool {
  claim result == (@stage() != :coaxing and @has_tried(call))

  @stage() != :coaxing and @is_tried(call)
}

// All that the corral draws and plays of a hunch. The hunt only says when, and adds nothing to it.
pub fn Hunt.steps_for(self, hunch: [Trick], call: Tune) -> List<TrickStep> {
  claim if @allows_steps(call) { result == steps_of(hunch, call) } else { result.is_empty() }

  // No step is given during a round, or for a tune that a later round could ask.
  claim if not result.is_empty() { @question() is none and @has_tried(call) }

  if @allows_steps(call) { steps_of(hunch, call) } else { [] }
}

// Practice makes a tune tried, and changes nothing else. There's none during a round.
pub fn Hunt.practice(edit self, call: Tune) {
  claim identical(self, Hunt { ..old self, also_tried: @also_tried })
  claim if @stage() == :coaxing { identical(self, old self) } else { @allows_steps(call) }
  claim every other: Tune { other == call or @has_tried(other) == old @has_tried(other) }

  if @stage() != :coaxing { @count_as_tried(call) }
}

pub fn Hunt.start_coaxing(edit self, seed: Int) {
  claim @journal == old @journal
  claim if old @stage() == :calling and can_be_fair(@secret, @also_tried + calls_in(@journal)) {
    @stage() == :coaxing and @right_so_far() == 0
  }

  claim if old @stage() != :calling { identical(self, old self) }

  if @stage() != :calling { return }
  @final_calls = finals.choose(@secret, @tried_calls(), seed) else return
}

// A wrong prediction ends the round. Another tab may have moved on since the player saw `call`, so
// this returns false, and does nothing, unless that's the final call that's waiting.
pub fn Hunt.predict(edit self, call: Tune, guess: Tune) -> ignorable Bool {
  claim result == (old @question() == call)
  claim if result { @reply_to(call) is not none } else { identical(self, old self) }
  claim if result {
    if guess == reply(@secret, call) {
      @right_so_far() == old @right_so_far() + 1
        and @journal == old @journal
        and @final_calls == old @final_calls
        and @stage() == if old @right_so_far() == 2 { :won } else { :coaxing }
    } else {
      @stage() == :calling and @journal == old @entries() + [Entry { call, guess }]
    }
  }

  if @question() != call { return false }
  if guess == reply(@secret, call) {
    @guesses.push(guess)
  } else {
    @stop_coaxing()
    @journal.push(Entry { call, guess })
  }

  true
}

// The final calls that were answered go in the journal, so that no later round asks them again.
pub fn Hunt.stop_coaxing(edit self) {
  claim if old @stage() == :coaxing { @stage() == :calling and @journal == old @entries() }
  claim if old @stage() != :coaxing { identical(self, old self) }

  if @stage() != :coaxing { return }
  @journal = @entries()
  @final_calls = []
  @guesses = []
}

// All that's kept is the tricks, and which calls have been tried.
pub fn Hunt.start_over(edit self) {
  claim identical(self, Hunt { secret: @secret, also_tried: @also_tried })
  claim every call in @also_tried { old @has_tried(call) }

  answered = calls_in(@entries())
  self = Hunt { secret: @secret, also_tried: @also_tried, taken_back: none }
  for call in answered { @count_as_tried(call) }
}

// This is only here to be proved: a player who knows the tricks wins a round in three predictions.
pub fn is_won_by_three_right_predictions(take hunt: Hunt) -> Bool {
  require hunt.stage() == :coaxing and hunt.right_so_far() == 0
  claim result

  for _ in 0..3 {
    call: Tune = hunt.question() else return false
    hunt.predict(call, reply(hunt.secret, call))
  }

  hunt.stage() == :won
}
