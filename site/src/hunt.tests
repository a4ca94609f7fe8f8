import ./lineup
import ./tune { notes }

fn question_of(hunt: Hunt) -> Tune { hunt.question() else panic("no final call is waiting") }

fn coaxing_backtrack() -> Hunt {
  var hunt = Hunt([:backtrack])
  hunt.start_coaxing(1)
  hunt
}

test "a call is written down once, and only if it has one to six notes" {
  var hunt = Hunt([:backtrack])
  for call in ["1 2", "", "1 2", "1 2-", "1 2 3 4 5 6 7"] { hunt.sing(notes(call)) }
  expect calls_in(hunt.entries()) == [notes("1 2"), notes("1 2-")]
}

test "three right predictions win, and nothing undoes that" {
  var hunt = coaxing_backtrack()
  for _ in 0..3 {
    expect hunt.stage() == :coaxing
    hunt.predict(question_of(hunt), question_of(hunt).reversed())
  }

  hunt.stop_coaxing()
  hunt.start_coaxing(2)
  hunt.predict(hunt.final_calls[2], notes("1"))
  hunt.sing(notes("1"))
  expect hunt.stage() == :won and hunt.entries().size == 3
}

test "a reply is given only for a call that's been answered, and the tricks only after a win" {
  var hunt = Hunt([:backtrack])
  expect hunt.reply_to(notes("1 2")) is none
  hunt.sing(notes("1 2"))
  expect hunt.reply_to(notes("1 2")) == notes("2 1")
  hunt.start_coaxing(1)
  for _ in 0..3 {
    call = question_of(hunt)
    expect hunt.reply_to(call) is none and hunt.revealed_tricks() is none
    hunt.predict(call, call.reversed())
    expect hunt.reply_to(call) == call.reversed()
  }

  expect hunt.revealed_tricks() is some([:backtrack])
}

test "a miss ends the round, and the next round starts from nothing with other calls" {
  var hunt = coaxing_backtrack()
  hunt.predict(question_of(hunt), question_of(hunt).reversed())
  hunt.predict(question_of(hunt), notes("1"))
  expect hunt.stage() == :calling
  expect hunt.entries().map(entry => hunt.is_miss(entry)) == [false, true]

  hunt.start_coaxing(1)
  expect hunt.right_so_far() == 0
  expect not calls_in(hunt.entries()).has(question_of(hunt))
}

test "the right steps in the wrong rhythm are a miss" {
  var hunt = coaxing_backtrack()
  hunt.predict(
    question_of(hunt),
    question_of(hunt).reversed().map(note => note.with_other_length()),
  )
  expect hunt.stage() == :calling
}

test "a final call can't be tried out and then predicted" {
  var hunt = coaxing_backtrack()
  peeked = question_of(hunt)
  hunt.sing(peeked)
  expect hunt.entries().is_empty()

  hunt.stop_coaxing()
  hunt.sing(peeked)
  hunt.start_coaxing(1)
  expect not hunt.final_calls.has(peeked)
}

// Reads a saved hunt for Backtrack, whose journal has the call 1 2.
fn load_round(final_calls: [Str]) -> Hunt? {
  journal = json.encode([Entry { call: notes("1 2") }].list())
  calls = json.encode(final_calls.map(call => notes(call)))
  json.try_decode<Hunt>(
    `{"secret":["backtrack"],"journal":` + journal + `,"final_calls":` + calls + "}"
  )
}

test "a saved round is refused if a final call is tried, repeated, too long or its own reply" {
  expect load_round(["1 3", "1 4", "1 5"]) is not none
  expect load_round(["1 3", "1 4", each("1 2", "1 3", "1 2 3 4 5 6 7 1 2", "1 5 1")]) is none
}

test "a saved round is refused if it asks a call from before starting over" {
  var hunt = coaxing_backtrack()
  text = json.encode(hunt)
  expect json.try_decode<Hunt>(text) == hunt
  earlier = `"earlier_calls":[` + json.encode(question_of(hunt)) + "]"
  expect json.try_decode<Hunt>(text.replace(`"earlier_calls":[]`, earlier)) is none
}

test "a practiced tune has no reply and isn't asked, but can still be sung" {
  var hunt = coaxing_backtrack()
  peeked = question_of(hunt)
  hunt.practice(peeked)
  expect hunt == coaxing_backtrack() and not hunt.allows_steps(peeked)

  hunt.stop_coaxing()
  for _ in 0..2 { hunt.practice(peeked) }
  expect hunt.also_tried == [peeked] and hunt.allows_steps(peeked)
  expect hunt.entries().is_empty() and hunt.reply_to(peeked) is none

  hunt.start_coaxing(1)
  expect not hunt.final_calls.has(peeked) and not hunt.allows_steps(peeked)
  hunt.stop_coaxing()
  hunt.sing(peeked)
  expect hunt.reply_to(peeked) == peeked.reversed()
}

test "practice after a win keeps the win, even of a final call, and outlasts starting over" {
  var hunt = coaxing_backtrack()
  for _ in 0..3 {
    hunt.predict(question_of(hunt), question_of(hunt).reversed())
  }

  call = each(notes("1 2 3- 4"), hunt.final_calls[0])
  hunt.practice(call)
  hunt = json.decode<Hunt>(json.encode(hunt))
  expect hunt.stage() == :won and hunt.allows_steps(call)
  hunt.start_over()
  expect hunt.allows_steps(call)
}

test "only the newest call can be taken back, and only once until starting over" {
  var hunt = Hunt([:backtrack])
  expect not hunt.take_back([])
  for call in ["1 2", "1 4", "1 2"] { hunt.sing(notes(call)) }
  expect not hunt.take_back(notes("1 2")) and hunt.take_back(notes("1 4"))
  expect calls_in(hunt.entries()) == [notes("1 2")] and hunt.reply_to(notes("1 4")) is none

  hunt = json.decode<Hunt>(json.encode(hunt))
  expect not hunt.take_back(notes("1 2"))
  hunt.sing(notes("1 4"))
  expect not hunt.take_back(notes("1 4")) and hunt.entries().size == 2

  hunt.start_over()
  hunt.sing(notes("1 4"))
  expect hunt.take_back(notes("1 4")) and hunt.also_tried == [notes("1 4"), notes("1 2")]
}

test "a prediction can't be taken back, and nor can the call under it" {
  var hunt = Hunt([:backtrack])
  hunt.sing(notes("1 2"))
  hunt.start_coaxing(1)
  asked = question_of(hunt)
  hunt.predict(asked, each(asked.reversed(), notes("1")))
  hunt.stop_coaxing()
  hunt.sing(asked)
  expect not hunt.take_back(asked) and not hunt.take_back(notes("1 2"))
  expect hunt.entries().size == 2 and hunt.taken_back is none
}

test "a final call can't be tried out, taken back and then predicted" {
  var hunt = coaxing_backtrack()
  peeked = question_of(hunt)
  hunt.stop_coaxing()
  hunt.sing(peeked)
  expect hunt.take_back(peeked)
  if each(false, true) { hunt.start_over() }
  hunt.start_coaxing(1)
  expect hunt.stage() == :coaxing and not hunt.final_calls.has(peeked)
}

type Move =
  | sing(Tune)
  | start
  | answer
  | miss
  | stop
  | peek
  | crib
  | take_back
  | start_over
  | reload

// The seed is always the same, so that each round would ask the same calls if it were allowed to.
test "however a hunt goes, no final call has been tried before" (pick: u16, moves: List<Move>) {
  secrets = lineup.with_trick_count(Int(pick) % 3 + 1)
  var hunt = Hunt(secrets[Int(pick) % secrets.size])
  var tried = List<Tune>()
  for move in moves {
    asked: Tune? = hunt.question()
    if asked is some(call) { expect not tried.has(call) }
    match move {
      :start => hunt.start_coaxing(1)
      :stop => hunt.stop_coaxing()
      :start_over => hunt.start_over()
      :take_back => if hunt.entries().last() is some(newest) { hunt.take_back(copy newest.call) }
      :reload => hunt = json.decode<Hunt>(json.encode(hunt))
      :sing(call) => {
        if hunt.stage() == :calling { tried.push(call) }
        hunt.sing(call)
      }
      :answer | :miss => if asked is some(call) {
        hunt.predict(call, if move is :answer { reply(hunt.secret, call) } else { call })
        tried.push(call)
      }
      :crib => if asked is some(call) {
        hunt.stop_coaxing()
        hunt.practice(call)
        tried.push(call)
      }
      :peek => if asked is some(call) {
        hunt.stop_coaxing()
        hunt.sing(call)
        tried.push(call)
      }
    }
  }
}
