import ./finals
import ./tune { notes }

type Call = List<Note> where 1 <= it.size <= longest_call

expect [1, 2, 3].map(count => with_trick_count(count).size) == [12, 96, 618]

test "no jackalope uses a trick twice" {
  expect jackalopes.all(secret => Set.of(secret).size == secret.size)
}

test "a lone fa rules out little, and a well-chosen call settles the matter" {
  // Only Uphill, Horse Trade and Howl would have changed it.
  expect suspects([:backtrack], [notes("4")]).size == 9
  expect suspects([:backtrack], [notes("1 2")]) == [[:backtrack], [:straggler], [:do_si_do]]
  expect suspects([:backtrack], [notes("1 2"), notes("1 2 3")]) == [[:backtrack]]
}

test "chains that count as one jackalope agree on other calls too" {
  set_time_limit(120s)
  var rng = random.new(5)
  calls = List.filled_by(150, _ => {
    List.filled_by(rng.between(1, longest_call), _ => {
      Note { step: rng.between(1, 7), beats: rng.between(1, 2) }
    })
  })

  for _, alike in all_chains().group_by(tricks => probes.map(call => reply(tricks, call))) {
    for tricks in alike[1..] {
      expect calls.all(call => reply(tricks, call) == reply(alike[0], call))
    }
  }
}

test "the real jackalope is never ruled out" (pick: u16, calls: List<Call>) {
  secret = jackalopes[Int(pick) % jackalopes.size]
  expect suspects(secret, calls).has(secret)
}

test "every jackalope has final calls for round after round" {
  set_time_limit(120s)
  for secret in jackalopes {
    var tried = List<Tune>()
    for round in 0..3 { tried.append(finals.choose(secret, tried, round) else break) }
    expect (secret, tried.size) == (secret, 9)
  }
}
