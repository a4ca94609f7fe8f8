// Two tabs on one hunt, even if one has missed the other's moves.
import test_tabs { css, open_tab }
import ./helpers {
  Silence, coax_out, final_call, journal_size, newest_reply, play_behind_its_back, predict, sing,
  tap_in,
}
import ./sound/speaker { Speaker }
import ./tune { notes }

with test_tabs, Speaker = Silence {}

test "two tabs share one hunt, so a second tab can't try out a final call" {
  (first, second) = (open_tab("/"), open_tab("/"))
  tap_in(second, notes("3 4"))
  sing(first, "1 2")
  second.click("Sing it")
  expect journal_size(first) == 2 and journal_size(second) == 2
  first.click("Coax it out")
  expect not second.is_visible("Sing it") and final_call(second) == final_call(first)
}

fn yodels_played() -> Int {
  Speaker.play.calls.count(played => played.args.cues.any(cue => cue.voice == :jackalope))
}

test "a tab that missed the start of a round can't try out its final call" {
  tab = open_tab("/")
  sing(tab, "1 2")
  other = play_behind_its_back(tab, it => it.click("Coax it out"))
  tap_in(tab, final_call(other))
  tab.click("Sing it")
  expect final_call(tab) == final_call(other) and journal_size(tab) == 1
  expect yodels_played() == 1 and tab.texts(css(".song.jackalope .note")) == ["2", "1"]
}

test "a call that came too late is still in the grid after the round" {
  tab = open_tab("/")
  sing(tab, "1 2")
  _ = play_behind_its_back(tab, it => it.click("Coax it out"))
  sing(tab, "3 4 5")
  tab.click("Back off")
  expect tab.is_visible("3 of 6 notes")
}

test "whatever a tab has missed, a call that's sent ends up in the journal or stays in the grid" {
  tab = open_tab("/")
  sing(tab, "1 2")
  missed = each("call", "round", "win")
  _ = play_behind_its_back(tab, it => match missed {
    "call" => sing(it, "7")
    "round" => it.click("Coax it out")
    else => coax_out(it, [:backtrack])
  })

  sing(tab, "3 4 5")
  was_sung = newest_reply(tab) == "5 4 3"
  expect was_sung == (missed == "call")

  // The grid goes along to another canyon, where it can be seen.
  tab.click("Canyons")
  tab.click(css(".stop:nth-child(2)"))
  expect tab.count(css(".column")) == if was_sung { 0 } else { 3 }
}

test "a tab that missed the end of a round isn't told the reply to its old final call" {
  tab = open_tab("/")
  sing(tab, "1 2")
  tab.click("Coax it out")
  _ = play_behind_its_back(tab, it => it.click("Back off"))
  predict(tab, notes("1"))
  expect tab.is_visible("Your call") and journal_size(tab) == 1
  expect yodels_played() == 1 and tab.count(css(".song.jackalope svg")) == 0
}

test "a prediction from a tab that's one call behind isn't held against the next call" {
  tab = open_tab("/")
  sing(tab, "1 2")
  tab.click("Coax it out")
  right = final_call(tab).reversed()
  _ = play_behind_its_back(tab, it => predict(it, right))
  predict(tab, right)
  expect tab.is_visible("Final call 2 of 3") and tab.texts(css(".journal .tag")) == ["Predicted"]
}

test "a tab that missed a win shows it, and doesn't say that the calls have run out" {
  tab = open_tab("/")
  sing(tab, "1 2")
  _ = play_behind_its_back(tab, it => coax_out(it, [:backtrack]))
  tab.click("Coax it out")
  expect tab.is_visible("You coaxed it out!") and not tab.screen().contains("tried every call")
}
