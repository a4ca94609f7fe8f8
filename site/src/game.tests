import test_tabs { css, open_tab }
import ./helpers {
  Silence, final_call, journal_size, newest_reply, play_behind_its_back, saved_text, start_over,
  store_save, tap_in,
}
import ./sound/speaker { Speaker }
import ./tune { notes }

with test_tabs, Speaker = Silence {}

test "the address picks the canyon, whose tricks act in their order" {
  tab = open_tab("/?canyon=8")
  expect tab.is_visible("Buzzard Narrows · 3 secret tricks")

  // Hiccup makes 1 2- 6 6, Backtrack makes 6 6 2- 1, and Waterhole makes 2 2 6- 7.
  helpers.sing(tab, "1 2- 6")
  expect newest_reply(tab) == "2 2 6- 7"
}

test "an address that names no canyon opens the last one that was played" {
  tab = open_tab("/?canyon=2")
  helpers.sing(tab, "1 5")
  tab.visit(each("/", "/?canyon=0", "/?canyon=moon", "/?canyon=99999999999999999999"))
  expect tab.is_visible("Sagebrush Draw · 1 secret trick") and journal_size(tab) == 1
}

test "a reload keeps the journal and the round in progress" {
  tab = open_tab("/")
  helpers.sing(tab, "1 2")
  tab.click("Coax it out")
  helpers.predict(tab, final_call(tab).reversed())
  tab.click("Next call")
  waiting = final_call(tab)
  tab.reload()
  expect tab.is_visible("Final call 2 of 3") and final_call(tab) == waiting
  expect journal_size(tab) == 2
}

test "two tabs share one hunt, so a second tab can't try out a final call" {
  (first, second) = (open_tab("/"), open_tab("/"))
  tap_in(second, notes("3 4"))
  helpers.sing(first, "1 2")
  second.click("Sing it")
  expect journal_size(first) == 2 and journal_size(second) == 2
  first.click("Coax it out")
  expect not second.is_visible("Sing it") and final_call(second) == final_call(first)
}

test "a verdict doesn't promise a next call once another tab has ended the round" {
  (first, second) = (open_tab("/"), open_tab("/"))
  helpers.sing(first, "1 2")
  first.click("Coax it out")
  helpers.predict(first, final_call(first).reversed())
  expect first.is_visible("Note for note!")
  helpers.predict(second, notes("1"))
  expect first.texts(css(".turn h2")) == ["Your call"]
}

type Move = predict | back_off | sing | coax | start_over | suspect | play_elsewhere

test "a verdict stays just as long as no other tab moves its hunt on" {
  set_time_limit(120s)
  (was_right, move) = each(
    (true, Move.predict),
    (true, Move.back_off),
    (true, Move.suspect),
    (true, Move.play_elsewhere),
    (false, Move.sing),
    (false, Move.coax),
    (false, Move.start_over),
  )

  (first, second) = (open_tab("/"), open_tab("/"))
  helpers.sing(first, "1 2")
  first.click("Coax it out")
  helpers.predict(first, if was_right { final_call(first).reversed() } else { notes("1") })
  shown = first.texts(css(".turn"))
  match move {
    :predict => helpers.predict(second, final_call(second).reversed())
    :back_off => second.click("Back off")
    :sing => helpers.sing(second, "3")
    :coax => second.click("Coax it out")
    :start_over => start_over(second, "Echo Gulch")
    :suspect => second.click("Suspect Howl")
    :play_elsewhere => {
      second.visit("/?canyon=2")
      helpers.sing(second, "3")
    }
  }

  expected = if move is :suspect | :play_elsewhere {
    shown
  } else {
    open_tab("/").texts(css(".turn"))
  }

  expect first.texts(css(".turn")) == expected
}

fn yodels_played() -> Int {
  Speaker.play.calls.count(played => played.args.cues.any(cue => cue.voice == :jackalope))
}

test "a tab that missed the start of a round can't try out its final call" {
  tab = open_tab("/")
  helpers.sing(tab, "1 2")
  other = play_behind_its_back(tab, it => it.click("Coax it out"))
  tap_in(tab, final_call(other))
  tab.click("Sing it")
  expect final_call(tab) == final_call(other) and journal_size(tab) == 1
  expect yodels_played() == 1 and tab.texts(css(".song.jackalope .note")) == ["2", "1"]
}

test "a call that came too late is still in the grid after the round" {
  tab = open_tab("/")
  helpers.sing(tab, "1 2")
  _ = play_behind_its_back(tab, it => it.click("Coax it out"))
  helpers.sing(tab, "3 4 5")
  tab.click("Back off")
  expect tab.is_visible("3 of 6 notes")
}

test "whatever a tab has missed, a call that's sent ends up in the journal or stays in the grid" {
  tab = open_tab("/")
  helpers.sing(tab, "1 2")
  missed = each("call", "round", "win")
  _ = play_behind_its_back(tab, it => match missed {
    "call" => helpers.sing(it, "7")
    "round" => it.click("Coax it out")
    else => helpers.coax_out(it, [:backtrack])
  })

  helpers.sing(tab, "3 4 5")
  was_sung = newest_reply(tab) == "5 4 3"
  expect was_sung == (missed == "call")

  // The grid goes along to another canyon, where it can be seen.
  tab.click("Canyons")
  tab.click(css(".stop:nth-child(2)"))
  expect tab.count(css(".column")) == if was_sung { 0 } else { 3 }
}

test "a tab that missed the end of a round isn't told the reply to its old final call" {
  tab = open_tab("/")
  helpers.sing(tab, "1 2")
  tab.click("Coax it out")
  _ = play_behind_its_back(tab, it => it.click("Back off"))
  helpers.predict(tab, notes("1"))
  expect tab.is_visible("Your call") and journal_size(tab) == 1
  expect yodels_played() == 1 and tab.count(css(".song.jackalope svg")) == 0
}

test "a prediction from a tab that's one call behind isn't held against the next call" {
  tab = open_tab("/")
  helpers.sing(tab, "1 2")
  tab.click("Coax it out")
  right = final_call(tab).reversed()
  _ = play_behind_its_back(tab, it => helpers.predict(it, right))
  helpers.predict(tab, right)
  expect tab.is_visible("Final call 2 of 3") and tab.texts(css(".journal .tag")) == ["Predicted"]
}

test "a tab that missed a win shows it, and doesn't say that the calls have run out" {
  tab = open_tab("/")
  helpers.sing(tab, "1 2")
  _ = play_behind_its_back(tab, it => helpers.coax_out(it, [:backtrack]))
  tab.click("Coax it out")
  expect tab.is_visible("You coaxed it out!") and not tab.screen().contains("tried every call")
}

test "a save that's damaged, or that claims a win with wrong predictions, is set aside" {
  tab = open_tab("/")
  helpers.sing(tab, "1 2")
  tab.click("Coax it out")
  text = saved_text(tab)
  damaged = each(
    text.replace("backtrack", "moonwalk"),
    text.replace(`"guesses":[]`, `"guesses":[[],[],[]]`),
  )
  store_save(tab, damaged)
  tab.reload()
  expect tab.is_visible("Try do, mi, sol")
}

test "a hunt that can't be read takes no other canyon with it, and the player is told" {
  tab = open_tab("/")
  helpers.sing(tab, "1 2")
  helpers.coax_out(tab, [:backtrack])
  tab.click("Ride on")
  helpers.sing(tab, "1 2")
  text = saved_text(tab)

  // A later release, with a thirteenth trick, could have written this.
  damaged = text.replace("hiccup", "moonwalk")
  store_save(tab, damaged)
  tab.visit("/?canyon=1")
  expect tab.is_visible("You coaxed it out!") and tab.screen().contains("couldn’t be read")

  tab.click("Ride on")
  helpers.sing(tab, "3")
  tab.visit("/?canyon=1")
  expect tab.is_visible("You coaxed it out!") and not tab.screen().contains("couldn’t be read")
  expect tab.stored_keys(:local).any(key => tab.stored(:local, key) == damaged)
}

const first_release_save = `{"last_canyon":1,"visits":[[1,{"hunt":{"secret":["backtrack"],`
  + `"journal":[{"call":[{"step":1,"beats":1},{"step":3,"beats":1},{"step":5,"beats":2}]}],`
  + `"final_calls":[`
  + `[{"step":7,"beats":1},{"step":5,"beats":2},{"step":6,"beats":2},{"step":3,"beats":1}],`
  + `[{"step":3,"beats":2},{"step":5,"beats":1},{"step":1,"beats":2},{"step":2,"beats":1}],`
  + `[{"step":3,"beats":1},{"step":3,"beats":1},{"step":1,"beats":2},{"step":4,"beats":2}]],`
  + `"guesses":[],"hint_count":0},"notebook":{"hunch":[],"ruled_out":[]}}]]}`

test "a round that the first release saved goes on" {
  tab = open_tab("/")
  store_save(tab, first_release_save)
  tab.reload()
  expect final_call(tab) == notes("7 5- 6- 3") and newest_reply(tab) == "5- 3 1"
}

test "a round that was saved before the corral keeps its notebook and its tried calls" {
  tried = `"earlier_calls":[[{"step":2,"beats":2}]]`
  marks = `"hunch":["howl","uphill"],"ruled_out":["gallop"]`
  old_save = first_release_save
    .replace(`"hint_count":0`, `"hint_count":1,` + tried)
    .replace(`"hunch":[],"ruled_out":[]`, marks)
  tab = open_tab("/")
  store_save(tab, old_save)
  tab.reload()
  expect final_call(tab) == notes("7 5- 6- 3") and tab.is_disabled("Corral")
  expect tab.texts(css(".hunch .name")) == ["Howl", "Uphill"] and tab.count(css(".hint")) == 1
  expect tab.texts(css(".ruled-out h3")) == ["Gallop"]

  for button in ["Back off", "Practice call 1"] { tab.click(button) }
  expect helpers.steps(tab) == ["1 3 5-", "2 4 6-"] and tab.count(css(".for-rival .name")) == 0
  expect saved_text(tab).contains(tried)
}

test "a hunt that was saved before calls could be taken back has its chance" {
  tab = open_tab("/")
  store_save(tab, first_release_save)
  tab.reload()
  for button in ["Back off", "Take it back"] { tab.click(button) }
  expect journal_size(tab) == 0 and tab.is_visible("3 of 6 notes")
}

test "the player is told if there are no fair calls to ask" {
  tab = open_tab("/")
  helpers.sing(tab, "1 2")
  text = saved_text(tab)

  // No canyon has this jackalope, whose second trick always hides its first.
  store_save(tab, text.replace(`"backtrack"`, `"hiccup","tight_lip"`))
  tab.click("Coax it out")
  expect tab.screen().contains("tried every call") and tab.is_visible("Your call")
}

test "a hunt can be won even if the browser won't save it" {
  tab = open_tab("/")
  tab.set_storage_full(true)
  helpers.sing(tab, "1 2")
  helpers.coax_out(tab, [:backtrack])
  expect tab.is_visible("You coaxed it out!")
}
