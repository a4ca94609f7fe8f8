// Taking back a slip of the finger.
import test_tabs { BrowserTab, css, open_tab, role, wait }
import ./helpers {
  Silence, after_singing, calls, coax_out, drawn, final_call, grid, journal_size, newest_reply,
  play_behind_its_back, predict, saved_text, sing, start_over, suspect, tap_in,
}
import ./sound/speaker { Speaker }
import ./tune { notes }

with test_tabs, Speaker = Silence {}

fn with_the_button(tab: BrowserTab) -> List<Text> { tab.texts(css("li:has(.take-back) h3")) }

fn counts(tab: BrowserTab) -> List<Text> {
  tab.texts(css(".journal > header p")) + tab.texts(css(".suspects p")).map(it => it.cut(' ').0)
}

test "a slip is taken back and corrected, and there's no second chance, even after a reload" {
  tab = after_singing(["1 2", "1 3 5"], canyon: 8)
  expect counts(tab) == ["2 calls · par 7", "7"] and with_the_button(tab) == ["Call 2"]
  tab.click("Take it back")
  expect counts(tab) == ["1 call · par 7", "28"] and grid(tab) == "1 3 5"
  expect calls(tab) == ["1 2"] and with_the_button(tab).is_empty()

  for button in ["Hold note 3", "Sing it"] { tab.click(button) }
  expect newest_reply(tab) == "3- 5 7" and counts(tab) == ["2 calls · par 7", "4"]
  expect with_the_button(tab).is_empty()
  tab.reload()
  expect calls(tab) == ["1 2", "1 3 5-"] and with_the_button(tab).is_empty()
}

test "the hunch and the corral go by the journal without it, and it can be sung again" {
  tab = open_tab("/?canyon=8")
  suspect(tab, ["Backtrack", "Hiccup", "Waterhole"])
  for call in ["1 2", "1 4"] { sing(tab, call) }
  expect tab.texts(css(".hunch .fit")) == ["Fits 1 of 2 replies"]
  tab.click("Take it back")
  expect tab.texts(css(".hunch .name")) == ["Backtrack", "Hiccup", "Waterhole"]
  expect tab.texts(css(".hunch .fit")) == ["Fits 1 of 1 reply"]

  tab.click("Practice it")
  expect helpers.steps(tab) == ["4 1", "4 1 1", "4 7 7"] and tab.count(css(".corral .real")) == 0
  for button in ["Close", "Sing it"] { tab.click(button) }
  expect newest_reply(tab) == "4 4 7" and counts(tab) == ["2 calls · par 7", "2"]
  tab.click("Practice call 2")
  expect drawn(tab, ".corral .real") == "4 4 7"
}

test "the tune replaces what's in the grid, and the rival, the marks and the hints stay" {
  tab = after_singing(["2- 6"], canyon: 8)
  for button in ["Rule out Gallop", "Get a hint", "Ask her", "Corral"] { tab.click(button) }
  helpers.choose_tricks(tab, "rival", ["Howl"])
  tab.click("Close")
  tap_in(tab, notes("7 7 7"))
  tab.click("Take it back")
  expect grid(tab) == "2- 6"
  expect tab.texts(css(".ruled-out h3")) == ["Gallop"] and tab.count(css(".hint")) == 1
  tab.click("Corral")
  expect tab.texts(css(".for-rival .name")) == ["Howl"]
}

test "with its only call taken back, a hunt can't coax, but can start over for another chance" {
  tab = after_singing(["1 2"], canyon: 8)
  tab.click("Take it back")
  expect journal_size(tab) == 0 and tab.is_disabled("Coax it out")
  tab.click("Clear")
  start_over(tab, "Buzzard Narrows")
  sing(tab, "1 4")
  expect with_the_button(tab) == ["Call 1"]
}

test "a call that's still playing stops and leaves the scene, in every tab, and R plays nothing" {
  (first, second) = (open_tab("/?canyon=8"), open_tab("/?canyon=8"))
  sing(first, "1 2")
  wait(each(100ms, 1300ms))
  expect first.count(css(".song .lit")) == 1 and first.is_visible("It yodels la, ti.")
  (plays, hushes) = (Speaker.play.calls.size, Speaker.hush.calls.size)
  each(first, second).click("Take it back")
  expect Speaker.hush.calls.size == hushes + 1

  for tab in [first, second] { tab.press("r") }
  always(() => first.count(css(".song svg")) == 0, () => wait(3s))
  expect Speaker.play.calls.size == plays and not first.is_visible("It yodels la, ti.")
}

test "a call that's taken back and sung again is in the scene again" {
  tab = after_singing(["1 2"], canyon: 8)
  for button in ["Take it back", "Sing it"] { tab.click(button) }
  wait(1300ms)
  expect tab.texts(css(".song .note")) == ["1", "2", "6", "7"]
  expect tab.texts(css(".song .lit")) == ["6"]
}

test "a step that's playing in the corral goes on when another tab takes a call back" {
  tab = after_singing(["1 2"], canyon: 8)
  for button in ["Suspect Uphill", "Practice call 1", "Hear the hunch’s step 1"] {
    tab.click(button)
  }

  expect tab.count(css(".corral .real")) == 1
  open_tab("/?canyon=8").click("Take it back")
  wait(400ms)
  expect tab.texts(css(".step .lit")) == ["3"]
  expect tab.count(css(".song svg")) == 0 and tab.count(css(".corral .real")) == 0
}

test "singing a call again doesn't make it the newest, and that one plays on" {
  tab = after_singing(["1 2", "1 4", "1 2"], canyon: 8)
  expect with_the_button(tab) == ["Call 2"]
  tab.click("Take it back")
  expect calls(tab) == ["1 2"] and grid(tab) == "1 4"
  wait(1300ms)
  expect tab.texts(css(".song .lit")) == ["6"]
}

test "there's no button during a round, or on a miss" {
  tab = after_singing(["1 5 6-"], canyon: 8)
  tab.click("Coax it out")
  expect with_the_button(tab).is_empty()
  tab.click("Back off")
  expect with_the_button(tab) == ["Call 1"]

  tab.click("Coax it out")
  predict(tab, notes("1"))
  expect with_the_button(tab).is_empty()
  tab.click("Keep listening")
  expect with_the_button(tab).is_empty()
  sing(tab, "1 2")
  tab.click("Take it back")
  expect calls(tab) == ["1 5 6-", "6 4 7- 7-"] and tab.texts(css(".journal .tag")) == ["Missed"]
}

test "there's no button on a right prediction, even after backing off" {
  tab = open_tab("/")
  sing(tab, "1 2")
  tab.click("Coax it out")
  predict(tab, final_call(tab).reversed())
  for button in ["Next call", "Back off"] { tab.click(button) }
  expect tab.texts(css(".journal .tag")) == ["Predicted"] and with_the_button(tab).is_empty()
}

test "two tabs share the one chance, and another canyon has its own" {
  first = after_singing(["1 2"], canyon: 8)
  second = open_tab("/?canyon=8")
  sing(first, "1 4")
  second.click("Take it back")
  for tab in [first, second] {
    expect calls(tab) == ["1 2"] and with_the_button(tab).is_empty()
    expect tab.count(css(".song svg")) == 0
  }

  expect grid(first) == "" and grid(second) == "1 4"

  first.visit("/?canyon=7")
  sing(first, "1 4")
  expect with_the_button(first) == ["Call 1"]
}

test "the stars and the dare go by the journal without it, and there's no button after a win" {
  tab = open_tab("/")
  for call in ["1", "2", "3", "4"] { sing(tab, call) }
  is_taken = each(true, false)
  if is_taken { tab.click("Take it back") }
  coax_out(tab, [:backtrack])
  expect tab.count(css(".earned")) == (if is_taken { 3 } else { 2 })
  expect with_the_button(tab).is_empty()
  tab.click("Dare a friend")
  expect tab.copied()?.contains("with {if is_taken { 3 } else { 4 }} calls.") == true
}

type Missed = call | round | miss | take_back | sing_again | start_over | win_and_ride_on

test "if another tab has moved on, the press changes nothing" {
  set_time_limit(120s)
  missed = each(Missed.all)
  tab = after_singing(["1 2", "1 4"], canyon: 8)
  tap_in(tab, notes("7"))
  other = play_behind_its_back(tab, it => match missed {
    :call => sing(it, "3")
    :round => it.click("Coax it out")
    :miss => {
      it.click("Coax it out")
      predict(it, notes("1"))
    }
    :take_back => it.click("Take it back")
    :sing_again => for button in ["Take it back", "Sing it"] { it.click(button) }
    :start_over => start_over(it, "Buzzard Narrows")
    :win_and_ride_on => {
      coax_out(it, [:hiccup, :backtrack, :waterhole])
      it.click("Ride on")
      sing(it, "3")
    }
  })

  tab.click("Take it back")
  expect saved_text(tab) == saved_text(other)
  other.visit("/?canyon=8")
  expect calls(tab) == calls(other) and with_the_button(tab) == with_the_button(other)

  // The grid goes along to another canyon, where it can be seen.
  tab.click("Canyons")
  tab.click(css(".stop:nth-child(2)"))
  expect grid(tab) == "7"
}

test "a tab that missed only another's thinking takes the call back, and keeps that" {
  tab = after_singing(["1 2", "1 4"], canyon: 8)
  _ = play_behind_its_back(tab, it => it.click("Suspect Howl"))
  tab.click("Take it back")
  expect calls(tab) == ["1 2"] and grid(tab) == "1 4" and tab.texts(css(".hunch .name")) == ["Howl"]
}

test "a call that was taken back is never a final call" {
  tab = after_singing(["1 5 6-"], canyon: 8)
  tab.click("Coax it out")
  expect final_call(tab) == notes("6 4 7- 7-")
  tab.click("Back off")
  sing(tab, "6 4 7- 7-")
  tab.click("Take it back")
  tab.reload()
  tab.click("Coax it out")
  expect final_call(tab) != notes("6 4 7- 7-")
}

test "the keyboard finds the tip, takes the call back, and corrects it" {
  tab = after_singing(["1 3 5"], canyon: 8)
  tab.focus("Hear call 1 again")
  tab.press("tab")
  wait(1s)
  expect tab.texts(role(:tooltip))
    == ["You can do this only once in a hunt, so that par still means something"]

  // A key that's held down doesn't sing the slip again.
  key = each("enter", "space")
  tab.key_down(key)
  tab.key_repeat(key)
  tab.key_up(key)
  expect journal_size(tab) == 0 and tab.is_focused(css("#composer"))
  for next in ["h", "enter"] { tab.press(next) }
  expect calls(tab) == ["1 3 5-"]
}
