import test_tabs { css, open_tab }
import ./helpers { Silence, after_singing, final_call, journal_size, newest_reply, sing }
import ./sound/speaker { Speaker }

with test_tabs, Speaker = Silence {}

test "a call can be typed, mended, sung and heard again" {
  tab = open_tab("/")
  for key in ["h", "backspace", "enter", "r", "1", "8", "7", "h", "3", "backspace", "enter"] {
    tab.press(key)
  }

  expect journal_size(tab) == 1 and newest_reply(tab) == "7- 1"
  plays = Speaker.play.calls.size
  for key in ["r", "m", "r"] { tab.press(key) }
  expect Speaker.play.calls.size == plays + 1
}

test "Enter presses the button that has the focus, until a note is typed" {
  tab = open_tab("/")
  tab.press_in("Add fa", "enter")
  expect tab.is_visible("1 of 6 notes") and journal_size(tab) == 0
  tab.press("5")
  tab.press("enter")
  expect newest_reply(tab) == "5 4"
}

test "Enter sings a half-made call after backing off" {
  tab = open_tab("/")
  tab.click("Try do, mi, sol")
  for key in ["3", "4"] { tab.press(key) }
  tab.press_in("Coax it out", "enter")
  tab.press_in("Back off", "enter")
  tab.press("enter")
  expect newest_reply(tab) == "4 3"
}

test "Enter sings from every panel that can hold the focus" {
  tab = open_tab("/")
  tab.click("Try do, mi, sol")
  panels = [".turn", "#composer", ".hunch", ".journal"]
  expect tab.count(css("main [tabindex='-1']")) == panels.size
  for at, panel in panels {
    tab.press("{at + 1}")
    tab.press_in(css(panel), "enter")
    expect journal_size(tab) == at + 2
  }
}

test "an Enter that's held on a button doesn't go on to sing" {
  tab = open_tab("/")
  tab.click("Try do, mi, sol")
  tab.press("3")
  tab.click("Coax it out")
  tab.focus("Back off")
  tab.key_down("enter")
  tab.key_repeat("enter")
  tab.key_up("enter")
  expect tab.is_visible("1 of 6 notes") and journal_size(tab) == 1
}

test "a prediction can be typed, and notes typed over its verdict go nowhere" {
  tab = open_tab("/")
  tab.click("Try do, mi, sol")
  tab.click("Coax it out")
  for note in final_call(tab).reversed() {
    tab.press("{note.step}")
    if note.is_long() { tab.press("h") }
  }

  tab.press("enter")
  tab.press("3")
  expect tab.is_focused("Next call")
  tab.press("enter")
  expect tab.is_visible("Final call 2 of 3") and tab.count(css(".column")) == 0
}

test "R sings the final call again, and not its reply" {
  tab = open_tab("/")
  tab.click("Try do, mi, sol")
  tab.click("Coax it out")
  plays = Speaker.play.calls.size
  tab.press("r")
  expect Speaker.play.calls.size == plays + 1
  cues = Speaker.play.calls[plays].args.cues
  expect cues.size == 4 and cues.all(cue => cue.voice == :cowhand)
}

test "R sings a repeated call again, and not the journal's newest" {
  tab = open_tab("/")
  for key in ["1", "enter", "5", "enter", "1", "enter", "r"] { tab.press(key) }
  expect tab.texts(css(".song .note")) == ["1", "1"]
}

test "however a call came to be heard, R plays the same sounds" {
  tab = open_tab("/")
  for call in ["1 2", "3 4"] { sing(tab, call) }
  match each("new", "repeated", "journal", "final") {
    "new" => sing(tab, "5 6")
    "repeated" => sing(tab, "1 2")
    "journal" => tab.click("Hear call 1 again")
    else => tab.click("Coax it out")
  }

  plays = Speaker.play.calls.size
  tab.press("r")
  expect Speaker.play.calls.size == plays + 1
  expect Speaker.play.calls[plays].args.cues == Speaker.play.calls[plays - 1].args.cues
}

test "R sings nothing in the corral" {
  tab = after_singing(["1 2"], canyon: 1)
  tab.click("Corral")
  plays = Speaker.play.calls.size
  tab.press("r")
  expect Speaker.play.calls.size == plays
  tab.click("Close")
  tab.press("r")
  expect Speaker.play.calls.size == plays + 1
}

test "with nothing heard since a reload, R plays the journal's newest call" {
  tab = open_tab("/")
  for call in ["1", "5"] { sing(tab, call) }
  tab.reload()
  tab.press("r")
  expect tab.texts(css(".song .note")) == ["5", "5"]
}
