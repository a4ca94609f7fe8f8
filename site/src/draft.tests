import test_tabs { css }
import ./helpers { Silence, after_singing, calls, grid, newest_reply, predict }
import ./sound/speaker { Speaker }
import ./tune { notes }

with test_tabs, Speaker = Silence {}

test "the call, the prediction and the corral's tune are kept apart, each with its own room" {
  tab = after_singing(["1 5 6-"], canyon: 8)
  for key in ["7", "6"] { tab.press(key) }
  tab.click("Corral")
  for key in ["2", "3", "h"] { tab.press(key) }
  for button in ["Close", "Coax it out"] { tab.click(button) }
  for key in ["1", "2", "3", "4", "5", "6", "7", "1", "2"] { tab.press(key) }
  expect grid(tab) == "1 2 3 4 5 6 7 1"

  tab.click("Back off")
  expect grid(tab) == "7 6"
  tab.click("Corral")
  expect grid(tab, within: ".corral") == "2 3-"
}

test "a missed call that's varied over its verdict replaces the half-made call, and has the keys" {
  tab = after_singing(["1 5 6-"], canyon: 8)
  for key in ["2", "2"] { tab.press(key) }
  tab.click("Coax it out")
  predict(tab, notes("1"))
  expect tab.texts(css(".turn h2")) == ["You spooked it"]
  tab.click("Vary call 2")
  expect tab.texts(css(".turn h2")) == ["Your call"]
  expect grid(tab) == "6 4 7- 7-" and tab.is_focused(css("#composer"))

  for key in ["h", "enter"] { tab.press(key) }
  expect calls(tab).last() == "6 4 7- 7" and newest_reply(tab) == "1 1- 1- 4 2"
  expect tab.is_visible("2 calls · par 7")
}
