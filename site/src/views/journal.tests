import test_tabs { css, open_tab, role, wait }
import ../helpers { Silence, calls, journal_size, newest_reply, sing }
import ../sound/speaker { Speaker }

with test_tabs, Speaker = Silence {}

test "the newest call is on top, and one that's sung twice is listed once" {
  tab = open_tab("/")
  tab.click("Try do, mi, sol")
  sing(tab, "2 7")
  sing(tab, "1 3 5-")
  expect tab.texts(css(".journal h3")) == ["Call 2", "Call 1"]
  expect calls(tab) == ["1 3 5-", "2 7"] and newest_reply(tab) == "7 2"
}

test "a reply is drawn with each note at its step and its beat" {
  tab = open_tab("/")
  sing(tab, "1 4- 7")
  marks = "[aria-label^=Reply] g"
  expect tab.texts(css("{marks} text")) == ["7", "4", "1"]
  places = [1, 2, 3].map(n => tab.attribute(css("{marks}:nth-of-type({n})"), "transform") else "")
  expect places == ["translate(11 10.5)", "translate(44 34.5)", "translate(77 58.5)"]
  widths = [1, 2, 3].map(n => tab.attribute(css("{marks}:nth-of-type({n}) rect"), "width") else "")
  expect widths == ["19", "41", "19"]
}

test "a call that slips past every trick is marked" {
  tab = open_tab("/")
  sing(tab, "1 2")
  expect not tab.is_visible("Came back unchanged")
  sing(tab, "1 2 1")
  expect tab.is_visible("Came back unchanged")
}

test "an earlier call can be varied" {
  tab = open_tab("/")
  sing(tab, "1 2- 3")
  sing(tab, "7")
  tab.click("Vary call 1")
  tab.click("Note 1: sol")
  tab.click("Sing it")
  expect journal_size(tab) == 3 and newest_reply(tab) == "3 2- 5"
}

test "the keyboard can find out what par is for" {
  tab = open_tab("/")
  tab.focus("Add do")
  tab.press("tab")
  wait(1s)
  expect tab.texts(role(:tooltip)) == ["Sing all you like. Staying within par earns a star."]
}
