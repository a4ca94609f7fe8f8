import test_tabs { css, open_tab }
import ../helpers {
  Silence, after_singing, choose_tricks, coax_out, drawn, journal_size, marked_place, newest_reply,
  practice, predict, sing, steps, suspect, tap_in,
}
import ../sound/speaker { Speaker }
import ../tune { notes }

with test_tabs, Speaker = Silence {}

test "a tune is drawn after each trick, and practice adds nothing to the journal" {
  tab = open_tab("/?canyon=8")
  suspect(tab, ["Backtrack", "Hiccup", "Waterhole"])
  practice(tab, "1 3 5-")
  expect steps(tab) == ["5- 3 1", "5- 3 1", "3- 5 7"]
  expect tab.texts(css(".step h4")) == ["1. Backtrack", "2. Hiccup", "3. Waterhole"]
  expect tab.count(css(".step .badge")) == 1
    and tab.texts(css(".step:nth-child(2) .badge")) == ["Unchanged"]
  expect tab.count(css(".real, .mark")) == 0

  tab.click("Note 1: fa")
  expect steps(tab) == ["5- 3 4", "5- 3 4", "3- 5 4"]
  tab.click("Close")
  expect journal_size(tab) == 0
    and tab.is_visible("0 calls · par 7")
    and tab.is_visible("0 of 6 notes")
}

test "the same hunch and tune give the same corral in any canyon" {
  set_time_limit(120s)
  shown = [8, each(1, 5, 9, 1001)].map(number => {
    tab = open_tab("/?canyon={number}")
    suspect(tab, ["Backtrack", "Hiccup", "Waterhole"])
    practice(tab, "1 3 5-")
    (tab.texts(css(".corral")), steps(tab))
  })

  expect shown[0] == shown[1]
}

test "a call from the journal shows its real reply, and where the hunch goes wrong" {
  tab = after_singing(["1 5 6-"], canyon: 8)
  suspect(tab, ["Backtrack", "Hiccup", "Waterhole"])
  tab.click("Practice call 1")
  expect steps(tab) == ["6- 5 1", "6- 5 1 1", "2- 3 7 7"] and drawn(tab, ".real") == "2- 3 3 7"
  expect tab.count(css(".corral .mark")) == 1 and marked_place(tab, ".step:last-child") == 3
  expect tab.texts(css(".corral .difference")) == ["Goes wrong at note 3: another pitch."]
}

test "the grid's call can be brought in, and stays in the grid whatever is done to it" {
  tab = open_tab("/")
  suspect(tab, ["Uphill"])
  tap_in(tab, notes("1 7-"))
  tab.click("Practice it")
  expect steps(tab) == ["2 1-"]
  tab.click("Clear")
  expect steps(tab).is_empty()
  tab.press("escape")
  expect tab.is_visible("2 of 6 notes") and journal_size(tab) == 0
}

test "the keys tap up to six notes into the corral, and sing nothing" {
  tab = open_tab("/")
  suspect(tab, ["Backtrack"])
  tab.press("7")
  tab.press_in("Corral", "enter")
  for key in ["1", "2", "h", "3", "backspace", "4", "5", "6", "7", "1", "enter"] { tab.press(key) }
  expect steps(tab) == ["7 6 5 4 2- 1"]
  tab.press("escape")
  expect tab.is_focused("Corral") and tab.is_visible("1 of 6 notes") and journal_size(tab) == 0
}

test "the corral is open after a win, which practice leaves as it was" {
  tab = open_tab("/")
  sing(tab, "1 2")
  coax_out(tab, [:backtrack])
  suspect(tab, ["Uphill"])
  practice(tab, "1 2 3")
  expect steps(tab) == ["2 3 4"] and tab.is_disabled("Copy to the grid")
  tab.click("Close")
  tab.reload()
  expect tab.count(css(".earned")) == 3
    and tab.is_visible("1 call · par 3")
    and journal_size(tab) == 4
}

test "neither a reload nor another canyon keeps the corral's tune" {
  tab = open_tab("/?canyon=2")
  tab.click("Canyons")
  tab.click(css(".stop:nth-child(4)"))
  practice(tab, "1 2")
  if each(true, false) { tab.reload() } else { tab.back() }
  expect tab.count(css(".corral")) == 0
  tab.click("Corral")
  expect tab.count(css(".corral .column")) == 0
}

test "a telling call is found once there are two hunches, and one press takes it to the grid" {
  tab = after_singing(["1 3 5-"], canyon: 8)
  suspect(tab, ["Backtrack", "Hiccup", "Waterhole"])
  tab.click("Practice call 1")
  expect tab.is_disabled("Find a telling call")
  choose_tricks(tab, "rival", ["Hiccup", "Backtrack", "Waterhole"])
  tab.click("Find a telling call")
  expect steps(tab) == ["4 1", "4 1 1", "4 7 7"] and steps(tab, side: "rival").last() == "4 4 7"
  expect tab.is_visible("This tune tells them apart.")

  plays = Speaker.play.calls.size
  tab.press_in("Copy to the grid", "enter")
  expect tab.is_visible("2 of 6 notes")
    and journal_size(tab) == 1
    and Speaker.play.calls.size == plays
  tab.press("enter")
  expect newest_reply(tab) == "4 4 7"
}

test "hunches that always sing alike are said to, until one changes, and the tune stays" {
  tab = open_tab("/")
  suspect(tab, ["Backtrack", "Uphill"])
  practice(tab, "2 6-")
  choose_tricks(tab, "rival", ["Uphill", "Backtrack"])
  tab.click("Find a telling call")
  expect tab.texts(css(".telling")) == ["They always sing alike, so no call tells them apart."]
  expect steps(tab) == ["6- 2", "7- 3"]
  tab.click("Drop Uphill")
  expect tab.texts(css(".telling")) == ["This tune tells them apart."]
}

test "a missed final call can be practiced, and copied to the grid over its verdict" {
  tab = after_singing(["1 5 6-"], canyon: 8)
  tab.click("Coax it out")
  predict(tab, notes("1"))
  tab.click("Practice call 2")
  expect drawn(tab, ".real") == "1- 1- 1- 4 2"
  tab.click("Copy to the grid")
  expect tab.is_visible("4 of 6 notes") and tab.is_focused(css("#composer"))
}
