import test_tabs { css, open_tab }
import ../helpers { journal_size, newest_reply, sing, tap_in }
import ../tune { notes }

// These keep the real speaker, so they also run the synthesizer in Chromium.
with test_tabs

test "a call gets its reply, and the grid is cleared for the next" {
  tab = open_tab("/")
  expect tab.is_disabled("Sing it")
  sing(tab, "1- 2 5")
  expect newest_reply(tab) == "5 2 1-"
  expect tab.is_visible("0 of 6 notes") and tab.is_disabled("Sing it")
}

test "notes can be added in the lanes, moved, held, let go and removed" {
  tab = open_tab("/")
  tap_in(tab, notes("1 2- 3-"))
  tab.click(css(".open-lanes .step-6"))
  tab.click("Note 3: ti")
  tab.click("Hold note 2")
  tab.click("Remove note 1")
  expect tab.is_checked("Note 1: re") and tab.is_checked("Note 2: ti")
  tab.click("Sing it")
  expect newest_reply(tab) == "6 7- 2"
}

test "a seventh note isn't taken, and Clear empties the grid" {
  tab = open_tab("/")
  tap_in(tab, notes("1 2 3 4 5 6 7"))
  expect tab.is_visible("6 of 6 notes")
  tab.click("Clear")
  expect tab.is_visible("0 of 6 notes") and journal_size(tab) == 0
}
