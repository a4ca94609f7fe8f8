import test_tabs { css, open_tab }
import ../helpers { Silence }
import ../sound/speaker { Speaker }

with test_tabs, Speaker = Silence {}

test "the help lists the keys, which rest while it's open" {
  tab = open_tab("/")
  tab.click("How to play")
  expect tab.is_visible("Hold the last note") and tab.has_text(css(".help"), "In the corral")
  tab.press("1")
  tab.press("escape")
  expect not tab.is_visible("Hold the last note") and tab.is_visible("0 of 6 notes")
}

test "How to play mentions taking a call back" {
  tab = open_tab("/")
  tab.click("How to play")
  expect tab.has_text(css(".help"), "press Take it back on the journal’s newest call")
}
