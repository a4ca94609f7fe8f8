import test_tabs { css, open_tab }
import ../helpers { Silence, after_singing, sing }
import ../sound/speaker { Speaker }

with test_tabs, Speaker = Silence {}

test "the count falls as calls separate the tricks" {
  tab = open_tab("/")

  // A lone fa rules out Uphill, Horse Trade and Howl.
  sing(tab, "4")
  expect tab.is_visible("9 of 12 possible jackalopes fit these replies.")

  // Backtrack, Straggler and Do-si-do all swap two notes.
  sing(tab, "1 2")
  expect tab.is_visible("3 of 12 possible jackalopes fit these replies.")
  sing(tab, "1 2 3")
  expect tab.has_text(css(".suspects"), "Only one jackalope fits")
  expect tab.attribute(css("progress"), "value") == "1"
}

test "with one jackalope left, the advice to sing simple calls goes once a round begins" {
  tab = after_singing(["1 2 3"], canyon: 1)
  expect tab.texts(css(".suspects p"))
    == ["Only one jackalope fits these replies. Simple calls help show which."]
  tab.click("Coax it out")
  expect tab.texts(css(".suspects p")) == ["Only one jackalope fits these replies."]
}
