import test_tabs { css, open_tab, role }
import ../helpers { Silence }
import ../sound/speaker { Speaker }

with test_tabs, Speaker = Silence {}

test "each dialog takes the focus, and Close or Escape gives it back to the button that opened it" {
  (opener, focused) = each(
    ("Corral", css("h2", text: "Practice corral")),
    ("Canyons", "Close"),
    ("How to play", "Close"),
  )

  tab = open_tab("/?canyon=8")
  tab.click(opener)
  expect tab.count(role(:dialog)) == 1 and tab.is_focused(focused)
  if each(true, false) { tab.click("Close") } else { tab.press("escape") }
  expect tab.count(role(:dialog)) == 0 and tab.is_focused(opener)
}
