import test_tabs { css, open_tab }
import ../helpers { Silence }
import ../sound/speaker { Speaker }

with test_tabs, Speaker = Silence {}

test "three hints name the whole chain, and then there are no more to get" {
  tab = open_tab("/?canyon=8")
  for _ in 0..3 {
    for button in ["Get a hint", "Ask her"] { tab.click(button) }
  }

  expect tab.texts(css(".hint")) == [
    "The old-timer says: “This one starts with Hiccup. Then comes Backtrack. And it ends with Waterhole.”",
  ]
  expect not tab.is_visible("Get a hint")
}
