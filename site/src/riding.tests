// Which canyon an address opens.
import test_tabs { open_tab }
import ./helpers { Silence, after_singing, journal_size, newest_reply, sing }
import ./sound/speaker { Speaker }

with test_tabs, Speaker = Silence {}

test "the address picks the canyon, whose tricks act in their order" {
  tab = open_tab("/?canyon=8")
  expect tab.is_visible("Buzzard Narrows · 3 secret tricks")

  // Hiccup makes 1 2- 6 6, Backtrack makes 6 6 2- 1, and Waterhole makes 2 2 6- 7.
  sing(tab, "1 2- 6")
  expect newest_reply(tab) == "2 2 6- 7"
}

test "an address that names no canyon opens the last one that was played" {
  tab = open_tab("/?canyon=2")
  sing(tab, "1 5")
  tab.visit(each("/", "/?canyon=0", "/?canyon=moon", "/?canyon=99999999999999999999"))
  expect tab.is_visible("Sagebrush Draw · 1 secret trick") and journal_size(tab) == 1
}

test "a move makes its canyon the last one played, and another tab stays where it is" {
  first = after_singing(["1 2"], canyon: 8)
  second = after_singing(["1 5"], canyon: 2)
  bare = open_tab("/")
  expect bare.is_visible("Sagebrush Draw · 1 secret trick")

  // A repeated call changes nothing in the hunt, but it's still a move.
  if each(true, false) { first.click("Take it back") } else { sing(first, "1 2") }
  expect open_tab("/").is_visible("Buzzard Narrows · 3 secret tricks")
  for tab in [second, bare] { expect tab.is_visible("Sagebrush Draw · 1 secret trick") }
}
