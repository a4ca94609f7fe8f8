import test_tabs { BrowserTab, css, open_tab }
import ../helpers {
  Silence, after_singing, choose_tricks, marked_place, practice, sing, start_over, steps,
}
import ../sound/speaker { Speaker }

with test_tabs, Speaker = Silence {}

fn tricks(tab: BrowserTab, side: Str) -> List<Text> { tab.texts(css(".for-{side} .name")) }

fn with_two_hunches(call: Str) -> BrowserTab {
  tab = after_singing([call], canyon: 8)
  tab.click("Practice call 1")
  choose_tricks(tab, "hunch", ["Backtrack", "Hiccup", "Waterhole"])
  choose_tricks(tab, "rival", ["Hiccup", "Backtrack", "Waterhole"])
  tab
}

test "each hunch has its own steps and its own mark, which follow it as it's changed" {
  set_time_limit(120s)
  tab = with_two_hunches("1 5 6-")
  expect steps(tab, side: "rival") == ["1 5 5 6-", "6- 5 5 1", "2- 3 3 7"]
  expect marked_place(tab, ".for-hunch") == 3 and marked_place(tab, ".for-rival") is none
  tab.click("Drop Hiccup")
  expect steps(tab) == ["6- 5 1", "2- 3 7"] and marked_place(tab, ".for-hunch") == 3
  expect tricks(tab, "rival").size == 3
  tab.click("Swap hunches")
  expect marked_place(tab, ".for-hunch") is none and marked_place(tab, ".for-rival") == 3
  expect tab.count(css(".mismatch")) == 0
}

test "the corral says how many replies each hunch fits, and whether the tune tells them apart" {
  set_time_limit(120s)
  tab = with_two_hunches("1 3 5-")
  expect tab.texts(css(".pen .fit")) == ["Fits 1 of 1 reply", "Fits 1 of 1 reply"]
  expect tab.is_visible("This tune doesn’t tell them apart.")
  tab.click("Close")
  sing(tab, "1 4")
  tab.click("Practice call 2")
  expect tab.texts(css(".pen .fit")) == ["Fits 1 of 2 replies", "Fits 2 of 2 replies"]
  expect tab.is_visible("This tune tells them apart.")

  tab.click("Swap hunches")
  tab.reload()
  expect tab.texts(css(".hunch .fit")) == ["Fits 2 of 2 replies"]
  tab.click("Corral")
  expect tricks(tab, "rival") == ["Backtrack", "Hiccup", "Waterhole"]
  for button in ["Close", "Rule out Hiccup", "Corral"] { tab.click(button) }
  for side in ["hunch", "rival"] { expect tricks(tab, side) == ["Backtrack", "Waterhole"] }
}

test "an empty hunch has no steps, and isn't compared" {
  tab = open_tab("/")
  sing(tab, "1 2")
  tab.click("Practice call 1")
  expect tab.count(css(".step")) == 0 and tab.count(css(".real")) == 1
  choose_tricks(tab, "rival", ["Uphill"])
  expect steps(tab).is_empty() and steps(tab, side: "rival") == ["2 3"]
  expect not tab.has_text(css(".corral"), "them apart.")
  expect not tab.has_text(css(".for-hunch"), "Fits") and tab.count(css(".mismatch")) == 0
}

test "a rival takes three tricks, which stop being ruled out, and goes with its canyon's hunt" {
  set_time_limit(120s)
  tab = open_tab("/")
  for button in ["Rule out Howl", "Corral"] { tab.click(button) }
  choose_tricks(tab, "rival", ["Howl (ruled out)", "Uphill", "Gallop"])
  expect tab.count(css(".ruled-out")) == 0
  tab.click("Tricks for the rival")
  expect tab.is_disabled("Hiccup")

  for (number, count) in [(2, 0), (1, 3)] {
    tab.visit("/?canyon={number}")
    tab.click("Corral")
    expect tricks(tab, "rival").size == count
  }

  tab.click("Close")
  start_over(tab, "Echo Gulch")
  tab.click("Corral")
  expect tricks(tab, "rival").is_empty()
}

test "a rival can be chosen, reordered and dropped by the keys, which leave the tune alone" {
  tab = open_tab("/")
  practice(tab, "2 5")
  tab.press_in("Tricks for the rival", "enter")

  // In the menu, H finds Heavy Load, and doesn't hold the last note.
  for key in ["h", "enter", "home", "enter", "escape"] { tab.press(key) }
  expect tab.is_focused("Tricks for the rival") and steps(tab, side: "rival") == ["2 5", "5 2"]

  // Escape puts a lifted trick back, and doesn't leave the corral.
  tab.press_in("Move rival’s Backtrack", "space")
  for key in ["left", "escape", "space", "left", "space"] { tab.press(key) }
  expect tricks(tab, "rival") == ["Backtrack", "Heavy Load"] and tricks(tab, "hunch").is_empty()
  tab.press_in("Drop rival’s Backtrack", "enter")
  tab.press("7")
  expect steps(tab, side: "rival") == ["2 5 7"]
}

test "a mark on a later line of a long step is drawn round its own note" {
  // The real reply is 1- 7- 7- 1- 1- 7- 7- 1- 1- 3-, and the hunch puts a 2 before the last note.
  tab = after_singing(["1- 7- 1- 7- 1- 3-"], canyon: 2)
  tab.click("Practice call 1")
  choose_tricks(tab, "hunch", ["Hiccup", "Stepping Stone"])
  expect tab.texts(css(".corral .difference"))
    == ["Goes wrong at note 10: another pitch and length."]
  mark = tab.bounding_box(css(".corral .mark"))
  framed = tab.bounding_boxes(css(".step:last-child .note")).map(note => {
    mark.x < note.x + 5.0 < mark.x + mark.width and mark.y < note.y + 5.0 < mark.y + mark.height
  })

  expect framed.count(is_framed => is_framed) == 1 and framed[9]
}

test "the steps never blink out as the tune changes" {
  tab = open_tab("/")
  tab.click("Suspect Uphill")
  practice(tab, "1")
  always(() => tab.count(css(".step")) == 1, () => for key in ["2", "h", "3"] { tab.press(key) })
  expect steps(tab) == ["2 3- 4"]
}
