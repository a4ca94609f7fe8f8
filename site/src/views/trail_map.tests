import test_tabs { BrowserTab, css, open_tab, wait }
import ../helpers {
  Silence, after_singing, coax_out, final_call, journal_size, predict, sing, start_over,
}
import ../sound/speaker { Speaker }
import ../tune { Tune, notes }

with test_tabs, Speaker = Silence {}

fn choose(tab: BrowserTab, target: Str) {
  tab.click("Canyons")
  tab.click(target)
}

test "a win leads on to the next canyon, and its stars show on the map" {
  tab = open_tab("/")
  for call in ["1", "2", "3", "4"] { sing(tab, call) }
  coax_out(tab, [:backtrack])
  tab.click("Ride on")
  expect tab.is_visible("Sagebrush Draw · 1 secret trick") and journal_size(tab) == 0
  tab.click("Canyons")
  expect tab.texts(css(".stop span"))[..2] == ["★★☆", "☆☆☆"]
  expect tab.texts(css(".stop[aria-current=true] b")) == ["Sagebrush Draw"]
}

test "the end of the trail leads to the open range" {
  tab = after_singing(["1"], canyon: 9)
  coax_out(tab, [:stepping_stone, :horse_trade, :heavy_load])
  tab.click("Dare a friend")
  dare = tab.copied() else panic("something was copied")
  expect dare.contains("Old Antler Gorge with 1 call. Can you? http")
    and dare.ends_with("/?canyon=9")
  tab.click("Ride on")
  expect tab.has_text(css("hgroup"), "3 secret tricks") and journal_size(tab) == 0
}

test "leaving takes no song or verdict along, and Back returns to the hunt" {
  tab = open_tab("/")
  sing(tab, "1 2")
  tab.click("Coax it out")
  predict(tab, notes("1"))
  expect tab.is_visible("You spooked it") and tab.count(css(".song svg")) == 2
  choose(tab, css(".stop:nth-child(4)"))
  expect tab.is_visible("Twin Buttes · 2 secret tricks")
  expect not tab.is_visible("You spooked it") and tab.count(css(".song svg")) == 0
  sing(tab, "3")
  tab.back()
  expect tab.is_visible("Echo Gulch · 1 secret trick") and journal_size(tab) == 2
}

test "Back returns to a half-played random canyon, even after a reload" {
  tab = after_singing(["1 2"], canyon: 1001)
  tab.visit("/")
  choose(tab, css(".stop:nth-child(4)"))
  sing(tab, "3")
  tab.reload()
  tab.back()
  expect tab.is_visible("Whistling Gulch · 3 secret tricks") and journal_size(tab) == 1
}

test "however a canyon is reached and left, Back retraces the ride" {
  set_time_limit(120s)
  tab = open_tab(each("/", "/?canyon=moon", "/?canyon=1"))
  sing(tab, "1 2")
  way_out = each("Ride on", "2 tricks", "Today’s canyon", css(".stop:nth-child(4)"))
  if way_out == "Ride on" {
    coax_out(tab, [:backtrack])
    tab.click(way_out)
  } else {
    choose(tab, way_out)
  }

  sing(tab, "3")
  reached = tab.texts(css("hgroup p"))
  tab.reload()
  tab.back()
  expect tab.is_visible("Echo Gulch · 1 secret trick")
  tab.forward()
  expect tab.texts(css("hgroup p")) == reached
}

test "a random canyon has the tricks that were asked for" {
  tab = open_tab("/")
  choose(tab, "2 tricks")
  expect tab.has_text(css("hgroup"), "2 secret tricks")
}

test "today's canyon is the same for everybody, and another one tomorrow" {
  (mine, theirs) = (open_tab("/"), open_tab("/", browser: "phone"))
  choose(mine, "Today’s canyon")
  choose(theirs, "Today’s canyon")
  expect mine.address() == theirs.address()
  wait(24h)
  choose(mine, "Today’s canyon")
  expect mine.address() != theirs.address()
}

test "starting over asks first, and clears only this canyon" {
  tab = after_singing(["1"], canyon: 2)
  tab.visit("/?canyon=1")
  sing(tab, "1")
  choose(tab, "Start Echo Gulch over")
  tab.press("escape")
  expect journal_size(tab) == 1
  start_over(tab, "Echo Gulch")
  expect journal_size(tab) == 0
  tab.visit("/?canyon=2")
  expect journal_size(tab) == 1
}

test "after starting over, a final call is never one whose reply has been shown" {
  tab = open_tab("/")
  is_right = each(true, false)
  var answered = List<Tune>()
  for _ in 0..3 {
    sing(tab, "1 2")
    tab.click("Coax it out")
    asked = final_call(tab)
    expect not answered.has(asked)
    answered.push(asked)
    predict(tab, if is_right { asked.reversed() } else { notes("1") })
    start_over(tab, "Echo Gulch")
    tab.reload()
  }
}

test "starting over takes away the stars, hints and hunch, and leaves nothing more to erase" {
  tab = open_tab("/")
  tab.click("Get a hint")
  tab.click("Ask her")
  tab.click("Suspect Howl")
  sing(tab, "1 2")
  coax_out(tab, [:backtrack])
  start_over(tab, "Echo Gulch")
  expect tab.count(css(".hint")) == 0 and tab.count(css(".hunch")) == 0
  tab.click("Canyons")
  expect tab.texts(css(".stop span"))[0] == "☆☆☆" and not tab.is_visible("Start Echo Gulch over")
  tab.press("escape")

  // A call from before is written down and counted afresh.
  sing(tab, "1 2")
  expect tab.is_visible("1 call · par 3")
  coax_out(tab, [:backtrack])
  expect tab.count(css(".earned")) == 3
}
