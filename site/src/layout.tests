// What can be seen and reached, in windows of every size.
import json
import test_tabs { BoundingBox, BrowserTab, css, open_blank_tab, open_tab, wait }
import ./canyon { Number }
import ./chain { reply }
import ./helpers {
  Silence, after_singing, choose_tricks, coax_out, drawn, grid, journal_size, practice, sing, steps,
  store_save, suspect,
}
import ./sound/speaker { Speaker }
import ./travels { Travels, Visit }
import ./tricks { Trick }
import ./tune { notes }

with test_tabs, Speaker = Silence {}

data Screen { width: Int, height: Int, is_touched: Bool = false }

fn open_on(screen: Screen) -> BrowserTab {
  tab = open_blank_tab()
  if screen.is_touched { tab.add_touch_screen() }
  tab.resize(screen.width, screen.height)
  tab
}

fn Screen.box(self) -> BoundingBox {
  BoundingBox { x: 0.0, y: 0.0, width: F64(@width), height: F64(@height) }
}

// Scrolling stops at whole pixels, so this allows for one.
fn is_level_with(inner: BoundingBox, outer: BoundingBox) -> Bool {
  inner.y > outer.y - 1.0 and inner.y + inner.height < outer.y + outer.height + 1.0
}

// Whether a part of the journal shows from top to bottom, within the list and within the window.
fn is_in_sight(tab: BrowserTab, screen: Screen, part: Str) -> Bool {
  box = tab.bounding_box(part)
  is_level_with(box, tab.bounding_box(css("#entries"))) and is_level_with(box, screen.box())
}

// Hovering scrolls to the part, and fails if something covers it.
fn can_be_scrolled_to(tab: BrowserTab, screen: Screen, part: Str) -> Bool {
  tab.hover(part)
  is_in_sight(tab, screen, part)
}

test "the page fits a phone, a tablet and a laptop, even with a very long reply" {
  tab = after_singing(["1 3 5 7 5 3"], canyon: 9)
  tab.click("Suspect Stepping Stone")
  tab.click("Coax it out")
  for width in [320, 390, 800, 1200] {
    tab.resize(width, 800)
    expect not tab.overflows_horizontally(css("html"))
    expect not tab.overflows_horizontally(css(".question"))
  }
}

test "the corral and its buttons fit a phone, a tablet and a laptop" {
  set_time_limit(120s)
  tab = after_singing(["1 3 5 7 5 3"], canyon: 9)
  for button in ["Suspect Stepping Stone", "Suspect Horse Trade", "Add do", "Practice call 1"] {
    tab.click(button)
  }

  for width in [320, 390, 800, 1200] {
    tab.resize(width, 800)
    for part in ["html", ".corral"] { expect not tab.overflows_horizontally(css(part)) }
  }
}

test "on a phone, both hunches can be changed, and the longest steps are drawn at full size" {
  set_time_limit(120s)
  tab = open_tab("/?canyon=8")
  tab.resize(390, 800)
  practice(tab, "1- 7- 1- 7- 1- 7-")
  choose_tricks(tab, "hunch", ["Waterhole", "Hiccup", "Gallop"])
  choose_tricks(tab, "rival", ["Hiccup", "Gallop", "Horse Trade"])
  expect steps(tab).map(step => notes(step).size) == [6, 11, 22]
  expect not tab.overflows_horizontally(css("html"))
    and not tab.overflows_horizontally(css(".corral"))

  // A short note is 19 pixels wide and a long one 41, with a pixel more for the outline.
  sung = (steps(tab) + steps(tab, side: "rival")).flat_map(step => notes(step))
  boxes = tab.bounding_boxes(css(".step .note rect"))
  expect boxes.size == sung.size
  for at, box in boxes {
    expect (box.width - if sung[at].is_long() { 41.5 } else { 19.5 }).abs() <= 0.6
    expect 0.0 < box.x and box.x + box.width < 390.0
    expect boxes[..at].all(
      other => (other.x - box.x).abs() >= 19.0 or (other.y - box.y).abs() >= 19.0
    )
  }
}

test "on a phone, Take it back fits beside a very long reply, and brings the grid into sight" {
  set_time_limit(120s)
  tab = open_on(Screen { width: 320, height: 568, is_touched: true })
  tab.visit("/?canyon=9")
  sing(tab, "1 3 5 7 5 3")
  button = tab.bounding_box("Take it back")
  expect button.x >= 0.0 and button.x + button.width <= 320.0 and button.height >= 32.0
  tab.tap("Take it back")
  wait(1s)
  expect journal_size(tab) == 0 and grid(tab) == "1 3 5 7 5 3"
  shown = tab.bounding_box(css("#composer"))
  expect shown.y >= -1.0 and shown.y + shown.height <= 569.0
}

test "on a phone held sideways, each reply can be seen, and a call taken back" {
  set_time_limit(120s)
  screen = each(
    Screen { width: 800, height: 280, is_touched: true },
    Screen { width: 844, height: 340, is_touched: true },
  )

  tab = open_on(screen)
  tab.visit("/?canyon=8")
  for call in ["1 2", "1 3 5"] { sing(tab, call) }
  suspect(tab, ["Stepping Stone", "Horse Trade", "Heavy Load"])
  expect tab.count(css(".hunch .name")) == 3
  if each(false, true) {
    for button in ["Get a hint", "Ask her"] { tab.click(button) }
  }

  for words in ["la, ti", "mi, sol, ti"] {
    expect can_be_scrolled_to(tab, screen, css("[aria-label='Reply: {words}']"))
  }

  tab.tap("Take it back")
  expect journal_size(tab) == 1 and tab.texts(css(".suspects p"))[0].starts_with("28 of")
  expect tab.is_visible("3 of 6 notes")
  for note in ["Note 1: do", "Note 2: mi", "Note 3: sol"] { expect tab.is_checked(note) }
}

test "on a laptop, the grid, the hunch and the newest reply stay in sight beside the last trick" {
  set_time_limit(120s)
  screen = Screen { width: 1280, height: each(800, 600) }
  tab = open_on(screen)
  tab.visit("/?canyon=8")
  for call in ["1 2", "1 3 5"] { sing(tab, call) }
  tab.hover("Hear Tight Lip")
  expect tab.bounding_box(css("#scene")).y < -300.0
  for part in ["#composer", ".hunch"] {
    expect is_level_with(tab.bounding_box(css(part)), screen.box())
  }

  expect is_in_sight(tab, screen, css("[aria-label='Reply: mi, sol, ti']"))
}

// Each column is at its narrowest or its widest at one of these.
const widths = [320, 760, 761, 1120, 1121, 1920]

// In canyon 260, the first call has a reply of 22 long notes. A touch screen has the tallest
// buttons.
test "in any window, under an empty hunch or the longest, all of the journal can be seen" {
  set_time_limit(120s)
  tab = open_on(Screen { width: 1280, height: 800, is_touched: true })
  tab.visit("/?canyon=260")
  for call in ["1- 7- 1- 7- 1- 7-", "1 3 5-"] { sing(tab, call) }
  hunch: List<Text> = each([], ["Stepping Stone", "Horse Trade", "Heavy Load"])
  suspect(tab, hunch)

  for width in widths {
    for height in [280, 340, 410, 480, 560] {
      tab.resize(width, height)
      room = min(tab.bounding_box(css("#entries")).height, F64(height))
      expect tab.bounding_boxes(css("#entries :is(.chart, button)")).all(box => box.height <= room)
      for part in ["Take it back", css("li:last-child [aria-label^=Reply] .note:last-child")] {
        expect can_be_scrolled_to(tab, Screen { width, height }, part)
      }

      expect not tab.overflows_horizontally(css("html"))
    }
  }
}

// A short note is 19 px across at full size, where its number is 12 px tall. At 14 it's nearly 9.
fn expect_legible_steps(tab: BrowserTab) {
  panel = tab.bounding_box(css(".victory ol"))
  notes = tab.bounding_boxes(css(".victory .note rect"))
  for note in notes {
    expect panel.x <= note.x and note.x + note.width <= panel.x + panel.width
    expect note.height >= 14.0
  }

  drawn_long = notes.count(note => note.width > 2.0 * note.height)
  expect drawn_long == tab.count(css(".victory .note rect[width='41']"))
  expect not tab.overflows_horizontally(css("html"))
}

test "after a win, a step of eight long notes is inside its panel" {
  set_time_limit(120s)
  tab = open_on(Screen { width: 1280, height: 800 })
  tab.visit("/?canyon=833")
  sing(tab, "1")
  coax_out(tab, [:gallop, :horse_trade, :hiccup])
  expect [1, 2, 3, 4].map(n => drawn(tab, ".victory li:nth-child({n})"))
    == ["1 2- 6 1-", "1 2 2 6 1 1", "1- 2- 2- 6- 1- 1-", "1- 2- 2- 6- 6- 1- 1- 1-"]
  for width in [320, 360, 1130] {
    tab.resize(width, 800)
    expect_legible_steps(tab)
  }
}

// Hints give the secret away.
fn won_in(number: Number) -> Visit {
  var hunt = canyon.numbered(number).new_hunt()
  for _ in 0..hunt.trick_count() { hunt.take_hint() }
  hunt.start_coaxing(number)
  while hunt.question() is some(call) { hunt.predict(call, reply(hunt.hints(), call)) }
  Visit { hunt }
}

// How many beats are drawn beside a trick after this win, or 0 if the jackalope hasn't got it.
fn beats_after(trick: Trick, visit: Visit) -> Int {
  secret = visit.hunt.hints()
  at = secret.find(trick) else return 0
  last = visit.hunt.entries().last() else panic("a win ends with a call")
  reply(secret[..at + 1], last.call).sum(note => Int(note.beats))
}

// Each trick's words take up their own room, so each is tried with the longest step that it has.
test "after a win in any canyon, every step can be read in any window" {
  set_time_limit(120s)
  wins = List.filled_by(1500, at => (at + 1, won_in(at + 1)))
  tab = open_on(Screen { width: 1280, height: 800 })
  for trick in Trick.all {
    (number, visit) = wins.max_by(win => beats_after(trick, win.1)) else panic("there are wins")
    var save = Travels()
    save.record(number, visit)
    store_save(tab, json.encode(save))
    tab.visit("/?canyon={number}")
    for width in widths {
      tab.resize(width, 280)
      expect_legible_steps(tab)
    }
  }
}
