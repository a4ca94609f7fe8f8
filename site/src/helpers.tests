// Steps and readings that the page tests share.
import test_tabs { BrowserTab, css, open_tab }
import ./chain { reply }
import ./sound/score { Cue }
import ./sound/speaker { Speaker }
import ./tricks { Trick }
import ./tune { Note, Tune, notes, step_name }

// With this speaker, a test doesn't need a real browser.
pub data Silence {}

pub Silence is Speaker {
  fn play(self, _cues: [Cue]) {}
  fn hush(self) {}
}

pub fn tap_in(tab: BrowserTab, tune: [Note]) {
  for at, note in tune {
    tab.click("Add {step_name(note.step)}")
    if note.is_long() { tab.click("Hold note {at + 1}") }
  }
}

pub fn sing(tab: BrowserTab, written: Str) {
  tap_in(tab, notes(written))
  tab.click("Sing it")
}

pub fn newest_reply(tab: BrowserTab) -> Text {
  tab.name_of(css(".journal li:first-child [aria-label^=Reply]"))
}

pub fn journal_size(tab: BrowserTab) -> Int { tab.count(css(".journal li")) }

pub fn practice(tab: BrowserTab, written: Str) {
  tab.click("Corral")
  tap_in(tab, notes(written))
}

pub fn final_call(tab: BrowserTab) -> Tune { read_chart(tab, ".question [role=img]") }

pub fn choose_tricks(tab: BrowserTab, side: Str, names: [Str]) {
  tab.click("Tricks for the {side}")
  for name in names { tab.click(name) }
  tab.press("escape")
}

pub fn steps(tab: BrowserTab, side: Str = "hunch") -> List<Text> {
  rows = ".for-{side} .step"
  List.filled_by(tab.count(css(rows)), at => drawn(tab, "{rows}:nth-child({at + 1})"))
}

// The chart inside an element, written as `notes` reads it.
pub fn drawn(tab: BrowserTab, within: Str, chart: Str = "[role=img]") -> Text {
  read_chart(tab, "{within} {chart}")
    .map(note => "{note.step}{if note.is_long() { "-" } else { "" }}")
    .join(" ")
}

// Reads a tune off the page, as a screen reader would.
fn read_chart(tab: BrowserTab, chart: Str) -> Tune {
  (_, some(words)) = tab.name_of(css(chart)).cut(':') else panic("it has a label")
  words.split(',').list().map(word => {
    step = [1, 2, 3, 4, 5, 6, 7].first_where(step => word.ends_with(step_name(step)))
    Note {
      step: step else panic("it names a step"),
      beats: if word.contains("long") { 2 } else { 1 },
    }
  })
}

// Which note the mark is drawn at, counting from 1.
pub fn marked_place(tab: BrowserTab, within: Str) -> Int? {
  mark = "{within} .mark"
  if tab.count(css(mark)) == 0 { return none }
  left = tab.attribute(css(mark), "x")?.to_float() else panic("a mark has a place")
  chart = "{within} svg:has(.mark)"
  1 + List.filled_by(tab.count(css("{chart} .note")), at => at + 1).count(n => {
    moved = tab.attribute(css("{chart} g:nth-of-type({n})"), "transform") else ""
    (moved["translate(".size..].cut(' ').0.to_float() else panic("a note has a place")) < left
  })
}

pub fn predict(tab: BrowserTab, tune: [Note]) {
  tap_in(tab, tune)
  tab.click("Predict")
}

pub fn coax_out(tab: BrowserTab, tricks: [Trick]) {
  for button in ["Coax it out", "Next call", "Next call"] {
    tab.click(button)
    predict(tab, reply(tricks, final_call(tab)))
  }
}

// Opens a tab on the same game, has `play` move on in it, and gives `tab` the new save without
// telling it, as happens to a tab that the browser has frozen. Returns the other tab.
pub fn play_behind_its_back(tab: BrowserTab, play: fn(BrowserTab)) -> BrowserTab {
  other = open_tab(tab.address(), browser: "other")
  other.store(:local, "jackalope.travels", tab.stored(:local, "jackalope.travels"))
  play(other)
  tab.store(:local, "jackalope.travels", other.stored(:local, "jackalope.travels"), is_heard: false)
  other
}
