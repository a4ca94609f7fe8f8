// Steps and readings that the page tests share.
import test_tabs { BrowserTab, css, open_tab }
import ./chain { reply }
import ./sound/score { Cue }
import ./sound/speaker { Speaker }
import ./tricks { Trick }
import ./tune { Note, Tune, notes }

// With this speaker, a test doesn't need a real browser.
pub data Silence {}

pub Silence is Speaker {
  fn play(self, _cues: [Cue]) {}
  fn hush(self) {}
}

// These are written out again, and not taken from the page, so that a change there shows up here.
const step_names: List<Text> = ["do", "re", "mi", "fa", "sol", "la", "ti"]
const save_key = "jackalope.travels"

pub fn tap_in(tab: BrowserTab, tune: [Note]) {
  for at, note in tune {
    tab.click("Add {step_names[note.step - 1]}")
    if note.is_long() { tab.click("Hold note {at + 1}") }
  }
}

pub fn sing(tab: BrowserTab, tune: Str) {
  tap_in(tab, notes(tune))
  tab.click("Sing it")
}

// Opens a canyon, and sings these calls.
pub fn after_singing(calls: [Str], canyon: Int) -> BrowserTab {
  tab = open_tab("/?canyon={canyon}")
  for call in calls { sing(tab, call) }
  tab
}

pub fn suspect(tab: BrowserTab, names: [Str]) {
  for name in names { tab.click("Suspect {name}") }
}

pub fn practice(tab: BrowserTab, tune: Str) {
  tab.click("Corral")
  tap_in(tab, notes(tune))
}

pub fn choose_tricks(tab: BrowserTab, side: Str, names: [Str]) {
  tab.click("Tricks for the {side}")
  for name in names { tab.click(name) }
  tab.press("escape")
}

pub fn predict(tab: BrowserTab, tune: [Note]) {
  tap_in(tab, tune)
  tab.click("Predict")
}

// Wins a round, and returns its three calls.
pub fn coax_out(tab: BrowserTab, tricks: [Trick]) -> ignorable List<Tune> {
  ["Coax it out", "Next call", "Next call"].map(button => {
    tab.click(button)
    call = final_call(tab)
    predict(tab, reply(tricks, call))
    call
  })
}

pub fn start_over(tab: BrowserTab, canyon_name: Str) {
  for button in ["Canyons", "Start {canyon_name} over", "Start over"] { tab.click(button) }
}

// Opens a tab on the same game, has `play` move on in it, and gives `tab` the new save without
// telling it, as happens to a tab that the browser has frozen. Returns the other tab.
pub fn play_behind_its_back(tab: BrowserTab, play: fn(BrowserTab)) -> BrowserTab {
  other = open_tab(tab.address(), browser: "other")
  store_save(other, saved_text(tab))
  play(other)
  store_save(tab, saved_text(other), is_heard: false)
  other
}

pub fn saved_text(tab: BrowserTab) -> Text {
  tab.stored(:local, save_key) else panic("the game has been saved")
}

pub fn store_save(tab: BrowserTab, text: Str, is_heard: Bool = true) {
  tab.store(:local, save_key, text, is_heard: is_heard)
}

// Reads a tune off the page, as a screen reader would. Every word has to be just right.
fn read_chart(tab: BrowserTab, chart: Str) -> Tune {
  (_, some(words)) = tab.name_of(css(chart)).cut_text(": ") else panic("it has a label")
  words.split_text(", ").list().map(word => {
    name = word.strip_prefix("long ") else word
    step = 1 + (step_names.find(name) else panic("it names a step"))
    Note { step, beats: if name == word { 1 } else { 2 } }
  })
}

// The opposite of `notes`. The tests compare tunes in this form, as in "1 3 5-".
pub fn written(tune: [Note]) -> Text {
  tune.map(note => "{note.step}{if note.is_long() { "-" } else { "" }}").join(" ")
}

// The tune in the one chart inside an element, or in the one there that has this label.
pub fn drawn(tab: BrowserTab, within: Str, label: Str? = none) -> Text {
  chart = if label is some(name) { "[aria-label^='{name}: ']" } else { "[role=img]" }
  written(read_chart(tab, "{within} {chart}"))
}

pub fn final_call(tab: BrowserTab) -> Tune { read_chart(tab, ".question [role=img]") }

pub fn journal_size(tab: BrowserTab) -> Int { tab.count(css(".journal li")) }

// The journal's calls, oldest first.
pub fn calls(tab: BrowserTab) -> List<Text> {
  List.filled_by(journal_size(tab), at => {
    drawn(tab, ".journal li:nth-last-child({at + 1})", label: "Call")
  })
}

pub fn newest_reply(tab: BrowserTab) -> Text {
  drawn(tab, ".journal li:first-child", label: "Reply")
}

// The tune in the turn's grid, or else in the corral's.
pub fn grid(tab: BrowserTab, within: Str = ".turn") -> Text {
  written(List.filled_by(tab.count(css("{within} .column")), at => {
    checked = step_names.find_where(name => {
      tab.is_checked(css("{within} [aria-label='Note {at + 1}: {name}']"))
    })

    hold = css("{within} [aria-label='Hold note {at + 1}']")
    is_long = tab.attribute(hold, "aria-pressed") == "true"
    Note { step: 1 + (checked else panic("a note has a step")), beats: if is_long { 2 } else { 1 } }
  }))
}

pub fn steps(tab: BrowserTab, side: Str = "hunch") -> List<Text> {
  rows = ".for-{side} .step"
  List.filled_by(tab.count(css(rows)), at => drawn(tab, "{rows}:nth-child({at + 1})"))
}

// Which note the mark is drawn at, counting from 1.
pub fn marked_place(tab: BrowserTab, within: Str) -> Int? {
  mark = "{within} .mark"
  if tab.count(css(mark)) == 0 { return none }
  left = tab.attribute(css(mark), "x")?.to_float() else panic("a mark has a place")
  chart = "{within} svg:has(.mark)"
  1 + List.filled_by(tab.count(css("{chart} .note")), at => at + 1).count(n => {
    moved = tab.attribute(css("{chart} g:nth-of-type({n})"), "transform") else ""
    (moved["translate(".size..].cut(' ').0.to_float() else panic("a note has a place")) < left
  })
}
