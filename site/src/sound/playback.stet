// What's being sung just now, and how far it has got.
import storage
import ../tune { Note, Tune }
import ./score { Cue, Voice }
import ./speaker { Speaker }

pub data Duet { call: Tune = [], reply: Tune = [] }

live mute_setting = storage.slot("jackalope.muted", false)
pub live is_muted = @mute_setting.value

// The latest duet stays in the sky after it has been sung.
pub var duet = Duet {}

// This is the latest step that the corral has played.
pub var rehearsed: Tune = []
var sounding: Cue? = none
var still_to_come: List<Cue> = []

pub fn sounding_place(voice: Voice) -> Int? {
  if @sounding is some(cue) and cue.voice == voice { cue.place } else { none }
}

pub fn notes_to_come(voice: Voice) -> Int { @still_to_come.count(cue => cue.voice == voice) }

pub fn perform(call: Tune, reply: Tune) {
  @duet = Duet { call, reply }
  conduct(score.duet(call, reply))
}

// The player has already heard a final call, so only its reply is sung.
pub fn answer(call: Tune, reply: Tune, has_encore: Bool) {
  @duet = Duet { call, reply }
  conduct(score.solo(:jackalope, reply), has_encore: has_encore)
}

pub fn stop() { perform([], []) }

// The cowhand sings both halves of an example, since it says nothing about this jackalope.
pub fn demonstrate(before: Tune, after: Tune) {
  @duet = Duet {}
  conduct(score.duet(before, after).map(cue => Cue { ..cue, voice: :cowhand }))
}

pub fn rehearse(step: Tune) {
  @rehearsed = step
  conduct(score.solo(:tame_jackalope, step))
}

fn is_rehearsing() -> Bool {
  sounding_place(:tame_jackalope) is not none or notes_to_come(:tame_jackalope) > 0
}

// This doesn't cut any other singer short.
pub fn end_rehearsal() {
  if is_rehearsing() { conduct([]) }
}

// Takes the duet out of the sky and stops it, without cutting the tame jackalope short.
pub fn end_duet() {
  @duet = Duet {}
  if not is_rehearsing() { conduct([]) }
}

action conduct(cues: List<Cue>, has_encore: Bool = false) {
  restart if running

  Speaker.hush()
  await play_through(cues)
  if has_encore {
    await sleep(700ms)
    @duet = Duet { reply: score.encore_tune }
    await play_through(score.encore())
  }
}

fn play_through(cues: List<Cue>) {
  play(cues)
  sung = cues.filter(cue => cue.voice != :guitar)
  @sounding = none
  @still_to_come = sung
  origin = Clock.monotonic()
  for cue in sung {
    // Each wait is measured from the start, so that late timers don't add up.
    await sleep(cue.start - (Clock.monotonic() - origin))
    @sounding = @still_to_come.remove(0)
    await sleep(cue.start + cue.length - (Clock.monotonic() - origin))
    @sounding = none
  }
}

// Sounds a note as it's tapped in, without cutting the jackalope short.
pub fn hum(note: Note) { play(score.solo(:cowhand, [note])) }

fn play(cues: [Cue]) {
  if not @is_muted and not cues.is_empty() { Speaker.play(cues) }
}

pub fn toggle_mute() { @mute_setting.set(not @is_muted) }

// This is a task because Mute may have been pressed in another tab.
task fall_silent {
  run while @is_muted

  Speaker.hush()
}
