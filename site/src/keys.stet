// The keyboard's shortcuts.
import browser
import widgets/shortcuts { Command, Listener }
import ./corral
import ./draft { Grid }
import ./game
import ./moves
import ./sound/playback
import ./tune { Step, scale_size, step_name }
import ./verdict

pub type Shortcut = add(Step) | hold | erase | send | replay | mute

pub live commands = List.filled_by(scale_size, at => note_command(at + 1)) + [
  Command { id: Shortcut.hold, label: "Hold the last note", keys: "h" },
  Command { id: Shortcut.erase, label: "Remove the last note", keys: "backspace" },
  Command { id: Shortcut.send, label: "Sing or predict", keys: "enter" },
  Command { id: Shortcut.replay, label: "Hear it again", keys: "r" },
  Command { id: Shortcut.mute, label: "Sound on or off", keys: "m" },
]

var listener = Listener()

fn note_command(step: Step) -> Command<Shortcut> {
  Command { id: :add(step), label: "Add {step_name(step)}", keys: "{step}" }
}

pub fn press(event: KeyEvent) {
  // A control that has the focus keeps its Enter, even if it's held until the control has gone. The
  // corral has nothing to send, and its menus need the key.
  if event.key == "Enter" and (event.repeat or is_control_focused() or corral.is_open) { return }
  shortcut = @listener.press(event, @commands) else return
  match (shortcut, open_grid()) {
    (:mute, _) => playback.toggle_mute()
    (:replay, _) => if not corral.is_open { replay() }
    (_, none) => {}
    (:add(step), some(grid)) => draft.add(grid, step)
    (:hold, some(grid)) => draft.hold_last(grid)
    (:erase, some(grid)) => draft.remove_last(grid)
    (:send, _) => draft.send()
  }

  // With the focus on the grid, Enter sends the tune, whichever button was clicked last.
  if shortcut is :add(_) | :hold | :erase and open_grid() is some(grid) { Window.focus(grid.id) }
}

// The grid that the keys go to. There's none while a verdict or a win shows in its place.
fn open_grid() -> Grid? {
  if corral.is_open { return Grid.corral }
  if verdict.shown is none and game.current.stage() != :won { Grid.turn } else { none }
}

// A panel can hold the focus too, but Tab doesn't stop there.
fn is_control_focused() -> Bool {
  document.active_element is some(focused) and focused.tab_index >= 0
}

fn replay() {
  if open_grid() == Grid.turn and game.question is not none {
    moves.play_question()
  } else if game.reply_to(playback.duet.call) is not none {
    moves.replay(playback.duet.call)
  } else if game.entries.last() is some(entry) {
    moves.replay(entry.call)
  }
}
