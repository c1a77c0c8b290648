// The keyboard's shortcuts.
import widgets/shortcuts { Command }
import ./aiming
import ./hinting
import ./looking
import ./play

pub type Shortcut = next_shoe | hint | undo

pub const commands: List<Command<Shortcut>> = [
  Command { id: :next_shoe, label: "Pick the next shoe", keys: "s" },
  Command { id: :hint, label: "Ask for a hint", keys: "h" },
  Command { id: :undo, label: "Undo a throw", keys: "u" },
]

pub type LookingShortcut = previous | next | done

pub const looking_commands: List<Command<LookingShortcut>> = [
  Command { id: :previous, label: "Look at the previous throw", keys: "left" },
  Command { id: :next, label: "Look at the next throw", keys: "right" },
  Command { id: :done, label: "Stop looking back", keys: "escape" },
]

var listener = shortcuts.Listener()

pub fn press(key: KeyEvent) {
  // A held U would undo the whole game, and there's no redo.
  if key.repeat { return }

  // The list of rivals keeps the arrows for itself, though not Escape.
  if looking.is_on and @listener.press(key, looking_commands) is some(shortcut) {
    return match shortcut {
      :previous => looking.step(-1)
      :next => looking.step(1)
      :done => looking.finish()
    }
  }

  // The list of rivals counts as a text field, which would keep the letters for itself. Nothing on
  // this page is typed into.
  shortcut = @listener.press(KeyEvent { ..key, in_text_field: false }, commands) else return
  match shortcut {
    :next_shoe => aiming.pick_next()
    :hint => hinting.ask_for_hint()
    :undo => play.take_back()
  }
}
