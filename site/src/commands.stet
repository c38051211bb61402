// What the player can ask for besides running, jumping and skidding, by a button or by its key.
import widgets/shortcuts
import ./book { Folio }
import ./parchment { Layer }
import ./session
import ./sound

pub type Command =
  | lay_bookmark
  | hop_back
  | take_back
  | start_afresh
  | guide
  | study(Layer)
  | return_to_hare
  | toggle_sound

pub const commands: List<shortcuts.Command<Command>> = [
  shortcuts.Command { id: :lay_bookmark, label: "Bookmark", keys: "b" },
  shortcuts.Command { id: :hop_back, label: "Hop back", keys: "h" },
  shortcuts.Command { id: :take_back, label: "Undo", keys: "z" },
  shortcuts.Command { id: :take_back, label: "Undo", keys: "mod+z" },
  shortcuts.Command { id: :start_afresh, label: "Start afresh", keys: "r" },
  shortcuts.Command { id: :guide, label: "Guide", keys: "g" },
  shortcuts.Command { id: :study(:newest), label: "Black lines", keys: "1" },
  shortcuts.Command { id: :study(:middle), label: "Red columns", keys: "2" },
  shortcuts.Command { id: :study(:oldest), label: "Blue diagrams", keys: "3" },
  shortcuts.Command { id: :return_to_hare, label: "Back to my run", keys: "escape" },
  shortcuts.Command { id: :toggle_sound, label: "Sound", keys: "m" },
]

pub fn entry_for(command: Command) -> shortcuts.Command<Command> {
  commands.first_where(entry => entry.id == command) else panic("every command is listed")
}

pub fn run(command: Command) {
  match command {
    :lay_bookmark => session.lay_bookmark()
    :hop_back => session.hop_back()
    :take_back => session.take_back()
    :start_afresh => session.start_afresh()
    :guide => {
      sound.wake()
      session.press_guide()
    }
    :study(layer) => session.toggle_study(layer)
    :return_to_hare => session.return_to_hare()
    :toggle_sound => sound.toggle()
  }

  focus_stage()
}

// This follows the closing of a dialog, which stays open until the next draw. Until then nothing
// behind it can take the focus, and as it goes, the browser puts the focus back where it was.
pub action leave_dialog(turning_to: Folio? = none) {
  skip if running

  await next_draw()
  if turning_to is some(folio) { session.turn_to(folio) }
  focus_stage()
}

// Otherwise Space would press a button again, when the player means to jump.
pub fn focus_stage() { Window.focus("stage") }
