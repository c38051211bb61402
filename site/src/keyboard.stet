// What a key asks for, on whatever keyboard it's pressed.
import widgets/shortcuts
import ./commands { Command, commands }
import ./controls { Control, control_for }

pub type Intent = move(Control) | run(Command)

pub fn intent_of(edit listener: shortcuts.Listener, event: KeyEvent) -> Intent? {
  is_plain = not (event.ctrl or event.meta or event.alt)
  if is_plain and control_for(event.code) is some(control) { return :move(control) }
  if event.repeat { return none }
  :run(try listener.press(event, commands))
}
