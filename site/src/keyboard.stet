// What a key asks for, on whatever keyboard it's pressed.
import unicode
import widgets/shortcuts
import ./commands { Command, commands }
import ./controls { Control, control_for }

pub type Intent = move(Control) | run(Command)

pub fn intent_of(edit listener: shortcuts.Listener, event: KeyEvent) -> Intent? {
  var heard = copy event
  if not (event.ctrl or event.meta or event.alt) {
    // A button's key comes first, since it may be where W, A, S or D is on a US keyboard.
    if button_key(event) is some(key) {
      heard = KeyEvent { ..event, key, shift: false }
    } else if control_for(event.code) is some(control) {
      return :move(control)
    }
  }

  if event.repeat { return none }
  :run(try listener.press(heard, commands))
}

// The letter or digit that this key counts as, if a button shows it.
fn button_key(event: KeyEvent) -> Text? {
  typed = if is_of_another_alphabet(event.key) { event.code.strip_prefix("Key") } else { event.key }
  [typed, event.code.strip_prefix("Digit")]
    .filter_map(key => key?.lower_ascii())
    .first_where(key => key.size == 1 and commands.any(command => command.keys == key))
}

// The vowels of some alphabets are marks, and not letters, to Unicode.
fn is_of_another_alphabet(key: Str) -> Bool {
  key.chars.any(char => {
    (unicode.is_letter(char) or unicode.mark_category(char) is not none)
      and unicode.script(char) is not (:latin | :common)
  })
}
