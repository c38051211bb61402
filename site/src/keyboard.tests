fn intent(event: KeyEvent) -> Intent? {
  var listener = shortcuts.Listener()
  intent_of(edit listener, event)
}

const letter_codes = List.filled_by(26, i => "Key{Char(u8(65 + i))}")
const digit_codes = List.filled_by(10, i => "Digit{i}")

// A keyboard may put a character on any of these.
const codes: List<Text> = letter_codes + digit_codes + ["Semicolon", "Slash", "BracketLeft"]

// What a US keyboard's key does, by the README's table.
table marked(key: Str) -> Intent? {
  "z"  => :run(:take_back)
  "r"  => :run(:start_afresh)
  "m"  => :run(:toggle_sound)
  "g"  => :run(:guide)
  "b"  => :run(:lay_bookmark)
  "h"  => :run(:hop_back)
  "1"  => :run(:study(:newest))
  "2"  => :run(:study(:middle))
  "3"  => :run(:study(:oldest))
  "w"  => :move(:jump)
  "a"  => :move(:left)
  "s"  => :move(:skid)
  "d"  => :move(:right)
  else => none
}

fn us_key(code: Str) -> Text {
  (code.strip_prefix("Key") else code.strip_prefix("Digit") else code).lower_ascii()
}

// Presses the key in every place, with and without Shift, and then holds it until it repeats.
fn expect_everywhere(key: Str, wanted: fn(Str) -> Intent?) {
  for code in codes {
    for shift in [false, true] {
      event = KeyEvent { key, code, shift }
      expect (event, intent(event)) == (event, wanted(code))
      repeated: Intent? = if wanted(code) is some(:move(_)) { wanted(code) } else { none }
      expect (event, intent(KeyEvent { ..event, repeat: true })) == (event, repeated)
    }
  }
}

test "a key that types Z, R, M, G, B or H does what its button says, wherever it is" {
  key = each("z", "r", "m", "g", "b", "h", "Z", "R", "M", "G", "B", "H")
  expect_everywhere(key, _ => marked(key.lower_ascii()))
}

// Russian, Greek, Hebrew, Arabic, Thai and Korean. A Hindi vowel is a mark, and one Arabic key
// types two letters.
test "a letter of another alphabet counts as the one in its place on a US keyboard" {
  key = each("я", "Я", "п", "и", "р", "ζ", "ז", "ئ", "ผ", "ㅋ", "ी", "لا")
  expect_everywhere(key, code => marked(us_key(code)))
}

// So the Turkish ı and the à of BÉPO, which are where R and Z are on a US keyboard, do nothing.
test "any other key goes by its place, which counts only for WASD and the top row's 1, 2 and 3" {
  key = each("w", "Q", "y", "é", "à", "ı", "ệ", "µ", "&", "!", ",", "7", "№", "۱", "؟", "Dead")
  expect_everywhere(key, code => {
    if us_key(code) is "z" | "r" | "m" | "g" | "b" | "h" { none } else { marked(us_key(code)) }
  })
}

test "1, 2 and 3 work on the number pad too" {
  key = each("1", "2", "3")
  expect intent(KeyEvent { key, code: "Numpad{key}" }) == marked(key)
}

test "with Ctrl, Command or Alt, only Undo is heard, and the rest is left to the browser" {
  (key, code) = each(("z", "KeyZ"), ("z", "KeyW"), ("я", "KeyZ"))
  expect intent(KeyEvent { key, code, ctrl: true }) == marked("z")
  expect intent(KeyEvent { key, code, meta: true }) == marked("z")
  expect intent(KeyEvent { key, code, alt: true }) == none
  expect intent(KeyEvent { key, code, ctrl: true, shift: true }) == none
  for (other, place) in [
    ("r", "KeyR"), ("к", "KeyR"), ("g", "KeyG"), ("b", "KeyB"), ("h", "KeyH"), ("s", "KeyS"),
    ("&", "Digit1"),
  ] {
    expect intent(KeyEvent { key: other, code: place, ctrl: true }) == none
  }
}
