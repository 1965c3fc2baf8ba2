import widgets/shortcuts

fn keys_for(key: Str, code: Str, shift: Bool = false, ctrl: Bool = false) -> Text? {
  shortcuts.keys_of(in_latin(KeyEvent { key, code, shift, ctrl }))
}

test "a letter of another script does what its key does on a US keyboard, with Shift or Ctrl too" {
  (key, shift, ctrl) = (each("я", "Я", "ζ", "ผ", "\u{0940}"), each(false, true), each(false, true))
  for char in "abcdefghijklmnopqrstuvwxyz".chars {
    (letter, capital) = ("{char}", "{char}".upper_ascii())
    on_us_keyboard = KeyEvent {
      key: if shift { capital } else { letter },
      code: "Key{capital}",
      shift,
      ctrl,
    }

    expect keys_for(key, on_us_keyboard.code, shift, ctrl) == shortcuts.keys_of(on_us_keyboard)
  }
}

test "a Thai keyboard has a letter in the place of the question mark" {
  expect keys_for("ฦ", "Slash", shift: true) == "?" and keys_for("ฝ", "Slash") != "?"
}

test "Latin letters, signs and named keys stay as they are, wherever they're found" {
  key = each("y", "W", "é", "ß", "ı", "ș", "ư", "ə", "µ", "\u{0301}", ";", "№", "7", "Dead", "")
  event = KeyEvent { key, code: each("KeyZ", "KeyR", "KeyF", "Slash"), shift: each(false, true) }
  expect in_latin(event).key == key
}
