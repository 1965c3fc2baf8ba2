// Shortcuts are named by Latin letters, which some keyboards don't have.
import unicode

// A key that gives a letter of another script goes by its place on a US keyboard.
pub fn in_latin(event: KeyEvent) -> KeyEvent {
  if not event.key.chars.any(is_foreign_letter) { return event }
  KeyEvent { ..event, key: us_key(event) else event.key }
}

// Some scripts write their vowels as marks, which have keys of their own.
fn is_foreign_letter(char: Char) -> Bool {
  if unicode.script(char) is :latin | :common | :inherited { return false }
  unicode.is_letter(char) or unicode.mark_category(char) is not none
}

// This knows only the keys that a shortcut can be on, which are the letters and the question mark.
fn us_key(event: KeyEvent) -> Text? {
  if event.code == "Slash" and event.shift { return "?" }
  (try event.code.strip_prefix("Key")).lower_ascii()
}
