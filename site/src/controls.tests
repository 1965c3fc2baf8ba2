test "on a French keyboard, the Z key is left for Undo and doesn't pedal" {
  expect not is_for_riding(KeyEvent { key: "z", code: "KeyW" })
  expect is_for_riding(KeyEvent { key: "q", code: "KeyA" })
}

test "wherever a keyboard has a shortcut's key, it doesn't ride, and other letters there do" {
  for code in ["KeyW", "KeyA", "KeyS", "KeyD"] {
    for shortcut in commands.keyed {
      // The second is with Caps Lock on.
      for key in [shortcut.keys, shortcut.keys.upper_ascii()] {
        expect not is_for_riding(KeyEvent { key, code })
      }
    }

    for key in ["w", "A", "o", ",", "ц"] { expect is_for_riding(KeyEvent { key, code }) }
  }
}
