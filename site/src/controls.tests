test "on a French keyboard, the Z key is left for Undo and doesn't pedal" {
  expect not is_for_riding(KeyEvent { key: "z", code: "KeyW" })
  expect is_for_riding(KeyEvent { key: "q", code: "KeyA" })
}
