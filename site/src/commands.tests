// A test's tab has only the US layout, so these make their own events.

test "on a Colemak keyboard, the key that steers down types an R and doesn't start over" {
  var heard = shortcuts.Listener()
  expect order_for(edit heard, KeyEvent { key: "r", code: "KeyS" }, all) is none
  expect order_for(edit heard, KeyEvent { key: "p", code: "KeyR" }, all) == :pause
}
