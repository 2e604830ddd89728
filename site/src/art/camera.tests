const chameleon = Vector { x: 500.0, y: -40.0 }

test "home is to the right on a wide screen" {
  camera = Camera.following(Screen { width: 1300.0, height: 800.0 }, chameleon)
  expect camera.pixel_of(Vector { x: 600.0, y: -30.0 }).distance_to(Vector { x: 555.0, y: 410.0 })
    < 0.01
  expect camera.offset_at(Vector { x: 555.0, y: 410.0 }).distance_to(Vector { x: 100.0, y: 10.0 })
    < 0.01
}

test "home is up on a tall screen, and right is still right" {
  camera = Camera.following(Screen { width: 360.0, height: 800.0 }, chameleon)
  expect camera.pixel_of(Vector { x: 600.0, y: -30.0 }) == Vector { x: 185.0, y: 430.0 }
  expect camera.offset_at(Vector { x: 185.0, y: 430.0 }) == Vector { x: 100.0, y: 10.0 }
  expect camera.visible_area()
    == Area { low: Vector { x: -140.0, y: -400.0 }, high: Vector { x: 1460.0, y: 320.0 } }
}
