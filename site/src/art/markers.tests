import ../rules/blanket { Blanket }

// A pixel is a millimeter, and the blanket's origin is at the top left.
const plain = Camera {
  screen: Screen { width: 740.0, height: 360.0 },
  focus: Vector {},
  anchor: Vector {},
  scale: 1.0,
}

fn panel(left: F64, top: F64, right: F64, bottom: F64) -> Area {
  Area { low: Vector { x: left, y: top }, high: Vector { x: right, y: bottom } }
}

const panels = [
  panel(12.0, 6.0, 332.0, 56.0), panel(340.0, 6.0, 728.0, 56.0), panel(12.0, 300.0, 728.0, 354.0),
]

const start = Blanket(1)

fn bird_at(x: F64, y: F64, role: Role = :first) -> Magpie {
  Magpie { ..Magpie(start, Vector {}, role: role), perch: Vector { x, y } }
}

test "a marker is as near to its bird as it can be, and a bird in plain view has none" {
  expect markers_for([bird_at(400.0, 200.0)], plain, panels).is_empty()
  expect [(900.0, 200.0), (400.0, 320.0), (336.0, 30.0), (-50.0, -50.0)].map(((x, y)) => {
    pixel = markers_for([bird_at(x, y)], plain, panels)[0].pixel
    (pixel.x, pixel.y)
  }) == [(712.0, 200.0), (400.0, 272.0), (336.0, 84.0), (28.0, 84.0)]
}

test "a window that's all panel still has a marker" {
  all = panel(0.0, 0.0, 740.0, 360.0)
  expect markers_for([bird_at(900.0, 200.0)], plain, [all])[0].pixel
    == Vector { x: 712.0, y: 200.0 }
}

type Coordinate = Int where -400 <= it <= 1200

test "each hidden bird has a marker that points to it, clear of the panels and of the other" (
  first: (Coordinate, Coordinate),
  mate: (Coordinate, Coordinate),
) {
  birds = [bird_at(F64(first.0), F64(first.1)), bird_at(F64(mate.0), F64(mate.1), role: :mate)]
  markers = markers_for(birds, plain, panels)
  for bird in birds {
    is_in_view = 8.0 <= bird.perch.x <= 732.0 and 64.0 <= bird.perch.y <= 292.0
    expect markers.count(marker => marker.role == bird.role) == if is_in_view { 0 } else { 1 }
    marker = markers.first_where(it => it.role == bird.role) else continue
    expect 28.0 <= marker.pixel.x <= 712.0 and 84.0 <= marker.pixel.y <= 272.0
    reached = marker.pixel + Vector.toward(marker.pointing) * marker.pixel.distance_to(bird.perch)
    expect reached.distance_to(bird.perch) < 0.001
  }

  expect markers.size < 2 or markers[0].pixel.distance_to(markers[1].pixel) >= 56.0
}
