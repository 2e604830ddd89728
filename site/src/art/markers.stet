// Where to put the markers that point to birds which are out of view. All of it is in pixels.
import ./camera { Area, Camera, Screen }
import ../rules/magpie { Magpie, Role }
import ../rules/units { Vector }

// A marker and its point fit in a circle of this radius. It has to agree with style.css.
const radius = 28.0

// A bird this close to a panel or an edge is out of view too, or it would show in the gaps.
const slack = 8.0

// `pointing` is in radians, clockwise from the right of the screen.
pub data Marker { key role: Role, pixel: Vector, pointing: F64, is_watching: Bool }

pub fn markers_for(birds: [Magpie], camera: Camera, panels: [Area]) -> List<Marker> {
  var markers = List<Marker>(), taken: List<Area> = panels
  for bird in birds {
    target = camera.pixel_of(bird.place())
    if is_clear(target, slack, camera.screen, panels) { continue }

    pixel = nearest_room(target, camera.screen, taken)
    corner = Vector { x: radius, y: radius }
    taken.push(Area { low: pixel - corner, high: pixel + corner })

    // A bird that's swooping on the chameleon is in the air, but has its eye on it.
    is_watching = bird.activity == :watching or bird.is_alarmed
    markers.push(Marker { role: bird.role, pixel, pointing: (target - pixel).angle(), is_watching })
  }

  markers
}

fn is_clear(pixel: Vector, by: F64, screen: Screen, taken: [Area]) -> Bool {
  by <= pixel.x <= screen.width - by
    and by <= pixel.y <= screen.height - by
    and not taken.any(area => area.is_near(pixel, by))
}

// In each direction, the nearest room is level with the target, or against an edge or a panel. If
// the window is so small that there's none, the marker goes over a panel.
fn nearest_room(target: Vector, screen: Screen, taken: [Area]) -> Vector {
  on_screen = Vector {
    x: max(min(target.x, screen.width - radius), radius),
    y: max(min(target.y, screen.height - radius), radius),
  }

  columns = [on_screen.x] + taken.flat_map(area => [area.low.x - radius, area.high.x + radius])
  rows = [on_screen.y] + taken.flat_map(area => [area.low.y - radius, area.high.y + radius])
  free = columns
    .flat_map(x => rows.map(y => Vector { x, y }))
    .filter(pixel => is_clear(pixel, radius, screen, taken))
  free.min_by(pixel => pixel.distance_to(target)) else on_screen
}
