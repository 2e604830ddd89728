// How far the page has been pinched open, and how a crossing undoes that.
import browser
import ./rules/units { Vector }
import ./session

// The screen shows the page from `corner` on, at `scale` times its size.
data Zoom { corner: Vector = Vector {}, scale: F64 = 1.0 }

var pinched = Zoom {}

// The zoom that the page undoes, by shrinking to fit the screen. Only a crossing does that.
live undone = if session.crossing_fills_screen { @pinched } else { Zoom {} }

fn Zoom.applied_to(self, place: Vector) -> Vector { (place - @corner) * @scale }

// Where a pointer is on the screen, which stays the same if the page is zoomed under it. While a
// crossing fills the screen, that's also where it is on the canvas.
pub fn on_screen(event: PointerEvent) -> Vector {
  @pinched.applied_to(Vector { x: event.client_x, y: event.client_y })
}

// Where a place that the browser has measured, such as a panel's corner, is on the canvas.
pub fn on_canvas(place: Vector) -> Vector { @undone.applied_to(place) }

// The page's <main>, which fits the screen during a crossing however it has been zoomed.
pub view Main(children: view(), ...main) {
  // A phone zooms back out for this. Where a browser doesn't, the page shrinks to fit instead.
  <meta
    name="viewport"
    content={
      if session.crossing_fills_screen {
        "width=device-width, initial-scale=1, maximum-scale=1"
      } else {
        "width=device-width, initial-scale=1"
      }
    }
  />
  <main
    ...
    class.fills-screen={session.crossing_fills_screen}
    style.translate="{@undone.corner.x}px {@undone.corner.y}px"
    style.scale={1.0 / @undone.scale}
  >
    children()
  </main>
}

pub fn watch() {
  viewport = window.visual_viewport else return
  viewport.on_resize(_ => copy_from(viewport))
  viewport.on_scroll(_ => copy_from(viewport))
  copy_from(viewport)
}

fn copy_from(viewport: VisualViewport) {
  corner = Vector { x: viewport.offset_left, y: viewport.offset_top }
  @pinched = Zoom { corner, scale: viewport.scale }
}
