// How far the page has been pinched open, which a crossing has to undo.
import browser
import ./rules/units { Vector }

// The screen shows the page from `corner` on, at `scale` times its size.
pub data Zoom { corner: Vector = Vector {}, scale: F64 = 1.0 }

pub var current = Zoom {}

// Where a place in the page is on the screen.
pub fn Zoom.on_screen(self, place: Vector) -> Vector { (place - @corner) * @scale }

pub fn watch() {
  viewport = window.visual_viewport else return
  viewport.on_resize(_ => copy_from(viewport))
  viewport.on_scroll(_ => copy_from(viewport))
  copy_from(viewport)
}

fn copy_from(viewport: VisualViewport) {
  corner = Vector { x: viewport.offset_left, y: viewport.offset_top }
  @current = Zoom { corner, scale: viewport.scale }
}
