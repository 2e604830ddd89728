// The canvas, which fills the window, and the loop that plays and draws each frame.
import browser
import icons { Icon }
import ./art/camera { Area, Camera, Screen }
import ./art/markers { Marker, markers_for }
import ./art/plaid
import ./art/scene
import ./keys
import ./pointers
import ./rules/magpie { Magpie }
import ./rules/units { Vector }
import ./session
import ./sound
import ./zoom

// A hidden tab gets no frames, so a long gap counts as a short one.
const longest_frame_seconds = 0.25

var bird_markers: List<Marker> = []

pub fn screen() -> Screen {
  (width, height) = Window.size()
  Screen { width: F64(width), height: F64(height) }
}

fn follower() -> Camera {
  chameleon = session.game.pose().place.in_mm()
  if session.phase == :title { return Camera.beside_title(screen(), chameleon) }
  Camera.following(screen(), chameleon)
}

fn animate(canvas: HTMLCanvasElement) {
  // A browser may refuse to start sound from a frame, so that's always left to a press.
  claim never uses sound.Speaker.wake

  pen = canvas.get_context("2d") else return
  twill = plaid.make_twill(pen)
  var last_frame = await Window.next_frame()
  loop {
    now = await Window.next_frame()
    seconds = min((now - last_frame) / 1000.0, longest_frame_seconds)
    last_frame = now
    keys.follow_held(seconds, screen())
    session.advance(seconds)
    draw(pen, twill)
  }
}

fn draw(pen: CanvasRenderingContext2D, twill: CanvasPattern) {
  summary = session.summary else {
    hover = if session.phase == :playing { pointers.hover } else { none }
    point_out(session.game.now().birds(), follower())
    return scene.draw_play(pen, follower(), session.game, hover, twill)
  }

  seconds = session.seconds_since_end
  if session.phase == :ending {
    share = seconds / session.ending_seconds
    point_out(scene.birds_at_end(session.game, share), follower())
    return scene.draw_ending(pen, follower(), session.game, share, twill)
  }

  overview =
    Camera.over(screen(), room_for_trail(), scene.stretch_walked(session.game, summary.steps))
  is_still = Window.matches_media("(prefers-reduced-motion: reduce)")
  camera =
    follower().toward(overview, if is_still { 1.0 } else { seconds - session.ending_seconds })
  point_out(session.game.moments[session.replayed_tick].birds(), camera)
  scene.draw_finish(pen, camera, session.game, summary.steps, session.replayed_tick, twill)
}

fn point_out(birds: [Magpie], camera: Camera) {
  @bird_markers = if session.game.magpies == :two {
    markers_for(birds, camera, panels())
  } else {
    []
  }
}

fn panels() -> List<Area> {
  document.query_selector_all(".panel").map(panel => {
    box = panel.get_bounding_client_rect()
    Area {
      low: zoom.on_canvas(Vector { x: box.left, y: box.top }),
      high: zoom.on_canvas(Vector { x: box.right, y: box.bottom }),
    }
  })
}

// The finish's panel is along the bottom, or on a low screen, down the right side.
fn room_for_trail() -> Screen {
  panel = document.query_selector(".finish") else return screen()
  box = panel.get_bounding_client_rect()
  if box.top > 40.0 {
    Screen { ..screen(), height: box.top }
  } else {
    Screen { ..screen(), width: box.left }
  }
}

pub view Stage() {
  <canvas
    class="stage"
    role="img"
    aria-label="A chameleon on a tartan blanket"
    on.pointerdown={pointers.press(event, follower())}
    on.pointermove={pointers.move(event, follower())}
    on.pointerleave={pointers.drop_hover()}
    on.pointerup={pointers.lift(event, follower())}
    on.pointercancel={pointers.cancel(event)}
    on.mount={await animate(element)}
  ></canvas>
}

pub view Markers() {
  for marker in @bird_markers {
    name = if marker.role == :mate { "The mate" } else { "The first magpie" }
    <div
      class="marker marker-{marker.role.name}"
      class.watching={marker.is_watching}
      role="img"
      aria-label={if marker.is_watching { "{name}, watching" } else { "{name}, not watching" }}
      style.left="{marker.pixel.x}px"
      style.top="{marker.pixel.y}px"
    >
      <i style.rotate="{marker.pointing}rad"></i>
      <Icon name={if marker.is_watching { icons.eye } else { icons.eye_closed }}/>
    </div>
  }
}
