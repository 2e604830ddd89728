// The canvas, which fills the window, and the loop that plays and draws each frame.
import browser
import ./art/camera { Camera, Screen }
import ./art/plaid
import ./art/scene
import ./rules/units { Vector }
import ./session

// A hidden tab gets no frames, so a long gap counts as a short one.
const longest_frame_seconds = 0.25

fn screen() -> Screen {
  (width, height) = Window.size()
  Screen { width: F64(width), height: F64(height) }
}

fn follower() -> Camera {
  Camera.following(screen(), session.game.pose().place.in_mm())
}

fn animate(canvas: HTMLCanvasElement) {
  pen = canvas.get_context("2d") else return
  twill = plaid.make_twill(pen)
  var last_frame = await Window.next_frame()
  loop {
    now = await Window.next_frame()
    session.advance(min((now - last_frame) / 1000.0, longest_frame_seconds))
    last_frame = now
    scene.draw_play(pen, follower(), session.game, twill)
  }
}

pub view Stage() {
  <canvas
    role="img"
    aria-label="A chameleon on a tartan blanket"
    on.pointerdown={session.aim_at(follower().offset_at(Vector { x: event.x, y: event.y }))}
    on.mount={await animate(element)}
  ></canvas>
}
