// The canvas, which fills the window, and the loop that plays and draws each frame.
import browser
import ./art/camera { Camera, Screen }
import ./art/plaid
import ./art/scene
import ./session
import ./steering

// A hidden tab gets no frames, so a long gap counts as a short one.
const longest_frame_seconds = 0.25

pub fn screen() -> Screen {
  (width, height) = Window.size()
  Screen { width: F64(width), height: F64(height) }
}

fn follower() -> Camera {
  Camera.following(screen(), session.game.pose().place.in_mm())
}

fn animate(canvas: HTMLCanvasElement) {
  pen = canvas.get_context("2d") else return
  twill = plaid.make_twill(pen)
  var last_frame = await Window.next_frame()
  loop {
    now = await Window.next_frame()
    seconds = min((now - last_frame) / 1000.0, longest_frame_seconds)
    last_frame = now
    steering.follow_keys(seconds, screen())
    session.advance(seconds)
    scene.draw_play(pen, follower(), session.game, twill)
  }
}

pub view Stage() {
  <canvas
    role="img"
    aria-label="A chameleon on a tartan blanket"
    on.pointerdown={steering.press(event, follower())}
    on.pointermove={steering.drag(event, follower())}
    on.pointerup={steering.lift(event)}
    on.pointercancel={steering.lift(event)}
    on.mount={await animate(element)}
  ></canvas>
}
