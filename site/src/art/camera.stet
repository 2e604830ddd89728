// Where the blanket is on the screen.
import ../rules/units { Vector }

// The screen's size, in pixels.
pub data Screen { width: F64, height: F64 }

// On a tall screen, the way home is up and not to the right.
pub fn Screen.is_upright(self) -> Bool { @height > @width * 1.1 }

// The place `focus` is drawn at the pixel `anchor`, and `scale` is in pixels to the millimeter.
pub data Camera { screen: Screen, focus: Vector, anchor: Vector, scale: F64 }

// Keeps the chameleon in one spot, with more of the screen ahead of it than behind.
pub fn Camera.following(screen: Screen, chameleon: Vector) -> Camera {
  (long, short) = (max(screen.width, screen.height), min(screen.width, screen.height))
  anchor = if screen.is_upright() {
    Vector { x: screen.width * 0.5, y: screen.height * 0.6 }
  } else {
    Vector { x: screen.width * 0.35, y: screen.height * 0.5 }
  }

  Camera { screen, focus: chameleon, anchor, scale: max(min(long / 1300.0, short / 720.0), 0.01) }
}

// Keeps the chameleon clear of the title, which is on the left, or on a tall screen at the bottom.
pub fn Camera.beside_title(screen: Screen, chameleon: Vector) -> Camera {
  anchor = if screen.is_upright() {
    Vector { x: screen.width * 0.5, y: screen.height * 0.24 }
  } else {
    Vector { x: screen.width * 0.6, y: screen.height * 0.55 }
  }

  Camera { ..Camera.following(screen, chameleon), anchor }
}

// Fits a stretch of the blanket into `room`, which is the top left part of the screen.
pub fn Camera.over(screen: Screen, room: Screen, stretch: Area) -> Camera {
  size = stretch.high - stretch.low
  (across, down) = if screen.is_upright() { (size.y, size.x) } else { (size.x, size.y) }
  Camera {
    screen,
    focus: (stretch.low + stretch.high) / 2.0,
    anchor: Vector { x: room.width, y: room.height } / 2.0,
    scale: max(min(room.width / across, room.height / down), 0.01),
  }
}

// Eases toward another camera as `share` goes from 0 to 1.
pub fn Camera.toward(self, other: Camera, share: F64) -> Camera {
  linear = share.clamp(0.0, 1.0)
  eased = linear * linear * (3.0 - 2.0 * linear)
  Camera {
    screen: @screen,
    focus: @focus + (other.focus - @focus) * eased,
    anchor: @anchor + (other.anchor - @anchor) * eased,
    scale: @scale + (other.scale - @scale) * eased,
  }
}

// Turns a direction on the screen into one on the blanket.
pub fn Screen.on_blanket(self, direction: Vector) -> Vector {
  if @is_upright() { direction.turned_right() } else { direction }
}

// How far the place under a pixel is from the focus.
pub fn Camera.offset_at(self, pixel: Vector) -> Vector {
  @screen.on_blanket(pixel - @anchor) / @scale
}

pub fn Camera.pixel_of(self, place: Vector) -> Vector {
  offset = (place - @focus) * @scale
  @anchor + (if @screen.is_upright() { offset.turned_right() * -1.0 } else { offset })
}

// A rectangle whose sides run along x and y, in the blanket's millimeters or the screen's pixels.
pub data Area { low: Vector, high: Vector }

pub fn Camera.visible_area(self) -> Area {
  one = @focus + @offset_at(Vector {})
  other = @focus + @offset_at(Vector { x: @screen.width, y: @screen.height })
  Area {
    low: Vector { x: min(one.x, other.x), y: min(one.y, other.y) },
    high: Vector { x: max(one.x, other.x), y: max(one.y, other.y) },
  }
}

pub fn Area.is_near(self, place: Vector, distance: F64) -> Bool {
  @low.x - distance < place.x < @high.x + distance
    and @low.y - distance < place.y < @high.y + distance
}
