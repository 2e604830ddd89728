@import "stet/look";

@palette { color: #8fc357; gray: warm }

html, body { height: 100%; overflow: hidden; overscroll-behavior: none }

main { position: fixed; inset: 0; background: #35592b; outline: none }

canvas {
  position: absolute;
  inset: 0;
  width: 100%;
  height: 100%;
  touch-action: none;
  cursor: crosshair;
}
