@import "stet/look";

@palette { color: #8fc357; gray: warm }

html, body { height: 100%; overflow: hidden; overscroll-behavior: none }

main { position: fixed; inset: 0; background: #3d6630; outline: none }

canvas {
  position: absolute;
  inset: 0;
  width: 100%;
  height: 100%;
  touch-action: none;
  cursor: crosshair;
}

:root {
  --ink: #fbf5e6;
  --faint: #c9c3b0;
  --safe: #b8f56a;
  --wary: #ffc45c;
  --alarm: #ff6b57;
  --font-heading: "Iowan Old Style", "Palatino Linotype", Palatino, Georgia, serif;
}

.panel {
  color: var(--ink);
  background: rgb(22 25 20 / 0.92);
  border-radius: 14px;
  box-shadow: 0 4px 20px rgb(0 0 0 / 0.35), inset 0 0 0 1px rgb(255 255 255 / 0.1);
}

.panel p { margin: 0 }

/* Presses go through to the blanket, so a panel never gets in the way of steering. */
.coach {
  position: absolute;
  inset: auto 12px 12px;
  max-width: 720px;
  margin-inline: auto;
  padding: 10px 14px 10px 18px;
  display: grid;
  grid-template-columns: 1fr auto;
  gap: 2px 14px;
  align-items: center;
  pointer-events: none;
  user-select: none;
}

.coach button { grid-area: 1 / 2 / 3; min-height: 44px; pointer-events: auto }
.advice strong { margin-right: 0.6em; font-size: 1.1em }
.tone-safe strong { color: var(--safe) }
.tone-wary strong { color: var(--wary) }

.figures {
  display: flex;
  flex-wrap: wrap;
  gap: 0 1.2em;
  color: var(--faint);
  font-size: 0.9em;
  font-variant-numeric: tabular-nums;
}

.showing { min-width: 10.5em }
