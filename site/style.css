@import "stet/look";

@palette { color: #8fc357; gray: warm }

html, body { height: 100%; overflow: hidden; overscroll-behavior: none }

main { position: fixed; inset: 0; background: #3d6630; outline: none }

.stage {
  position: absolute;
  inset: 0;
  width: 100%;
  height: 100%;
  touch-action: none;
  cursor: crosshair;
}

:root {
  --ink: #fbf5e6;
  --faint: #c9c3b0;
  --safe: #b8f56a;
  --wary: #ffc45c;
  --alarm: #ff6b57;
  --font-heading: "Iowan Old Style", "Palatino Linotype", Palatino, Georgia, serif;
}

.panel {
  color: var(--ink);
  background: rgb(22 25 20 / 0.96);
  border-radius: 14px;
  box-shadow: 0 4px 20px rgb(0 0 0 / 0.35), inset 0 0 0 1px rgb(255 255 255 / 0.1);
}

.panel p { margin: 0 }

/* Presses go through to the blanket, so a panel never gets in the way of steering. */
.coach {
  position: absolute;
  inset: auto 12px 12px;
  max-width: 720px;
  margin-inline: auto;
  padding: 10px 14px 10px 18px;
  display: grid;
  grid-template-columns: 1fr auto;
  gap: 2px 14px;
  align-items: center;
  pointer-events: none;
  user-select: none;
}

.coach button { grid-area: 1 / 2 / 3; min-height: 44px; pointer-events: auto }
.advice strong { margin-right: 0.6em; font-size: 1.1em }
.tone-safe strong { color: var(--safe) }
.tone-wary strong { color: var(--wary) }

.figures {
  display: flex;
  flex-wrap: wrap;
  gap: 0 1.2em;
  color: var(--faint);
  font-size: 0.9em;
  font-variant-numeric: tabular-nums;
}

.showing { min-width: 10.5em }

.gauges {
  position: absolute;
  inset: 12px 12px auto;
  display: grid;
  grid-template-columns: minmax(0, 320px) 1fr auto;
  gap: 8px;
  align-items: start;
  font-variant-numeric: tabular-nums;
  pointer-events: none;
  user-select: none;
}

.route, .lookout { display: grid; gap: 6px; align-content: center; min-height: 68px; padding: 8px 16px }
.route { justify-self: end; width: min(100%, 270px) }
.route p, .lookout p, .flies { display: flex; gap: 8px; align-items: center; white-space: nowrap }
.flies { margin-left: auto; gap: 4px }
.clock { min-width: 3.4em; text-align: right }

.way { position: relative; height: 4px; margin: 8px 4px; border-radius: 2px; background: #565a4e }
.way span { position: absolute; top: 50%; translate: -50% -50% }
.join-seam, .join-fold { width: 3px; height: 14px; background: var(--faint) }
.join-fold { rotate: 25deg }
.walker { width: 12px; height: 12px; border-radius: 50%; background: var(--safe) }

.activity strong { font-size: 1.1em }
.activity > span { margin-left: auto; color: var(--faint) }
.watching .activity { color: var(--wary) }
.alarmed .activity { color: var(--alarm) }
.alarmed { outline: 2px solid var(--alarm) }

.suspicion { color: var(--faint); font-size: 0.9em }
.suspicion .amount { min-width: 2.6em; text-align: right }
.bar { flex: 1; height: 10px; overflow: hidden; border-radius: 5px; background: #3b3e36 }
.bar span { display: block; height: 100%; background: var(--alarm) }

.finish {
  position: absolute;
  inset: auto 12px 12px;
  max-width: 920px;
  max-height: 62%;
  margin-inline: auto;
  padding: 18px 24px;
  overflow: auto;
  display: grid;
  gap: 14px;
  font-variant-numeric: tabular-nums;
}

.finish header, .choices { display: flex; flex-wrap: wrap; gap: 8px; align-items: center }
.finish h1 { margin: 0 auto 0 0; font-size: 1.9rem; color: var(--alarm) }
.finish h1.home { color: var(--safe) }
.finish ul, .finish dl, .finish dd { margin: 0; padding: 0; list-style: none }

.replay { display: grid; grid-template-columns: 1fr auto; gap: 4px 16px; color: var(--faint) }
.replay input { grid-area: 2 / 1 / 3 / 3; width: 100% }
.legend { display: flex; flex-wrap: wrap; gap: 2px 18px }
.legend li { display: flex; gap: 6px; align-items: center; margin: 0 }
.legend i { width: 12px; height: 12px; border-radius: 6px }
.legend .invisible { background: rgb(92 225 200) }
.legend .ramp { width: 44px; background: linear-gradient(90deg, rgb(255 236 130), rgb(255 50 60)) }
.legend .spotted { box-shadow: 0 0 0 2.5px white }

.results { display: flex; flex-wrap: wrap; gap: 6px 20px; justify-content: space-between }
.results dt { color: var(--faint); font-size: 0.85em; font-weight: normal }
.results dd { font-size: 1.3em; font-weight: 600 }

.medals { display: grid; grid-template-columns: repeat(3, 1fr); gap: 8px }

.medals li {
  display: grid;
  grid-template-columns: auto 1fr;
  gap: 0 10px;
  align-items: center;
  margin: 0;
  padding: 8px 12px;
  border-radius: 10px;
  color: var(--faint);
  background: rgb(255 255 255 / 0.05);
}

.medals svg { grid-row: span 2; width: 26px; height: 26px }
.medals .won { color: #ffdf7e; background: rgb(255 200 70 / 0.16) }
.medals small { color: inherit }

.title {
  position: absolute;
  top: 50%;
  left: max(12px, 3vw);
  translate: 0 -50%;
  width: min(420px, 46vw);
  max-height: calc(100% - 24px);
  padding: 26px 28px;
  overflow: auto;
  display: grid;
  gap: 16px;
}

.title h1 { margin: 0; font-size: 3.1rem; line-height: 1; color: var(--safe) }
.title h1 span { display: block; color: var(--ink); font-style: italic; font-weight: normal }
.title > p { font-size: 1.08em; line-height: 1.5 }
.title .choices button { flex: 1; min-height: 44px }

.lessons { display: grid; gap: 2px; margin: 0 -8px; padding: 0; list-style: none }
.lessons li { margin: 0 }

.lessons button {
  display: flex;
  gap: 12px;
  align-items: center;
  justify-content: start;
  width: 100%;
  padding: 5px 8px;
  border-radius: 8px;
  text-align: left;
}

.lessons button:hover { background: rgb(255 255 255 / 0.1) }
.lessons canvas { flex: none; width: 128px; height: 36px; border-radius: 5px }

.any { display: grid; grid-template-columns: minmax(0, 1fr) auto auto; gap: 8px; align-items: start; margin: 0 }

.tools { display: flex; align-items: center; min-height: 68px; padding: 0 8px; pointer-events: auto }
.tools button { width: 44px; height: 44px }

.help { width: min(560px, 100% - 24px); max-width: none }
.help h2 { font-size: 1.7rem }
.help ol { display: grid; gap: 8px; padding-left: 1.3em }
.help li { margin: 0 }
.help li strong { color: var(--safe) }

.best { display: grid; justify-items: end; margin-left: auto; color: var(--faint); font-size: 0.85em }
.best span { display: flex; color: #ffdf7e }
