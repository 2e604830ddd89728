/*
 * Each part of the page has one section, with all of its rules. Those for smaller screens follow
 * the plain ones, and any for a panel with the class against-two come last. A screen is narrow up
 * to 640 pixels wide, and low if it's on its side and up to 560 high.
 */
@import "stet/look";

@palette { color: #8fc357; gray: warm }

/* ---- The page, and what its panels share ---- */

:root {
  --ink: #fbf5e6;
  --faint: #c9c3b0;
  --safe: #b8f56a;
  --wary: #ffc45c;
  --alarm: #ff6b57;
  --font-heading: "Iowan Old Style", "Palatino Linotype", Palatino, Georgia, serif;
}

html, body { height: 100%; overflow: hidden; overscroll-behavior: none }

main { position: fixed; inset: 0; background: #3d6630; outline: none; transform-origin: 0 0 }

/* A finger steers during a crossing. At any other time a pinch zooms, even on the blanket. */
.fills-screen { touch-action: none }

.stage {
  position: absolute;
  inset: 0;
  width: 100%;
  height: 100%;
  cursor: crosshair;
}

.panel {
  color: var(--ink);
  background: rgb(22 25 20 / 0.96);
  border-radius: 14px;
  box-shadow: 0 4px 20px rgb(0 0 0 / 0.35), inset 0 0 0 1px rgb(255 255 255 / 0.1);
}

.panel p { margin: 0 }
.choices { display: flex; flex-wrap: wrap; gap: 8px; align-items: center }

/* ---- The title ---- */

.title {
  position: absolute;
  top: 50%;
  left: max(12px, 3vw);
  translate: 0 -50%;
  width: min(420px, 46vw);
  max-height: calc(100% - 24px);
  padding: 26px 28px;
  overflow: auto;
  display: grid;
  gap: 16px;
}

.title h1 { margin: 0; font-size: 3.1rem; line-height: 1; color: var(--safe) }
.title h1 span { display: block; color: var(--ink); font-style: italic; font-weight: normal }
.title > p { font-size: 1.08em; line-height: 1.5 }
.title .choices button, .title .segmented button { flex: 1; min-height: 44px }

.lessons { display: grid; gap: 2px; margin: 0 -8px; padding: 0; list-style: none }
.lessons li { margin: 0 }

.lessons button {
  display: flex;
  gap: 12px;
  align-items: center;
  justify-content: start;
  width: 100%;
  padding: 5px 8px;
  border-radius: 8px;
  text-align: left;
}

.lessons button:hover { background: rgb(255 255 255 / 0.1) }
.lessons canvas { flex: none; width: 128px; height: 36px; border-radius: 5px }

.best { display: grid; justify-items: end; margin-left: auto; color: var(--faint); font-size: 0.85em }
.best span { display: flex; color: #ffdf7e }

.any { display: grid; grid-template-columns: minmax(0, 1fr) auto auto; gap: 8px; align-items: start; margin: 0 }

/* A tall screen, where the way home is up. This has to agree with Screen.is_upright. */
@media (max-aspect-ratio: 10 / 11) {
  .title {
    inset: auto 8px 8px;
    translate: none;
    width: auto;
    max-width: 560px;
    max-height: 60%;
    margin-inline: auto;
    padding: 18px 20px;
    gap: 12px;
  }

  .title h1 { font-size: 1.9rem }
  .title h1 span { display: inline }
  .title > p { font-size: 1em; line-height: 1.4 }
}

@media (max-width: 640px) {
  .lessons canvas { width: 96px; object-fit: cover }
}

@media (max-height: 560px) and (min-aspect-ratio: 10 / 11) {
  .title { padding: 16px 20px; gap: 10px }
  .title h1 { font-size: 1.8rem }
  .title h1 span { display: inline }
}

/* ---- How to play, and the pause ---- */

.help { width: min(560px, 100% - 24px); max-width: none }
.help h2 { font-size: 1.7rem }
.help ol { display: grid; gap: 8px; padding-left: 1.3em }
.help li { margin: 0 }
.help li strong { color: var(--safe) }
.help .choices h2 { margin: 0 auto 0 0 }

/* ---- The gauges, which place and size the lookout, the route and the tools ---- */

.gauges {
  position: absolute;
  inset: 12px 12px auto;
  display: grid;
  grid-template-columns: minmax(0, 320px) 1fr auto;
  gap: 8px;
  align-items: start;
  font-variant-numeric: tabular-nums;
  pointer-events: none;
  user-select: none;
}

.route, .lookout { display: grid; gap: 6px; align-content: center; min-height: 68px; padding: 8px 16px }
.route { justify-self: end; width: min(100%, 270px) }
.tools { display: flex; align-items: center; min-height: 68px; padding: 0 8px; pointer-events: auto }
.tools button { width: 44px; height: 44px }

@media (max-width: 640px) {
  .gauges { inset: 8px 8px auto; grid-template-columns: minmax(0, 1fr) auto; gap: 4px }
  .route, .lookout, .tools { min-height: 0; padding: 6px 12px; gap: 2px }
  .tools { padding: 0 2px; align-self: stretch; gap: 0 }
  .route { grid-area: 2 / 1 / 3 / 3; width: 100%; grid-template-columns: auto 1fr; gap: 12px }
}

@media (max-height: 560px) and (min-aspect-ratio: 10 / 11) {
  .gauges { top: 6px }
  .route, .lookout, .tools { min-height: 50px; padding-block: 2px; gap: 0 }
}

/* ---- What's in the lookout ---- */

.lookout { container-type: inline-size }

/* No phrase is ever broken. If a line's phrases don't fit side by side, a whole one moves down. */
.lookout p { display: flex; flex-wrap: wrap; gap: 0 8px; align-items: center; white-space: nowrap }

.activity strong { font-size: 1.1em }
.activity > span { margin-left: auto; color: var(--faint) }
.watching .activity { color: var(--wary) }
.alarmed .activity { color: var(--alarm) }
.alarmed { outline: 2px solid var(--alarm) }

.suspicion { color: var(--faint); font-size: 0.9em }
.suspicion .amount { min-width: 2.6em; text-align: right }
.bar { flex: 1; height: 10px; overflow: hidden; border-radius: 5px; background: #3b3e36 }
.bar span { display: block; height: 100%; background: var(--alarm) }

/* A narrow lookout drops the words round its countdown. */
@container (max-width: 15em) { .spare { display: none } }

/* ---- What's in the route ---- */

.route p, .flies { display: flex; align-items: center; white-space: nowrap }
.route p { gap: 8px }
.flies { margin-left: auto; gap: 4px }
.clock { min-width: 3.4em; text-align: right }

.way { position: relative; height: 4px; margin: 8px 4px; border-radius: 2px; background: #565a4e }
.way span { position: absolute; top: 50%; translate: -50% -50% }
.join-seam, .join-fold { width: 3px; height: 14px; background: var(--faint) }
.join-fold { rotate: 25deg }
.walker { width: 12px; height: 12px; border-radius: 50%; background: var(--safe) }

@media (max-width: 640px) {
  .way { align-self: center }
}

/* Against two it shows par, which makes its line longer. */
.route.against-two { min-width: max-content }
.par { color: var(--faint); font-size: 0.9em }
.par.missed { text-decoration: line-through }

@media (max-width: 800px) {
  .route.against-two { padding-inline: 12px; font-size: 0.85em }
  .route.against-two p { gap: 6px }
}

/* ---- The coach ---- */

/* Presses go through to the blanket, so a panel never gets in the way of steering. */
.coach {
  position: absolute;
  inset: auto 12px 12px;
  max-width: 720px;
  margin-inline: auto;
  padding: 10px 14px 10px 18px;
  display: grid;
  grid-template-columns: 1fr auto;
  gap: 2px 14px;
  align-items: center;
  pointer-events: none;
  user-select: none;
}

/* The coach grows upward, so Stop keeps to its foot, or a second press could fall on the blanket. */
.coach button { grid-area: 1 / 2 / 3; align-self: end; min-height: 44px; margin-bottom: 3px; pointer-events: auto }
.advice strong { margin-right: 0.6em; font-size: 1.1em }
.tone-safe strong { color: var(--safe) }
.tone-wary strong { color: var(--wary) }

.figures {
  display: flex;
  flex-wrap: wrap;
  gap: 0 1.2em;
  color: var(--faint);
  font-size: 0.9em;
  font-variant-numeric: tabular-nums;
}

.showing { min-width: 10.5em }

@media (max-width: 640px) {
  .coach { inset: auto 8px 8px; padding: 8px 10px 8px 14px }
  .coach button { grid-area: 1 / 2 }
  .advice { min-height: 4.3em; line-height: 1.35 }
  .advice strong { display: block }
  .figures { grid-column: 1 / 3; gap: 0 0.8em; font-size: 0.8em }
}

@media (max-height: 560px) and (min-aspect-ratio: 10 / 11) {
  .coach { bottom: 6px; padding-block: 4px; gap: 0 14px; font-size: 0.8rem }
}

/* ---- The markers ---- */

/* A marker has its bird's wing color inside, and the color of its light outside. */
.marker {
  --wing: #24509c;
  --light: #ffe9a0;
  position: absolute;
  width: 34px;
  height: 34px;
  translate: -50% -50%;
  display: grid;
  place-items: center;
  border: 3px solid var(--light);
  border-radius: 50%;
  color: var(--ink);
  background: var(--wing);
  filter: drop-shadow(0 0 2px black);
  pointer-events: none;
}

.marker-mate { --wing: #7d35ad; --light: #dcaaff; border-radius: 9px }
.marker.watching { color: #14161d; background: var(--light) }
.marker svg { width: 20px; height: 20px }

.marker i {
  position: absolute;
  inset: -14px;
  z-index: -1;
  background: var(--light);
  clip-path: polygon(76% 32%, 100% 50%, 76% 68%);
}

/* ---- The finish ---- */

.finish {
  position: absolute;
  inset: auto 12px 12px;
  max-width: 920px;
  max-height: 62%;
  margin-inline: auto;
  padding: 18px 24px;
  overflow: auto;
  display: grid;
  gap: 14px;
  font-variant-numeric: tabular-nums;
}

.finish header { display: flex; flex-wrap: wrap; gap: 8px; align-items: center }
.finish h1 { margin: 0 auto 0 0; font-size: 1.9rem; color: var(--alarm) }
.finish h1.home { color: var(--safe) }
.finish ul, .finish dl, .finish dd { margin: 0; padding: 0; list-style: none }

.replay { display: grid; grid-template-columns: 1fr auto; gap: 4px 16px; color: var(--faint) }
.replay input { grid-area: 2 / 1 / 3 / 3; width: 100% }
.legend { display: flex; flex-wrap: wrap; gap: 2px 18px }
.legend li { display: flex; gap: 6px; align-items: center; margin: 0 }
.legend i { width: 12px; height: 12px; border-radius: 6px }
.legend .invisible { background: rgb(92 225 200) }
.legend .ramp { width: 44px; background: linear-gradient(90deg, rgb(255 236 130), rgb(255 50 60)) }
.legend .spotted { border: 2.5px solid white }

.results { display: flex; flex-wrap: wrap; gap: 6px 20px; justify-content: space-between }
.results dt { color: var(--faint); font-size: 0.85em; font-weight: normal }
.results dd { font-size: 1.3em; font-weight: 600 }

.tip { padding: 10px 14px; border-radius: 10px; color: var(--wary); background: rgb(255 255 255 / 0.05) }

.medals { display: grid; grid-template-columns: repeat(3, 1fr); gap: 8px }

.medals li {
  display: grid;
  grid-template-columns: auto 1fr;
  gap: 0 10px;
  align-items: center;
  margin: 0;
  padding: 8px 12px;
  border-radius: 10px;
  color: var(--faint);
  background: rgb(255 255 255 / 0.05);
}

.medals svg { grid-row: span 2; width: 26px; height: 26px }
.medals .won { color: #ffdf7e; background: rgb(255 200 70 / 0.16) }
.medals small { color: inherit }

/* The finish is compact on a phone, to leave the trail some room. */
@media (max-width: 640px), (max-height: 560px) {
  .finish { inset: auto 8px 8px; padding: 12px 14px; gap: 10px; font-size: 0.8rem }
  .finish h1 { font-size: 1.4rem }
  .finish .choices { width: 100%; gap: 6px }
  .finish .choices button { flex: 1; padding-inline: 6px }
  .replay { grid-template-columns: 1fr; gap: 0 }
  .replay input { grid-area: auto; min-height: 28px }
  .legend { gap: 0 10px }
  .results { display: grid; grid-template-columns: repeat(3, 1fr); gap: 2px 8px }
  .results dd { font-size: 1.1em }
  .medals { gap: 4px }
  .medals li { align-content: start; gap: 0 4px; padding: 6px }
  .medals svg { grid-row: auto; width: 16px; height: 16px }
  .medals small { grid-column: 1 / 3; font-size: 0.9em; line-height: 1.25 }
}

@media (max-height: 560px) and (min-aspect-ratio: 10 / 11) {
  .finish { inset: 8px 8px 8px auto; width: min(370px, 50%); max-height: none; align-content: start }
}

/* Against two it has a fourth medal, and par among its results. */
.against-two .medals { grid-template-columns: repeat(4, 1fr) }

@media (max-width: 640px), (max-height: 560px) {
  .finish.against-two { gap: 6px }
  .against-two .results { grid-template-columns: repeat(4, auto) }
  .against-two .medals { grid-template-columns: repeat(2, 1fr) }
  .against-two .medals li { padding-block: 4px }
}

@media (max-height: 560px) and (min-aspect-ratio: 10 / 11) {
  .finish.against-two { width: min(410px, 56%) }
}
