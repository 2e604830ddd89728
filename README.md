# Chameleon on Tartan

A stealth game in a web page. You're a chameleon whose skin shows the colors that were under it two
seconds ago. Standing still is safe, and so is moving a whole number of repeats of the tartan in
that time. Find those hidden strides, and creep across a picnic blanket while a magpie watches.

    stet run --watch    # serves it at http://127.0.0.1:8080
    stet test           # most of the page tests need Chromium
    stet prove
    stet release        # writes the site to site/dist

It's written in Stet. Stet's pages are experimental, and this one has only been tried in Chromium.

## How to play

- **Place the ring** with the mouse, a finger, the arrow keys or WASD. It's where you'll be in two
  seconds, and you keep walking until you stop. Space stops, P pauses, R starts over and M mutes.
- **Line up the cloth.** The ring holds a swatch of what's under you. Within 12 mm of a match it
  clicks into place and turns green, and once your skin has caught up you're invisible.
- **Pick your moment.** Any change of stride shows for two seconds, so make it while the magpie
  pecks, or behind a hat, a melon or a teapot. About three seconds in full view gets you caught, and
  suspicion fades while it sees nothing.
- **Mind the joins.** A seam changes the repeat's length, and a fold turns it by 37°.

The finish shows your trail, with each step colored by the most skin that showed during it, and a
slider that replays the crossing. Getting home can win three medals, which are kept in the browser
with your best time. There are 9,999 blankets, each made from its number, and the first five are
lessons. `?blanket=77` links to one.

## The rules that it keeps

**Every skin patch shows exactly the color that lay under it 120 ticks earlier.** A patch is a small
disc, and takes the color under its center. The chameleon stood still before the first tick. Its
eyes, tongue, outline and shadow are for the player, and the magpie ignores them.

- Proved: the rule itself, for every patch at every tick, and that a tick never rewrites the past.
- Proved: a patch matches if the body is in the same pose as two seconds ago. It also matches if the
  body is in the same posture, whole repeats further on, and the patch hasn't crossed a join.
- Only tested: where the patches are on a bent body, and that a steady walk comes round to the same
  posture every two seconds.

**The magpie's suspicion rises only from mismatched patches that it can see.**

- Proved: it never rises in a tick unless there's such a patch, and each look adds just their
  number, up to its limit. Nobody is caught unless it's at that limit and the magpie is watching.
- Only tested: what it can see, which is a cone less the shadows of tall things. That's compared
  with walking along the line of sight.

**Each tartan repeats its stripe list exactly between seams.** A fold ends a stretch as a seam does.

- Proved: in every repeat, each stripe has its own place, width and color. Between two joins, the
  cloth has the same color whole repeats away (up to 127 each way), whether it's straight or turned.
- Only tested: where the joins are, and how two stripes mix where they cross.

It's also proved that a stride that clicks is whole repeats of the panel that it was fitted to, that
the advice is never "Hidden" or "Cruising" while a patch shows, that the trail leaves out no tick and
gives each step its worst one, and that a new record never loses a medal or a better time. The
proofs are about calls that return, and don't rule out a panic.

Nothing about drawing or input is proved. Page tests play with a mouse, keys and a finger, and read
back the figures and the canvas: the cloth, the skin, the ring, the magpie's light and the trail.
Eight blankets are tested to be crossable with no suspicion at all. It isn't known that every medal
can be won on every blanket. The tests check when each sound is due, but not how it sounds.

## The code

- site/src/rules/ is the game, with no vars or views. Places are whole numbers of 1/600 mm, so a
  repeat is exact. The three rules are in skin.stet, sight.stet, and tartan.stet with cloth.stet,
  and game.stet plays a tick.
- site/src/art/ draws on the canvas.
- The rest of site/src/ is the page. session.stet and steering.stet have most of its state.

It uses Stet's look, icons, dialog and shortcuts. The steering keys are handled by hand, since a
shortcut can't be held down. These parts were left out:

- Toasts would cover the blanket, and one line of advice is always there anyway.
- extra/gestures and extra/zoomable pan and zoom a picture, but here a drag steers and the camera
  follows the chameleon.
- Tooltips would be for just two buttons, whose icons are the usual ones for sound and pause.
