# Chameleon on Tartan

A stealth game in a web page. You're a chameleon whose skin shows the colors that were under it two
seconds ago. Standing still is safe, and so is moving a whole number of repeats of the tartan in
that time. Find those hidden strides, and creep across a picnic blanket while a magpie watches.

    stet run --watch    # serves it at http://127.0.0.1:8080
    stet test           # most of the page tests need Chromium
    stet test --scripts # and the test of zooming, which needs node too
    stet prove
    stet release        # writes the site to site/dist

It's written in Stet. Stet's pages are experimental, and this one has only been tried in Chromium.

## How to play

- **Place the ring** with the mouse, a finger, the arrow keys or WASD. It's where you'll be in two
  seconds, and you keep walking until you stop. Space stops, P pauses, R starts over and M mutes.
  The keys steer the real ring. Only a mouse carries a second one, to try a stride before taking it.
- **Line up the cloth.** The ring holds a swatch of what's under you. Within 12 mm of a match it
  clicks into place and turns green, and once your skin has caught up you're invisible.
- **Pick your moment.** Setting off or stopping shows for two seconds, and a turn for up to three.
  So change stride while the magpie pecks, or behind a hat, a melon or a teapot. About three seconds
  in full view gets you caught, and suspicion fades while it sees nothing.
- **Don't jump the gun.** A magpie that spots you just as its time is up lingers for a second more.
- **Mind the joins.** A seam changes the repeat's length, and a fold turns it by 37°. While you're
  cruising, the coach warns of a join that your stride is bringing you nearer to, from either side,
  once the middle of your back is within 420 mm of it along the blanket's length. The hem is no
  join.
- **Get to the hedge.** You're home when the middle of your back reaches the home line, 140 mm short
  of the blanket's far end. The hedge hides every place on or past that line, and the magpie's light
  ends there. The leaves' ragged edge is only decoration. Skin in the hedge is never spotted, but it
  still counts as showing, for the coach, the trail and Smooth.

The finish shows your trail, with each step colored by the most skin that showed during it, and a
slider that replays the crossing. Where the trail crosses itself, the later step is on top. A worse
step is larger, so it still shows round the edge.

Getting home past one magpie can win three medals, which are kept in the browser with your best time. There are
9,999 blankets, each made from its number, and the first five are lessons. `?blanket=77` links to
one. The game doesn't promise that every medal can be won on all of them.

A double click or tap on a button never steers. After a button starts a crossing or carries on with
one, a press within half a second and 30 pixels of that click or tap does nothing, and nor does a
drag from it. Any other press steers at once, and so do the keys.

The first finger to slide or tap is the one that steers, and a sliding finger keeps the ring until
it lifts, as a mouse's drag does. Any other that's on the blanket meanwhile does nothing, then or
later. A finger that's only resting there doesn't keep another from steering.

The buttons of a crossing, the pause and the finish each answer a tap once, whatever other fingers
are down. After Stop or Pause, a finger that's still on the blanket does nothing more.

The title, the help, the pause and the finish can be zoomed with a pinch, but a crossing always fills
the screen. A phone zooms back out as one begins or carries on. In a browser that won't, as on a
laptop, the crossing shrinks to fit the zoomed view, and the zoom shows again at the pause or finish.

The lookout fits any screen from 320 pixels each way. Where it's narrow, it leaves out the words round
its countdown, and says "Pecking 5.4 s" for "Pecking, looks up in 5.4 s".

The sound starts, or wakes if the browser has put it to sleep, during the click, tap or key press
that begins a crossing, carries on from a pause or turns the sound on. That makes no noise, so a
note that was due or still ringing while it slept is dropped. Muted, it isn't started at all.

## Two magpies

The title offers "One magpie", the default, and "Two magpies". The choice applies to every way of
starting, and lasts until it's changed. `?blanket=77&magpies=2` links to such a crossing, and any
other value means one. The blanket is the same either way.

- **The mate's beat** is the first magpie's, 140 ticks late, so their watches overlap. It preens
  instead of pecking, and begins by preening, facing you. Between one watch and the next there's
  always a lull of at least three seconds, in which neither bird watches, even if one lingers.
- **Its perch** is the center of a teapot, melon or hat. At the start, and each time it looks away,
  it picks the one that's nearest, along the blanket's length, to where 200 more ticks of your
  stride would put you, ignoring obstacles. A tie goes to the one nearer the hedge. It flies there
  in 80 ticks, or stays if it's there already.
- **Its sight** is the first's. It sees over its own perch, though not under it, and that perch
  still blocks the first's view. Each bird stares only at skin that it spotted itself.
- **Suspicion** is one bar. A patch is spotted if either bird sees it, and counts once if both do.
  The bird that spotted you in the last tick pounces, or the first if both did.
- **Each has its own light** and dashed warning, and a place looks lit if either can see it. The
  lookout and the look-up sound treat them as one watch. A bird that's off the screen or behind a
  panel gets a marker, which points to it and shows whether it's watching.
- **Two for joy** is a fourth medal, for getting home within par with suspicion never past 20%, in
  one crossing. Par is a second for each 50 mm of the blanket's length, and equalling it counts.
- **Records** against two are kept apart from those against one, and a crossing against either never
  changes the other's. Those that were saved before there was a choice count as against one.

The choice is kept in the address, so it lasts through a reload, but a fresh visit begins with one.
The demo behind the title always has one. Against two, the advice says to wait until both have
looked away, and the finish says when par was missed, since the time is rounded to a tenth. The
mate is violet and has a ruff. Its warning lights nothing, since it comes during the first's watch.

## Lingering

A bird that spotted skin itself in the last tick of its watch lingers, and watches for 60 more ticks.
Skin that it spotted earlier doesn't count. The first magpie does this on every blanket. The mate
only does on blanket 1, where the lull has a second to spare, and elsewhere it looks away on time.

- **It stays for the whole second,** even if you vanish, and only once in a watch. It turns to face
  you throughout, and doesn't scan. In all else that second is ordinary watching.
- **Then it looks away,** and picks its perch from your place and stride in that tick. The second
  comes out of its pecking or preening, so it looks up when it would have anyway.
- **The lookout** counts the extra second once a bird has begun to linger, if that makes the watch
  end later. The look-up sound doesn't play again.

## The rules that it keeps

The game moves in ticks, 60 to a second. The proofs are about the rules as they play those ticks.
That the page passes on your steering, and draws, words and saves what the rules give it, is only
tested. No proof rules out the game stopping with an error.

**Every skin patch shows exactly the color that lay under it 120 ticks earlier.** A patch is a small
disc, and takes the color under its center. The chameleon stood still before the first tick. Its
eyes, tongue, outline and shadow are for the player, and the magpie ignores them.

- Proved: the rule itself, for every patch at every tick, and that a tick never rewrites the past.
- Proved: turning the screen's frames into ticks loses no time. But a frame counts for a quarter of
  a second at most, so below four frames a second the game runs slow.
- Only tested: where the patches are on a bent body, and that the game keeps real time at 5, 25, 60
  and 144 frames a second.

**Standing still is safe after two seconds, and a cruising stride after three,** whatever you did
before. A stride takes longer since the body may need a second to finish turning. Safe means that no
patch shows, none is spotted and you aren't caught.

- Proved: standing stays safe for as long as you stand.
- Proved: a stride that has clicked stays safe until something is in the way, or the middle of your
  back reaches a join (a seam or a fold). The exception is a patch that's across a join, or was two
  seconds ago. That one can show, and be spotted.
- Proved: a stride that clicks is a whole number of repeats of the cloth under the middle of your
  back, and you take that stride wherever there's room.
- Only tested: which aims click, what counts as being in the way, and sliding round it. The proof
  of standing needs room at the starting place, which is tested on all 9,999 blankets.

**Suspicion rises only by the mismatched patches that a watching bird can see, each counted once.**

- Proved: it starts at zero. Each tick adds just the number of such patches, up to its limit, and
  if there are none it fades. It never rises unless a bird is watching. You're caught just when it
  reaches the limit, unless you get home in that tick.
- Proved: a bird sees nothing that's outside its cone, in the hedge, under the picnic, or in the
  shadow of a teapot, melon or hat. While it's looking, it sees all the rest. Its own perch casts no
  shadow for it.
- Proved, to within rounding: no line of sight passes through a teapot, melon or hat that the bird
  isn't standing on.
- Proved: what the first magpie does in a tick doesn't depend on its mate. The bird that pounces
  spotted skin in the last tick, and is the first if both did.
- Only tested: how high the limit is, how fast suspicion fades, the cone's size and where it points,
  and that a bird really is looking all through its watch, lingering included. So is the exact shape
  of the shadows, by comparing sight with a walk along each line, past whole picnics.

**However you steer, each bird looks up in the same ticks.** One that spotted nothing in the last
tick of its watch looks away on time, and none is ever more than 60 ticks late.

- Proved: the rule itself, for both birds on every blanket.
- Proved: a bird lingers, for exactly 60 ticks, just when it spotted skin itself in that last tick.
  The exception is the mate, which never lingers from blanket 2 on.
- Only tested: that it faces you meanwhile, the perch that it picks afterward, that its light stays
  on in play and in the replay, and that the look-up sound doesn't play again.

**Between one watch and the next, neither bird watches for at least three whole seconds.**

- Proved: the rule itself, on every blanket and however you steer.
- Proved: apart from lingering, the mate watches just when the first did 140 ticks before.
- Proved: the lookout's countdown runs out just as a watch begins or ends, unless a bird lingers
  then and keeps the watch going. It's never over 500 ticks.
- Proved: for a given place, the mate picks the teapot, melon or hat that's nearest along the
  blanket, and in a tie the one nearer the hedge.
- Only tested: that this place is where your stride leads, the mate's flight, and the seconds that
  the lookout shows. That there's a perch for it is tested on all 9,999 blankets.

**A crossing against two never changes a record against one, nor the other way round.** The two sets
of records are kept apart in the browser's storage.

- Proved: a crossing is only ever handed to the code that saves its own kind.
- Proved: adding a crossing to the records loses no medal or better time, adds none but its own, and
  leaves the other blankets alone.
- Only tested: that each kind is then stored in its own place, that the page shows the records for
  the choice in force, and that those saved by the older game still open. If the stored records
  can't be read, the game begins again with none.

**Each tartan repeats its stripe list exactly between seams.** A fold ends a stretch as a seam does.

- Proved: in every repeat, each stripe has its own place, width and color, and two that cross give
  half of each. Between two joins, the cloth has the same color any whole number of repeats away,
  whether it's straight or turned.
- Proved: a place has the cloth of the last join that it's past, however many there are.
- Only tested: where a blanket's joins are put, which tartans it gets, and the angle of a fold.

**The finish and the advice tell the truth.**

- Proved: the trail leaves out no tick, and gives each step its worst one. The color for a step is
  the invisible one just when no patch showed, and otherwise is never paler for showing more.
- Proved: getting home wins Unnoticed just when suspicion never passed 20%, Smooth just when at
  least 40% of the steps were invisible, and Well fed just when there were as many meals as flies.
  Each meal is a different fly. Being caught wins nothing.
- Proved: Two for joy is won just by getting home against two, within par, with suspicion never
  past 20%.
- Proved: the advice is never "Hidden" or "Cruising" while a patch shows. After "Hidden", you're
  safe for as long as you stand. After "Cruising", holding that stride is safe, but for obstacles
  and joins as above. There's no warning of a bump, or of a foot swinging over a join that you're
  walking along.
- Proved: "In step", which asks you to wait, is over within three seconds if you hold the stride,
  with nothing in the way and no join to cross.
- Proved: "Cruising" comes with a warning just when you're nearing a join within 420 mm, whichever
  way you're going, and the warning names the kind of such a join. That there's never a second one
  in range is tested on all 9,999 blankets.
- Only tested: how long a step is, when a fly is in reach, that "Hidden" and "Cruising" do come, and
  the rest of the advice.

It's proved that a steering key never stops, pauses, mutes or starts over, on any keyboard layout,
and that drawing a frame never starts the sound, which a browser might refuse. It's proved that while
a finger or a mouse holds the ring, no other on the blanket moves it or takes it away. Which one gets
it is only tested, with three fingers against a model. Nothing else about drawing, sound or input is
proved. Page tests play with a mouse, keys and fingers, and read back the figures and the canvas: the
cloth, the skin, the ring, the birds' lights, the mate, the trail and the replay. The markers are
tested too, and so is the light ending where sight does. Eight blankets are tested to be crossable
past one magpie with no suspicion at all, and all 9,999 to have room to walk between their things.

Tests also press buttons twice and among other fingers, and measure the lookout on 18 sizes of
screen. test/zoom.mjs pinches each screen and then plays, in Chromium's imitation of a phone and of a
laptop with a touch screen. None of this has been tried on a real phone.

The tests check when each sound is due and, with a fake speaker, which presses start it and that
muted is silent. They don't check how it sounds, or that a browser really starts it. That has been
tried by hand in Chromium, and not in Safari.

## The code

- site/src/rules/ is the game, with no vars or views. Places are whole numbers of 1/600 mm, so a
  repeat is exact. The brief's three rules are in skin.stet, sight.stet, and tartan.stet with
  cloth.stet, and game.stet plays a tick. promises.stet proves that standing and cruising are safe,
  beat.stet proves the beat, lingering and the lull, and proofs/ has the longer lemmas.
- site/src/art/ draws on the canvas.
- The rest of site/src/ is the page. session.stet and steering.stet have most of its state. A
  button that a second finger may tap has to be a `Button`, from buttons.stet.

It uses Stet's look, icons, dialog and shortcuts. The steering keys are handled by hand, since a
shortcut can't be held down. They go by their places on the keyboard and come first, so on Colemak R
steers, and starting over is done from the pause. These parts were left out:

- Toasts would cover the blanket, and one line of advice is always there anyway.
- extra/gestures and extra/zoomable pan and zoom a picture, but here a drag steers and the camera
  follows the chameleon.
- Tooltips would be for just two buttons, whose icons are the usual ones for sound and pause.
