# Chameleon on Tartan

This is a stealth game in a web page. You're a chameleon whose skin shows the colors that were under
it two seconds ago. Standing still hides you, and so does moving a whole number of repeats of the
tartan in that time. Find those strides, and creep across a picnic blanket while a magpie watches.

It's written in Stet. To play, run this and open http://127.0.0.1:8080.

    stet run --watch

## Your first crossing

1. Press **Play blanket 1**. The lookout, at the top left, counts down six seconds until the magpie
   looks up. The coach, at the bottom, says "Hidden".
2. Within three seconds, click or tap the white dot ahead of you. A green ring appears there, and
   you set off at "11.0 cm/s, ahead". The coach says "In step", while your skin catches up.
3. Leave the controls alone. Two seconds later the coach says "Cruising", and you're invisible.
4. The magpie looks up and watches you walk by, but its suspicion stays at 0%.
5. About 14 seconds after setting off, you're "Safe in the hedge", with the medals Unnoticed and
   Smooth.

Only blanket 1 has a white dot. On the others, you find the strides yourself.

## How to play

### Walking and hiding

Place the ring with the mouse, a finger, the arrow keys or WASD. Your stride takes you there in two
seconds, and you keep walking until you stop. Space stops, P pauses, R starts over and M mutes. Only
a mouse carries a second ring, to try a stride before you take it.

The ring holds a swatch of the cloth under you. Within 12 mm of a match, it clicks into place and
turns green. Setting off or stopping shows for two seconds, and a turn for up to three. After that,
standing or holding a green stride hides you, whatever you did before.

A tartan repeats its stripes exactly between joins. A join is a seam, which changes the repeat's
length, or a fold, which turns it by 37°. You show as you cross one.

### The magpie

The magpie watches and pecks by turns, and its light shows what it can see. Change your stride while
it pecks, or behind a hat, a melon or a teapot. Its suspicion rises while it sees skin that doesn't
match, and otherwise fades. About three seconds in full view gets you caught.

A bird that spots you just as its time is up lingers for a second more, so don't set off too soon.

### The finish, medals and records

You're home when you reach the hedge. The finish shows your trail, with each step colored by the
most skin that showed during it, and a slider replays the crossing.

Only getting home wins medals.

- **Unnoticed** is for never letting suspicion pass 20%.
- **Smooth** is for making at least 40% of your steps invisible.
- **Well fed** is for eating every fly, which you do by passing near it.
- **Two for joy** is for going Unnoticed and making par in one crossing against two magpies. Par is
  a second for each 50 mm of the blanket's length, and equalling it counts.

There are 9,999 blankets, each made from its number, and the first five are lessons. `?blanket=77`
links to one. The browser keeps your medals and best time for each, though the game doesn't promise
that every medal can be won on all of them.

### Two magpies

Choose "Two magpies" on the title to add a violet mate with a ruff, on the same blanket. The mate
perches on a hat, a melon or a teapot, and preens instead of pecking. It looks up and away just
after the first, so wait for the lull of at least three seconds in which neither watches.

Each bird has its own light and dashed warning, and a place looks lit if either can see it. They
share one bar of suspicion, and the lookout and the look-up sound treat them as one watch. A marker
points to a bird that's off the screen or behind a panel, and shows whether it's watching.

## The fine print

**Time.** The game moves in ticks, 60 to a second. A frame counts for a quarter of a second at most,
so below four frames a second the game runs slow.

**Skin.** Each patch is a small disc, and shows exactly the color that lay under its center
120 ticks earlier. The chameleon stood still before the first tick. The birds ignore its eyes,
tongue, outline and shadow.

**Sight.** A watching bird sees all of its cone, except what's in the hedge, under the picnic, or
behind a hat, melon or teapot. The mate sees over its own perch, though not under it, and that perch
still blocks the first's view. Each bird stares only at skin that it spotted itself.

**Being caught.** Suspicion starts at zero, and each tick adds just the number of mismatched patches
in sight. One that both birds see counts once. You're caught just when suspicion reaches its limit,
unless you get home in that tick. The bird that spotted you in that tick pounces, or the first if
both did.

**The hedge.** The middle of your back has to reach the home line, 140 mm short of the blanket's far
end. The hedge hides every place on or past that line, and the light ends there. Its ragged leaves
are only decoration. Skin in the hedge still counts as showing, for the coach, the trail and Smooth.

**The beat.** However you steer, each bird looks up in the same ticks. The mate's beat is the
first's, 140 ticks late. It begins by preening, facing you. Its warning lights nothing, since that
comes during the first's watch.

**Lingering.** A bird lingers only over skin that it spotted itself in the last tick of its watch,
and only once in a watch. It stays for all 60 ticks, even if you vanish, and faces you instead of
scanning. In all else that's ordinary watching. It then picks its next perch, and rests a second
less. The lookout counts that second once it has begun, if the watch then ends later, and the
look-up sound doesn't play again. The mate lingers only on blanket 1, since no other's lull has a
second to spare.

**Perches.** At the start, and each time it looks away, the mate picks the perch that's nearest,
along the blanket's length, to where 200 more ticks of your stride would put you, ignoring
obstacles. A tie goes to the one nearer the hedge. It flies to that perch's center in 80 ticks, or
stays if it's there already.

**Advice.** While you cruise, the coach warns of a join that your stride is bringing you nearer to,
from either side, once the middle of your back is within 420 mm of it along the blanket's length.
The hem is no join. There's no warning of a bump, or of a foot swinging over a join that you're
walking along. Against two, the coach says to wait until both birds have looked away.

**The finish.** Where the trail crosses itself, the later step is on top. A worse step is larger, so
it still shows round the edge. The finish says when par was missed, since the time is rounded to a
tenth.

**Choosing.** The choice of magpies applies to every way of starting, and is kept in the address, as
in `?blanket=77&magpies=2`. Any other value means one. The choice lasts until it's changed, even
through a reload, but a fresh visit begins with one. The demo behind the title always has one.

**Records.** A crossing against one magpie never changes a record against two, nor the other way
round. Records from before there was a choice count as against one. If they can't be read, the game
begins again with none.

**Keys.** The steering keys go by their places on the keyboard, and come before the others. So on
Colemak, R steers, and you start over from the pause.

**Double clicks.** A double click or tap on a button never steers. After a button starts a crossing
or carries on with one, a press within half a second and 30 pixels of that click does nothing, and
nor does a drag from it. Any other press steers at once, and so do the keys.

**Fingers.** The first finger to slide or tap steers, and one that's only resting doesn't prevent
that. A sliding finger keeps the ring until it lifts, as a mouse's drag does. Any other that's on
the blanket meanwhile does nothing, then or later. The buttons of a crossing, the pause and the
finish each answer a tap once, whatever other fingers are down. After Stop or Pause, a finger that's
still on the blanket does nothing more.

**The screen.** A pinch zooms the title, the help, the pause and the finish, but a crossing always
fills the screen. A phone zooms back out as one begins or carries on. In a browser that won't, as on
a laptop, the crossing shrinks to fit, and the zoom shows again at the pause or finish. The lookout
fits any screen from 320 pixels each way. Where it's narrow, it says "Pecking 5.4 s" for "Pecking,
looks up in 5.4 s".

**Sound.** The sound starts, or wakes if the browser has put it to sleep, during the click, tap or
key press that begins a crossing, carries on from a pause or turns the sound on. That makes no
noise, so a note that was due or still ringing while it slept is dropped. Muted, it isn't started at
all.

## Known limits

- Stet's pages are experimental. This one has been tried only in Chromium, and on no real phone.
- If you mute with the sound button and then press Space while the magpie pounces, the sound comes
  back on.
- On a small screen such as 568 × 320, the box for a blanket's number shows only one digit, and the
  title scrolls sideways.

These are still for the owner to decide.

- Medals are saved for every blanket, but only the five lessons list theirs.
- P, R and M do nothing on a keyboard with no Latin letters, though the buttons work.
- R and M do nothing in the pause, which lists them, and R does nothing at the finish.
- On a phone, the notice of a failed save covers Stop, so the first tap there only dismisses it.
- In a high-contrast theme, the suspicion bar, the line to home and the trail's legend are white on
  white, though the figures can be read.

## What's proved, and what's only tested

The proofs are about the rules as they play each tick. That the page passes on your steering, and
draws, words and saves what the rules give it, is only tested. No proof rules out the game stopping
with an error.

- **The late color** is proved for every patch and tick, as is that a tick never rewrites the past.
  Where the patches are on a bent body is only tested.
- **Turning frames into ticks** is proved to lose no time. Keeping real time is only tested, at 5,
  25, 60 and 144 frames a second.
- **The cloth** is proved to repeat exactly between joins, straight or turned. It's also proved that
  each stripe has its own place, width and color, two that cross give half of each, and a place has
  the cloth of the last join that it's past. A blanket's joins and tartans, and a fold's angle, are
  only tested.
- **Standing** is proved safe after two seconds, for as long as you stand: no patch shows, none is
  spotted and you aren't caught. The proof needs room at the start, which is tested on every
  blanket.
- **A green stride** is proved safe after three, until something is in the way or the middle of your
  back reaches a join. The exception is a patch that's across a join, or was two seconds ago. It's
  also proved to be whole repeats of the cloth under your back's middle, and to be taken wherever
  there's room. Which aims click, what's in the way, and sliding round it are only tested.
- **Suspicion** is proved to rise, fade and end in a pounce as described, and never to rise unless a
  bird is watching. Its limit and how fast it fades are only tested.
- **What a looking bird sees** is proved to be as described, and to within rounding, no line of
  sight passes through a hat, melon or teapot that it isn't on. The cone's size and direction, the
  shadows' exact shape, and that a bird looks all through its watch are only tested.
- **When each bird looks up, lingers and looks away** is proved, as is the lull, on every blanket
  and however you steer. So are the mate's choice of perch for a given place, and that the first's
  tick doesn't depend on its mate. The rest of lingering, the place that the mate goes by, and its
  flight are only tested. That it has a perch is tested on every blanket.
- **The lookout's countdown** is proved never to pass 500 ticks, and to run out just as a watch
  begins or ends, unless a bird lingers then and keeps it going. The seconds shown are only tested.
- **The coach** is proved never to say "Hidden" or "Cruising" while a patch shows, and carrying on
  after either is safe, but for obstacles and joins as above. "In step" is proved to end within
  three seconds of a held stride that meets neither. When it warns of a join, and of which kind, is
  proved too. That no second join is in range is tested on every blanket. That "Hidden" and
  "Cruising" do come, and its other advice, are only tested.
- **The trail** is proved to leave out no tick, and to give each step its worst. A step is proved to
  have the invisible color just when no patch showed, and otherwise never to be paler for showing
  more. A step's length is only tested.
- **Each medal** is proved to be won just as described, with no fly counted twice. When a fly is in
  reach is only tested.
- **A crossing's record** is proved to go only to the code that saves its kind, and to lose nothing
  earned, add nothing unearned, and leave other blankets alone. That each kind is stored in its own
  place and shown for its own choice, and that older records open, is only tested.
- **Three things about the page** are proved. A steering key never stops, pauses, mutes or starts
  over, on any layout. No other pointer on the blanket moves or takes a held ring. Drawing a frame
  never starts the sound.

The rest of the page is only tested. Tests play with a mouse, keys and fingers, compare three
fingers with a model, and read back the figures, the markers and the canvas. They measure the
lookout on 18 sizes of screen, and test/zoom.mjs pinches an imitation phone and laptop. They check
when each sound is due, which presses start a fake speaker, and that muted is silent, but not what's
really heard. Eight blankets are tested to be crossable past one magpie with no suspicion, and all
to have room between their things.

## Working on it

    stet test           # most of the page tests need Chromium
    stet test --scripts # adds the test of zooming, which needs node too
    stet prove
    stet release        # writes the site to site/dist

- site/src/rules/ is the game, with no vars or views. Places are whole numbers of 1/600 mm, so a
  repeat is exact. The brief's three rules are in skin.stet, sight.stet, and tartan.stet with
  cloth.stet. game.stet plays a tick, using obstacles.stet for the body and moment.stet for the
  birds. promises.stet and beat.stet prove hiding and the beat, and proofs/ has the longer lemmas.
- site/src/art/ draws on the canvas.
- The rest of site/src/ is the page. session.stet has the crossing, and steering.stet has the aim,
  which pointers.stet and keys.stet move. A button that a second finger may tap has to be a
  `Button`, from buttons.stet. site/style.css has a section for each panel.
- A test plays its moves with rules/moves.tests, or in the page with playing.tests.

The page uses Stet's look, icons, dialog and shortcuts. It handles the steering keys by hand, since
a shortcut can't be held down, and leaves out these parts.

- Toasts would cover the blanket, and the coach is always there.
- extra/gestures and extra/zoomable pan and zoom a picture, but here a drag steers and the camera
  follows the chameleon.
- Tooltips would be for just two buttons, whose icons are the usual ones for sound and pause.
