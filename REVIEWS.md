# Reviews

## 2027-01-09, of f221c18

I found three bugs, all in the controls or the layout, and none in the game's rules or its records.
Each was seen in the built page, in headless Chromium. Touch was Chromium's emulation, and not a real
phone. An aim is (along, to the right) in millimeters.

### Bugs, worst first

**1. Stop and Pause ignore a tap while another finger is on the blanket.**

- Input: on a 360 × 800 touch screen, start blanket 1. Put a finger down at (100, 600), slide it to
  (100, 545) and keep it there. Tap Stop with a second finger, and then Pause.
- Right: the chameleon stops, and the game pauses. Stop is a phone's way to stand still in time, and
  steering with one thumb while the other waits on it is a natural way to hold the phone.
- Seen: neither tap does anything. It walks on at 5.5 cm/s and the clock runs. The same tap on Stop
  works once the first finger has lifted.

**2. A double click on "Carry on" throws away the stride, and one on a start button sets off.**

- Input: in a 1300 × 800 window, start blanket 1 and aim (220, 0). Pause at 6.4 s, when it's cruising
  under the magpie's eye with no suspicion. Double-click "Carry on", with 120 ms between the clicks.
- Right: it carries on cruising, as it does after one click. The player only pressed a button, and
  didn't aim.
- Seen: the ring jumps to where the button was. The coach says "Out of step", at "13.4 cm/s, 95°
  left", and suspicion passes 90% in that watch, so Unnoticed is lost. A double click on "Play
  blanket 1", "Blanket 3" or "Try again" likewise begins the crossing already walking, out of step.

**3. On a screen 320 pixels wide, the lookout is cut off.**

- Input: start blanket 1 on a 320 × 568 touch screen.
- Right: the countdown and the suspicion can be read, since the game is meant to be readable on a
  phone, and Unnoticed depends on that percentage.
- Seen: both run out of their panel and under the sound and pause buttons. The countdown loses its
  last digit, and the percentage is all but hidden. They can be read at 344 and 360 pixels.

### For the owner to decide

- **Should the mate linger after blanket 1?** The ticket asks for it, and README.md's open question
  says why it doesn't. So you can still jump the gun on it. On blanket 2 against two, stand for 650
  ticks and aim (260, 0), half a second early. The lookout says "It sees you!" at tick 679, the mate
  looks away at tick 680, and suspicion stops at 16%, which keeps Unnoticed. On blanket 1, the same
  wait and an aim of (220, 0) have cost 43% by tick 739.
- **Should a second finger take over the steering?** While one finger slides the ring, rest another
  on the blanket, as at the screen's edge. The first stops steering until it's lifted and put down
  again. Lifting the second counts as a tap, which turned a clicked stride into "16.0 cm/s, 63° right".
- **Should the coach say "Cruising" while a foot swings over a seam?** On blanket 2, aim (260, 0) for
  627 ticks, (0, -260) for 140, and then (0, 170). It flips between "You're invisible, even in plain
  sight" and "Crossing over", as at ticks 981, 1008, 1021 and 1048, with no warning of the seam. Only
  one patch showed at each flip, and a stride 2 mm further from the seam is clean.
- **Should medals be shown for blankets past the fifth?** They're saved, but only the lessons list
  theirs. With two saved for blanket 77, neither its title nor its finish shows them.
- **Should P, R and M work on a keyboard with no Latin letters?** With a Russian layout's letters
  they do nothing. The buttons still work.

### What I tried, and found right

- 120 randomly steered crossings, on the lessons and on random blankets, against one bird and two.
  Every tick agreed with a separate model of the late skin, sight, suspicion, the beat, lingering
  and the lull.
- The ticket's first case in the page: the lookout's words, the finish and the saved record.
- Records: a slower crossing after a faster one, two tabs, both choices of magpies, all 9,999 blankets
  saved, a full storage (the page says so), and saved text cut short (it's set aside, and the records
  start afresh).
- Odd blanket numbers and links, Caps Lock and Dvorak, a drag that ends on a button, two mouse
  buttons at once, a click outside the pause, and both ends of the replay.
- Nine window sizes, from 320 × 568 to 2560 × 1080.
- Half an hour of game time in one crossing. Frames got no slower, and the heap reached 30 MB.

I didn't listen to the sound, or try another browser.

## 2027-01-09, a second review, of 69b1fab

The code is the same as in the review above, so its bugs and questions still stand. I looked where it
didn't, and found three more bugs, again in the controls or the layout. Each was seen in the released
page, in headless Chromium. Touch was Chromium's emulation, and not a real phone.

### Bugs, worst first

**4. After zooming in on the title, a crossing has no gauges or buttons, and can't be zoomed out.**

- Input: on a 390 × 800 touch screen, pinch out on the title's words, as if to read them, until the
  page is about 1.5 times its size. I moved two fingers from 80 to 150 pixels apart, around
  (195, 450). Tap "Play blanket 1", and then try to pinch back, or to drag the page.
- Right: the crossing fits the screen, or the player can make it fit. The game is played by the
  lookout's countdown, and a phone has no keys to use in place of Stop and Pause.
- Seen: only the blanket shows. The lookout, the clock, the coach, Stop, Pause and the sound button
  are all off the screen. No pinch, drag or double tap brings them back, and a pinch steers instead,
  at "16.5 cm/s, 90° left". The clock runs on. Pinching works again on the finish's panel, once the
  crossing is over.

**5. Pressing Space too late to stop turns a muted game's sound back on.**

- Input: start blanket 2, and mute it by clicking the sound button. Use only the keys from then on.
  Press R, and hold the right arrow for half a second, which gets you caught at 8.0 s. Press Space
  during the second in which the magpie pounces, and then choose "Try again".
- Right: it stays muted. Space is the key to stop, and was that a moment earlier. A player who's
  about to be caught is likely to press it, and didn't ask for sound.
- Seen: Space turns the sound on, and that choice is saved. The finish has no sound button to show
  it, so the first sign is that the next crossing plays aloud.

**6. On a small phone held sideways, the box for a blanket's number shows only one digit.**

- Input: on a 568 × 320 touch screen, scroll to the foot of the title, and type 1234 in the box.
- Right: the number can be read before pressing Go. It's the only way to choose a blanket past the
  fifth by number, apart from a link.
- Seen: the box is 35 pixels wide, and shows just "4". The title scrolls sideways too. The box is as
  narrow at 600 × 600, and wide enough at 667 × 375.

### For the owner to decide

- **Should the notice of a failed save cover Stop?** With the browser's storage blocked, get home on
  blanket 1 on a 390 × 800 touch screen, and tap "Next blanket". "Your changes couldn't be saved on
  this device" stays over Stop and most of the coach. The first tap on Stop only dismisses it, and
  the chameleon walks on. Muting brings up the same notice in mid-crossing.
- **Should R and M work in the pause, and at the finish?** The pause lists "Start over R" and "Sound
  on or off M", but neither key does anything there. Nor does R at the finish.
- **Should the gauges show in a high-contrast theme?** With forced colors, the suspicion bar, the line
  to home with its joins, and the colors in the trail's legend are white on white. The figures can
  still be read.

### What I tried, and found right

- The ticket's cases 3 to 7, played in the page, as far as the lookout's words and the finish show
  them. The mate is the one that pounces in case 5.
- The tests as JavaScript, by `stet test --js`. All that can run that way pass.
- The sound, by measuring what goes to the speaker. The title and the starting press are silent, a
  stride that clicks is heard, and a muted crossing is silent to its end.
- Records with the storage blocked, and in a page that Back brought back in mid-crossing, after
  another tab had saved a record. It came back paused, and both records were kept.
- The keys after Play, Carry on, Start over, P and Escape. A pen, a drag that ends outside the
  window, and a drag after Ctrl+A.
- The title, the gauges, the pause and both finishes at 29 window sizes. Turning the screen in
  mid-cruise, and windows from 1 × 1 to 5120 × 1440.
- 1,800 random presses, keys, waits and turns of the screen, starting against two magpies. Nothing
  threw an error, and no marker lay over a panel.
- The finish of a ten-minute crossing, with 1,138 steps in its trail.

I didn't try another browser, or a screen reader.
