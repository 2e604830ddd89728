# Reviews

## 2027-01-09, of f221c18

I found three bugs, all in the controls or the layout, and none in the game's rules or its records.
Each was seen in the built page, in headless Chromium. Touch was Chromium's emulation, and not a real
phone. An aim is (along, to the right) in millimeters.

### Bugs, worst first

**1. Stop and Pause ignore a tap while another finger is on the blanket.**

- Input: on a 360 × 800 touch screen, start blanket 1. Put a finger down at (100, 600), slide it to
  (100, 545) and keep it there. Tap Stop with a second finger, and then Pause.
- Right: the chameleon stops, and the game pauses. Stop is a phone's way to stand still in time, and
  steering with one thumb while the other waits on it is a natural way to hold the phone.
- Seen: neither tap does anything. It walks on at 5.5 cm/s and the clock runs. The same tap on Stop
  works once the first finger has lifted.

**2. A double click on "Carry on" throws away the stride, and one on a start button sets off.**

- Input: in a 1300 × 800 window, start blanket 1 and aim (220, 0). Pause at 6.4 s, when it's cruising
  under the magpie's eye with no suspicion. Double-click "Carry on", with 120 ms between the clicks.
- Right: it carries on cruising, as it does after one click. The player only pressed a button, and
  didn't aim.
- Seen: the ring jumps to where the button was. The coach says "Out of step", at "13.4 cm/s, 95°
  left", and suspicion passes 90% in that watch, so Unnoticed is lost. A double click on "Play
  blanket 1", "Blanket 3" or "Try again" likewise begins the crossing already walking, out of step.

**3. On a screen 320 pixels wide, the lookout is cut off.**

- Input: start blanket 1 on a 320 × 568 touch screen.
- Right: the countdown and the suspicion can be read, since the game is meant to be readable on a
  phone, and Unnoticed depends on that percentage.
- Seen: both run out of their panel and under the sound and pause buttons. The countdown loses its
  last digit, and the percentage is all but hidden. They can be read at 344 and 360 pixels.

### For the owner to decide

- **Should the mate linger after blanket 1?** The ticket asks for it, and README.md's open question
  says why it doesn't. So you can still jump the gun on it. On blanket 2 against two, stand for 650
  ticks and aim (260, 0), half a second early. The lookout says "It sees you!" at tick 679, the mate
  looks away at tick 680, and suspicion stops at 16%, which keeps Unnoticed. On blanket 1, the same
  wait and an aim of (220, 0) have cost 43% by tick 739.
- **Should a second finger take over the steering?** While one finger slides the ring, rest another
  on the blanket, as at the screen's edge. The first stops steering until it's lifted and put down
  again. Lifting the second counts as a tap, which turned a clicked stride into "16.0 cm/s, 63° right".
- **Should the coach say "Cruising" while a foot swings over a seam?** On blanket 2, aim (260, 0) for
  627 ticks, (0, -260) for 140, and then (0, 170). It flips between "You're invisible, even in plain
  sight" and "Crossing over", as at ticks 981, 1008, 1021 and 1048, with no warning of the seam. Only
  one patch showed at each flip, and a stride 2 mm further from the seam is clean.
- **Should medals be shown for blankets past the fifth?** They're saved, but only the lessons list
  theirs. With two saved for blanket 77, neither its title nor its finish shows them.
- **Should P, R and M work on a keyboard with no Latin letters?** With a Russian layout's letters
  they do nothing. The buttons still work.

### What I tried, and found right

- 120 randomly steered crossings, on the lessons and on random blankets, against one bird and two.
  Every tick agreed with a separate model of the late skin, sight, suspicion, the beat, lingering
  and the lull.
- The ticket's first case in the page: the lookout's words, the finish and the saved record.
- Records: a slower crossing after a faster one, two tabs, both choices of magpies, all 9,999 blankets
  saved, a full storage (the page says so), and saved text cut short (it's set aside, and the records
  start afresh).
- Odd blanket numbers and links, Caps Lock and Dvorak, a drag that ends on a button, two mouse
  buttons at once, a click outside the pause, and both ends of the replay.
- Nine window sizes, from 320 × 568 to 2560 × 1080.
- Half an hour of game time in one crossing. Frames got no slower, and the heap reached 30 MB.

I didn't listen to the sound, or try another browser.
