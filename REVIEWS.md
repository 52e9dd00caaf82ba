# Reviews

## 2027-01-08, at 1fb33ce

I found three bugs, and saw each on the page in Chromium. None is in how water and dye move. Places are in the room's units, as the tests give them, in a window of 960 by 664.

### Bugs, worst first

1. **Starting over photographs a flower that's still white, and that pushes real photographs off the board.**
   - Input: Pause, New flower, and add three drops of red and four of yellow to the clear jar. Unpause, run to 0:30 and press J, which pins up the orange flower. Then press J four more times, a second and a half apart.
   - Right answer: the orange photograph is still there, alone. README.md says that the old flower is photographed "if it shows any color", and the ticket that Same jars "can be used any number of times in a row".
   - What it did: it pinned up four photographs of white flowers, each marked "0:01, 1 ml", and the orange one was gone for good. They show no color even when opened large. A flower that stands in dye is photographed from about 0:01, though its bloom looks white until 0:02 or 0:03. On a full board, one such press loses a photograph.

2. **Where two jars overlap, a drop can go into the hidden one.**
   - Input: on the opening flower, drag the blue jar from (19, 90) to (-19, 90), in front of the red one. Hold it there for two seconds, let go, and wait two more. Go back to 0:02, choose Yellow, and tap the blue jar at (-19, 90).
   - Right answer: the drop goes into the blue jar, which is the one that's seen there. README.md says that "the dropper fills the jar under it".
   - What it did: it went into the red jar behind, which then slid away. After four quick taps that jar was orange, and the blue one was still pure blue. Same jars keeps the wrong mixture. A press there with Move also takes the hidden jar.

3. **The knife goes through a petal, and acts on what's behind it or beside it.**
   - Input: on a fresh page, press New flower twice. With Move, drag the stem from (2, 70) to (-25, 66), and run to 1:00, when the petals hang down to the tape. With Cut, tap the petal at (-1, 59).
   - Another: on a fresh page, Pause, press New flower, and drag the lamp from (53, 38) to (20, 32), which brings it as near as it goes. With Cut, tap the petal at (31, 32), or stroke it from (31, 30) to (31, 35).
   - Right answer: that petal is cut, and nothing else happens. README.md says that "the knife cuts the petal that's drawn under it".
   - What it did: no petal was cut. The first tap slit the stem, and a slit never heals. The second switched the lamp, and the stroke dragged it. Only the last 3 units or so of a petal are affected.

### For the owner to decide

README.md gives or implies each of these. I tried them, and they could hurt a class.

- **Should Same jars bring back a color that has left a jar?** Let the flower drink the red jar dry, fill it with water, and add five drops of blue. It's pure blue, but Same jars makes it violet, with five drops of each. The ticket's rule about totals needs that, but only New flower or Show me can then get the red out, and they lose all the other mixtures.
- **Should starting over from the past photograph the present too?** Run to 0:20, go back to 0:00 and press J. The colored flower is lost, with no photograph and no question.
- **Should a mistake in setting up be undoable?** A drop that's added while paused at 0:00 is still there on going back to 0:00, and Same jars keeps it. So one stray drop costs a class all its mixing.
- **Should the warning of a strand in the air show with every tool?** It shows only with Move. With Cut in hand, the whole flower can wilt while the board says nothing of it.
- At 720 by 520, Move's advice runs over the top of the first photograph.

### What held

- 300 random visits of 1,200 actions each, without the page, mixing every tool with pausing, going back, resizing, photographs and all three ways of starting over. After each action the dye and water added up, no jar overflowed or shared a place, and no strand came apart. Each second came back as it was kept, and Same jars kept every mixture and total.
- Also without the page: an hour under the fan and the lamp, with over 600 drops in one jar, and then Same jars. Petals that had been dry for 15 minutes recovered in 30 seconds.
- On the page: touch on a phone, the slider after two minutes, J from the slider, keys while the menu or photographs are open, and losing the GPU while they're open.

I didn't try a real GPU or a real phone.

## 2027-01-08, a second look, at 4a9047b

The code is the same, so the three bugs above still stand. I found five more, all in what a press does. I saw each on the built site in Chromium, driven by mouse and touch events and not by the tests' tab. Places and the window are as above, unless a case says otherwise.

### Bugs, worst first

1. **Opening a photograph in the past can forget all the later moments.**
   - Input: in a window of 390 by 664, on the opening flower, press Photo. At 0:02, drag the red strand from (-12, 70) to (-30, 76), hold it there for two seconds, and let it drop into the violet jar. Run to 0:30, go back to 0:03, and tap the photograph at (-32, 72), just beside the strand.
   - Right answer: the photograph opens, and the slider still reaches 0:30, as it does after a tap at (-32, 66). README.md says that just beside a strand "a tap opens the photograph", and that "only unpausing or a change forgets the later moments".
   - What it did: the photograph opened, and the slider then ended at 0:03. The flower of 0:30 was gone for good, with no warning.

2. **On a scaled display, in a few sizes of window, every press lands in the wrong place.**
   - Input: start Chromium with `--force-device-scale-factor=1.25`, which is a display at 125%, and size the window so that the page is 994 by 786. Pause, press New flower, choose Red, and tap the green jar five times, at (663, 630) in the page's pixels. Tap the lamp's head. Then choose Cut, and tap the petal at (497, 243).
   - Right answer: the drops go into the green jar, the lamp comes on, and that petal is cut. README.md says that "the dropper fills the jar under it", and that "the knife cuts the petal that's drawn under it".
   - What it did: all five drops went into the blue jar, which turned violet. The lamp stayed off, and the cut was in another petal, some 85 pixels lower.
   - It's rare: the picture has to be within about a pixel of 1.45 times as wide as it's high. Of the 240 such sizes that I tried at 125% and 150%, about one in five was wrong. At an emulated 125%, in a page of 874 by 703, a tap on the middle of the green jar adds nothing at all.

3. **The knife slits one strand when another is tapped.**
   - Input: on the opening flower, choose Cut, and tap the red strand twice at (-4, 67).
   - Right answer: the first tap slits the red strand. The second is on a strand of one vein, so it does nothing. README.md says that "a press on a strand slits the seam under it".
   - What it did: the second tap slit the yellow strand, and sent half of it to the clear jar. A slit never heals. It happens to a tap on any single vein that's within about 4 units of a wider strand, and a finger gets no dotted line to warn it.

4. **A strand in front of the lamp can't be slit or taken there.**
   - Input: on the opening flower, drag the lamp from (53, 38) to (14, 68), where the blue strand is drawn across it. Choose Cut, and tap that strand at (11, 70). On another try, drag it from there with Move.
   - Right answer: the strand is slit, as the dotted line down it promises, or it follows the drag.
   - What it did: the tap switched the lamp off and slit nothing, and the drag took the lamp. It's like the first review's third bug, but no petal is involved.

5. **A strand that's let go over a jar stays in the air, if Rainbow slit the stem while it was held.**
   - Input: show Rainbow. At 0:03, drag the stem from (2, 70) to (6, 76), just over the fourth jar. Hold it still until 0:06, and let go.
   - Right answer: what's still in hand drops into that jar, as a strand that's let go there otherwise does.
   - What it did: five strands went to their jars, and the fourth hung above the yellow one. By 0:36 its wedge had wilted, and the rainbow had no yellow.

### For the owner to decide

- **Should the dropper work from on top of a photograph?** On a phone, the photographs hang just above the jars. At 390 by 664, press Photo, run to 0:20, choose Blue, go back to 0:05, and tap the photograph. That puts a drop in the violet jar, and so forgets the later moments. README.md only says that Move opens one.
- **Should a nearly even mix of all three dyes be plum?** README.md says "plum instead of brown", but five drops of red turn the green jar a brick brown.
- **Should notices cover the sums?** Three refused taps of the dropper hide the clock and nearly all of the sums for five seconds.

### What held

- Ten minutes of one flower on the page, under the fan and the lamp, with Zoom and a jar kept full of dye. The sums added up at each minute, and the script's memory stayed at about 110 MB from 2:00 on. Going back to 8:00 gave that moment's figures, and Same jars kept its totals.
- 1,400 random taps, drags, keys and moves of the slider, half by mouse and half by touch, with some touches canceled. None raised an error, broke a sum, left something in hand, or parted the slider from the clock.
- All five experiments made their patterns on a phone. No control or writing ran off the page in 144 sizes of window, from 280 by 280 to 2560 by 1400.
- Letting go over the toolbar, a right click during a drag, Caps Lock, a double click on a photograph, and dragging the slider away and back.

The GPU was a software one, and drew only when I took a picture. Touch and the scaled display were Chromium's imitations, and I tried no other browser.
