# Reviews

## 2027-01-08, at 1fb33ce

I found three bugs, and saw each on the page in Chromium. None is in how water and dye move. Places are in the room's units, as the tests give them, in a window of 960 by 664.

### Bugs, worst first

1. **Starting over photographs a flower that's still white, and that pushes real photographs off the board.**
   - Input: Pause, New flower, and add three drops of red and four of yellow to the clear jar. Unpause, run to 0:30 and press J, which pins up the orange flower. Then press J four more times, a second and a half apart.
   - Right answer: the orange photograph is still there, alone. README.md says that the old flower is photographed "if it shows any color", and the ticket that Same jars "can be used any number of times in a row".
   - What it did: it pinned up four photographs of white flowers, each marked "0:01, 1 ml", and the orange one was gone for good. They show no color even when opened large. A flower that stands in dye is photographed from about 0:01, though its bloom looks white until 0:02 or 0:03. On a full board, one such press loses a photograph.

2. **Where two jars overlap, a drop can go into the hidden one.**
   - Input: on the opening flower, drag the blue jar from (19, 90) to (-19, 90), in front of the red one. Hold it there for two seconds, let go, and wait two more. Go back to 0:02, choose Yellow, and tap the blue jar at (-19, 90).
   - Right answer: the drop goes into the blue jar, which is the one that's seen there. README.md says that "the dropper fills the jar under it".
   - What it did: it went into the red jar behind, which then slid away. After four quick taps that jar was orange, and the blue one was still pure blue. Same jars keeps the wrong mixture. A press there with Move also takes the hidden jar.

3. **The knife goes through a petal, and acts on what's behind it or beside it.**
   - Input: on a fresh page, press New flower twice. With Move, drag the stem from (2, 70) to (-25, 66), and run to 1:00, when the petals hang down to the tape. With Cut, tap the petal at (-1, 59).
   - Another: on a fresh page, Pause, press New flower, and drag the lamp from (53, 38) to (20, 32), which brings it as near as it goes. With Cut, tap the petal at (31, 32), or stroke it from (31, 30) to (31, 35).
   - Right answer: that petal is cut, and nothing else happens. README.md says that "the knife cuts the petal that's drawn under it".
   - What it did: no petal was cut. The first tap slit the stem, and a slit never heals. The second switched the lamp, and the stroke dragged it. Only the last 3 units or so of a petal are affected.

### For the owner to decide

README.md gives or implies each of these. I tried them, and they could hurt a class.

- **Should Same jars bring back a color that has left a jar?** Let the flower drink the red jar dry, fill it with water, and add five drops of blue. It's pure blue, but Same jars makes it violet, with five drops of each. The ticket's rule about totals needs that, but only New flower or Show me can then get the red out, and they lose all the other mixtures.
- **Should starting over from the past photograph the present too?** Run to 0:20, go back to 0:00 and press J. The colored flower is lost, with no photograph and no question.
- **Should a mistake in setting up be undoable?** A drop that's added while paused at 0:00 is still there on going back to 0:00, and Same jars keeps it. So one stray drop costs a class all its mixing.
- **Should the warning of a strand in the air show with every tool?** It shows only with Move. With Cut in hand, the whole flower can wilt while the board says nothing of it.
- At 720 by 520, Move's advice runs over the top of the first photograph.

### What held

- 300 random visits of 1,200 actions each, without the page, mixing every tool with pausing, going back, resizing, photographs and all three ways of starting over. After each action the dye and water added up, no jar overflowed or shared a place, and no strand came apart. Each second came back as it was kept, and Same jars kept every mixture and total.
- Also without the page: an hour under the fan and the lamp, with over 600 drops in one jar, and then Same jars. Petals that had been dry for 15 minutes recovered in 30 seconds.
- On the page: touch on a phone, the slider after two minutes, J from the slider, keys while the menu or photographs are open, and losing the GPU while they're open.

I didn't try a real GPU or a real phone.
