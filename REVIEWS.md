# Reviews

## 2027-01-09, of 9726e07

I played the built page in Chromium, by mouse, keys and emulated touch, from 320 to 1920 pixels wide.
I tried double and repeated presses on the dialogs, held keys, odd text in the number box, damaged
saved texts, full and blocked storage, 999 full notebooks, 120 changes of case, and a slowed
processor. On all 999 cases, I checked that the replay has everyone at each thing as it's let go, and
that everyone is out when the front door shuts. I found no wrong date, clue, culprit or score.

### Bugs, worst first

1. **On a slow phone, a double tap on a row of "Your cases" changes that case's notes.**
   - Input: a touch screen of 360 by 740, with Chromium's processor slowed four times. Case 1 is open,
     and cases 649 and 700 to 708 each have the notes `{"things":["radio"]}`. Open the list, and tap
     twice at (132, 216), a fifth of a second apart. That's on case 649's row, over the dial's ring.
   - Right: case 649 opens with only the radio read. README.md says that going to a case from the list
     changes none of your notes, and that the second half of a double tap doesn't land on the picture.
   - Seen: the dial is read too, and saved, in four tries out of four. With case 2 in place of 649, it
     happens when the processor is slowed six times. It didn't happen at full speed.

2. **A double click in the chart's dialog, or on "Start over", logs a quirk or walks you away.**
   - Input: case 1 at 1280 by 800, with every thing read, standing where you arrive. Choose Gran's
     square before the bang, and double-click the sofa's row, at (625, 436).
   - Right: the sofa goes in the square, and nothing else changes, since you never chose the pipe.
   - Seen: "Buried heating pipe" is logged too, which can't be undone and counts toward a star. On the
     basin's row, at (625, 379), you're walked off instead, as you are by a double click on "Keep
     looking" at (636, 447).
   - Input: at 1920 by 1080, close case 1, choose "Start this one over", and double-click the middle of
     "Start over".
   - Right: the case has no notes, and so no row in the list. Starting over erases them.
   - Seen: its new notes already have the pipe logged. At 1280 by 800, you're walked down the hall.

3. **A misspelled field in the saved text loses notes with no notice.**
   - Input: the saved text `{"open":1,"notebooks":[[1,{"things":["dial"],"acused":"dad"}]]}`, or
     `{"open":1,"notebook":[[1,{"things":["dial"],"accused":"dad"}],[2,{"things":["dial"]}]]}`.
   - Right: the page says that notes couldn't be read, as it does for a misspelled thing, and keeps the
     text under "house-in-heat.unread". README.md promises both for a damaged text.
   - Seen: no notice. The first text reopens the closed case, and with the second every case is blank.
     The next save makes that last, and keeps the old text under "house-in-heat.replaced" instead.

### For the owner to decide

- **Should taps on one spot be able to accuse?** At 360 by 740, scroll until Gran's "Accuse" is 433
  pixels down, and tap it four times, a quarter of a second apart. Gran is accused, and the only way
  back erases the case's notes. Two or three taps accuse nobody. Only starting over is promised to be
  safe from such presses.
- **Should a text that's cut short cost every case?** With only its last two characters missing, no
  notebook is kept, though each is whole. README.md says so, and the page warns you.
- **Should the picture fit a phone on its side?** At 844 by 390 it's 502 pixels tall, and a swipe on it
  turns the view. So the card and the notebook are reached only by a swipe outside it, and at times
  that leaves just a margin of 20 pixels.
- **Should a thing's ring take the plan's clicks?** At 1024 by 768, go to the bathroom, and click the
  middle of "bedroom" on the plan. The basin's ring overlaps it, so you read the basin and stay put.
- **Should "Next case" keep the keyboard?** On reaching a closed case, the focus jumps to the verdict,
  so pressing Enter again does nothing.

## 2027-01-09, of fc5e5b0

I looked where the first review didn't, on the built page in Chromium, and didn't retry its bugs. A
solver of my own played all 999 cases from the notebook's words, with everything read and logged. It
earned four stars in each, and agreed on how many squares can be worked out. I also tried reduced
motion by touch, high contrast, overlapping rings at eight sizes, footprints' photos, keys held as the
focus moves, the replay's slider by keys, Back and a frozen tab while another tab plays, the list's
slowest pages, and 2,152 random presses. I found no wrong date, clue, culprit or score, no lost notes
and no panic. Both bugs are small, and each needs one of the device's accessibility settings.

### Bugs, worst first

1. **With reduced motion, one tap on the floor can also read a thing.**
   - Input: a fresh page on a touch screen of 390 by 844, with `prefers-reduced-motion: reduce`. Tap
     "kitchen" on the plan, and then tap the floor once at (195, 307), to the right of the chair's ring.
   - Right: you walk there, and nothing is read. README.md says that the floor walks you and a ring
     reads. That's what the same spot does by mouse, or by finger without reduced motion.
   - Seen: you walk there, and the biscuit jar is read and saved too, in three tries out of three. Its
     ring was 80 pixels away when you tapped. A reading can't be undone, and gives the case a row in
     the list. In the study, a tap on the floor read the filing cabinet's footprint in the same way.

2. **In high contrast, the picture has no pointer and no crosshair, and the timeline loses its bars.**
   - Input: case 1 at 1280 by 800, with every thing read, and `forced-colors: active`, which Windows'
     contrast themes turn on. I emulated it. Move the mouse to (600, 400), on the picture.
   - Right: you can see where a click or E will land, and each date is drawn against the bang's.
     README.md has you click a patch or aim the crosshair at it, and says what the bars' looks mean.
   - Seen: the mouse's pointer is hidden and the crosshair isn't drawn. There's only the meter's box,
     which says "Click to log it" and stands to one side of the spot. The timeline has no line for the
     bang, and no bars except skewed ones, as in case 2, though its dates can be read. The plan has no
     dot for where you stand and face.

### For the owner to decide

- **Should E read the ring that the mouse is on?** The crosshair stops at a ring's edge, and E acts
  there. In case 1 at 1280 by 800, read the toy chest, choose "Go to the footprint", slide the mouse to
  the middle of its ring, and press E. You're walked off, and the footprint isn't read. With the mouse
  on the dial's print, E does nothing, and the meter gives the wall's 16.6°. A click reads both.
- **Is the list quick enough on a slow phone?** Its ticket asks for no noticeable wait. With cases 1 to
  10 closed, it opens in about 0.2 seconds, or 0.6 to 1 with the processor slowed four times. With just
  25, 93, 97, 229, 293, 445, 649, 901, 905 and 929 closed, that's 0.6 seconds, or 2.5 to 2.8, each time.
- **Should a footprint's card say when someone else has trodden there?** In case 557, the sofa's card
  says "slippers", and the brightest thing in its photo is Pip's sock. In case 220, the bed's says
  "socks", under Gran's slipper. The words are right. Of the 6,392 footprints, 46 are within 5
  centimeters of a step in the other footwear.
