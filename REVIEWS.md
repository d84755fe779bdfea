# Reviews

## 2027-01-08, at 23a4a29

I played the built page in Chromium on a software GPU, by mouse, touch and keys. I tried Undo twice over, in the middle of a drag, under a second finger and while the page was asking, a best that was saved as nonsense, reloads, and the card and a figure's progress in 180 window sizes. On the world alone I tried 40 random sessions of 250 inputs each, every limb overfilled, and handing the bear over near the end of each doorstep. Nothing panicked, straw and twine always added up, and no proved rule failed.

### Bugs

**1. A touch at a loop that you can see takes one that's hidden under another limb's straw.**

- Input: in a window of 1100 by 640, press N and wait 3 s. Then do these, holding each for 1 s and waiting 1 s after it:
  1. Heap at (518, 385), on a thigh.
  2. Tie from (450, 355) to (620, 355).
  3. Heap at (550, 320), on the trunk, which hides the thigh's loop completely.
  4. Tie from (440, 340) to (680, 340). The belt is the only twine in the picture, and "13.5 m" is left.
  5. Choose Untie, and touch (520, 354), one pixel below the belt's edge.
- Right answer: the belt comes off, leaving "15.3 m", as it does for a touch at (520, 352). README.md says to touch a loop to get its twine back, and a player can only mean the one that they see.
- What it did: the belt stayed on, and the hidden loop came off, leaving "14.2 m". Tie goes wrong in the same way. In place of step 5, a hard pull from (520, 359) to (720, 359) left the belt alone and snapped the hidden loop, which Undo can't bring back.

**2. In a short window, the hint and the tools cover the end of the score's card.** This one is minor.

- Input: lead a bear to the bonfire, let go, and make the window 480 by 320 or 568 by 260, like a small phone on its side.
- Right answer: the whole card can be read, since nothing else says where the pennies came from.
- What it did: the hint covers part of "0p from 0 doors and 14p from 35 lanterns." At 412 by 300 the tools also cover 31 px of the card, and at 375 by 280 it runs out of the window. No window that was 360 px high or more had an overlap.

### For the owner to decide

README.md allows each of these, but they could hurt a player.

- **Should Undo after a snap take off a good loop?** Belt a heaped trunk, snap a new loop on an arm, and press Z. The snap stays, and the belt comes off, with no warning and no redo. A snap is just the slip that a player would reach for Undo after.
- **Should New bale ask about a bear that you've only led?** I led the villagers' bear through all five doors, and had 147p at 29 m. New bale discarded it without asking. A reload does that to any bear.
- **Should a tap with Dance empty Undo?** It does, even when it's too short to move the bear.
- **Should twine that's never pulled hold so well?** SPEC.md says that stalks slide out wherever the bundle is loose. With its twelve loops tied again and not pulled at all, the villagers' bear scored 96% in a two-minute walk, against 98% as they'd tied it. In a 41-second walk it was 49% against 87%.

## 2027-01-08, a second review, at 3c7baea

The code hasn't changed since the review above, so its bugs are still open. I played the built page in Chromium on a software GPU, with emulated touch, and looked where that review didn't: the picture against the rules, a drag just after the map, resizing during a drag, the near side of the street, and the count of spins.

These all held up: the best in two tabs and with storage blocked, Undo after losing the GPU, going away and back, 30, 60 and 144 frames a second, keys while the page is asking and after Undo is disabled, the question in nine window sizes, and 20 minutes of the villagers alone. Nothing panicked, and no proved rule failed.

### Bugs

The window is 1100 by 640 unless another size is given.

**1. Just after a look along the map, dancing on the spot walks the bear off the doorstep and wipes its figure.**

- Input:
  1. Load the page, press 4, and lead the bear to rest at 5.4 m, a little past the first door.
  2. Hold at (550, 200) until it says "5 of 8 stamps". Let go, and wait 2 s.
  3. Point at the far end of the map, (640, 33), for 2 s.
  4. Move back to (550, 200), and half a second later hold there for 3 s.
- Right answer: "Paid 36p", with the bear still at 5.4 m, which is what happens without step 3. README.md says that this drag dances on the spot, that pausing loses no progress, and that the map makes no difference to a drag.
- What it did: while the view was still coming back, the bear set off toward the place that had been looked at. It ended at 6.1 m, with the five stamps wiped and 0p. After a whole second's wait it still moved 0.3 m.

**2. A loop that's buried under straw is painted on top of it, so loose straw looks tied.**

- Input: press N and wait 3 s. Heap at (550, 320) for half a second, which gives 561 straws. Tie from (460, 320) to (680, 320), holding for 1 s. Heap at (550, 320) again, up to 1,258. Then choose Dance, and hold at (550, 220) for 6 s.
- Right answer: the 697 new straws are seen to lie over the belt. README.md says that they lie outside it and need a loop of their own, and only the picture can tell a player which straw is tied.
- What it did: the belt showed as an unbroken red band in front of all the straw, only narrower than the bundle. The stamps then took the bear from 1,258 to 535.
- It's worse if you tie the bare trunk first, from (500, 320) to (665, 320), and then heap 1,037 on it. The loop shows in front of them, Dance doesn't give its warning that "Nothing is tied on", and all 1,037 fall.

**3. Turning a phone, or widening the window, snaps the twine in a hand that hasn't moved.**

- Input: by touch at 375 by 667, take a new bale, wait 3 s, and heap at (188, 362) for 1 s. Tie from (110, 362) to (310, 362), and keep still. After 3 s the hint still says "Keep pulling…". Now make the window 667 by 375.
- Right answer: the belt stays on, since the player pulled no harder. README.md says that twine trembles before it snaps.
- What it did: "The twine snapped, and that length is lost." That's 1.8 m, which Undo can't bring back. It does the same with a mouse, from 960 by 1000 to 1920 by 1000. A real phone may cancel the touch as it turns, which I couldn't try.

**4. On a phone on its side, the tools cover the shins' loops when the bear is on the near side of the street.**

- Input: by touch at 700 by 340, choose Dance as the page loads, and hold at (350, 245) for 5 s. Choose Untie, wait 3 s, and touch the shin's loop at (330, 282), where it shows dimly through the tools.
- Right answer: the loop is clear of the tools, and comes off, leaving "3.9 m". The ticket names this size of window.
- What it did: it chose Tie, and the loop stayed on. Of 15 touches just above the tools, three reached the loop, at its very ends. The hint lies over the thighs' loops too. The shins are also covered at 568 by 320.

**5. The card counts only about half of a slow spin's turns.** This one is minor.

- Input: load the page, press 4, and hold at (830, 349) all the way to the bonfire.
- Right answer: 12 spins. The same drag on the world alone turns the bear 12.9 times, and README.md says that a spin is a whole turn and that part turns add up.
- What it did: the card said "7 spins". Held at (825, 349), it turns 6.8 times, and the card says "3 spins". From 850 on, the count is right to within a turn.

### For the owner to decide

- **Should the page say when a parade can't set the best?** The villagers reach 4 m just 4.5 s after the page loads, while the hint says "Drag to lead the bear yourself". I took over after 6 s and earned 76p. The card said "76p" beside "Best 30p", and nothing on the page said why, then or earlier. README.md gives the rule, but a player will think that their best was lost.
