# Reviews

## 2027-01-08, at 23a4a29

I played the built page in Chromium on a software GPU, by mouse, touch and keys. I tried Undo twice over, in the middle of a drag, under a second finger and while the page was asking, a best that was saved as nonsense, reloads, and the card and a figure's progress in 180 window sizes. On the world alone I tried 40 random sessions of 250 inputs each, every limb overfilled, and handing the bear over near the end of each doorstep. Nothing panicked, straw and twine always added up, and no proved rule failed.

### Bugs

**1. A touch at a loop that you can see takes one that's hidden under another limb's straw.**

- Input: in a window of 1100 by 640, press N and wait 3 s. Then do these, holding each for 1 s and waiting 1 s after it:
  1. Heap at (518, 385), on a thigh.
  2. Tie from (450, 355) to (620, 355).
  3. Heap at (550, 320), on the trunk, which hides the thigh's loop completely.
  4. Tie from (440, 340) to (680, 340). The belt is the only twine in the picture, and "13.5 m" is left.
  5. Choose Untie, and touch (520, 354), one pixel below the belt's edge.
- Right answer: the belt comes off, leaving "15.3 m", as it does for a touch at (520, 352). README.md says to touch a loop to get its twine back, and a player can only mean the one that they see.
- What it did: the belt stayed on, and the hidden loop came off, leaving "14.2 m". Tie goes wrong in the same way. In place of step 5, a hard pull from (520, 359) to (720, 359) left the belt alone and snapped the hidden loop, which Undo can't bring back.

**2. In a short window, the hint and the tools cover the end of the score's card.** This one is minor.

- Input: lead a bear to the bonfire, let go, and make the window 480 by 320 or 568 by 260, like a small phone on its side.
- Right answer: the whole card can be read, since nothing else says where the pennies came from.
- What it did: the hint covers part of "0p from 0 doors and 14p from 35 lanterns." At 412 by 300 the tools also cover 31 px of the card, and at 375 by 280 it runs out of the window. No window that was 360 px high or more had an overlap.

### For the owner to decide

README.md allows each of these, but they could hurt a player.

- **Should Undo after a snap take off a good loop?** Belt a heaped trunk, snap a new loop on an arm, and press Z. The snap stays, and the belt comes off, with no warning and no redo. A snap is just the slip that a player would reach for Undo after.
- **Should New bale ask about a bear that you've only led?** I led the villagers' bear through all five doors, and had 147p at 29 m. New bale discarded it without asking. A reload does that to any bear.
- **Should a tap with Dance empty Undo?** It does, even when it's too short to move the bear.
- **Should twine that's never pulled hold so well?** SPEC.md says that stalks slide out wherever the bundle is loose. With its twelve loops tied again and not pulled at all, the villagers' bear scored 96% in a two-minute walk, against 98% as they'd tied it. In a 41-second walk it was 49% against 87%.
