# Reviews

## 2027-01-08, at 89c3edd

Three bugs were found, and none loses saved work. "Four corners" is the draft in TICKET.md's cases.

### What was tried

The released site was played in Chromium by mouse, keys and emulated touch, but on no real phone.

- Curtains provided with Undo, Redo and Start over, too few curtains, the ticket's old link, odd names, keys behind dialogs, Back, two tabs, full storage and 27 sizes of window.
- Over 1,000 random steps of making. Share, the diver and the saved draft agreed with a separate model, no curtain rested on a fish, and 39 links gave the right fish and number of curtains.
- Forty fish, with 300 unfinished schools saved. A move took about 0.1 seconds.
- Open water's hatching, as native code: all 99,999 numbers for 11 of the 16 sets of wishes, and 500 for the rest. Each gave a school.

### Bugs, worst first

**1. A short upright phone doesn't show the conditions with the water.**

- Input: open round 12 on a touch screen, in a window of 375 by 553, which is about what a small phone has inside its browser's bars.
- Right answer: the rounds, the whole water, the toolbar and the conditions show together. README.md promises that for any upright window up to 600 pixels wide.
- What it did: the toolbar's labels are cut off, and all three conditions are off the screen, ending at 651 pixels. They end at 650 in 360 by 560, and at 680 in 320 by 568. Round 1's single condition doesn't fit in those three either. Round 12 also overruns 375 by 629 and 360 by 640, by 22 and 10 pixels.

**2. A curtain that's let go one unit from a tight hint jumps across three fish.**

- Input: at 1400 by 820, where a unit is a pixel, lay a draft's curtain from (503, 100) to (503, 560). Put snapper at x = 479, with y = 80, 330 and 580, and bream at x = 527, with y = 140, 270 and 520. That's as near as the draft allows. Share it, open the link, and drag from (502, 100) to (502, 560).
- Right answer: the curtain slips one unit to x = 503, crosses no fish, and wins. README.md says that it "slips into a gap nearby, crossing as few fish as it can", and that "following the hints always wins".
- What it did: it went to x = 454, past all three snapper, and left the school mixed. From 504 it went to 552, past the bream. Of the drags from 497 to 509, only 499, 503 and 507 won. At 844 by 390, touch drags along the hint failed on all five of the nearest rows of whole pixels. By keys, N and then Right twelve times, with pauses, went from 454 to 553 and never won. With the fish one unit further off, all 13 drags won.

**3. My schools can list one school twice.**

- Input: share Four corners. Remove its upright curtain, lay it again in the same place, and share that, which gives another link to the same school. In a fresh browser, open the first link in tab A. In tab B, forget the school, and open the second link. Then win it in tab A.
- Right answer: one row, with the pearl. README.md says that the order a school was made in doesn't matter.
- What it did: there are two rows of "Four corners, 8 fish, 2 curtains", one unsolved and one with the pearl.

### For the owner to decide

README.md gives both of these as rules, but each can cost a maker their draft.

- **Should a stale tab be able to wipe the draft?** Open the empty draft in tab A, make Four corners in tab B, and then place one fish in tab A. After a reload, tab B has just that fish. Nothing warns of it, and Undo in tab A gives empty water.
- **Should Start over ask first?** After Start over and a reload, the draft is gone and Undo is off. A school that was shared can still be played, but can't be taken back into the draft.
