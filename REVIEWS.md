# Reviews

## 2027-01-08, at 89c3edd

Three bugs were found, and none loses saved work. "Four corners" is the draft in TICKET.md's cases.

### What was tried

The released site was played in Chromium by mouse, keys and emulated touch, but on no real phone.

- Curtains provided with Undo, Redo and Start over, too few curtains, the ticket's old link, odd names, keys behind dialogs, Back, two tabs, full storage and 27 sizes of window.
- Over 1,000 random steps of making. Share, the diver and the saved draft agreed with a separate model, no curtain rested on a fish, and 39 links gave the right fish and number of curtains.
- Forty fish, with 300 unfinished schools saved. A move took about 0.1 seconds.
- Open water's hatching, as native code: all 99,999 numbers for 11 of the 16 sets of wishes, and 500 for the rest. Each gave a school.

### Bugs, worst first

**1. A short upright phone doesn't show the conditions with the water.**

- Input: open round 12 on a touch screen, in a window of 375 by 553, which is about what a small phone has inside its browser's bars.
- Right answer: the rounds, the whole water, the toolbar and the conditions show together. README.md promises that for any upright window up to 600 pixels wide.
- What it did: the toolbar's labels are cut off, and all three conditions are off the screen, ending at 651 pixels. They end at 650 in 360 by 560, and at 680 in 320 by 568. Round 1's single condition doesn't fit in those three either. Round 12 also overruns 375 by 629 and 360 by 640, by 22 and 10 pixels.

**2. A curtain that's let go one unit from a tight hint jumps across three fish.**

- Input: at 1400 by 820, where a unit is a pixel, lay a draft's curtain from (503, 100) to (503, 560). Put snapper at x = 479, with y = 80, 330 and 580, and bream at x = 527, with y = 140, 270 and 520. That's as near as the draft allows. Share it, open the link, and drag from (502, 100) to (502, 560).
- Right answer: the curtain slips one unit to x = 503, crosses no fish, and wins. README.md says that it "slips into a gap nearby, crossing as few fish as it can", and that "following the hints always wins".
- What it did: it went to x = 454, past all three snapper, and left the school mixed. From 504 it went to 552, past the bream. Of the drags from 497 to 509, only 499, 503 and 507 won. At 844 by 390, touch drags along the hint failed on all five of the nearest rows of whole pixels. By keys, N and then Right twelve times, with pauses, went from 454 to 553 and never won. With the fish one unit further off, all 13 drags won.

**3. My schools can list one school twice.**

- Input: share Four corners. Remove its upright curtain, lay it again in the same place, and share that, which gives another link to the same school. In a fresh browser, open the first link in tab A. In tab B, forget the school, and open the second link. Then win it in tab A.
- Right answer: one row, with the pearl. README.md says that the order a school was made in doesn't matter.
- What it did: there are two rows of "Four corners, 8 fish, 2 curtains", one unsolved and one with the pearl.

### For the owner to decide

README.md gives both of these as rules, but each can cost a maker their draft.

- **Should a stale tab be able to wipe the draft?** Open the empty draft in tab A, make Four corners in tab B, and then place one fish in tab A. After a reload, tab B has just that fish. Nothing warns of it, and Undo in tab A gives empty water.
- **Should Start over ask first?** After Start over and a reload, the draft is gone and Undo is off. A school that was shared can still be played, but can't be taken back into the draft.

## 2027-01-08, a second review, at 5dd799e

Three more bugs were found, and none loses saved work. They're numbered on from the first review's, which README.md cites. The code hasn't changed since then, so bugs 1 to 3 are still open.

### What was tried

The released site was played in Chromium by mouse, keys and emulated touch, but on no real phone. This review looked mostly at play, where the first looked at making.

- 48 schools of open water: each of the 16 sets of wishes, at 1400 by 820, 390 by 800 and 844 by 390. After each of 408 drags, the tags and the win agreed with a separate model, and no curtain rested on a fish. Dragging along the hints won all 48.
- Hatching, for all 16 sets of wishes. In the hardest, about one try in 60 gives a school, so 10,000 tries are ample. The 70 tests that `stet test --js` can run pass, so the browser's code has the same checksums.
- Saves made by the builds at 66d8d9c, 4b3877a and e975b36, opened in today's. The wins, the pearl, and a school of open water with its curtain and hint were all kept.
- Restarting the browser, and closing a tab, while the keys hold a curtain. Blocked storage gives a notice. A save that's cut in half doesn't stop the page from opening.
- The order of Tab, keys after the focused button or curtain has gone, keys and an input method in the name, quick repeated presses, a right click during a drag, and letting go outside the water.
- The result card in 15 small windows, forty fish packed together, large text, forced colors, and links with a query, a `%3D` or a full stop added.

### Bugs, worst first

**4. In play, Tab stops unseen on every fish before it picks a curtain.**

- Input: at 1400 by 820, open round 12. Drag from y = 100 to y = 500 at x = 20, and again at x = 980. Press Tab, and then Left.
- Right answer: Tab picks the first curtain, and Left slides it. README.md and the help both say that Tab picks a curtain, and the help says that it picks a fish too only "in a draft".
- What it did: the focus went to a fish, which has no ring or label, and Left slid the second curtain. It took 31 presses of Tab to reach the first curtain, and the first 30 showed nothing, so Tab looks broken. Round 1 has 18 such stops. Tab is the only way that the keys have to pick another curtain.

**5. On a phone, the Curtain tool can't drag a fish that's near a curtain, and moves the curtain.**

- Input: in the draft at 390 by 800 or 844 by 390, by touch, place a snapper at (545, 100). Choose Curtain, and drag from (500, 100) to (500, 560). Then drag from the very middle of the fish to (745, 100).
- Right answer: the fish goes to (745, 100), as it does by mouse at 1400 by 820. README.md says that "a fish can be dragged with any tool", and gives the tool only the presses "on empty water".
- What it did: the fish stayed, and the curtain swung until its float was at (700, 100). A fish at (530, 330), dragged by its middle, stayed too, and the whole curtain slid to x = 700. Undo puts the curtain back. Fish at (560, 100) and (540, 330) could be dragged.

**6. A small sideways phone cuts off the result of a made school.**

- Input: open the link in TICKET.md's case 5 on a touch screen, at 568 by 320. Win with the maker's two curtains and no hint, and wait for the result.
- Right answer: the whole result shows, as it does at 667 by 375. README.md counts any sideways window up to 960 by 500 as a phone.
- What it did: the card is 259 pixels tall, in water that's 170. "All 8 counted!" is wholly hidden, the line of counts is clipped, and dragging the card doesn't scroll it. At 640 by 360, the heading just shows at the water's top edge. Both buttons are in view at both sizes.

### For the owner to decide

- **Should the page support forced colors,** as in Windows' contrast themes? Nothing promises it. With Chromium's light scheme, the chosen tool's label is white on near white, the header doesn't mark where the player is, and a curtain can hardly be seen beside an empty compartment.
- **Should the letter keys work on a keyboard that isn't Latin?** With a Russian layout's key event, the N key added no curtain. Only Q and E can turn a curtain from the keys.
