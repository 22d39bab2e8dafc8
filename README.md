# Part the School

A diver wants to count a jumbled school of snapper, wrasse and bream. Lay a few straight curtains of bubbles across the water, so that every compartment holds only one kind. There are twelve rounds, of which the later ones want equal head counts or have mated pairs. Open water makes new schools to order, and lists those that were left unfinished.

- Drag across the water to lay a curtain. Slide it by its bubbles, swing it by either float, or slide it out of the water to take it back.
- With a keyboard, N adds a curtain, Tab picks one, the arrows slide it, and Q and E turn it. The ? button lists the rest.
- Hint shows one curtain of a solution. A round that's solved with no hint earns a pearl.
- Make a school opens your own draft, where Curtains provided says how many its players get. Share gives a link to it, or to the school that's being played, and My schools lists the made schools that you've shared or opened.

It's HTML and SVG, written in Stet, whose pages are experimental. It has only been tried in Chromium.

    stet run --watch    # serves it, and needs Node 22.15 or later
    stet test --scripts # needs Chromium and Python 3 too
    stet prove
    stet release        # writes the site to site/dist

## Where the brief was silent

These must always hold:

- Every school can be won by following its hints roughly, by mouse, touch or keys, and no curtain rests on a fish.
- On a phone, a player can always see and touch the whole puzzle.

**Play**

- Equal head counts are per compartment. An empty compartment doesn't count, for that or any other condition. One kind may fill several compartments, and curtains may be left over.
- A fish is a circle round its drawing, and a curtain is the line down the middle of its bubbles.
- A curtain may cross fish while it's held. If it's let go on one, it slips into a gap nearby, crossing as few fish as it can, or else goes back to where it was. The keys let go 1.2 seconds after the last press. Leaving the window or the round, or reloading, keeps a move by the keys, and puts back a curtain that's still being dragged.
- A curtain that's let go within 20 units of a hint's line, from edge to edge, comes to rest dividing the fish as that hint does, whether or not it's showing. If no other gap keeps every fish on its side, a slip takes a hint that does, provided that it's within 72 units of both floats. In the tightest gaps, the floats go to where the maker had them. A drag that starts within reach of a laid curtain takes that one, so for a hint that runs close beside it, start further off or slide a curtain in.
- A run of one slide or turn key holds the curtain in the same places at any pace. A pause settles the curtain, which may win, and is one step for Undo if it changed anything. The same key then goes on from where the keys were holding it. Escape returns a held curtain to where it last rested.
- Any other command ends that run, even one that has nothing to do, and so does a press on the water, picking another curtain, changing round or reloading. Leaving the window, turning it or opening a dialog doesn't.
- Add lays its curtain clear of the fish, and never with both floats within 30 units of one that's already laid. It takes the free upright lane nearest the middle, or else the nearest that leans or lies flat, in steps of 10 units and 5 degrees. If there's none, it lays nothing and says to drag one in.
- In a tall, narrow window the water stands on end. The puzzle is the same, and the keys go by the screen.
- A phone shows the rounds, the whole water, the toolbar and the conditions together, either way up. The diver, the round's name and the tallies follow, and may need a scroll. A phone is an upright window up to 600 pixels wide, or a sideways one up to 960 by 500. Every upright one from 320 by 550 up fits, in play and in the draft. A short one closes up its gaps, and then shrinks the water to leave room for the school's conditions, or for all three in the draft. The tags' figures are at least 10 pixels at 390 by 800 and 844 by 390, and shrink with the water in a smaller window.
- On a phone, no notice hides a fish, the toolbar or the conditions, or takes a press on the water. Only the latest shows, in a strip over the header, or at the foot of the window once the page has been scrolled. A press passes through it, except on its own button. The notice for a save that failed comes back after the others, until it's dismissed.
- A compartment's tint is a blend of its kinds that leans to the commonest, or evenly to those that tie. Snapper turn the water violet, wrasse teal and bream sea green, behind its light and weed. Kinds that tie also show in soft streaks. One that has a single kind is brighter, and has a pale edge. An empty compartment stays blue, and so does the whole water until there's a curtain.
- A round is won when the curtains that have been let go meet its conditions, even if it was a slip that put one there. The board is then locked until it's played again.
- A hint counts until its round is won, so playing the round again with no hint earns the pearl.
- Every round is open from the start. The browser keeps the wins, the pearls, and each unfinished school's curtains and hints. Undo doesn't reach back past a reload or a change of round.
- If two tabs play the same school, the curtains of the one that played last are kept, and a hint in either counts in both.

## Limits

- Forced colors, as in Windows' contrast themes, aren't supported.
- The letter keys, such as N, Q and E, don't work on a keyboard that isn't Latin.
- Two tabs can list one school twice in My schools (REVIEWS.md, bug 3).
- A small sideways phone, such as 568 by 320, cuts off the top of a made school's result, though not its buttons (REVIEWS.md, bug 6).

## Making, sending and keeping a school

These must always hold:

- No school can be shared or opened unless the curtains provided can part it, and no curtain rests on a fish, even in a draft.
- A shared school provides just the number of curtains that its maker chose.
- A link gives exactly the school that was sent.
- The rounds and the schools of open water stay as they are, since links name them by number. Each keeps its fish, mates, conditions, hints and number of curtains.
- Making, opening or forgetting one school costs nothing in any other.

**The draft**

- It has up to 40 fish and five curtains. A fish's middle is at least 60 units from every other's and from the edges. Mates are of one kind, and a fish has one at most. A move against those rules changes nothing, and says why.
- The chosen tool says what a press on empty water does: it places a fish of that kind, or handles curtains as in play. A press inside a fish's circle takes that fish, with any tool, however near a curtain is. A finger that just misses a fish still takes it with Pair or a kind's tool, from up to 18 pixels off its middle, though a kind's tool never reaches past 44 units, in any window. With Pair, picking two fish pairs them, and picking two mates unpairs them.
- S, W and B add a fish in the nearest free place, Tab picks one, the arrows move it by 10 units, and P picks it for pairing. Tab stops on fish only in the draft. The keys hold a fish as they do a curtain, so it can pass what's in its way at any pace. Remove takes the fish or curtain that was touched last.
- The draft has no hints, so a maker's curtain has none to slip onto.
- A name has up to 30 Unicode code points, so a flag or a family emoji counts as several. It's kept as it was typed, and a blank one becomes "A school".
- "Curtains provided" is "As laid" at first, or else a number from 1 to 5. The maker can lay five curtains whatever it says.
- With the Curtain tool, the diver says that the draft is ready to share just when Share would give a link.
- Undo and Redo cover all but the name. So Start over takes out the fish and curtains, switches equal head counts off and goes back to "As laid", but leaves the name. Undo doesn't reach back past a reload.
- A tab reads the draft when it opens it. Of two tabs on the draft, the last to change it keeps all of it.

**Links**

- A draft can be shared just when it has two kinds or more, its curtains meet its conditions, and it provides enough. Those curtains are the school's hints. It provides the number that was chosen, or else as many as were laid.
- A number that's less than was laid is enough only if that many of the maker's curtains, or fewer, meet the conditions by themselves. The fewest that do are then the only hints, so following the hints always wins. Otherwise Share says how many it takes. The page doesn't look for a way that the maker hasn't laid.
- A link is the page's address with under 1,000 characters after a `#`. It has the whole of a made school, but only the number of a round, or the wishes and number of a school in open water. It has no progress.
- The page takes the link off its address once it has read it. Anything after a `#` that isn't a whole link to a school that could have been shared gets a notice, and changes nothing.

**My schools**

- Sharing a made school or opening its link puts it at the top of the list. Playing it from the list doesn't move it. Its win and pearl are earned as in a round, even by its maker.
- Two schools are the same if their names, fish, mates, conditions, curtains' lines and numbers provided are. So choosing the very number that's laid gives the same school, and the same link, as "As laid". The order that they were made in doesn't matter, nor does where a curtain's floats are on its line.
- Each school is saved by itself, so two tabs never lose each other's.
- Forget asks first, and takes the school's win, pearl, curtains and hints too. If it was being played, the player goes to the first round that isn't solved. A move in another tab that's still playing it lists it afresh.

## The rules, and what's proved

Each rule is on the left, and beside it is the part that's proved, for every school and every arrangement. The proofs say that the game's logic answers rightly, but not that it can never crash or hang. The page that passes it the player's moves, saves them in the browser and draws the answers is only tested.

A board is a school in play, with the curtains that have been let go. A lane is a place where a curtain could lie.

| Rule | What's proved | In site/src |
|-|-|-|
| Every fish is counted in exactly one compartment. | Each fish is in one compartment's list and in no other. A list has just the fish that no curtain divides. The counts add up to the school, both in all and for each kind. | census.stet, curtain.stet |
| A curtain can't be left resting on a fish. | No board has a curtain that touches a fish, or more curtains than were provided. A curtain touches a fish exactly when its line meets that fish's circle. If it doesn't, every whole-numbered point of the circle is on one side. | board.stet, curtain.stet |
| Any arrangement that meets the conditions wins. | A board is won exactly when the kinds are apart, all mates are together and, if the round asks, the groups are equal. A curtain that's clear of the fish doesn't slip, and the board accepts any arrangement of them, up to the number provided. | conditions.stet, board.stet, handling.stet |
| Each school can be separated with the curtains provided. | Every school that can be played has a solution that takes no more curtains than it provides, and laying exactly that solution wins. | puzzle.stet, board.stet |
| The count agrees with the win. | A compartment is mixed exactly when it has two kinds or more, and each mated pair is listed once. The three conditions are met exactly when no compartment is mixed, no listed pair is divided, and the compartments' counts are the same. | census.stet, fish.stet, agreement.stet |
| A move changes only its own curtain. | A new board has no curtains. Laying, moving or removing one leaves the fish and the other curtains as they were. | board.stet |
| A slip keeps the player's sorting if it can. | Of the lanes that are tried, a curtain takes a clear one that changes the fewest fish's sides. It's refused only if none of them is clear. | handling.stet |
| Following a hint roughly is as good as laying it. | A curtain whose floats are within 20 units of a hint, and which divides all the water that's further off as the hint does, comes to rest dividing the fish as the hint does. A slip leaves its usual lanes for a hint only if that changes no fish's side. | handling.stet |
| Add never lays a curtain on a fish or on another curtain. | The lane that it picks touches no fish, and no laid curtain is within 30 units of both its floats. Of the lanes that are tried, it picks an upright one if any is free, and none only if none is free. | handling.stet |
| Playing one school costs nothing in another. | The record of unfinished schools gives back the curtains and hints that it was given for each. Playing, turning to or finishing one leaves every other as it was. Recording a win takes away no win or pearl. | logbook.stet |
| No curtain rests on a fish, even in a draft. | No draft has a curtain that touches a fish, more than 40 fish or five curtains, or a fish within 60 units of another or of an edge. Mates come in twos of one kind. That holds for one that's read from a save or a link too. | draft.stet |
| A draft refuses only what breaks its rules. | Placing, moving or pairing a fish, or putting down a curtain, succeeds exactly when the rules allow it, and otherwise changes nothing. Each changes only what it names, and removing a fish leaves its mate single. | draft.stet |
| No school can be shared or opened unless its curtains can part it. | A draft with a name becomes a made school exactly when it has two kinds or more, its curtains meet its conditions, and it provides enough. A school that's read from a link or a save meets those rules too. It's played with the draft's fish and conditions. | design.stet |
| A shared school provides just the number that its maker chose. | It provides the number chosen, or else as many as were laid. Its solution has only the maker's curtains, and has them all if it provides at least that many. A number is enough if that many of the maker's curtains, or fewer, part the school. Changing the draft's fish, curtains or head counts leaves the choice alone. | design.stet, draft.stet |
| A link gives exactly the school that was sent. | A made school's link reads back as that very school. Any other link reads back as the same round, or the same wishes and number in open water. | link.stet |
| Forgetting one school costs nothing in another. | Forgetting a school drops its curtains and hints, and keeps every other's. It takes no other school out of My schools. Recording a made school's win takes away no pearl. | logbook.stet, shelf.stet |

Where the proofs stop:

- For a round or open water, that the school can be separated is checked each time it's made: the page tries random schools until one passes. That it finds one, that the school starts out mixed, and that drags can lay its solution are only tested, on the twelve rounds and 800 schools of open water.
- That the page gives a slip the school's hints, and that a mouse, a finger or the keys can bring a curtain that near one, are only tested, on two tight schools. Drags that are measured from edge to edge are tested along every round's hints, and 100 tight ones at random slants.
- Apart from the hints, a slip tries only some of the lanes nearby. So it can miss a very narrow gap that isn't a hint's, or any in a draft, and cross fish that it needn't.
- That Hint shows the solution's curtains, and no others, is only tested. It skips any that divides the fish just as one of the player's does.
- Which lanes a slip or Add tries, and that the nearest come first, is only tested. So is that Add finds room for five curtains, and measures its 30 units rightly, in 1,600 schools. No school is known where it finds none, so its notice was only checked by hand.
- That a link is under 1,000 characters is only tested, on the longest that its layout allows. So is that a damaged one is refused, by cutting four links at each place, and changing, dropping or adding a character there.
- That My schools lists a school once, and keeps its win and pearl when it's shared or opened again, is only tested. Two tabs can list it twice (REVIEWS.md, bug 3).
- A link to a school that's already listed, but was made in another order, opens the listed one. It's proved that two schools count as the same only if they agree in name, in the rule on head counts and in how many curtains are laid and provided, and the listed one has each of the link's fish. That it has the same mates and lines, and no other fish, is only tested. If it provides fewer than were laid, and two sets of the maker's curtains would do equally well, its hints may be the other set.
- That the fewest curtains become the hints, when fewer are provided than were laid, is only tested. So is that just one of two identical curtains can be left out.
- That the rounds and open water stay as they are is only tested, by checksums of the twelve rounds and of 128 schools of open water. So is that earlier links and saves still open, on Four corners.
- What counts as a name, which reason a refusal gives, what Share says is lacking, and what the diver says are only tested.

## What's only tested

- **The drawing,** as Chromium lays it out, with the water both flat and on end. Each fish is inside its circle, each curtain runs through its floats and right across the water, and the tints, tags, hearts and hints are where they belong. These tests measure shapes and boxes, and not pixels.
- **The tints' colors,** and that the light and weed show through, by the pixels in pictures of four boards, in test/tints.py.
- **Phones.** In six sizes of window, each round fits and no two parts of the page overlap, on an empty board and a busy one. So does a school of forty fish, in the draft and in play, and a draft on a touch screen. Six short upright phones fit each round, Four corners and a result, and 48 upright windows from 320 by 550 up fit the longest conditions that a school can have. All of that is with one machine's fonts. A test taps Curtains provided, but can't touch the list that the browser then opens, so it sets the number directly.
- **Notices.** On six phones, the latest can be read and is off the puzzle. That's tried with refusals, and at six amounts of scroll with the longest notice and the one for full storage.
- **Mixed play.** Three seeded runs of forty moves mix drags, keys, Undo, Redo, reloads, looking at another round, and leaving or turning the window, and each has to end in a win. Four more tests try each kind of step on a curtain that's held or has the focus, and reload after each kind of change. After every step, the curtains have to match a plain model, and a referee works out from them what the tints, tags, hearts and slate should show, and whether the round is won. The model takes a held curtain's place from the screen, and a slip from `settled`.
- **Mixed making.** Two seeded runs of fifty moves change a draft on a desktop and on a phone. After every step, its fish, mates, curtains provided and Undo have to match a plain model, and the referee checks the drawing. The model takes the curtains from the screen.
- Sharing, opening, listing and forgetting on the page, in one tab and in two, and that making or opening a school leaves the others as they were. The notice for a browser that won't copy a link hasn't been tried.
- Turning a mouse, fingers or keys into a curtain, in both layouts, against answers that were worked out by hand.
- That a press in a fish's circle takes it, at five places in each of two fish that curtains hem in, by mouse and by finger.
- That every stop of Tab is a control, a curtain or a draft's fish, and shows, in a draft, a made school, a round and a result.
- That a run of one key goes through the same places at any pace, for 70 presses of each key in three rounds, and what ends a run.
- That two tabs lose no curtain or hint as they move between rounds, in two seeded runs of eighty steps.
- That a tag's middle keeps off the fish and hearts, in 2,400 arrangements. In a tight compartment, its ends may still overlap one. At a phone's size, fewer than one tag in a hundred reaches a fish.
- Hints, pearls, saving, and where the groups swim to. The timing of the animations was only looked at.
- That all twelve rounds can be won by dragging on the page.

A round or a school of open water is hatched from its seed, and has to stay as it is. So no change to hatchery.stet, scatter.stet, the recipes in rounds.stet and stage.stet, or Stet's own `random` may alter what's hatched. If a checksum in link.tests stops matching, mend the code and leave the checksum.

## Stet's parts

It uses the look, icons, dialog, toasts, notices, tooltips, shortcuts and extra/undo. It leaves extra/gestures, which pans and zooms a whole picture and merges two fingers into a pinch, since a curtain has to follow just the finger that took it. It leaves `storage.records` for My schools, since that saves a moment later, and would lose a win that the keys make as the page closes. It leaves extra/data_table too, since that list has no columns and just one order. Curtains provided is the browser's own select, since widgets/menus is for options that need markup.
