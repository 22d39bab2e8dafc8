# Part the School

Part the School is a puzzle for the browser. A diver wants to count a jumbled school of snapper, wrasse and bream. You help by laying a few straight curtains of bubbles across the water, so that every compartment holds only one kind. There are twelve rounds, and the later ones also ask for equal head counts, or for mates to stay together. Open water has as many more schools as you like, and you can make your own and send them to friends.

## Start it and play

You need Stet, and Node 22.15 or later. Run this in the project's folder, and open the address that it prints.

    stet run --watch

The page opens on round 1, which has red snapper, green wrasse and one curtain. To win it in a wide window:

1. Press the water halfway between the snapper in the top left corner and the wrasse to its right.
2. Drag down and to the right, keeping every snapper below the curtain and every wrasse above it.
3. Let go when the diver's slate says "None is mixed". The fish swim off, and the page says "All 18 counted!"

The keys can win it too. Without pausing, press N once, Q thirty times, Left twice and Down three times.

You can slide a curtain by its bubbles, swing it by either float, or slide it out of the water to take it back. With the keys, N adds a curtain, Tab picks one, the arrows slide it, and Q and E turn it. The ? button lists the rest. Hint shows one curtain of a solution, and a win with no hint earns a pearl.

## Make a school and send it

1. Press Make a school, and press the water on the left to place a snapper.
2. Choose Bream, and press the water on the right.
3. Choose Curtain, and drag down between them. The diver says that the school is ready to share.
4. Press Share. It copies a link, and whoever opens that gets your school to part.

You can also name the school, make mates with Pair, ask for equal head counts with Equal, and choose how many curtains to provide. Share works on a round or open water too. My schools lists the made schools that you've shared or opened. A friend can only open a link to a page that they can reach, so put the site that `stet release` writes to site/dist on a web server, and share from there.

## The rules that must always hold

Each rule is followed by what's proved of it, for every school and every arrangement, and by what's only tested. The proofs say that the game's logic answers rightly, but not that it can never crash or hang. The page that passes it the player's moves, saves them and draws the answers is only tested. A lane is a place where a curtain could lie.

1. **Every fish is counted in exactly one compartment.** It's proved that a compartment has just the fish that no curtain divides, and that the counts add up to the school, in all and for each kind.
2. **No curtain rests on a fish, in play or in a draft.** This is proved, also of a draft that's read from a save or a link, and so is that a curtain touches a fish exactly when its line meets that fish's circle.
3. **Any arrangement that meets the conditions wins, and no other does.** It's proved that any curtains that are clear of the fish can be laid without slipping, up to the number provided and no more. They win exactly when the counts show no mixed compartment, no divided mates and, if the school asks, equal groups.
4. **Every school can be parted with the curtains provided, and no other can be shared or opened.** It's proved that each playable school has a solution that wins, and that a draft can be shared exactly when it has two kinds or more, its curtains part it, and it provides enough. For a round or open water, the rule is checked on every call, since the page tries random schools until one passes. That it finds one, which starts out mixed and can be won by drags, is only tested.
5. **Every school can be won by following its hints roughly, by mouse, touch or keys.** It's proved that a curtain within 20 units of a hint's line, from edge to edge, comes to rest dividing the fish as the hint does. That a player can bring a curtain so near, that the page gives a slip the hints, and that Hint shows just the solution are only tested.
6. **A slip keeps the player's sorting if it can.** It's proved that, of the lanes that are tried, a curtain takes a clear one that crosses the fewest fish, and is refused only if none is clear. It leaves those lanes for a hint only if that crosses no fish. Which lanes are tried, and that the nearest come first, is only tested.
7. **Add never lays a curtain on a fish or on another curtain.** It's proved that its lane is clear, and is upright if any upright one is free, and that it gives up only if none that it tries is free. Which lanes it tries, and that it finds room for five curtains, is only tested.
8. **A move changes only what it names, and a draft refuses only what breaks its rules.** This is proved of laying, moving and removing a curtain, and of placing, moving, pairing and removing a fish, and so is that no draft breaks the limits below on fish, mates and curtains. Which reason a refusal gives is only tested.
9. **A shared school provides just the number of curtains that its maker chose.** This is proved, and so is that every hint is one of its maker's curtains. That the fewest become the hints, when it provides fewer than were laid, is only tested.
10. **A link gives exactly the school that was sent.** It's proved that a link reads back as the same school. Its length, that a damaged one is refused, and that old links and saves still open are only tested. If My schools already has the same school, that one opens. It's proved to have the link's name, fish, rule on head counts and numbers of curtains, but that it has the same mates and lines, and no other fish, is only tested.
11. **Playing, making, opening or forgetting one school costs nothing in any other.** It's proved that playing or forgetting a school leaves every other's curtains and hints as they were, that forgetting takes no other out of My schools, and that recording a win takes away no win or pearl. Making and opening, and all that two tabs do, are only tested.
12. **On a phone, a player can always see and touch the whole puzzle.** This is only tested, with emulated touch and one machine's fonts.
13. **The rounds and the schools of open water never change,** since links name them by number. Each keeps its fish, mates, conditions, hints and number of curtains. This is only tested, by checksums.

Those schools are hatched from their seeds. So no change to hatchery.stet, scatter.stet, the recipes in rounds.stet and stage.stet, or Stet's own `random` may alter what's hatched. **If a checksum in link.tests stops matching, mend the code and leave the checksum.**

Everything else is only tested, including the drawing, the tints, notices, Undo, the keys and what the diver and Share say. Long random runs of play and of making are held to plain models, and to a referee that works out for itself what the page should show. The models take a held curtain's place from the screen, and its slip from the game. The animations' timing and the notice that Add has no room were only looked at, and the notice for a browser that won't copy a link hasn't been tried.

## The rules that SPEC.md doesn't give

The water is 1000 by 660 units.

### Winning

- Equal head counts are per compartment, and an empty compartment doesn't count for any condition. One kind may fill several compartments, and curtains may be left over.
- A school is won once the curtains that have been let go meet its conditions, even by a slip. It's then locked until it's played again.
- Hint skips a curtain that the player has already matched. A hint counts until its school is won, so playing again with none earns the pearl.
- Every round is open from the start. The browser keeps the wins, the pearls, and each unfinished school's curtains and hints, and Open water lists its unfinished schools. Undo doesn't reach back past a reload or, in play, a change of school.

### Curtains

- A fish is a circle round its drawing, and a curtain is the line down the middle of its bubbles. A drag that starts within reach of a curtain takes that one, and doesn't lay another.
- A curtain may cross fish while it's held. If it's let go on one, it slips into a gap nearby, or else goes back to where it was. If no other gap keeps every fish on its side, it takes a hint that does, shown or not, provided that the hint is within 72 units of both floats. In the tightest gaps, the floats go to where the maker had them. A slip can miss a very narrow gap that isn't a hint's, and a draft has no hints to slip onto.
- The keys let go 1.2 seconds after the last press, which may win, and is one step for Undo if it changed anything. Escape returns what's held to where it last rested. Leaving the window or the school, or reloading, keeps a move by the keys, but puts back an unfinished drag.
- A run of one slide or turn key goes through the same places at any pace, since after a pause it goes on from where the keys were holding. Any other command ends the run, even one that has nothing to do, and so does a press on the water, picking something else, changing school or reloading. Leaving the window, turning it or opening a dialog doesn't.
- Add takes the free upright lane nearest the middle, or else the nearest that leans or lies flat, in steps of 10 units and 5 degrees. A lane isn't free if a curtain is within 30 units of both its floats. If there's none, Add says to drag one in.

### The screen

- A compartment's tint is a blend that leans to its commonest kind, and kinds that tie also show in soft streaks. Snapper turn the water violet, wrasse teal and bream sea green, behind its light and weed. A compartment that has one kind is brighter, with a pale edge. An empty one stays blue, as does the whole water until there's a curtain.
- A compartment's tag keeps its middle off the fish and hearts, though its ends may overlap one in a tight place.
- In a tall, narrow window the water stands on end. The puzzle is the same, and the keys go by the screen.
- A phone is an upright window up to 600 pixels wide, or a sideways one up to 960 by 500. It shows the rounds, the water, the toolbar and the conditions together, and the rest may need a scroll. Every upright one from 320 by 550 up fits. A short one closes up its gaps, and then shrinks the water to leave room for the school's conditions, or always for three in the draft. The tags' figures are at least 10 pixels at 390 by 800 and 844 by 390, and shrink with the water.
- A phone shows only the latest notice, in a strip over the header, or at the foot of the window once the page has scrolled. The strip never hides the puzzle, and only its own button takes a press. The notice for a failed save comes back after the others, until it's dismissed.

### The draft

- It has up to 40 fish and five curtains. A fish's middle is at least 60 units from every other's and from the edges. Mates are of one kind, a fish has one at most, and removing a fish leaves its mate single. A move against those rules changes nothing, and says why.
- A press inside a fish's circle takes that fish, with any tool, however near a curtain is. Pair and a kind's tool also take it from a finger that's up to 18 pixels off its middle, but a kind's tool never reaches past 44 units. On empty water, a kind's tool places a fish, and Curtain works as in play. Pair makes mates of two fish, or unpairs two mates.
- S, W and B add a fish in the nearest free place, the arrows move it by 10 units, and P picks it for pairing. Tab stops on fish only in the draft, and the keys hold a fish as they do a curtain. Remove takes the fish or curtain that was touched last.
- A name has up to 30 Unicode code points, so a flag or a family emoji counts as several. It's kept as it was typed, and a blank one becomes "A school".
- "Curtains provided" is "As laid" at first, or else a number from 1 to 5. The maker can lay five whatever it says.
- Undo, Redo and Start over cover all but the name. Start over takes out the fish and curtains, switches equal head counts off and goes back to "As laid".

### Links and My schools

- The maker's curtains are a shared school's hints. It may provide fewer than were laid only if some of them, no more than that number, part it by themselves. The fewest that do are then the only hints, and otherwise Share says how many it takes. The page doesn't look for a way that the maker hasn't laid. With the Curtain tool, the diver calls the draft ready just when Share would give a link.
- A link is the page's address with under 1,000 characters after a `#`. It has the whole of a made school, or else the number of a round, or the wishes and number of a school in open water, and it has no progress. The page takes it off the address once it has read it. A damaged link gets a notice, and changes nothing.
- Sharing a made school or opening its link puts it at the top of My schools, and playing it from there doesn't move it. It's won as a round is, even by its maker, and keeps its win and pearl when it's shared or opened again.
- Two schools are the same if their names, fish, mates, conditions, curtains' lines and numbers provided are, in whatever order they were made. So choosing the very number that's laid gives the same link as "As laid". The one that was listed first keeps its own hints.
- Forget asks first, and takes the school's win, pearl, curtains and hints too. If it was being played, the player goes to the first round that isn't solved.
- Two tabs never lose each other's schools. If both play one school, the last to move keeps its curtains, and a hint in either counts in both. If one forgets it, a move in the other lists it afresh. A tab reads the draft when it opens it, and the last to change it keeps all of it.

## Limits

- Forced colors, as in Windows' contrast themes, aren't supported. The chosen tool's label and the curtains can be hard to see.
- The letter keys, such as N, Q and E, don't work on a keyboard that isn't Latin, so its keys can't turn a curtain.
- My schools can list one school twice. That happens if one tab is playing it while another forgets it and opens a link to the same school made in another order, and the first tab then wins it.
- A small sideways phone, such as 568 by 320, cuts off the top of the card that shows a made school's result. The card's buttons can still be used.

## Working on it

The page is HTML and SVG, written in Stet, whose pages are experimental. It has only been tried in Chromium. `stet prove` proves the claims, and `stet test --scripts` runs the tests, which need Chromium and Python 3. AGENTS.md says where things are.

It uses Stet's look, icons, dialog, toasts, notices, tooltips, shortcuts and extra/undo. It leaves extra/gestures, which merges two fingers into a pinch, since a curtain has to follow just the finger that took it. My schools leaves `storage.records`, which saves a moment later and would lose a win that's made as the page closes, and extra/data_table, since the list has no columns. Curtains provided is the browser's own select, since widgets/menus is for options that need markup.
