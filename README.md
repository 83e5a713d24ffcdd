# The Prime Cracking Mill

A mill on a classroom chalkboard, drawn by WebGPU. A teacher pours in numbers up to 100,000 as speckled eggs, which ride wheels and tracks from press to press. Each press tests one prime. If it divides, it's cracked off and flies to its bin, and if not, the egg remembers and gains a stripe. An egg that has failed every prime up to its square root turns gold and hatches. One that needs a missing press is lifted by a red balloon, and circles the place where that press belongs. Left alone, the class builds what's missing, and the mill spirals out toward all 65 presses.

- **Arrange it.** Drag from wheel to wheel to lay tracks, and build, move or erase presses and switches. Turn up the pace, and try to keep the 2s and 3s from burying the rare eggs. The panel counts what hatches in a minute, and times easy and hard eggs apart.
- **Watch one egg.** Click it, or pour a number of your own. The view follows it, and the panel shows its pieces, its failed tests and where it's going.
- **Change the lesson.** Choose what's poured, start over from another layout or a bare floor, run at ten times the speed, or turn on the chimes. Drag the floor to look around, scroll or pinch to zoom, and press `?` for the keys.

```sh
stet run      # serves it at http://127.0.0.1:8080
stet prove    # proves the claims
stet test     # runs the tests, some of them in Chromium
```

## Its rules

These are proved, for every number and every layout:

- **An egg's pieces always multiply back to its number,** both while it's being cracked and once it has hatched (egg.stet).
- **Nothing in a bin could still be divided.** Prime means what it does in school: no smaller number but 1 divides it. The mill never checks this by dividing. An egg hatches on its memory of failed tests alone, and the proof shows that to be enough (primes.stet, egg.stet, bins.stet).
- **No egg is sent to a test that it has failed, or given one,** and it never forgets a failure (roller.stet, egg.stet).
- **Of the routes that it's given, a switch picks the nearest useful press with room.** If they're all full it picks the nearest useful one, and it picks nothing only if none is useful (steering.stet).
- **The number of eggs poured is the number hatched plus the number in the mill,** and changing the layout changes no egg (mill.stet).

These are only tested, some of them on random layouts that are changed while the mill runs:

- The routes that a switch is given are the shortest, and the press that tests an egg is for the prime that it was sent for.
- Each piece goes into the right bin, once.
- Two eggs never share a pocket, an anvil or a place on a track.
- The mill gets on with its work: it takes eggs in, doesn't lock up, and hatches every egg whose presses it can reach. The proofs alone would allow a mill that stood still.
- Which presses count as full, what the teacher pours, what the class builds, and the figures in the panel.
- All that's drawn. The tests look in the picture for wheels, tracks, hammers, eggs, balloons, chalk marks, yolks and bins, and read the page's text. They check the chimes' pitches, but don't listen to them.

## Choices that the brief left open

- Every wheel is a switch, with or without a press at its hub, and tracks run one way. A press has no room while two eggs are waiting for it.
- A press is useful to an egg that hasn't failed its prime, if that prime is no more than the square root of what's left.
- Eggs circle in the air, so that they can't block the tracks. They go back in through the hopper, on blue balloons, as do eggs that are jammed for 32 seconds or whose track is taken away.
- "A lesson" has numbers of every size, but holds back those that need presses far beyond the mill's. "Any to 100,000" doesn't, and then the teacher waits while 48 eggs are in the air.
- Undo goes back to the layout before your last change, so it also takes away what the class has built since. Nothing is saved when the page is closed.

## The code

It's all in site/src. rules/ is the mill itself, which runs in whole beats and knows nothing of the page, so start with rules/mill.stet. scene/ draws it, with each shape cut out of a quad by its shader, and the digits too. The files at the top are the page: session.stet holds the mill, stage.stet runs and draws it, and hand.stet and tools.stet change it.

The page uses Stet's look, icons, dialog, menus, toasts, tooltips and shortcuts, with extra/gestures, extra/undo and the buttons of extra/zoomable. It leaves out zoomable's frame, which scales markup where this has to redraw a canvas, and extra/data_table, since the panel's few figures are labeled values and not a table.
