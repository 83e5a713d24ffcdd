# The Prime Cracking Mill

A mill on a classroom chalkboard, drawn by WebGPU. A teacher pours in numbers up to 100,000 as speckled eggs, which ride wheels and tracks from press to press. Each press tests one prime. If it divides, it's cracked off and flies to its bin, and if not, the egg remembers and gains a stripe. An egg that has failed every prime up to its square root turns gold and hatches. One that needs a missing press is lifted by a red balloon, and circles the place where that press belongs. Left alone, the class builds what's missing, and the mill spirals out toward all 65 presses.

- **Arrange it.** Drag from wheel to wheel to lay tracks, and build, move or erase presses and switches. With Track, a click in the ring that eggs are circling builds their press, or joins it. Turn up the pace, and try to keep the 2s and 3s from burying the rare eggs. The panel counts what hatches in a minute, times easy and hard eggs apart, and says when the hopper can't keep up.
- **Watch one egg.** Click it, or pour a number of your own. The view follows it, and the panel shows its pieces, its failed tests and where it's going. A pupil can [guess a factor](#guesses) of it.
- **Change the lesson.** Choose what's poured, start over from another layout or a bare floor, run at ten times the speed, or turn on the chimes. Drag the floor to look around, scroll or pinch to zoom, and press `?` for the keys.
- **Run a trial.** Set the lesson aside, and run a fixed basket of numbers through an empty copy of the floor, to find out whether a change helped. See [Trials](#trials).
- **Come back to it.** After each change, the browser keeps the layout, what's poured, the pace and whether the class builds. The page reopens with those, at 1×, with no eggs, empty bins and nothing to undo. It keeps one mill, however many [tabs](#several-tabs) are open.
- **Without a mouse,** Tab to the picture and aim its middle with the arrows, + and −. Enter clicks there, Space starts or ends a drag, and Escape gives one up.

```sh
stet run      # serves it at http://127.0.0.1:8080
stet prove    # proves the claims
stet test     # runs the tests, some of them in Chromium
```

## Guesses

While the lesson's watched egg is on the floor or in the air, it has a box, "Guess a factor". A guess is a whole number, written as for "Your own number", from 2 up to but not including what's left in the shell. It needs no press, and works at once, even when paused. A trial's egg has no box, and the panel says why.

- **One that divides what's left** is cracked off, once, and goes into the bins as its primes: 15 as a 3 and a 5. One that doesn't is remembered, and the panel gives the remainder. If the egg had already failed it, the panel says that too, and nothing changes. Anything else is refused with a reason, and the typing stays.
- **A double click counts once.** After a guess has been taken, sending the box again with nothing typed since does nothing, and the answer stays. "Your own number" does the same. Otherwise an empty box is refused, as is that of another egg.
- **The egg carries on from where it is.** It gives up its way to a press that it no longer needs. One that's circling goes on to the next press that it lacks, or floats back to the hopper to hatch if it needs no more tests. Undo doesn't take a guess back.
- **A wrong guess only rules out that number,** so failing 6 says nothing of 2 or 3. It's only struck out in the panel if it's one of the egg's tests.
- **What the panel said** stays once the egg has hatched, and outlasts a trial. It goes when you watch another egg, stop watching or start over. A refusal goes with the box.

These always have to hold, and [Its rules](#its-rules) says how far each is proved.

- A right guess is never called wrong, nor a wrong one right.
- A guess changes no other egg, and nothing in the layout.

## Trials

The baskets are "2 to 100", "Needles in a haystack", "The top hundred" and "My own list". A list has 1 to 200 numbers from 2 to 100,000, between spaces or line breaks, each perhaps followed by a comma. "90-99" is a range, and any other comma has to mark thousands.

- **Running.** Each egg goes in as soon as the hopper would take one from the teacher at top pace. Nobody can build, undo, start over, pour or guess until you go back. It ends when every egg has hatched or is circling, or at 600 seconds, and each egg that hasn't hatched is *buried*. "Skip to the end" gets there quickly.
- **The result** has the number buried, the time, the slowest easy and hard eggs, and a line for each egg. On the floor, each press shows its number of tests, and busy tracks are bold. Those marks stay until the lesson runs or the layout changes.
- **"Back to the lesson"** works at any moment, and brings it back paused. An unfinished trial records nothing.
- **Bests.** Each set basket keeps its best result: the fewest buried, and then the fewest seconds. A tie keeps the old one. "Use this layout" brings back its floor, as one change. Bests and your list outlast a reload and Start over. A damaged best is dropped with a notice.
- **If the browser won't save a best,** the tab holds on to it, and warns for as long as it's better than the one that's kept. A result is judged against the better of those two. When a trial of that basket finishes and the browser can save, the best of the three is kept, and the warning goes. A reload before then loses it, as the warning says.

These always have to hold. The next section says how far each is proved.

- The same floor and basket give the same result, egg for egg, whatever the speed, whatever ran before, and in whatever order the floor was built.
- Each egg of the basket is in the result exactly once, hatched or buried, and the mill's rules hold for it.
- A trial leaves the lesson exactly as it was, and the lesson goes on as it would have.
- While the browser can save, a better result is never lost to a worse one.

## Several tabs

Two tabs never change each other's floor. A change by hand in either, even to the pace, replaces all that was kept.

Once another tab has saved a different mill since this one opened or last saved, this tab's panel says that another tab's mill is the one being kept, and that a change here will replace it. Its class still builds, but that isn't kept. A change by hand that's saved ends the warning, and the class's work is kept again.

This always has to hold, and it's only tested.

- A tab that nobody touches never replaces a different mill that another tab has saved since it opened or last saved.

## Its rules

These are proved, for every number and every layout, and hold while the layout is changed. The mill moves in steps called *beats*, three to a second at 1×. The seconds here are the mill's own, so they're longer at ½× and stop while it's paused.

- **An egg's pieces always multiply back to its number,** both while it's being cracked and once it has hatched (egg.stet).
- **Nothing in a bin could still be divided.** Prime means what it does in school: no smaller number but 1 divides it. An egg hatches on its memory of failed tests alone, with no further dividing, and the proof shows that to be enough. A right guess is split into primes in the same way (primes.stet, egg.stet, bins.stet).
- **No egg is sent to a test that it has failed, or given one,** and the press that tests it is one for the prime that it was sent for (roller.stet, mill.stet).
- **An egg keeps its number, its pieces and its memory until it hatches,** on the tracks and in the air. Only a press's stroke changes it, by one piece or one failure, or else a guess. The number of eggs poured is the number hatched plus the number in the mill (mill.stet, classroom.stet).
- **Each piece goes into the right bin, once** (bins.stet, mill.stet).
- **The mill finds a guess right just when it divides what's left,** and gives the true remainder. A right one comes off once, as primes that multiply to it. A wrong one is remembered, and one that the egg has already failed leaves it as it was. A guess is taken just when the egg is in the mill and the guess is less than what's left. Otherwise nothing changes (egg.stet, mill.stet).
- **A guess changes its own egg and the bins, and nothing else:** no other egg, and nothing in the layout. The egg stays where it is, unless it was circling and needs no more tests, and then it starts back to the hopper (roller.stet, mill.stet, classroom.stet).
- **A switch picks the nearest useful press with room,** counting the eggs that are waiting on each press's own wheel, even those steered in the same beat. If they're all full it picks the nearest useful one, and it picks nothing only if none can be reached. It chooses for each egg that comes onto its wheel, and again after each lap unless the egg is waiting for that wheel's own press (switches.stet, steering.stet).
- **Each wheel has the shortest route to every press that it can reach** (routes.stet), and an egg only leaves a wheel by balloon, by hatching, or for the track or the press that was chosen (traffic.stet).
- **Two eggs never share a pocket, an anvil or a place on a track,** and none is left on one that has been erased (mill.stet).
- **An egg is lifted out after 32 seconds in a jam,** or after one lap of its wheel if it has no press to go to. It's lifted no sooner unless its place is taken away, and building doesn't start its wait again (air.stet, mill.stet).
- **No egg circles while the hopper has a route to a press that it needs,** or once it needs none. The mill lists the smallest press that each circling egg needs, and never one that can already be reached (mill.stet). The panel only asks for the smallest on that list, and that choice is only tested.
- **The teacher pours nothing while 48 eggs are in the air,** unless "A lesson" is being poured. Then the teacher stops at 14 eggs, but only if the hopper can't reach presses for all of 2, 3, 5 and 7 (teacher.stet). These limits don't hold back your own numbers, or a trial's.
- **A number of your own only leaves the line by being poured,** in its turn, and the teacher pours nothing meanwhile (classroom.stet). Starting over clears the line.
- **A number of your own is in within 35 seconds of becoming first in line,** on any layout. While it waits, no other egg comes onto the hopper's wheel, by track or by balloon, and it takes any pocket there that's free. The rules above hold meanwhile, so no egg is lifted early, lost or changed to let it in (classroom.stet, mill.stet).
- **Changing one wheel or track changes no other,** except that an erased wheel takes its tracks with it, and a change that's refused does nothing (layout.stet).
- **Erase only takes away, and Move only moves.** Whatever change Erase picks, each wheel, press and track that's left was there before, in the same place. Whatever Move picks, the mill has the same wheels, presses and tracks. Each tool picks only its own kind of change, even in the ring that eggs are circling (tools.stet). That the page makes just the change that the tool in hand picks is only tested, by mouse, finger and keys.
- **Every layout obeys the mill's rules, even one that the browser kept.** It has at most 150 wheels, all on the floor and clear of each other. The hopper is there and has no press, each press is for a prime up to 313, and each track joins two wheels and is laid once (layout.stet).
- **The class and "Build it" are only refused a place for a press at 150 wheels** (plans.stet). That the floor has a free place until then is checked on every call, and that it's near the mill is only tested.
- **What's kept reads back exactly:** every wheel, place, press and track, and the three choices. A classroom that's reopened has just those, and no eggs (setup.stet, classroom.stet). That's for any layout in which fewer than a million million wheels have ever been built. That the browser's parser finds the same numbers is only tested.
- **Each egg of a trial's basket is in its result exactly once,** in the basket's order. The number buried is the number that didn't hatch, and an egg that's still in the mill is listed with the pieces that it has. A trial runs the same mill as a lesson, so the rules above for eggs, presses, switches and bins hold in it too (trial.stet).
- **A trial starts with the floor's own wheels and tracks, no eggs and empty bins,** and its floor never changes. It's over just when every egg has hatched or is circling, or at 600 seconds (trial.stet).
- **A result replaces a best just when it has fewer buried, or as many in fewer seconds.** Of a tab's unsaved best and the kept one, the better is the one that counts. A best reads back exactly if its figures are in range, with the same limit on wheels as a kept mill (best.stet). That every real result is in range is only tested.

The proofs stop at these places:

- They don't rule out a panic, which is the program stopping on an error of its own.
- They're about the mill, and not the page. That your clicks and typing reach the mill, and that the panel and the picture show what it did, is only tested.
- The hopper is proved to take an egg whenever its wheel is empty, but the proofs would allow a teacher who never poured, or eggs that never got anywhere. That the wheel is open to other eggs whenever your line is empty is only tested.
- The switches' choices, the single steps and the lifting of an egg with no press to go to are each proved of one part of a beat. That a beat runs each of those parts once, and in order, is only tested.
- "Nearest" counts the places on each track, and three more for each wheel. How many places a track has, and whether a wheel has room to stand, are worked out from the floor's geometry, which is only tested.
- That the page runs three beats a second, and only replaces the mill when you start over, is only tested.

These are only tested:

- The mill gets on with its work: it takes eggs in, moves each one unless another is in its way or your own number is going in ahead of it, doesn't lock up, and hatches every egg whose presses it can reach. rules/model.tests holds each beat and each guess against a plain account of it, in mills that are kept jammed and in ones that are changed at random while they run.
- How a guess is read, that it goes to the egg that's being watched, the words of the answer and how long they stay, when there's a box, and what comes of sending either box twice.
- That a floor and a basket always give the same result. It's tested at several speeds, and on floors that are built in shuffled orders.
- That a trial leaves the lesson as it was. A page that has run trials is held against one that hasn't, for five minutes more.
- What's in the set baskets, how a list is read, when a trial's eggs go in, their times, which are the slowest, and the counts at presses and tracks.
- That the page offers each finished trial to the right best, that it saves the winner, and what happens with several tabs, a damaged best or a full storage.
- That the panel says when the teacher is waiting or the hopper is behind, and what's poured otherwise and how fast, including that every number from 2 to 100,000 can come up.
- That the page saves after each change and opens with what it saved, and what it says when it can't read or can't save.
- Which tab's mill is kept, and which tabs warn. tabs.tests holds three tabs' drawn turns against a plain account, with reloads and a full storage among them.
- Which wheel or track a click, a drag or a key changes, what the class builds and when, undo, and the figures and equations in the panel.
- That the page fits any screen from 320 wide up, by touch or by mouse, in a lesson and in a trial, with buttons that a finger can hit. It's measured in Chromium, at drawn widths.
- Where eggs circle, and that the view holds them, on drawn floors and screens.
- All that's drawn. The tests look in the picture for wheels, tracks, darts, a trial's marks, hammers, eggs, balloons, chalk marks, yolks and bins, and read the page's text. They check the chimes' pitches, but don't listen to them.

A few things are checked at run time, and panic if they're wrong: that a wheel or a track is there when it's looked up, that a ready-made layout can be built, that a press's prime is no more than 313, that the class is only ever refused for lack of room, that nothing is built or guessed during a trial, that the presses' primes are enough to split a guess, and any index or sum that the compiler couldn't prove safe.

## Choices that the brief left open

- Every wheel is a switch, with or without a press at its hub, and tracks run one way. A press has no room while two eggs are waiting for it. Only those on its own wheel count, and not those on their way.
- A press is useful to an egg that hasn't failed its prime, if that prime is no more than the square root of what's left.
- Eggs circle in the air, so that they can't block the tracks. A jammed egg is lifted after 32 seconds. It goes back in through the hopper, on a blue balloon, as does one that has stopped circling or whose track is taken away.
- The first dozen eggs circle the missing press's place. Any more circle in clear air nearby, with a chalk arrow to that place. They may pass over a wheel on their way there, and they don't move while the mill is paused, even if you build under them.
- While the view shows the whole mill, it draws back to hold every circling egg, and closes in when they've gone. It doesn't during a drag, or after you've moved it yourself. "Show all" hands it back.
- "A lesson" has numbers of every size, but holds back those that need presses far beyond the mill's. With 14 eggs in the air it keeps to numbers that the mill can finish, or stops if the presses don't yet go up to 7. The other choices hold nothing back, and then the teacher waits while 48 eggs are in the air.
- Undo goes back to the whole earlier layout, so it also takes away what the class has built since. It keeps the last 100 layouts. After starting over, it brings back the old layout, but not its eggs or what was in the bins. A drag that's let go outside the picture, or over the bins, does nothing.
- If what's kept can't be read, a notice says so until it's dismissed, and the next change is kept in its place. A browser that's killed outright may lose its last minute of changes.
- Another tab's mill is different if its layout or any of the three choices isn't this tab's, or if it can't be read. The warning stays even if that tab then undoes its change, and goes if the storage is cleared. The browser has no lock, so if two tabs save within a few milliseconds, it may keep either mill.
- The class and "Build it" use the innermost free site of the spiral. If your wheels block all of those, they use free floor near the hopper, and the chalk ring marks the place.
- Where two routes are just as long, a lesson goes by the order in which the tracks were laid. A trial goes by where the wheels stand, so its eggs may take another way than a lesson's would.
- A trial starts running, at the lesson's speed. Going back restores that speed, and the egg that was being watched. Pause also holds up a skip.
- An egg counts each time that it comes onto a track, and a track's boldness is measured against the busiest. An unfinished trial leaves the marks of the one before it, and so does starting over with the very same layout.
- A best keeps its figures and its floor, and not its list of eggs. It counts as damaged if it can't be read, its floor breaks the mill's rules, or its figures are out of range. A wrong figure that's in range isn't noticed. If two tabs save the same basket's best within a few milliseconds, the browser may keep either.
- Your list is kept as you type it, even if it would be refused, and every tab shows the same one.
- The hopper is said to be behind once it has been turning eggs away for more than a sixth of the time, or for eight seconds on end. That goes when it has caught up, or when the pace is lowered.
- From far away, each track has a white dart to show which way it runs.
- A prime that's guessed flies to its bin in real time, so it lands even while the mill is paused. It rings its chime too.
- The chimes need a picture, and are silent without one.

## Known limits

- The floor slides under a drag while the view follows an egg.
- Start over turns the class's building back on, except on a bare floor, and Undo leaves it on. A reload after Start over loses the old floor.
- A kept mill that can't be read is replaced by the class's first press, but not by starting over with the young spiral.
- Escape in the box for guesses stops watching the egg.

## The code

It's all in site/src. rules/ is the mill itself, which runs in whole beats and knows nothing of the page, so start with rules/mill.stet. scene/ draws it, with each shape cut out of a quad by its shader, and the digits too. The files at the top are the page: session.stet holds the mill and keeps it in the browser, stage.stet runs and draws it, and hand.stet and tools.stet change it. guessing.stet is the box for guesses. A trial is rules/trial.stet. trials.stet and results.stet are its part of the panel, and keepsakes.stet keeps the bests and your list.

The page uses Stet's look, icons, dialog, menus, toasts, tooltips, shortcuts and storage slot, with extra/data_table for a trial's result, extra/gestures, extra/undo and the buttons of extra/zoomable. It leaves out zoomable's frame, which scales markup where this has to redraw a canvas. The panel's other figures are labeled values, and not tables.
