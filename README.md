# The Prime Cracking Mill

This is a web page on which a math class watches numbers being split into primes. A teacher pours in numbers up to 100,000 as speckled eggs, which roll along tracks to presses that each test one prime. The class arranges the tracks, and tries to keep the common work on 2s and 3s from holding up the rare eggs.

To start it, run `stet run` in this folder, and open http://127.0.0.1:8080. The picture needs a browser with WebGPU. On the page, press `?` for the keys.

## What you're looking at

- The **floor** is the chalkboard, and the **layout** is the wheels and tracks on it. Tracks run one way.
- A **wheel** carries eggs round in its pockets. Every wheel is a **switch**, which chooses where its eggs go next. The **hopper** is the wheel with the basket, where eggs come in.
- A **press** stands at a wheel's hub, and tests one egg at a time on its anvil. If its prime divides the egg, that **piece** is cracked off and flies to a colored **bin**. If not, the egg remembers, and gains a stripe.
- Once an egg has failed every prime up to the square root of what's left in its shell, that must be prime too. The egg turns gold, and **hatches**.
- An egg that can't get to a press that it needs is lifted by a red balloon. It **circles** a chalk **ring**, where that press belongs.
- The **teacher** and the **class** are the page's own. The teacher pours at the **pace** that you set. The class builds what's missing, unless you turn that off, so the mill spirals out toward all 65 presses.
- The **lesson** is the mill as it usually runs. A **trial** sets it aside, and runs a fixed **basket** of numbers through an empty copy of the floor. Any egg that hasn't hatched by the end is **buried**.
- The mill moves in steps called **beats**, three to a second at 1×. Seconds here are the mill's own, so they're longer at ½× and stop while it's paused.

## An example

Begin on a first visit, and watch one number crack.

1. Slide the pace, under "The teacher pours", down to 0. Click "Start over", and choose "A young spiral".
2. Type 360 in "Your own number", and click "Pour". The view follows the egg.
3. The panel goes from "Is 360 prime?" to "360 = 2 × 180?", and so on. Within 20 seconds it says "360 = 2³ × 3² × 5", and the bins hold three 2s, two 3s and a 5.

Now compare two layouts. "Needles in a haystack" hides ten primes, from 2,003 up, among 90 multiples of 32.

4. Under "Trials", choose "Needles in a haystack". Click "Run a trial", and then "Skip to the end". The result is 10 buried in 198 s. All ten are circling for 37, since this spiral's presses stop at 31.
5. Click "Back to the lesson", start over with "One long loop", and run the trial again in the same way. The result is 0 buried in 357 s. The loop is slower, but it buries none, so the panel says "That's a new best!"

Then try to beat it. Track lays a track when you drag from wheel to wheel, and Press, Move and Erase build, move and remove things. Back in the lesson, you can also choose what's poured, turn up the pace, or run at ten times the speed.

## What's proved, and what's only tested

The three rules in SPEC.md are proved for every number and every layout, and hold while the layout is changed.

1. **An egg's pieces always multiply back to its number,** both while it's being cracked and once it has hatched (egg.stet).
2. **Nothing in a bin could still be divided.** Prime means that no smaller number but 1 divides it. An egg hatches on its memory of failed tests alone, and the proof shows that to be enough (primes.stet, egg.stet, bins.stet).
3. **No egg is sent to a test that it has failed, or given one,** and the press that tests it is one for the prime that it was sent for (roller.stet, mill.stet).

The other rules are [below](#the-rules). Those that are marked **Proved** hold just as widely, and **all the rest are only tested.** The proofs stop at these places.

- They're about the mill, and not the page. It's only tested that your clicks and typing reach the mill, that the panel and the picture show what it did, and that the page runs three beats a second and only replaces the mill when you start over. The tests check the chimes' pitches, but don't listen to them.
- They would allow a teacher who never poured, or eggs that never got anywhere. It's only tested that the mill takes eggs in, moves each one unless another is in its way or your own number is going in ahead of it, doesn't lock up, and hatches every egg whose presses it can reach.
- The switches' choices, the single steps and the lifting of an egg with no press to go to are each proved of one part of a beat. That a beat runs each part once, and in order, is only tested.
- How many places a track has, and whether a wheel has room to stand, come from geometry that's only tested.
- They don't rule out a panic, which is the program stopping on an error of its own. It checks as it runs, and panics if it's wrong, that a wheel, a track or a trial is there when it's looked up, that a ready-made layout can be built, that a press's prime is no more than 313, that the class is only refused for lack of room, that nothing is built or guessed in a trial, that the presses' primes can split a guess, and that each unproved index or sum is safe.

## The rules

### Eggs and switches

- **Proved:** An egg keeps its number, its pieces and its memory until it hatches, on the tracks and in the air. Only a guess or a press's stroke changes it, and a stroke adds one piece or one failure. Each piece goes into the right bin, once. The number of eggs poured is the number hatched plus the number in the mill (mill.stet, bins.stet, classroom.stet).
- A press is *useful* to an egg that hasn't failed its prime, if that's no more than the square root of what's left. It has no *room* while two eggs are waiting for it on its own wheel. Those on their way don't count.
- **Proved:** A switch picks the nearest useful press with room, counting even the eggs that were steered in the same beat. If all are full it picks the nearest useful one, and it picks nothing only if none can be reached. It chooses for each egg that comes onto its wheel, and again after each lap unless the egg is waiting for that wheel's own press (switches.stet, steering.stet).
- **Proved:** Each wheel has the shortest route to every press that it can reach, counting the places on each track and three more for each wheel. An egg only leaves a wheel by balloon, by hatching, or for the track or press that was chosen (routes.stet, traffic.stet).
- Where two routes are just as long, a lesson goes by the order in which the tracks were laid, and a trial by where the wheels stand.
- **Proved:** Two eggs never share a pocket, an anvil or a place on a track, and none is left on one that has been erased (mill.stet).
- **Proved:** An egg is lifted after 32 seconds in a jam, or after one lap of its wheel if it has no press to go to. It's lifted no sooner unless its place is taken away, and building doesn't start its wait again (air.stet, mill.stet).
- A jammed egg floats back to the hopper on a blue balloon, as does one that has stopped circling or lost its track.
- **Proved:** No egg circles while the hopper has a route to a press that it needs, or once it needs none. The mill lists the smallest press that each circling egg needs, and never one that can already be reached (mill.stet).
- The panel asks for the smallest press on that list.

### Pouring

- Every number from 2 to 100,000 can come up. "A lesson" has numbers of every size, but holds back those that need presses far beyond the mill's. With 14 eggs in the air, it keeps to numbers that the mill can finish. The other choices hold nothing back.
- **Proved:** The teacher pours nothing while 48 eggs are in the air, unless "A lesson" is being poured. Then the teacher stops at 14, but only if the hopper can't reach presses for all of 2, 3, 5 and 7 (teacher.stet).
- Those limits don't hold back your own numbers or a trial's, and the panel says when the teacher is waiting.
- **Proved:** A number of your own only leaves the line by being poured in its turn, or by Start over. It's in within 35 seconds of becoming first in line. Meanwhile the teacher pours nothing, no other egg comes onto the hopper's wheel, and it takes any pocket there that's free. No egg is lifted early, lost or changed to let it in (classroom.stet, mill.stet).
- **Proved:** The hopper takes an egg whenever its wheel is empty (mill.stet).
- That wheel is open to other eggs whenever your line is empty.
- The panel says that the hopper can't keep up once it has been turning eggs away for more than a sixth of the time, or for eight seconds on end. That goes when it has caught up, or when the pace is lowered.

### Building

- **Proved:** Every layout, even one that the browser kept, has at most 150 wheels, all on the floor and clear of each other. The hopper is there and has no press, each press is for a prime up to 313, and each track joins two wheels and is laid once (layout.stet).
- **Proved:** Changing one wheel or track changes no other, except that an erased wheel takes its tracks with it. A change that's refused does nothing (layout.stet).
- **Proved:** Each tool picks only its own kind of change, even in the ring. After Erase's, each wheel, press and track that's left was there before, in the same place. After Move's, the mill has the same wheels, presses and tracks (tools.stet).
- The page makes just the change that the tool picks, by mouse, finger or keys. With Track, a click in the ring builds or joins its press, unless the click is on an egg. A drag that's let go outside the picture, or over the bins, does nothing.
- Without a mouse, Tab to the picture and aim its middle with the arrows, + and −. Enter clicks there, Space starts or ends a drag, and Escape gives one up.
- **Proved:** The class and "Build it" are only refused a place for a press at 150 wheels. That the floor has a free place until then is checked on every call (plans.stet).
- They use the innermost free site of the spiral, or else free floor near the hopper, and the ring marks the place.
- Undo goes back to the whole earlier layout, so it also takes away what the class has built since. It keeps the last 100 layouts. After Start over it brings back the old layout, but not its eggs or what was in the bins.

### Watching and guessing

Click an egg, or pour your own. The view follows it, and the panel shows its pieces, its failed tests and where it's going. While the lesson's watched egg is on the floor or in the air, it has a box, "Guess a factor". A trial's egg has none, and the panel says why.

- A guess is a whole number from 2 up, written as for "Your own number". It needs no press, and works at once, even when paused. Undo doesn't take it back.
- **Proved:** A guess is taken just when the egg is in the mill and the guess is less than what's left. Otherwise nothing changes (mill.stet).
- **Proved:** A right guess is never called wrong, nor a wrong one right. One that divides what's left is cracked off once, and goes into the bins as its primes, so 15 is a 3 and a 5. Any other gets its true remainder and is remembered, and one that the egg had already failed leaves it as it was (egg.stet, mill.stet).
- **Proved:** A guess changes its own egg and the bins, and no other egg and nothing in the layout. The egg stays where it is, unless it was circling and needs no more tests, and then it starts back to the hopper (roller.stet, mill.stet, classroom.stet).
- The egg gives up its way to a press that it no longer needs, and one that's circling goes on to the next that it lacks.
- A wrong guess only rules out that number, so failing 6 says nothing of 2 or 3. It's only struck out in the panel if it's one of the egg's tests. The panel gives the remainder, and says if the egg already knew.
- A guess that can't be taken is refused with a reason, and the typing stays. A refusal goes with the box. An answer outlasts hatching and a trial, and goes when you watch another egg, stop watching or start over.
- A double click counts once, in this box and in "Your own number". After a number has been taken, sending the box again with nothing typed since does nothing, and the answer stays. Otherwise an empty box is refused, as is the box for guesses once its answer has gone.

### Trials

The set baskets are "2 to 100", "Needles in a haystack" and "The top hundred". "My own list" has 1 to 200 numbers from 2 to 100,000, between spaces or line breaks, each perhaps followed by a comma. "90-99" is a range, and any other comma has to mark thousands.

- **Proved:** A trial starts with the floor's own wheels and tracks, no eggs and empty bins, and its floor never changes. It's over just when every egg has hatched or is circling, or at 600 seconds. It runs the same mill as a lesson, so the rules for eggs, presses, switches and bins hold in it too (trial.stet).
- It starts running at the lesson's speed, and each egg goes in as soon as the hopper would take one from the teacher at top pace. Nobody can build, undo, start over, pour or guess until you go back. "Skip to the end" gets there quickly, though Pause holds it up.
- **Proved:** Each egg of the basket is in the result exactly once, in the basket's order. The number buried is the number that didn't hatch, and an egg that's still in the mill is listed with the pieces that it has (trial.stet).
- The result also has the time, and the slowest easy and hard eggs. An *easy* egg is one that the presses from 2 to 31 can finish.
- The same floor and basket give the same result, egg for egg, whatever the speed, whatever ran before, and in whatever order the floor was built.
- Afterward, each press shows its number of tests. A track is bolder the more often an egg came onto it, measured against the busiest. Those marks stay until the lesson runs or the layout changes, so they outlast an unfinished trial, and starting over with the very same layout.
- "Back to the lesson" works at any moment. It brings the lesson back paused and exactly as it was, with its speed and its watched egg, and it goes on as it would have. An unfinished trial records nothing.

### Bests

Each set basket keeps its best result, with its figures and its floor but not its list of eggs. "Use this layout" brings back that floor, as one change.

- **Proved:** A result replaces a best just when it has fewer buried, or as many in fewer seconds. Of the kept best and one that this tab couldn't save, the better is the one that counts. That the page offers each finished trial to the right best, and saves the winner, is only tested (best.stet).
- While the browser can save, a better result is never lost to a worse one. If it can't, the tab holds on to its best, and warns for as long as that's better than the kept one. When a trial of that basket next finishes and the browser can save, the best of the three is kept. A reload before then loses it, as the warning says.
- A best that can't be read, whose floor breaks the mill's rules, or whose figures are out of range is dropped with a notice. Every real result is in range.

### What the browser keeps

After each change, the browser keeps the layout and three choices: what's poured, the pace and whether the class builds. The page reopens with those at 1×, with empty bins and nothing to undo. Bests and your list outlast both a reload and Start over. The list is kept as you type it, even if it would be refused, and every tab shows the same one.

- **Proved:** A kept mill reads back exactly, and reopens with just that layout, those choices and no eggs. A best reads back exactly too, if its figures are in range. Both need a layout in which fewer than a million million wheels have ever been built. That the browser's parser finds the same numbers is only tested (setup.stet, best.stet, classroom.stet).
- If the kept mill can't be read, a notice says so until it's dismissed, and the next change is kept in its place. The panel says when the browser won't save.
- One mill is kept, however many tabs are open, and no tab changes another's floor. A change by hand in any of them, even to the pace, replaces all that was kept.
- A tab that nobody touches never replaces a different mill that another tab has saved since it opened or last saved. Its class still builds, but that isn't kept, and its panel warns that another tab's mill is the one being kept, and that a change here will replace it. A mill is different if its layout or any of the three choices differs, or if it can't be read.
- That warning stays even if the other tab undoes its change. It goes, and the class's work is kept again, once a change by hand here is saved or the storage is cleared.

### The picture and the panel

- Drag the floor to look around, and scroll or pinch to zoom. From far away, each track has a white dart to show which way it runs.
- The first dozen circling eggs go round the ring. Any more circle in clear air nearby, with a chalk arrow to it. They may pass over a wheel on their way there, and they don't move while the mill is paused, even if you build under them.
- While the view shows the whole mill, it draws back to hold every circling egg, and closes in when they've gone. It doesn't during a drag, or after you've moved it yourself. "Show all" hands it back.
- The panel counts what hatches in a minute, and times easy and hard eggs apart.
- If the chimes are on, each prime that's found rings its bin's note. They need a picture, and are silent without one. A guessed prime rings too, and flies to its bin in real time, so it lands even while the mill is paused.
- The page fits any screen from 320 wide up, by touch or by mouse, in a lesson and in a trial, with buttons that a finger can hit. That's only measured in Chromium.

## Known limits

- The floor slides under a drag while the view follows an egg.
- Start over turns the class's building back on, except on a bare floor, and Undo leaves it on. A reload after Start over loses the old floor.
- A kept mill that can't be read is replaced by the class's first press, but not by starting over with the young spiral.
- Escape in the box for guesses stops watching the egg.
- A kept best with a wrong figure that's in range isn't noticed.
- If two tabs save the mill, or the same basket's best, within a few milliseconds, the browser may keep either. A browser that's killed outright may lose its last minute of changes.

## The code

`stet prove` proves the claims, and `stet test` runs the tests, some of them in Chromium. The code is all in site/src, where a `plan` is any `Layout` and a `Preset` is one of the four ready-made ones.

rules/ is the mill itself, which runs in whole beats and knows nothing of the page, so start with rules/mill.stet. scene/ draws it, with each shape and digit cut out of a quad by a shader. The files at the top are the page.

| Files | What they hold |
|-|-|
| session.stet | the lesson, each way to change it, and the passing of time |
| clock.stet, watching.stet, trial_run.stet | the speed, the watched egg, and the trial that's showing |
| kept_mill.stet, keepsakes.stet | the kept mill and which tab's it is, and the bests and your list |
| stage.stet, viewpoint.stet, lens.stet, chimes.stet | the loop that runs and draws the mill, what it looks at, and its sound |
| hand.stet, tools.stet, workbench.stet | the pointer and keys, the change that each tool picks, and Undo |
| app.stet, toolbar.stet, commands.stet, panel.stet | the page's frame, its controls, its shortcuts and its figures |
| inspector.stet, guessing.stet, number_box.stet, equation.stet | the panel for one egg, and its two boxes |
| trials.stet, results.stet | the panel for a trial |

Tests are filed by subject. The page's share three files of helpers: pupil.tests uses the controls, stored.tests reads and fills the storage, and viewer.tests looks at the picture. readme.tests follows the example above. rules/model.tests holds each beat and guess against a plain account of it, and tabs.tests does so for three tabs' turns. Keep each such account, and each spec function, apart from the code that it checks.

The page uses Stet's look, icons, dialog, menus, toasts, tooltips, shortcuts and storage slot, with extra/data_table for a trial's result, extra/gestures, extra/undo and the buttons of extra/zoomable. It leaves out zoomable's frame, which scales markup where this has to redraw a canvas. The panel's other figures are labeled values, and not tables.
