# Reviews

## 2027-01-09, at 5cfb5d5

One small bug, and no wrong arithmetic or panic.

### What I tried

On the page, in the simulated browser or in Chromium:

- 772 numbers through "All 65 presses", with the square of every press's prime among them, and hundreds of guesses at 75 eggs on three floors. Every equation and remainder agreed with plain division, and so did the number of primes in the bins after the guesses.
- Odd guesses and lists: signs, leading zeros, stray commas, dashes, wide digits, huge numbers, and 200 and 201 eggs.
- A trial of 200 eggs on 150 wheels and 626 tracks, which was skipped to its end in a few seconds.
- About 1,000 random clicks, drags and keys, mixed with guesses, trials, Undo in the middle of a drag and the loss of the GPU.
- Two tabs, a full storage, a kept mill that was cut short, and getting a floor back by Undo and Redo.
- The picture, at 1200 and 320 wide.

On the rules alone: 60 random floors, flooded at top pace with the class building, all hatched every egg. Twenty random floors gave the same trial when built in the opposite order.

### Bugs

**1. The eraser builds a press, and so does Move.** One Undo takes it back, so the harm is small.

- **Input.** On a first visit, pause, choose Erase, and click the middle of the press for 31 twice, as in a double click.
- **Right answer.** The 31 and its tracks go, and nothing is built. README.md said, as proved, "Each tool only makes its own kind of change", and Erase's hint only speaks of taking things away.
- **What it did.** The first click erased the 31. The second built a press for 37 in its place, with two tracks, and that was kept. The 13, the 19 and the 23 did the same. With five other presses nothing was built, and in at least four of those the second click picked an egg to watch.
- **One click is enough** in the chalk ring that eggs are circling. With the class turned off, Erase and Move each took the young spiral from 14 wheels and 26 tracks to 15 and 28. And on a bare floor with an unjoined press for 2, and a 4 circling for it, a click on that press with Move laid two tracks.

### For the owner to decide

I saw each of these. README.md allows them, or says nothing against them.

1. **A forgotten tab replaces the class's mill, though nobody touches it.** Open two tabs on a first visit. In one, start over with "All 65 presses" and pause. Within 30 seconds the other's class builds a press, and its 15 wheels are kept in place of the 68. Neither tab warns, and after a reload the 68 are gone, with nothing to undo. Moving the pace in an old tab does the same. Should a tab ask before it replaces a floor that it has never shown?
2. **Start over and then a reload loses the old floor for good.** Start over doesn't ask first, and is kept at once, but Undo doesn't outlast a reload. Should the last floor be kept too?
3. **Start over turns "The class builds what's missing" back on,** for any layout but the bare floor, and Undo leaves it on. So a floor that Undo brings back is open to the class, though the teacher had turned that off. The pour and the pace do carry over.
4. **A double click on "Try it" hides the answer.** With 50,653 circling, type 37 and double-click. The 37 is cracked off, but the second click tries the empty box, so the pupil sees the red "A guess has to be a whole number…" and no "Yes!".
5. **A best with a wrong figure that's in range can't be beaten or cleared.** I stored "0 buried, 34 s" on a bare floor for "Needles in a haystack". It was shown as the best, and a real 204 s lost to it. That takes a change to the browser's storage, so it's unlikely.

## 2027-01-09, second review, at 435d899

Two small bugs, and no wrong arithmetic or panic. The code is the same as above, so that review's bug and questions still stand.

### What I tried

I kept to what the first review left out. On the page, in the simulated browser or in Chromium:

- A storage that fills and is freed again, alone and with a second tab, for both the mill and a best. A damaged mill that's left alone, and one that's started over.
- Touch screens from 320 to 1,920 wide, a phone on its side, and a pinch whose fingers meet.
- Shortcuts while the help or a menu is open, and in a select, the slider and the boxes.
- Double clicks on "Run a trial", "Skip to the end", "Back to the lesson", "Build it" and a layout in "Start over", in four sizes of window.
- Holding a wheel while the view follows an egg, and the picture after a skipped trial.

On the rules alone: two hours of the mill's time for each of the four layouts with each of the four pours, at 60 a minute with the class building. All 16 were still hatching at the end, with no egg more than five minutes old, and every hatched egg's pieces multiplied back. "A lesson" had its press for 313 within about 40 minutes, even from a bare floor.

### Bugs

**1. After one failed save, another tab's worse result is kept in place of a better one, even once there's room.** The panel does warn, and it takes a full storage and two tabs, so it's rare.

- **Input.** Every trial here is "Needles in a haystack".
  1. With the browser's storage full, run it on "One long loop". That's 0 buried in 357 s, and the panel rightly says that it isn't being kept.
  2. Free the storage. In a second tab, run it on "A young spiral", which is 10 buried in 198 s. Close that tab.
  3. In the first tab, start over with "All 65 presses", run it again, and reload.
- **Right answer.** The best is 0 buried, 204 s. README.md says that bests outlast a reload, and that "another tab never wipes out a better result". The browser was saving again, and the same tab's mill no longer had a warning.
- **What it did.** It said "That's a new best!", but also, still, that "this browser won't save it". After the reload the best was "10 buried, 198 s", and both better results and their floors were gone. Running the loop twice more before step 3 saved nothing either. Without the second tab, the 204 s is kept.
- **It also calls a worse result a new best.** Run the spiral in step 1, and "All 65 presses" in step 2. The first tab goes on showing its 10 buried, and then greets the loop's 357 s with "That's a new best!", though 204 s is kept.

**2. On a touch screen more than 800 wide, "Pour" and "Try it" run off the edge.** That's a tablet, a classroom's board or a phone on its side. The rest of each button still shows.

- **Input.** Open the page on a touch screen of 1,024 by 768, and pour 2,003. In a test, call `add_touch_screen()` before `visit`, which none of the project's tests does.
- **Right answer.** "Watch one egg" fits the panel, as it does with a mouse. The ticket asks that the box fit a phone.
- **What it did.** Both buttons end 17 pixels beyond the screen, which cuts their last letters, and the panel overflows sideways. "Stop watching" and the test for 29 are cut too. The buttons were as far out at 820 by 1,180, 844 by 390 and 1,920 by 1,080.
- **On a narrow touch phone it's "Erase" that runs off,** by 6 pixels at 320 and 360 wide and by 22 at 344, and so the whole page overflows sideways. At 375, 390 and 768 the page fits.

### For the owner to decide

I saw each of these. README.md allows them, or says nothing against them.

1. **The floor slides under a drag while an egg is being followed.** Pour 2,003, choose Move, take hold of a press for 2 beside it, nudge it, and keep still for four seconds. The view went on with the egg, and letting go tried to drop the wheel on a press for 3, which was refused as too close. README.md only promises a still floor while the view shows the whole mill. Should holding a wheel stop the following too?
2. **A kept mill that can't be read is overwritten in 16 seconds, though nobody touches the page.** The class builds its 37, and that counts as the next change. So there's no time to rescue the old text. Should it be set aside first?
3. **Starting over with "A young spiral" doesn't replace a mill that can't be read.** Pause, start over with it and reload, and the notice that the kept mill couldn't be read is back.
4. **Escape in "Guess a factor" stops watching the egg.** A pupil who presses it to clear a slip loses the box, and has to find that egg in the picture again.
