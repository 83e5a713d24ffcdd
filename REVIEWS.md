# Reviews

## 2027-01-09, at 5cfb5d5

One small bug, and no wrong arithmetic or panic.

### What I tried

On the page, in the simulated browser or in Chromium:

- 772 numbers through "All 65 presses", with the square of every press's prime among them, and hundreds of guesses at 75 eggs on three floors. Every equation and remainder agreed with plain division, and so did the number of primes in the bins after the guesses.
- Odd guesses and lists: signs, leading zeros, stray commas, dashes, wide digits, huge numbers, and 200 and 201 eggs.
- A trial of 200 eggs on 150 wheels and 626 tracks, which was skipped to its end in a few seconds.
- About 1,000 random clicks, drags and keys, mixed with guesses, trials, Undo in the middle of a drag and the loss of the GPU.
- Two tabs, a full storage, a kept mill that was cut short, and getting a floor back by Undo and Redo.
- The picture, at 1200 and 320 wide.

On the rules alone: 60 random floors, flooded at top pace with the class building, all hatched every egg. Twenty random floors gave the same trial when built in the opposite order.

### Bugs

**1. The eraser builds a press, and so does Move.** One Undo takes it back, so the harm is small.

- **Input.** On a first visit, pause, choose Erase, and click the middle of the press for 31 twice, as in a double click.
- **Right answer.** The 31 and its tracks go, and nothing is built. README.md said, as proved, "Each tool only makes its own kind of change", and Erase's hint only speaks of taking things away.
- **What it did.** The first click erased the 31. The second built a press for 37 in its place, with two tracks, and that was kept. The 13, the 19 and the 23 did the same. With five other presses nothing was built, and in at least four of those the second click picked an egg to watch.
- **One click is enough** in the chalk ring that eggs are circling. With the class turned off, Erase and Move each took the young spiral from 14 wheels and 26 tracks to 15 and 28. And on a bare floor with an unjoined press for 2, and a 4 circling for it, a click on that press with Move laid two tracks.

### For the owner to decide

I saw each of these. README.md allows them, or says nothing against them.

1. **A forgotten tab replaces the class's mill, though nobody touches it.** Open two tabs on a first visit. In one, start over with "All 65 presses" and pause. Within 30 seconds the other's class builds a press, and its 15 wheels are kept in place of the 68. Neither tab warns, and after a reload the 68 are gone, with nothing to undo. Moving the pace in an old tab does the same. Should a tab ask before it replaces a floor that it has never shown?
2. **Start over and then a reload loses the old floor for good.** Start over doesn't ask first, and is kept at once, but Undo doesn't outlast a reload. Should the last floor be kept too?
3. **Start over turns "The class builds what's missing" back on,** for any layout but the bare floor, and Undo leaves it on. So a floor that Undo brings back is open to the class, though the teacher had turned that off. The pour and the pace do carry over.
4. **A double click on "Try it" hides the answer.** With 50,653 circling, type 37 and double-click. The 37 is cracked off, but the second click tries the empty box, so the pupil sees the red "A guess has to be a whole number…" and no "Yes!".
5. **A best with a wrong figure that's in range can't be beaten or cleared.** I stored "0 buried, 34 s" on a bare floor for "Needles in a haystack". It was shown as the best, and a real 204 s lost to it. That takes a change to the browser's storage, so it's unlikely.
