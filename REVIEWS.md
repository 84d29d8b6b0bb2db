# Reviews

## 2027-01-08, at 811b2d8

Two small bugs. Nothing was found wrong in the judging, the tips or the stars.

### Tried, on the built page in Chromium

- 561 random sets of buoys, in the voyage and the open sea, each kept and then solved by tips. About
  4,200 figures and verdicts were compared with a separate model of the sound. Every verdict agreed,
  and ten figures were off by one at a rounding edge. Every tip kept its promise, no run took over
  four, and the slowest took 0.5 s. Bring back and one Undo then gave the right buoys.
- The first 1,000 puzzles of the open sea, of which the slowest took 0.5 s to open.
- Keep and Bring back during a call, in two tabs, after the browser's Back, with full storage and
  with a damaged logbook. Earning a star for a shown solution, through Keep, Undo and a reload.
- Keys in sliders and dialogs, two emulated fingers, windows down to 320 wide, All beats and the "="
  lane. Nobody listened to the sound, and no real phone or screen reader was tried.

### Bugs

1. **A kept set with a damaged setting name comes back as other buoys, with no warning.**
   - Input: in puzzle 1, set B's delay to 2.05 ms, and press Keep and then Start over. In the
     logbook, change `"delay":41` to `"dalay":41`, or delete it. Reload, and press Bring back.
   - Right: Bring back is disabled. README.md says that it gives exactly the buoys that were kept,
     and that a set that can't be read counts as nothing kept. Its exception is for a value that's
     changed to another valid one, and the page never saves a buoy without a delay.
   - Seen: B comes back at 0.00 ms, and the page says "These buoys are kept." A volume of 70% that's
     damaged this way comes back as 100%. A puzzle's own saved buoys do the same: B opens at 0.00 ms,
     where it should start from its first buoys, at 0.80 ms.
2. **A drag is many steps of Undo if a finger is already moving a slider.**
   - Input: in puzzle 1 on a touch screen, start to slide B's delay. Without lifting that finger,
     drag A with another, and move both five times.
   - Right: README.md says that a drag is one step of Undo, and so is a run of changes to one
     setting. A few presses should take it all back.
   - Seen: every movement of each finger is its own step. It took 10 presses to put A back, and 11
     to get the first buoys. With the fingers in the other order, the drag locks the sliders.

### For the owner to decide

README.md names each of these gaps. All were seen, and could cost a player something.

- **A win can be lost while the page says "That earns a star!"** Sing puzzle 1's solution in one
  window, and keep dragging a slider in puzzle 2 in another. In 2 of 20 tries the win wasn't saved.
- **A solved open-sea puzzle is hard to get back to,** for its star or its kept set. After a helped
  win in Open sea 1, the Open sea button skips it. The way back is to win puzzle 10 and press Next,
  and a later one takes a win in the puzzle before it too.
- **A logbook that loses its last character loses every win, star and kept set,** without a word.
  The old text stays in the browser as `logbook.unread`, but the page never offers it.
- **A tab from before Keep erases the kept sets** just by opening another puzzle.
- **Keep can spoil a set for good.** It replaces the old set without asking. And if you keep your own
  buoys, decline a tip and press Keep again, those same buoys now bring help back after Start over.

## 2027-01-08, a second review, at 924b8fc

Four more bugs, all in the controls. Only the first loses work. Nothing was found wrong in the sound,
the judging or the choice of tips. The code hasn't changed, so the two bugs above still stand.

### Tried, on the built page in Chromium

- What lies under the pointer once a button has been pressed, for the buoys' buttons, Hint and tips,
  in five puzzles and three sizes of window. Scrolling by touch, and dragging buoys that stand close.
- A live audio context at 44.1 kHz, measured at every whale of seven solutions. Each peak fitted the
  page's figure, leaving a puzzle silenced it, and singing woke a suspended context.
- 140 near misses in seven puzzles, against every slider step in a separate model. The tip was the
  nearest slider, ties included, in all 89 that one slider solves.
- About 3,000 random clicks, keys, drags and tips, with keys pressed in mid-drag. Nothing panicked,
  and the chart, the sliders and the logbook always agreed.
- Storage that's refused, no Web Audio, and odd logbooks. Open sea panics if the last opened puzzle
  is edited to 2^63 - 1, which no player would reach.
- Touch was emulated, and nobody listened to the sound.

### Bugs

1. **Pressing Undo several times in one spot changes a buoy, and wipes out Redo.**
   - Input: in puzzle 2, press Moor B, Start over, and the + of A's delay. Then click Undo three
     times without moving the pointer.
   - Right: three steps are undone, or at worst the third click misses. Going back through Undo
     shouldn't make a new change, and Redo should still lead to A at 0.05 ms.
   - Seen: the second click brings B back, and B's delay takes Undo's place under the pointer. The
     third sets that delay to 0.05 ms at 1366 by 768, or to 7.75 ms on a phone at 390 by 844. Redo is
     then disabled, so all that was undone is lost. Undoing Haul in puts a delay there too, in
     puzzles 1, 2, 6, 8 and 10.
2. **On a phone, a finger on the middle of one buoy drags its neighbor.**
   - Input: at 390 by 844, show puzzle 8's solution. Put a finger on the letter B, which is in plain
     view, and drag up.
   - Right: B moves, since it's the buoy under the finger.
   - Seen: B stays, and D goes from (609, 285) to (609, 238). In puzzle 2, whose hint is to stand the
     buoys close, a finger on A dragged B when they were 15, 22 or 28 units apart, and not at 34.
     With a mouse in a wide window, it happened at 15 and not at 22.
3. **A shown solution earns a star if a slider's drag outlasts Start over.** It takes some intent.
   - Input: in puzzle 1, show the solution, and hold the mouse down on the thumb of B's delay. Press
     Tab four times and then Enter, for Start over. Move the mouse down a pixel, let go, and sing.
   - Right: a helped win. README.md says that a puzzle is helped again "if a drag that began before
     it goes on afterward", and it is when the drag is of a buoy.
   - Seen: B jumps from 0.80 ms back to the solution's 2.05 ms, with no help recorded. The page says
     "That earns a star!", and saves the star.
4. **One drag of a Rest slider is two steps of Undo.**
   - Input: in puzzle 8, drag B's rest from 0 to 2 beats in one movement, or press the right arrow
     twice on it. Press Undo.
   - Right: 0 beats. README.md says that Undo takes back a run of changes to one setting, as it does
     for a delay.
   - Seen: 1 beat.

### For the owner to decide

- **Scrolling on a phone retunes a buoy, if the swipe starts on a slider.** In puzzle 8 at 390 by
  844, swipe straight up from the middle of B's delay. The page scrolls, and the delay jumps from
  0.00 to 4.00 ms. Volume and rest do the same. A bare slider does this in Chromium too, so it isn't
  counted as a bug, but here the sliders fill much of the room that there is to scroll by.
