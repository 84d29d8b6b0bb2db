# Reviews

## 2027-01-08, at 811b2d8

Two small bugs. Nothing was found wrong in the judging, the tips or the stars.

### Tried, on the built page in Chromium

- 561 random sets of buoys, in the voyage and the open sea, each kept and then solved by tips. About
  4,200 figures and verdicts were compared with a separate model of the sound. Every verdict agreed,
  and ten figures were off by one at a rounding edge. Every tip kept its promise, no run took over
  four, and the slowest took 0.5 s. Bring back and one Undo then gave the right buoys.
- The first 1,000 puzzles of the open sea, of which the slowest took 0.5 s to open.
- Keep and Bring back during a call, in two tabs, after the browser's Back, with full storage and
  with a damaged logbook. Earning a star for a shown solution, through Keep, Undo and a reload.
- Keys in sliders and dialogs, two emulated fingers, windows down to 320 wide, All beats and the "="
  lane. Nobody listened to the sound, and no real phone or screen reader was tried.

### Bugs

1. **A kept set with a damaged setting name comes back as other buoys, with no warning.**
   - Input: in puzzle 1, set B's delay to 2.05 ms, and press Keep and then Start over. In the
     logbook, change `"delay":41` to `"dalay":41`, or delete it. Reload, and press Bring back.
   - Right: Bring back is disabled. README.md says that it gives exactly the buoys that were kept,
     and that a set that can't be read counts as nothing kept. Its exception is for a value that's
     changed to another valid one, and the page never saves a buoy without a delay.
   - Seen: B comes back at 0.00 ms, and the page says "These buoys are kept." A volume of 70% that's
     damaged this way comes back as 100%. A puzzle's own saved buoys do the same: B opens at 0.00 ms,
     where it should start from its first buoys, at 0.80 ms.
2. **A drag is many steps of Undo if a finger is already moving a slider.**
   - Input: in puzzle 1 on a touch screen, start to slide B's delay. Without lifting that finger,
     drag A with another, and move both five times.
   - Right: README.md says that a drag is one step of Undo, and so is a run of changes to one
     setting. A few presses should take it all back.
   - Seen: every movement of each finger is its own step. It took 10 presses to put A back, and 11
     to get the first buoys. With the fingers in the other order, the drag locks the sliders.

### For the owner to decide

README.md names each of these gaps. All were seen, and could cost a player something.

- **A win can be lost while the page says "That earns a star!"** Sing puzzle 1's solution in one
  window, and keep dragging a slider in puzzle 2 in another. In 2 of 20 tries the win wasn't saved.
- **A solved open-sea puzzle is hard to get back to,** for its star or its kept set. After a helped
  win in Open sea 1, the Open sea button skips it. The way back is to win puzzle 10 and press Next,
  and a later one takes a win in the puzzle before it too.
- **A logbook that loses its last character loses every win, star and kept set,** without a word.
  The old text stays in the browser as `logbook.unread`, but the page never offers it.
- **A tab from before Keep erases the kept sets** just by opening another puzzle.
- **Keep can spoil a set for good.** It replaces the old set without asking. And if you keep your own
  buoys, decline a tip and press Keep again, those same buoys now bring help back after Start over.
