# Calling One Whale

This page is a listening puzzle. You moor a few singing buoys, and set their delays and volumes so
that their call comes together at one distant whale and cancels at its sleeping neighbors. A voyage
of ten puzzles leads to an open sea of generated ones. The page synthesizes all of its sound.

It's written in Stet, whose pages are experimental, and it has been tried only in Chromium.

## Running it

    stet run --watch     # This serves the page, and needs Node 22.15 or later.
    stet test --scripts  # This needs Chromium. The scripts try the real sound and timing.
    stet prove           # This proves the claims.

### Solving puzzle 1

1. Open the address that `stet run` prints, and turn your sound on. On a first visit, puzzle 1 opens
   with two buoys, A and B. Luna is waiting for their note, and Barnaby is asleep.
2. Read the whales' tabs under the chart. Luna's says "Faintest note 6, needs 80", and Barnaby's
   says "Hears 106, wakes over 20". So the call cancels at her, and would wake him.
3. Slide B's delay to 2.05 ms. The − and + beside the slider move it by 0.05 ms. Luna's figure is
   now 91, and Barnaby's is 2.
4. Press **Sing the call**. The page says "Luna answers! Nobody wakes." and "That earns a star!"

### Playing on

You can drag a buoy about the sandbank, or move it with the arrow keys. Bright water is loud. Pick
any whale to see its arrivals lined up, and press **Listen** to hear them as you tune.

**Keep** stores the buoys as they stand, and **Bring back** returns to them. **Hint** has a written
hint, a tip that starts from your own buoys (**Help me from here**), and a solution. A win without
the last two earns a star. **How to play** lists the keys. The browser saves your progress, in what
this file calls the logbook.

## What's proved, and what's only tested

The proofs are about the rules. Three things are only tested, for all of them:

- **That the page uses the rules rightly.** It has to give them the open puzzle's whales, limits and
  buoys, and then show, play and act on their answers.
- **That the logbook is read and written faithfully.** The proofs say what each entry changes, and
  not that it's still there after a reload, in another tab or after damage.
- **That nothing panics or runs forever.** A proof says nothing about a step that doesn't finish.

The proofs about singing and Keep also assume Stet's experimental model of a page.

### Proved, and where each proof stops

**The sound**

- Each note of each buoy arrives exactly once directly, and exactly once by the cliff if there is
  one. Nothing else arrives.
- Each arrival is late by its buoy's rest and delay plus its route's length, and is as faint as that
  length makes it. Working out the length is only tested.
- Every sample at a whale is the sum of that whale's own arrivals, and none of them is cut off or
  runs into the next beat. The shape of a single arrival's wave is only tested.
- No call is louder than 720, where one buoy at full volume is 100. That the speaker plays 720
  without clipping is only tested.

**The whales**

- Each note of each beat is measured once, from that beat's samples, and every sample is in a beat.
  That the measure is the note's true loudness is only tested.
- A whale answers exactly when the notes that measure loud enough are its tune, one after another.
- A sleeper wakes exactly when some sample is over its limit.
- A puzzle is solved exactly when every waiting whale answers and no sleeper wakes.
- There's one answer for each whale that answers, made from such a whale's tune, and one grumble if
  anyone wakes. Otherwise there's no reply. How the replies sound is only tested.

**Wins and stars**

- Only singing records a call, and only after a sound has been played. That the sound was the whole
  call, from the buoys that are judged, is only tested.
- A call wins its own puzzle exactly when it's a solution, and takes no win or star away.
- A win earns a star exactly when neither the tab nor the logbook has the puzzle as helped. Saved
  buoys with no record of help earn none. That tips, shown solutions, Undo, Redo, tabs and damage
  keep that record right is only tested.
- Moving or tuning a buoy clears no help. It leaves the puzzle helped if it was helped as the tab
  showed it, or when the pointer took hold. That the page knows those two is only tested.
- Recording the buoys, or which puzzle is open, changes no win or star, and no other puzzle's buoys
  or help.

**Kept buoys**

- Keeping records exactly the buoys that it's given, as helped if the tab or the logbook has the
  puzzle as helped, and not otherwise. It changes nothing else in the logbook.
- Recording a call, the buoys or the open puzzle changes no kept set. That only the Keep button
  replaces one, and that it leaves the chart alone, is only tested.
- A kept set can come back exactly when it has buoys and the limits allow them.
- Bringing a set back gives exactly its buoys, and clears no help. If that changes the buoys, the
  set's help comes back too. That it's the set last kept in this puzzle, and that one Undo takes it
  back, is only tested.

**Tips**

- There's a tip exactly when the buoys don't solve the puzzle, and never more than six in a row.
  Tips rely on the puzzle's shown solution, and that the voyage's ten solutions work is only tested.
- A tip changes or moors just one buoy. If it doesn't solve the puzzle, it puts one more of the
  solution's buoys in place.
- A tip's figures and verdict are the ones that the whales give once it's taken. That the called
  whale's figure is its faintest note is only tested, here and on its tab.

**Buoys and puzzles**

- There are never more buoys or rests than the limits allow, and every buoy is on the sandbank. A
  change to a buoy that keeps to the limits is always made.
- Hauling in removes just the newest buoy, and mooring leaves the others as they are. That mooring
  adds one is only tested.
- The buoy that's picked for a point of the chart is the nearest to it, and the latest of any that
  tie. Finding the point that was pressed, and whether a buoy is within reach, is only tested.
- An arrow key takes a buoy in a straight line, and stops short only at the edge. Which key goes
  which way is only tested.
- Every shown solution has as many buoys as its puzzle allows.
- Each of the ten puzzles has just one waiting whale. None can be solved while a sleeper hears over
  a third of what that whale needs, even for one sample.

### Checked at run time

- Each time that an open-sea puzzle is made, it's checked that its solution works, that its first
  buoy doesn't, and that no sleeper's limit is over a third of the called whale's need. It's proved
  that a puzzle which fails this check is never offered. That one which passes is always found is
  only tested, for the first 60.
- Each tip is checked against the puzzle's limits. One that broke them would panic, and not be
  shown.

### Only tested

- The samples, and each note's measured loudness, match separate floating-point models on generated
  buoys, calls and cliffs. About 2% of a note can leak into the measure of another in its beat.
- The speaker gets the samples of the whale that you're listening as, and then the replies. A call
  that's stopped, changed or left isn't judged, and the ten puzzles' answers aren't clipped.
- What comes out is that sum, at one gain, after a fade-in of a few hundredths of a second.
  test/sound.mjs compares puzzle 1 with a model sample by sample. It renders offline, so it doesn't
  try a sound card or a browser's autoplay rules.
- Each of the ten puzzles can be solved, and the hints of 1, 4, 5, 7 and 8 are followed to a
  solution. The open sea's first three keep their whales, and Previous reaches each.
- A tip picks the slider that hearing out every step finds, on 60 near misses and each kind of tie.
  Its shortcuts agree with the whales on generated input. The search puts back any one buoy that's
  taken from a solution, in the first 14 puzzles. Five of the slowest tips take under two seconds.
- Undo, help and kept sets keep their rules while two tabs play at random. Just the undamaged parts
  of a generated logbook are read and saved again.
- The rules for presses and fingers are tried with Chromium's emulated touches, and not with a pen
  or a real phone.
- The figures, plots, tips and controls are read back, and the layout is tried in windows down to
  320 wide. No real screen reader has been tried.
- For the ten solutions, the water's glow is within 8 of the true loudness at the spots that are
  tested, or 25 by a cliff. All beats gives each spot its loudest beat, in five puzzles. In puzzle
  4, its light is within about 5% of that beat's, with no hard edge between colors.

## The rules

These three come from SPEC.md.

1. **What's heard at a whale is the same sum of delayed arrivals that judges it.** It's one list of
   whole-number samples, which is played at one fixed gain for every whale. The whales' replies come
   after it.
2. **A whale answers only when every note is loud enough and in the requested order.** This is read
   strictly: an extra loud note, or a chord of two loud notes in one beat, gets no answer. Pauses
   and faint notes don't matter.
3. **Each buoy contributes one direct arrival per note,** and one echo if there's a cliff.

### Calls and puzzles

- A puzzle is solved by singing a call that the whale answers and that wakes nobody. A sleeper wakes
  if the sound is ever over its limit, though the whale still answers. Changing a buoy while the
  call is sung stops it.
- A note's loudness is the rounded whole number that the page shows, and that's what is judged. So
  79.7 meets 80.
- A buoy rests for whole beats.
- **No puzzle is solved while a sleeper hears more than a third of what the called whale needs,** in
  the voyage or the open sea.
- **Every open-sea puzzle that's been solved can be opened again,** and its number always gives the
  same puzzle. Open sea goes on to the next one that isn't solved. Previous opens the one numbered
  just before, solved or not, with its own buoys, help, kept set and star. It's disabled in Open
  sea 1, and the ten puzzles don't have it.

### The water and the plots

- The water shows one beat. Under All beats, each spot is as bright as in its loudest beat, and the
  colors blend where another beat is over a quarter as loud.
- Where two notes share a beat, the called whale's plot of the whole call shows each one's own
  loudness. A sleeper's shows their sum, since that's what wakes it. The close-up's "=" lane shows
  the sum for both, and in such a beat only a sleeper's has a dashed line.

### Presses and fingers

- **A press acts on what it was aimed at.** Undo, Redo, Moor, Haul in, Start over and Bring back are
  in a toolbar above all that they change, so none of them moves as buoys, tips and outcomes come
  and go. The page leaves room at its foot rather than scroll back.
- A press that's within reach of several buoys takes the one whose center is nearest, and a click
  or a tap gives that one the focus. A tie goes to the later letter. The press counts as on the
  nearest whole unit of the chart.
- **A held buoy follows only the finger that holds it, until that finger lifts.** Another finger
  that comes down meanwhile moves no buoy or slider, but the keys still work. Opening another puzzle
  lets go of a buoy or a slider.
- **Scrolling never changes a buoy.** A finger or a pen sets a slider only by a tap, or once it has
  gone over 15 pixels sideways, and farther that way than up or down. A swipe stops no call,
  withdraws no tip and leaves Undo alone, and so does a touch that stops a gliding page.

### Undo

- A run of changes to one buoy's place, delay or volume, such as a drag, is one step. Singing ends a
  run, and Keep neither ends one nor is a step.
- Each change of a rest is its own step, even in one drag. So is a tip's Do it, and **one Undo takes
  back a Bring back.** Clearing the help is a step, even if the buoys were the first ones already.
- Undo is cleared by a reload, by leaving the puzzle, and by another tab's change to the same
  puzzle. Another tab's Start over counts as such a change, and its offer of a tip doesn't.

### Kept buoys

- **Bring back gives exactly the buoys that were last kept in that puzzle, and never another
  puzzle's.** It's a change to the buoys like any other.
- **Keep never changes the buoys on the chart,** and doesn't stop a call.
- Each puzzle has one kept set. It lasts through reloads, other puzzles, Start over and Bring back,
  until Keep replaces it.
- The page says that the buoys are kept for as long as they're the kept ones. Bring back is disabled
  then, and when nothing is kept.

### Tips

- **Taking every tip solves any puzzle, from any buoys, within six tips.**
- **A tip's figures and verdict are exactly what the page shows once it's taken.**
- A tip says what's wrong, by whale and note, and proposes a change to one buoy, within the puzzle's
  limits. The same buoys always get the same tip. If they solve the puzzle, it only says to sing.
- If moving one slider would solve the puzzle, that's the tip. The fewest steps win. Ties go to the
  earlier buoy, then to delay, volume and rest in that order, and then to the lower value.
- Otherwise it looks for one buoy, moved or newly moored and retuned, that solves it. Failing that,
  it's a step toward a solution, and says so. That step gives one more buoy its place and settings
  in the shown solution, mooring before it moves any, and the figures can get worse on the way.
- No tip hauls a buoy in. Every shown solution uses them all, and where hauling one in would solve
  the puzzle, so would its volume slider.
- Do it makes the change, and shows the next tip if one is needed. A tip never sings. Any other
  change to the buoys, in any tab, withdraws it, and so does leaving the puzzle.

### Help and stars

- **Buoys that a tip or a shown solution gave never earn a star,** through Undo, Redo, Bring back,
  reloads, tabs or damage.
- Singing a solution while the puzzle isn't helped earns its star. A helped win is still a win, and
  can be played again for the star. **A star is never taken back.**
- A puzzle is *helped* once a tip proposes a change or a solution is shown, even if that's declined
  or undone. Only Start over clears that. So to earn a star with a set that was kept before a tip,
  press Start over and then Bring back.
- Whatever comes back from before a Start over brings its help with it, until the next Start over.
  That happens when:
  - Undo or Redo brings back helped buoys;
  - Bring back gives a set that was kept while the puzzle was helped;
  - a buoy or a slider that was held before the Start over is changed afterward;
  - a tab that has missed the Start over moves or tunes a helped buoy that it still shows.

### The logbook and tabs

- The browser's logbook remembers the buoys, help, kept sets, wins and stars, and all of its tabs
  share them. A tab that has missed another's change and presses Keep keeps the buoys that it was
  showing, and then catches up.
- A saved win stays a win, but saved buoys are judged by today's limits. Wins from before there were
  stars have none, and buoys that were saved then count as helped.
- **Damage to one part of the logbook never costs another part, and never gives a win.**
  - A puzzle whose saved buoys can't all be read starts from its first buoys, and keeps its win.
  - An unreadable win or star is dropped alone, so each can outlast the other.
  - Saved buoys or a kept set whose record of help is damaged count as helped.
  - A kept set that can't be read, that breaks its puzzle's limits or that has no buoys counts as
    nothing kept.
  - If the last opened puzzle can't be read, puzzle 1 opens.
  - If a puzzle's buoys are saved or kept twice, the first that can be read is used. If its help is
    listed twice, it's helped if either says so.

## Limits

### The sea and the tips

- The sea is a simple one. It's flat, a cliff is a straight mirror, sound fades gently with
  distance, and whales cast no shadows.
- The water's glow is an approximation by steady waves, and judges nothing. The patch under a whale
  can be off by about 20, even with no cliff.
- All beats paints every beat that it blends. The busiest that was tried takes about 9 ms a frame,
  where puzzle 4 takes 4.
- The search for one buoy to move or moor can miss. It tries places on a grid 3 units apart, where
  the sea is 720 wide, with every delay and rest. It ranks them by steady waves, and hears out only
  the best 100.
- The page stands still while a tip is worked out. The slowest that was found takes about 0.3 s, or
  1.2 s with the processor slowed fourfold. It hasn't been tried on a real phone.
- Copying a solution or a tip by hand, after Start over, can't be caught.

### The controls

- Undo isn't saved, so buoys that Start over, Bring back or a shown solution replaced are gone once
  it's cleared. Nothing brings back a kept set that Keep has replaced.
- If a finger that's already sliding goes on while another drags a buoy, each movement is its own
  step of Undo.
- A mouse can press Undo while a finger holds a buoy.
- On a phone, the toolbar scrolls away with the brief, so Undo can be a swipe from the last sliders.
- There's no list of the open sea's solved puzzles, so going a long way back takes a press of
  Previous for each.

### Saving

- Text that isn't a logbook at all starts afresh. That's anything but a JSON object, so it includes
  a logbook that's cut short.
- A value that's changed to another valid one can't be told from a real save.
- A saved or kept buoy whose delay, volume or rest is missing or misspelled gets that setting's
  default, and doesn't count as unreadable.
- A tab that still runs a version from before there were stars drops them when it saves. The wins
  stay, and all saved buoys then count as helped. One from before Keep drops the kept sets.
- A browser has no lock on its storage, so of two saves within a few milliseconds, one may be lost.

## The code

site/src/rules has the rules, with no vars or views. Start at hearing.stet, and for tips at
tip.stet. There, attempt.stet says how help stays with the buoys, records.stet has the logbook's
record with its wins and stars, and salvage.stet reads a damaged one.

The files in site/src hold the state:

- course.stet has which puzzle is open, and sailing.stet opens another.
- game.stet keeps that puzzle's buoys and help in step with logbook.stet, the browser's storage.
- changes.stet changes the buoys, keeping.stet keeps them, and history.stet has Undo's steps.
- holds.stet has what the pointers are holding, and dragging.stet follows a buoy's drag.
- viewpoint.stet has the whale and beat on show, advice.stet the tip, and playback.stet the call.

app.stet and site/src/views draw it, and views/slider.stet decides what a touch on a slider does.
Each file's tests are beside it. Those of help and stars are in game.tests, and playing.tests has
what the page tests share.

The page uses Stet's look, icons, tabs, dialog, tooltips, shortcuts and extra/undo. It leaves out
extra/zoomable, since the whole sea has to stay in view and a drag moves a buoy; extra/data_table,
since the buoys' rows are sliders with nothing to sort or filter; range_slider, which has two
thumbs; and toasts, since an outcome, or the word that the buoys are kept, should stay until the
buoys change. A tip isn't a dialog, since that would cover the chart and lock it.
