# Calling One Whale

A listening puzzle. Moor a few singing buoys, and set their delays and volumes so that their call
comes together at one distant whale and cancels at its sleeping neighbors. There are ten puzzles,
and then an open sea of generated ones. The page synthesizes all of its sound.

It's written in Stet, whose pages are experimental. It has been tried only in Chromium.

    stet run --watch    # serves the page, and needs Node 22.15 or later
    stet test           # needs Chromium
    stet prove

## Playing

- Drag a buoy about the sandbank, or move it with the arrow keys. Bright water is loud.
- Pick any whale to see its arrivals lined up, and press **Listen** to hear them as you tune.
- Press **Sing the call**. The puzzle is solved if the whale answers and nobody wakes. Changing a
  buoy on the way stops the call.
- **Hint** can also show a solution, and **How to play** lists the keys. The browser remembers your
  buoys and what you've solved.

## The rules

- **Each buoy contributes one direct arrival per note,** and one echo if there's a cliff.
- **What's heard at a whale is the same sum of delayed arrivals that judges it.** It's one list of
  whole-number samples, which is played at one fixed gain for every whale. The whales' replies come
  after it.
- **A whale answers only when every note is loud enough and in the requested order.** This is read
  strictly: an extra loud note, or two loud notes in one beat, gets no answer. Pauses and faint
  notes don't matter.
- A sleeper wakes if the sound is ever over its limit.

The sea is a simple one. It's flat, a cliff is a straight mirror, sound fades gently with distance,
and whales cast no shadows.

### Proved

- Each note of each buoy arrives exactly once directly, and exactly once by the cliff if there is
  one, and nothing arrives that no buoy sang. Each is late by its buoy's delay plus its route's
  length. Working out that length, and the fading, is only tested.
- Every sample at a whale is the sum of that whale's arrivals, and none of them is cut off. The
  shape of a single arrival's wave is only tested.
- A whale answers exactly when the loud enough notes that are measured in those samples are its
  tune, one after another. The measuring is only tested.
- No whale sleeps through a sample that's over its limit.
- There are never more buoys or rests than a puzzle allows, and every buoy has passed the test for
  being on the sandbank.

The proofs cover calls that return, and don't rule out a panic.

### Only tested

- The samples match a separate floating-point model, on generated buoys, calls and cliffs.
- The page hands the speaker the samples of the whale that you're listening as. That test has a fake
  speaker. Web Audio's real output was measured once by hand, and matched the page's figures.
- The figures, plots, controls, saving and Undo.
- Each of the ten puzzles can be solved. An open-sea puzzle's solution is checked each time that
  it's made, and that the search for one ends is tested for the first 60.
- The water's glow is an approximation by steady waves, and judges nothing. In the tests it's within
  8 of the true loudness, or 25 by a cliff, where one buoy at full volume is 100.

## The code

site/src/rules has the rules, with no vars or views. Start at hearing.stet. The files in site/src
hold the state, and site/src/views draws it.

The page uses Stet's look, icons, tabs, dialog, tooltips, shortcuts and extra/undo. It leaves out
extra/zoomable, since the whole sea has to stay in view and a drag moves a buoy; extra/data_table,
since the buoys' rows are sliders with nothing to sort or filter; and toasts, since an outcome should
stay until the buoys change.
