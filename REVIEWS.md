# Reviews

## 2027-01-08, at efcf724

One small bug was found. Nothing that was tried lost an attic, miscounted a drop or panicked.

### What was tried

It was all done on the built page, in headless Chromium. No real phone was used, and nothing was judged by ear.

- **A separate model**, written for this review, agreed with the page through 2,040 random steps in 34 random attics. The steps were beats, edits, repeats, Undo, Redo, cues, plans and Hear it. It compared the counter, the tally, the timeline's spills, the drips' notes, the cues and the size advice. It also checked 179 searches for a plan against playing every allowed plan.
- **The repeat's box**, with real keys, clicks and taps at five window sizes: its limits, odd text, retyping after Undo, another tab's change while it has the focus, and leaving it for another control.
- **Replacing saved work and getting it back**: a link over one's own attic, Undo and Redo, a reload, the browser's Back and Forward, a second tab and a frozen tab.
- **Timing**, on a real clock at 300 beats a minute. Going round took no longer than another beat, with 1 pan or 36.
- **The sound's check.** In a copy whose speaker drops every ring and chord, all five tests in test/sound.mjs fail, as the ticket asks.

### Bugs

**1. Taking away a dry pan that no water reaches can change the chords that other pans play.**

- Input: open `?attic=120-major-h0.1.0-h4.1.0-p1.3.8.copper.16.75.down-p2.1.0.iron.64.100.down-p3.1.4.brass.40.100.down-p4.0.0.tin.4.100.down-p5.0.4.tin.4.100.down`, and play 6 beats. Splashes of 4 drops land in pans 2 and 3 together. Pan 2 plays the run, and the chord is E3, B3, A4. Take away pan 1, which stands alone in the far corner. Start over, and play 6 beats again.
- Right answer: the same run and chord. Pan 1 never holds a drop or makes a sound, and README.md's rule is "Editing disturbs nothing else". Either pan may lead when splashes are equal, but pan 1 has no part in that.
- What it did: pan 3 played the run, and the chord was D3, A3, F♯4. The chords on beats 10 and 14 changed too. Clicking shelf 4, column 9 puts pan 1 back with all its old settings, but the new chords stay, even after a reload. So two attics whose settings are all the same play different music. It also happened in an attic built by clicks from A bare attic, with the sizes and rhythms left as they come.

### For the owner to decide

README.md names the first three, so they aren't counted as bugs.

1. **Should a plan keep a cue that's after the repeat?** In Evening shower, give pan 7 cue 97, which is met, and pan 2 cue 48. Repeat after beat 64, and use pan 2's plan, "size 8 to 10". Clear the repeat, and cue 97 is now missed. The plan gave no warning.
2. **With a repeat, should the size advice say that it may hold only this time round?** In Evening shower, repeat after beat 40, play 20 beats, and ask for pan 2 to tip on beat 30. It offers size 5, which does tip then. On every later time round it tips on beats 12, 24 and 36 instead. Size 13 would tip on beat 30 in all of those.
3. **Should Undo after opening another attic start dry?** Repeat Evening shower after beat 64, open Downpour, play 100 beats, and press Undo. Evening shower comes back on beat 100, with 139 of Downpour's drops in the air.
4. **Does the fullest attic have to keep time?** With 36 pans and 9 holes dripping on every beat at 300 beats a minute, some runs had uneven beats. With every pan tipping on every beat, two runs of 15 seconds played 74 and 48 of their 75 beats. That was in a headless browser on 4 cores, so a real screen may do better.

## 2027-01-08, at 64e3307

This review looked where the one above didn't, and found one small bug. The bug above wasn't tried again, since no code has changed.

### What was tried

It was all done on the built page, in headless Chromium. No real phone was used, and nothing was judged by ear.

- **Moving things.** 600 random drags, clicks, Shift with an arrow, Delete, Undo and Redo agreed with a separate model, and the drops always added up. They used real mouse, touch and key events, at three window sizes.
- **Doing something twice.** A double click or double tap deletes no earlier attic, even where the question's Delete appears under the pointer. It did no harm on a lane, a ready-made attic, or the buttons for sizes, cues and plans.
- **Shortcuts** stay out of the way in the Attics menu, the tuning list and the dialog of earlier attics.
- **Odd text**: 17 typed beats, 15 links and 10 names. Nothing panicked, and no markup got through.
- **Storage** that's blocked, full, or full and then freed. A slow second tab wrote nothing back while the first dragged a slider and changed attics.
- **A long evening.** Downpour played for seven minutes on the real audio clock, without drifting or piling up audio nodes. A hidden tab kept time for 45 seconds, with the rain's sound on or off. At beat 100,000 the tally, the timeline and the advice still worked, and the page fit a width of 320 pixels.
- **Several searches.** Seven at once each gave their own pan an answer. The hardest took 5.6 seconds alone, and 6.1 after seven others had been withdrawn.

### Bugs

**1. Sliding "Drips every" down and back changes the hole's starting beat.**

- Input: in Evening shower, give pan 2 cue 18, which is met. Select the hole over column 4, which drips every 3 beats, starting on beat 2. In one drag, slide "Drips every" down to 1 and back to 3, and let go.
- Right answer: the attic as it was. The slider ended where it began, and "Starting on" wasn't touched. README.md says that "changing one setting leaves the rest alone". A start has to be pulled back when it doesn't fit the gap that's chosen, but beat 2 fits a gap of 3.
- What it did: the hole now starts on beat 1, pan 2 tips on beat 17, and its cue is missed. That's saved, though Undo takes it back. The arrow keys do the same. So does a finger that overshoots: the hole over column 8 keeps its start on beat 3 if its gap goes straight from 8 to 4, but starts on beat 2 if the drag touches 2 on the way.

### For the owner to decide

1. **Should the music keep time while a slider is dragged on a slow computer?** With Chromium's processor slowed four times, play Evening shower and drag pan 5's Size to and fro with the mouse for four seconds. It played 3 of 11 beats, and stood still for over two seconds. Downpour played 4 of 18. Dragging Volume lost no more than a beat, and dragging Size by touch lost few or none. At full speed Downpour kept up, even with 36 pans.
2. **When storage is full or blocked, should Attics still list what was made in this visit?** Change Evening shower, open A bare attic, poke a hole, and open Downpour. Attics lists the first attic that was made, but not the second, which only Undo brings back. The page does say that changes couldn't be saved, but once that's dismissed, it doesn't say so again when the second attic is left out.
3. **Should a tap at the foot of a pan select it on a phone?** At a width of 390 pixels, the bottom fifth of a pan's number lies over the place below. Tapping there on pan 2 of Evening shower sets out a new pan. A touch that starts just inside the pan's place and slips 3 pixels over the edge moves the pan down a shelf. Undo mends both, and a real phone may be more forgiving.
