# Reviews

## 2027-01-08, at efcf724

One small bug was found. Nothing that was tried lost an attic, miscounted a drop or panicked.

### What was tried

It was all done on the built page, in headless Chromium. No real phone was used, and nothing was judged by ear.

- **A separate model**, written for this review, agreed with the page through 2,040 random steps in 34 random attics. The steps were beats, edits, repeats, Undo, Redo, cues, plans and Hear it. It compared the counter, the tally, the timeline's spills, the drips' notes, the cues and the size advice. It also checked 179 searches for a plan against playing every allowed plan.
- **The repeat's box**, with real keys, clicks and taps at five window sizes: its limits, odd text, retyping after Undo, another tab's change while it has the focus, and leaving it for another control.
- **Replacing saved work and getting it back**: a link over one's own attic, Undo and Redo, a reload, the browser's Back and Forward, a second tab and a frozen tab.
- **Timing**, on a real clock at 300 beats a minute. Going round took no longer than another beat, with 1 pan or 36.
- **The sound's check.** In a copy whose speaker drops every ring and chord, all five tests in test/sound.mjs fail, as the ticket asks.

### Bugs

**1. Taking away a dry pan that no water reaches can change the chords that other pans play.**

- Input: open `?attic=120-major-h0.1.0-h4.1.0-p1.3.8.copper.16.75.down-p2.1.0.iron.64.100.down-p3.1.4.brass.40.100.down-p4.0.0.tin.4.100.down-p5.0.4.tin.4.100.down`, and play 6 beats. Splashes of 4 drops land in pans 2 and 3 together. Pan 2 plays the run, and the chord is E3, B3, A4. Take away pan 1, which stands alone in the far corner. Start over, and play 6 beats again.
- Right answer: the same run and chord. Pan 1 never holds a drop or makes a sound, and README.md's rule is "Editing disturbs nothing else". Either pan may lead when splashes are equal, but pan 1 has no part in that.
- What it did: pan 3 played the run, and the chord was D3, A3, F♯4. The chords on beats 10 and 14 changed too. Clicking shelf 4, column 9 puts pan 1 back with all its old settings, but the new chords stay, even after a reload. So two attics whose settings are all the same play different music. It also happened in an attic built by clicks from A bare attic, with the sizes and rhythms left as they come.

### For the owner to decide

README.md names the first three, so they aren't counted as bugs.

1. **Should a plan keep a cue that's after the repeat?** In Evening shower, give pan 7 cue 97, which is met, and pan 2 cue 48. Repeat after beat 64, and use pan 2's plan, "size 8 to 10". Clear the repeat, and cue 97 is now missed. The plan gave no warning.
2. **With a repeat, should the size advice say that it may hold only this time round?** In Evening shower, repeat after beat 40, play 20 beats, and ask for pan 2 to tip on beat 30. It offers size 5, which does tip then. On every later time round it tips on beats 12, 24 and 36 instead. Size 13 would tip on beat 30 in all of those.
3. **Should Undo after opening another attic start dry?** Repeat Evening shower after beat 64, open Downpour, play 100 beats, and press Undo. Evening shower comes back on beat 100, with 139 of Downpour's drops in the air.
4. **Does the fullest attic have to keep time?** With 36 pans and 9 holes dripping on every beat at 300 beats a minute, some runs had uneven beats. With every pan tipping on every beat, two runs of 15 seconds played 74 and 48 of their 75 beats. That was in a headless browser on 4 cores, so a real screen may do better.
