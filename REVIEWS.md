# Reviews

## 2027-01-08, of 67732d3

One bug was found. Eighths are counted from 1.

### Bug: dragging a part's last note across another panics, and erases the note that it crossed

**Input.** Start from An empty street, with the lead chosen. Click C4 on eighth 1, E4 on 3 and
G4 on 5. With the cursor still on G4, press Enter, ↑, ↑, ←, ←, ←, Enter.

**Right answer.** The lead is C4 on 1, A4 on 2 and E4 on 3. The note was let go on an empty eighth,
and README.md says that every note which doesn't sound at the same time as the one put down is kept.
The same keys with the three ← first do give that.

**What it did.** The third ← panics with "index out of range", and the page says "Something went
wrong." The note sticks on eighth 3, and Enter saves C4 on 1 and A4 on 3. **E4 is gone.** Undo brings
it back, but not after a reload.

The mouse does it too, on the first screen. In Morning Market, drag the lead's last note (D5 on
59–62) in a straight line to G4 on 29. It should land on 29–32 and change nothing else. Instead it
sticks on 57–60, each later move panics, and the release erases the B4 on 57–58.

It also happens in a stall (Mangoes, As written: drag C5 on 8 to G5 on 2, and it never arrives), and
to a lead's last note but one, when that covers two others. Each time, the pointer had left the
note's own row.

### For the owner to decide

These were all seen. README.md names all but the last, and each could cost someone work.

1. **With the browser's storage full, Start from… can destroy a saved song.** It's refused at first.
   But draw one note, which can't be saved, and choose An empty street. That opens, and is saved over
   the song. After a reload the song is gone, and isn't in Earlier songs. The page said that the
   changes couldn't be saved, but not that the saved song would go.
2. **One unreadable entry empties all of Earlier songs,** with no notice. I damaged one of two by hand.
3. **Trying tunes pushes out earlier songs.** Each one that's opened takes a place, so eleven tries
   at a file, a part or a bar leave none of the songs that were listed before.
4. **A shorter Length loses chords with no warning** if the lead isn't cut. Going from 16 bars to 8
   silently lost an F minor in bar 13.
5. **A click cuts a lead that's switched off, and can't be seen.** With Morning Market's lead off,
   a click on C3 at eighth 2 cut its E5 from 1–3 to 1. The lead is the part that's chosen at first.
6. **A folded note can break up a clear one.** A stall has C3 on 1–8 and C4 on 3, under a lead of C4
   on 3. It plays C3 on 1–2 and 3–8, though the figures count the long note as untouched.
7. **A slightly rolled chord gives a tune its bottom note.** C4, E4 and C5, struck 4 ticks apart at
   480 to a quarter, open as C4.
8. **A click on an empty cell can erase the note beside it.** With Silk chosen in Morning Market, As
   written, a click on F4 in bar 1 erases the whole-bar E4, which is where a new note would snap to.

### What was tried

The built page was driven in Chromium. These showed nothing else:

- 200 random songs of 8 to 32 bars, As written and Making way, with Let ring, muting and every
  permit. The downloaded MIDI and the figures matched a separate model of README.md's rules. So did
  the MIDI of the densest song, which has 75,264 notes.
- 1,250 random drags, keys and changes of setting, some while playing, and 15 leads that were
  exported and opened again.
- 150 damaged or cut files, a hymn with a pickup and a short last bar, odd names, extreme ticks and
  huge bar numbers.
- Twelve songs put away, reopening the oldest, two tabs, a killed browser, and shortcuts in fields.
- Playing 32 bars at 180 bpm, with every stall ringing, while the clearance and the signal changed.
  No tone was sent late, though a few eighths were stretched by up to 0.11 s. Nothing was heard by
  ear, and no MIDI file came from a music program.

## 2027-01-08, of c09aa43

A second look at the same code, where the review above didn't look. **No new bug was found. The one
above is still open:** its keys still panic and erase the E4.

### For the owner to decide

These were all seen, and go on from the list above. Undo mends each, but not after a reload.

9. **A double click in a menu or the dialog goes through, and writes in the lead.** The first click
   closes it, and the second lands in the market. At 1400 × 1000, a double click on Length's "16 bars"
   turned Morning Market's B4 on 57–58 into A4 and B4. One on an earlier song opened it, and then
   replaced its E5 on 52 with B5. The dialog's Open does it too, when the market is behind it.
10. **A finger that means to scroll or zoom writes a note.** Where the main pointer is a mouse, as on
    a laptop with a touch screen, the lead is chosen at first. A swipe up from A2 on eighth 2 scrolled
    nothing, and cut Morning Market's E5 from 1–3 to 1. On a phone, a pinch writes once a part is chosen.
11. **A drag that seems to do nothing can change other bars.** In Morning Market with the lead off,
    drag Silk's D4 in bar 2 up one row. It snaps back to D4, but Silk's F4 becomes C4 in bar 5 and D4
    in bar 7. Nothing says so.
12. **Make up a tune doesn't keep the lead that it replaces,** and gives no notice. Open a tune…, just
    above it, puts the song into Earlier songs. One press and a reload lose a lead written by hand.
13. **One doubled strike in a file lengthens every later note of that pitch.** A file of five quarter
    notes, whose first C4 is struck twice and let go once, gave C4 on 1–4, 9–16 and 25–160 for 1–2,
    9–10 and 25–26. The song grew to the track's 20 bars. That follows from README.md's rules.
14. **A waltz opens as 4/4 if an earlier track says 4/4.** With 4/4 in track 1, and 3/4 and the notes
    in track 2, both at tick 0, it opens with no warning. README.md doesn't say that the earlier wins.

### What was tried

The built page was driven in Chromium, with its own mouse, key and touch events.

- 150 random songs, at three widths and scrolled at random. The cloths and tails that were drawn, 841
  captions, and where 1,347 drags and clicks left a note all matched a separate model. The exception
  was one panic, on a stall's last note, which is the bug above.
- 120 good MIDI files of both formats and eight resolutions, with loose timing, triplets, chords,
  lyrics, controllers, pickups and short last bars. The lead, tempo, length and counts matched a model.
- A phone, upright and on its side: taps, drags, a cancelled touch, ten earlier songs and long part
  names. Forty parts by keyboard, Japanese typed into a name, and all 200 steps of Undo.
- Going Back to the page, or waking a frozen tab, after another tab had changed the song. Closing a
  tab just after a change, two crashes running, and a browser that blocks storage. Nothing was lost.
- Eight minutes of Rush Hour, three of them in a hidden tab. It kept time, and stayed under 440 MB.
  Six ringing stalls of four-note chords didn't clip.
- Following the train round the song's end. At 1,100 pixels wide, an 8-bar song's last few eighths
  are out of view and aren't followed. Drawing while 32 bars played stretched an eighth from 0.22 s
  to 0.26 s, and to 0.54 s with the processor slowed four times.

Still not tried: listening by ear, a file from a music program, a real phone, a screen reader, and
any browser but Chromium.
