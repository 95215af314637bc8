# Make Way for the Melody

A web page for arranging backing loops around a tune. The loops are market stalls, and the lead is a
railway laid through them. Backing notes fold out of the train's way like awnings, and spread out
again behind it. The page synthesizes its own sound.

It's written in Stet, whose pages are experimental.

    stet run --watch      # serves the page, and prints its address
    stet prove            # proves the rules
    stet test             # runs the tests, some of which need Chromium
    stet test --scripts   # also tries real sound, huge files, full storage, double clicks and a crash

## Using it

- Press **Play**, and flip the signal between **As written** and **Making way**. The **Clearance**
  slider sets how much room the lead gets. Point at an awning to read what it does, and why.
- Choose a part beside **Write**. Drag to draw, move or stretch a note, and click one to erase it.
  A shortened awning is stretched by the end of its cloth or of its outline, and the written note
  ends where you let go, unless that's the eighth that you took it by. The keyboard can do the same,
  as the guide at the foot of the page says.
- A song is 8 to 32 bars of eighth notes from C2 to C6, with a chord over each bar and up to six
  stalls. A stall's booth sets its sound, the length of its loop and the changes that it permits.
  A shorter loop loses its later bars, and the page warns if that costs any notes.
- **Let ring**, in a stall's booth, works like a piano's pedal that's lifted at every bar line.
- **Start from…** has three examples, an empty street and your earlier songs. **Make up a tune**
  lays a new lead, and **MIDI** downloads the version that you're hearing. The song is saved in the
  browser, where it outlasts a crash.
- **Length** sets the number of bars, and pressing a bar's number plays from there. **Open a tune…**,
  in the lead's booth, takes the lead from a MIDI file.
- **Undo** goes back up to 200 steps. Each drag of a slider is one, and so is a run of arrow keys.

While the music is stopped, every fold shows at once. While it plays, an awning is drawn folded only
near the train, but the figures under the market still count the whole song.

## The rules

1. **No backing note sounds within the clearance of the lead.** A note at exactly that many
   semitones is in the way, so a clearance of 0 still clears unisons. This holds in Making way, from
   the first eighth that's played with those settings. As written lets you hear it broken.
2. **Each note gets the gentlest permitted change that clears the way.** From the gentlest, it's:
   - left alone;
   - cut at its end, or brought in late, by as little as possible, if at least half of it is left;
   - moved an octave down, or else up;
   - moved to the nearest note of its bar's chord that's less than an octave away, or the lower of two;
   - cut or brought in late with less than half left, whichever leaves more, and cut if they tie;
   - dropped, which is always permitted.
3. **Removing the lead restores every stall's original notes exactly,** whether it's switched off or
   erased. For a stall that follows the chords, those are its loop's notes as fitted to each chord.
   A note takes the nearest note of the chord that it starts under, or the higher of two. With Let
   ring on, they ring in full again.
4. **A song that Start from… replaced can be opened again exactly,** until ten others have been put
   away after it.
5. **Every note of an opened tune is a note of the chosen part.** It starts within half an eighth of
   that note, and has its pitch but for the one octave shift. A lead that this page exported comes
   back note for note.
6. **No file, however damaged, breaks the page or changes a stall.** One that's refused or cancelled
   changes nothing.
7. **Let ring never changes a written note.** Switching it off gives back exactly the sound that
   there was, and a song in which no stall rings sounds and exports as it did before the switch.
8. **No drag breaks the page, or harms a note that it only passed over.** Where a note is let go
   settles the result, and putting it back where it was changes nothing.
9. **Start from… and opening a tune never cost you saved work of your own,** except by the list's
   limit of ten.
10. **A double click on a menu's choice does only what a single click does.**

The first three hold in every bar, at every length, wherever playing starts, and with Let ring on.

### Folding

- Each note is judged by itself, and is never moved outside C2 to C6. No note is cut at both ends,
  or both cut and moved.
- "Come in late" is a permit of its own, which doesn't depend on "Shorten a note". A late note keeps
  its end and its pitch, even across a bar line, and is struck at its new start. The figures count it
  as shortened.
- That permit is off in new stalls, and in songs that were saved before there was one. In the
  examples it's on for Silk, Lanterns and Umbrellas alone.
- Overtones don't count. Only a note's own pitch has to keep the clearance.

### Let ring

- A note rings on past its end to the next bar line, or until its stall strikes that pitch again, if
  that's sooner. One that ends on a bar line doesn't ring on, so nothing rings round into bar 1. In
  a stall that follows the chords, the pitches are those fitted to each chord.
- **In Making way, the ringing also stops where it would come within the clearance of the lead,**
  since rule 1 comes first. That needs no permit, and it doesn't start again once the lead has gone.
  As written, it rings on through the lead.
- A note folds by its written length, just as it would with the switch off, and then what's left of
  it rings. So a moved note rings at its new pitch, and a shortened or dropped one doesn't ring.
  Only a strike that's heard stops the ringing, so a note may ring for longer once the next on its
  pitch has moved away.
- The ringing is heard, and is in the MIDI file, as the same note held longer.
- It's drawn as a paler tail on the awning. A tail can't be grabbed: writing treats its cells as
  empty.
- The figures count each note once, by its fold, so one that only loses its tail is untouched. As
  written, a note is red, and counts as crowding the lead, if it or its tail does.
- The switch is off in new stalls, the examples and songs that were saved before there was one. It's
  saved with the song, and flipping it is one step to undo. The lead has none.

### Length

- The examples have 8 bars, and so do songs that were saved before there was a Length.
- Added bars repeat the song's chords from bar 1, and have no lead. Shortening loses the later chords
  and cuts the lead there, with a warning if that costs a note or part of one, even of a lead that's
  switched off. Neither changes a stall's loop.
- Loops repeat to the song's end. The last repeat is cut there, and what's left counts as its
  original notes.
- Bars are as wide at every length. The market scrolls, and follows the train. It holds still under
  someone who's writing: while a part is chosen and the pointer or the keyboard's cursor is in the
  market, or on a touch screen whenever a part is chosen. It also waits while you reach for a sign.
- Pressing a bar's number plays from there to the end, and then from bar 1. A note that's held into
  that bar is heard from it. Play always starts at bar 1, and the music goes back there if the song
  is shortened from under the train.
- Writing, the figures, MIDI and Make up a tune cover the whole song.

### Opening a tune

It reads a Standard MIDI File of format 0 or 1. A part is one channel's notes in one track, apart
from drums (channel 10). You choose a part, and the bar to start from, which becomes bar 1.

1. Bars must be four quarter notes long, as they are if the file doesn't say. Only the first and the
   last may be shorter. A short first bar is a pickup, and is padded in front to a whole bar. A short
   last bar moves no note.
2. Each start and end goes to the nearest eighth, or the earlier of two. A note keeps at least one
   eighth.
3. Of notes that then start together, the one that began nearest that eighth is kept, and of those
   the highest. A note is cut where the next kept one starts.
4. Notes that then start before the chosen bar, or beyond 32 bars, are left out. The last is cut at
   that limit.
5. If what's kept doesn't fit C2 to C6, it all moves by the fewest octaves that make it fit. Nothing
   snaps to a key.

- The tune replaces the lead, and switches it on. The song grows to hold it, and never shrinks. The
  file's first tempo, if any, is rounded, held to 50–180, and becomes the song's. Stalls, existing
  chords and the clearance stay.
- The page says how many of the part's notes it took, how many it left out, and any octave shift.
- It's one step to undo. The song as it was goes into Earlier songs, just as with Start from…,
  including when there's no room. But a song that's exactly as the last opened tune left it is only
  a *try*, and another tune replaces it without putting it away. A reload forgets which that was.
- A file is refused, with the reason, if it's over 1 MB, damaged, not such MIDI, not timed in beats,
  or has other bar lengths. So is a choice that leaves no notes, or that no octave shift fits.

Where a file leaves room for doubt:

- 1 MB is 1,048,576 bytes. A file with nothing but drums is refused at once.
- 2/2 and 8/8 are four quarter notes long too. A pickup is a short time signature at the very start,
  which gives way to a whole one within a bar, and it counts as bar 1. A signature that only repeats
  the bar's length starts no new bar.
- A short last bar is a short time signature that begins on a bar line after at least one whole bar,
  if no other signature follows it and no note of any part starts after that one bar. Drums aren't a
  part, a note may be held past the bar, and there needn't be a pickup. Any other short bar is
  refused, and so is a bar of no beats.
- A note that's never let go ends with its track. If a key is struck twice before it's let go, the
  earlier note ends first. Of two notes that tie under rule 3, the longer is kept. Pedals and pitch
  bends are ignored.
- A part has its track's name, or else its number, and its channel too if the track has several.
- Unknown chunks, padding at the file's end and a track with no closing event aren't damage.
- A tune that leaves the song just as it was makes no step to undo, and puts nothing away. So it
  doesn't count as the last tune, or a song of your own could be taken for a try, and lost.

### Sound

- A change is heard from the next eighth that's sent to the speaker. A note that should then be
  sounding is struck there, even if all that's left of it is its ringing.
- If two notes of a stall overlap on one pitch, they sound as one, which is struck again where the
  later begins.
- There's no reverb, since a tail would linger in the lead's way. For the same reason, Play waits a
  moment for any tone that's still dying away, and a note that's written just after Stop waits for
  the music.

### Writing and saving

- A note that's drawn inside a longer one takes its tail.
- A note that lands in the same bar, on the pitch that it had there before any folding, keeps its
  pitch in every bar, just as if it had been dragged level. If it hasn't moved in time either,
  nothing changes, and there's no step to undo.
- When a click or a tap closes **Start from…**, **Length** or the tune's dialog, by a choice or from
  outside, the second half of a double click does nothing to what lay behind. That's a press on the
  same spot within half a second, or a later one that the system still counts as double.
- A saved song in which two stalls share a cloth can't be read, unless it was saved before cloths
  were checked. Then its stalls are dyed afresh.

### Earlier songs

- Whenever **Start from…** or a tune replaces a song, that song goes to the top of **Earlier songs**,
  in that menu, with its stalls' names and the date and time. The exception is a try that another
  tune replaces. An empty list isn't shown.
- The list keeps the ten newest, and outlasts a reload or a crash. A song that's just the same as one
  of the menu's built-in choices isn't listed. None is listed twice: it moves to the top.
- Choosing an entry opens it exactly as it was, and it stays listed. That replaces the open song like
  any other choice, and can be undone. Undo and Redo never change the list.
- The ten newest come first. If you choose the oldest of ten, and the song that it replaces is new to
  the list, the oldest opens but leaves the list. It goes back on when it's next replaced.
- If the browser has no room to put a song away, **Start from…** says so, and leaves both the open
  song and the saved one alone. Those two differ once a change couldn't be saved. Then the open one
  is put away, or the saved one if the open one wouldn't be.
- A browser that has saved no song, or only a built-in one, is never refused. If it can't save, the
  page warns of that, and the list lasts until a reload.

## What's proved, and what's only tested

No proof covers how the page handles the pointer, the screen, the speaker or the browser's storage.
And except where a line says "never panics", the proofs don't rule out a panic, which stops what you
were doing with "Something went wrong."

A song is folded into a *score*, the notes to be heard, which goes to the synthesizer or into a MIDI
file. These are **proved** for every song of any length:

- It has a score. Working that out always ends, and never panics.
- The first three rules hold of that score. What "gentlest" and "permitted" mean is in
  `rules/gentleness.stet`, which is written separately from the code that folds.
- A stall's original notes are every note of its loop, in every repeat, and no others. The last
  repeat is cut at the song's end. Each note has its written pitch, or if the stall follows the
  chords, the nearest note of its chord.
- Making way never changes the lead or a note that's clear of it, lengthens a note, or moves one to
  anything but its own octave or a chord note. It changes just one of a note's start, end and pitch,
  and changes the start only in a stall that may come in late. That's all before any ringing. A clear
  note can still be struck again, or have its ringing stopped, if another note of its stall moves
  onto its pitch.
- A stall that doesn't ring plays just those notes. One that does plays the same notes, with the same
  starts and pitches, and holds each from its end to the first bar line, the first strike of its
  pitch in that stall or, in Making way, the first eighth at which it would crowd the lead. No note
  rings into another bar.
- The pitches that are picked to sound at each eighth are just those that the score has then, for the
  lead and each stall that isn't muted. Each has its part's instrument, and no part has a pitch
  twice. In Making way, the backing's pitches keep the clearance from the lead's.
- The keys that are picked for a MIDI track at each eighth are just those of its notes. Each is struck
  as a note starts, and let go when its last note ends or it has to be struck again.
- Drawing, moving, stretching or erasing a note of the lead changes no stall, and doing so in a stall
  changes nothing outside it. The note that's put down goes in. No note is lost or changed but the
  one that was picked up, and those that sound at the same time as the one put down. A note that's
  dragged, and let go on the eighth where it was taken at the pitch that it had there, leaves the
  song exactly as it was. Which note a press picks up, which pitch it snaps to, and that it follows
  the drag to where it's let go, are only tested.

Of Earlier songs (rule 4), it's **proved** that a song which is put away goes to the top, unaltered
and with the time that was given. A built-in choice changes nothing. The list never has more than ten
songs, or one twice. No other entry is altered, and each goes down a place only when a song that
wasn't above it goes on top. It's dropped only by going down from the tenth place. That the browser
keeps the list is only tested.

Of a new length and an opened tune, these are **proved**:

- A new length repeats the chords from bar 1, cuts the lead at the end, and changes nothing else. A
  song that grows loses nothing.
- Any bytes at all are read or refused. That always ends and never panics. Nor does fitting a part,
  or laying it in a song. Just those over 1 MB are refused for their size.
- Going by the time signatures that were read, a file isn't refused for its bars if they're all four
  quarters long, or all but a short last one. A signature of any other length is allowed only as a
  short last bar, or at the very start. There it's padded so that the next signature begins at bar 2,
  and only that padding moves the notes.
- Every note of a tune is one that was read for the chosen part. It starts within half an eighth of
  that note, and has its pitch but for the one shift, and no smaller shift would fit. Wherever one of
  the part's notes starts in the 32 bars, the tune starts a note on the nearest eighth.
- A choice is refused only if no note starts in its 32 bars, or no shift fits the whole part.
- Laying a tune in a song changes only the lead, its switch, the tempo and the length. No stall or
  existing chord changes, and the song grows just as far as the tune needs.

The proofs stop there. These are **only tested**:

- Which notes each chord has, which the proofs take as given.
- That the player gives the speaker each eighth's pitches on time, and strikes a held one again just
  where a note begins. With a fake speaker, every note of a six-stall song is checked twice round,
  and the clearance is checked while the song is being changed.
- That the synthesizer plays what it's given. `test/listen.mjs` renders the built page's sound in
  Chromium, and measures it. Each instrument has to be within 15 cents at a low, a middle and a high
  pitch, and silent within 5 ms of a note's end. It also listens to a late note, the signal, taking
  off the lead, the end of a longer song, a ringing note, and Stop. Nothing judges the timbres or
  the mix.
- That the MIDI file holds the keys that were picked, for the version that's heard, every part that
  isn't muted and every bar. A separate reader reads generated scores back, note for note.
- That a song with no permit to come in late is exported as it was before there was one. The three
  examples are compared with that build's files, at every clearance.
- That an eight-bar song in which no stall rings is exported as it was before songs could be longer,
  or could ring, in the same way.
- That the Let ring switch changes nothing else, that the tails which are drawn are the ringing
  that's heard, and that they can't be grabbed.
- That a pickup is accepted, with or without a short last bar, and only if it's a single short bar.
- That a good file is read at all, with its own notes, names, tempo and time signatures, and that each
  bad file is refused for the right reason. The files are built by the tests, and none came from
  another program. `test/largest.mjs` gives the built page the heaviest that fit in 1 MB.
- Which of the notes that start together is kept, where each ends, and that notes which are left out
  never stand in the way of a shift. Those are compared with a slow model of the five rules.
- That an exported lead comes back note for note, and that a refused or cancelled file changes nothing.
- That Start from… or a tune puts away the song that it replaces, apart from a try, that an entry
  opens as it was, and that Undo and Redo leave the list alone.
- That no saved song is replaced without being kept (rule 9), as the storage fills and empties.
  `test/full.mjs` fills Chromium's real storage.
- That no drag panics or depends on the way that it took, and that a note which snaps back at another
  time in its bar keeps its pitch in every bar.
- That a double click or tap does nothing behind a menu (rule 10). `test/double_click.mjs` makes quick
  and slow ones over each kind of control.
- Playing from a bar, the scrolling, and the warning that a shorter song cut the lead.
- The drawing, the figures, the explanations, the controls, how a note trims those that it lands on,
  undo and saving. `test/crash.mjs` kills Chromium just after a change, and just after a song is put
  away.

These are **checked at run time**, when a song is read or changed: each stall has its own cloth, its
notes fit in its loop, and the lead plays one note at a time and ends within the song. A saved song
that breaks one can't be read. The page then warns of that, and opens the first example, or any song
that an earlier build left.

## Limits

The page has been tried only in Chromium, and never with a MIDI file from a music program.

**Writing and playing**

- A click on an empty cell erases a note that's where the new one would snap to.
- While a part is chosen, a swipe or a pinch over the market writes a note.
- Writing in a lead that's switched off puts it back, and can cut notes that you couldn't see.
- The browser's own drop-down lists, such as a bar's chord, aren't shielded from a double click,
  since the page isn't told where they were clicked.
- A double click on a menu that's slower than half a second writes nothing, but may sound a note.
- A change can take 0.76 s to be heard at the slowest tempo. Until then the old notes go on.
- A clear note can be struck again, or stop ringing, if another of its stall moves onto its pitch.
  The figures still count it as untouched.

**Keeping your work**

- Make up a tune doesn't put the song away, so only Undo brings the old lead back.
- Undo is forgotten at a reload, and when another tab changes the song.
- A shorter Length gives no warning of the chords that it loses.
- If any of Earlier songs can't be read, the whole list starts again empty.
- A build from before Length can't read a longer song, or a list that has one. One from before Let
  ring forgets those switches when it saves.

**Opening a tune**

- Sixteenths are thinned to one note an eighth. Triplets are bent onto eighths, and may lose a note.
- A melody needs a track or a channel of its own. Otherwise any backing note that starts by itself
  is taken, and cuts the melody's note short.
- In a file, a key that's struck twice and let go once lengthens later notes of its pitch.
- Of two tracks' time signatures at one tick, the earlier track's wins, so a waltz can open as 4/4.

## The code

It's in `site/src`. `music/` has notes, chords, stalls, songs and the shelf of earlier ones, `rules/`
the folding, the ringing and their proofs, `writing/` the edits, and `tunes/` the reading and fitting
of a MIDI file. None of those has a var or a view. `sound/` has the synthesizer and the MIDI writer,
`state/` the vars, and `views/` the page.

It uses Stet's look, icons, menus, dialog, toasts, tooltips, shortcuts, undo and the file button of
uploads. It leaves out tabs, since choosing a part changes the pen and not the panel, and zoomable,
whose drag and arrow keys are needed here for writing notes. There's no table, and no upload queue,
since a file never leaves the browser.
