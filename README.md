# Make Way for the Melody

This is a web page for arranging backing loops around a tune without burying it. The loops are market
stalls, and the tune, or *lead*, is a railway laid through them. A backing note that crowds the lead
folds out of its way, like an awning before a train. The page makes its own sound, and saves your
song in the browser.

## Try it

It's written in Stet. Run this in the project's folder, and open the address that it prints:

    stet run --watch

A first visit opens Morning Market. Take these steps in order, and watch the figures under the market.

| Step | Crowding the lead | Untouched | Shortened | Moved an octave | On another chord note | Dropped |
|-|-|-|-|-|-|-|
| Press **Play**, and then **As written**. | 39 | 144 | 0 | 0 | 0 | 0 |
| Press **Making way**, and hear the tune come clear. | 0 | 105 | 7 | 5 | 22 | 5 |
| Move **Clearance** from 3 semitones to 6. | 0 | 82 | 7 | 7 | 37 | 11 |
| Switch off **Lead on the line**. | 0 | 144 | 0 | 0 | 0 | 0 |

Point at any awning to read what it does, and why.

To arrange a song of your own:

- Open **Start from…**, and pick an example or an empty street. Your earlier songs are there too.
- Choose a part beside **Write**. Drag to draw, move or stretch a note, and click one to erase it.
  The guide at the foot of the page gives the keys that do the same.
- For a lead, you can also press **Make up a tune**, or take one from a MIDI file with **Open a tune…**.
- Set each bar's chord above the market. In each stall's booth, set its sound, the length of its loop
  and the changes that it permits.
- Press **MIDI** to download the version that you're hearing.

## What's proved, and what's only tested

    stet prove            # proves the claims
    stet test             # runs the tests, some of which need Chromium
    stet test --scripts   # also tries real sound, huge files, full storage, double clicks and a crash

The proofs cover the notes that the page works out, for every song. They don't cover the pointer,
the screen, the speaker or the browser's storage. Unless a line says "never panics", they also don't
rule out a panic, which stops what you were doing with "Something went wrong."

These are **proved**:

- **Making way.** Working out the notes always ends and never panics. No backing note sounds within
  the clearance, each gets the gentlest permitted change, and removing the lead restores them all.
  The lead never changes, and no clear note folds. Which notes each chord has is only tested.
- **Loops.** A stall's original notes are just its loop's, repeated to the song's end and fitted to
  the chords if it follows them. Ringing only lengthens them, and stops just where the rules say.
- **Sound and MIDI.** The pitches that are picked to sound at each eighth, and the keys that are
  picked for a MIDI track, are just those of the notes. Playing and writing them is only tested.
- **Writing.** An edit changes only its own part. The note that's put down goes in, and no other is
  harmed unless it sounds at the same time. A note that's dragged, and let go where it was taken,
  changes nothing. Which note a press picks up, and where it lands, are only tested.
- **Length.** A new length repeats the chords, cuts the lead at the end and changes nothing else.
- **Earlier songs.** The song that's chosen for keeping is the open one, unless that's built in or
  is a try that a tune is replacing. A song that's put away goes to the top unaltered, is listed
  once, and leaves only from the tenth place. That the page then stores it, or else refuses to go
  on, is only tested.
- **Reading a file.** Any bytes are read or refused, which always ends and never panics. Going by
  the time signatures that were read, bars of four quarters and a short last bar are accepted, and
  any other length is refused unless it's at the very start. Reading the right notes, names, tempo
  and signatures, and judging a pickup, are only tested.
- **Fitting a tune.** Every note is one that was read for the chosen part, within half an eighth, and
  has its pitch but for the smallest octave shift that fits. No eighth that has a note to take is
  left empty. A choice is refused only if it has no notes, or no shift fits the whole part. No stall
  or existing chord changes. Which of several notes is kept, and where it ends, are only tested.

Everything else is **only tested**. That includes the drawing, the figures, the explanations, the
controls, Undo and saving. The tests check the player with a fake speaker, read MIDI back with a
reader of their own, and compare ringing, fitting and Earlier songs with slow models. The scripts in
`test/` use a real Chromium, where each instrument has to be within 15 cents, and silent within 5 ms
of a note's end. Nothing judges the timbres or the mix.

A few things are **checked at run time**, whenever a song is read or changed. Each stall has its own
cloth and notes that fit its loop, and the lead plays one note at a time and ends within the song.

## The rules

1. **No backing note sounds within the clearance of the lead,** in Making way. A note at exactly that
   many semitones is in the way, so a clearance of 0 still clears unisons. Overtones don't count.
2. **Each note gets the gentlest permitted change that clears the way.** From the gentlest, it's:
   - left alone;
   - cut at its end, or brought in late, by as little as possible, if at least half of it is left;
   - moved an octave down, or else up;
   - moved to the nearest note of its bar's chord that's less than an octave away, or the lower of two;
   - cut or brought in late with less than half left, whichever leaves more, and cut if they tie;
   - dropped, which is always permitted.
3. **Removing the lead restores every stall's original notes exactly,** whether it's switched off or
   erased. With Let ring on, they ring in full again.
4. **Let ring never changes a written note.** Switching it off gives back exactly the sound that
   there was.
5. **No drag breaks the page, or harms a note that it only passed over.** Where a note is let go
   settles the result, and putting it back where it was changes nothing.
6. **Start from… and opening a tune never cost you saved work of your own.** The song that they
   replace can be opened again exactly, until ten others have been put away after it.
7. **Every note of an opened tune is a note of the chosen part.** It starts within half an eighth of
   that note, and has its pitch but for one octave shift. An exported lead comes back note for note.
8. **No file, however damaged, breaks the page or changes a stall.** One that's refused or cancelled
   changes nothing.
9. **A double click on a menu's choice does only what a single click does.**
10. **A song that any earlier build saved still opens.**

The first three hold in every bar, at every length, wherever playing starts, and with Let ring on.

### Songs and loops

- A song is 8 to 32 bars of eighth notes from C2 to C6, with a chord over each bar and up to six
  stalls. The examples have 8 bars.
- Loops repeat to the song's end. The last repeat is cut there, and what's left counts as its original
  notes. In a stall that follows the chords, each note takes the nearest note of the chord that it
  starts under, or the higher of two.
- A shorter loop loses its later bars, with a warning if that costs any notes.
- A greater **Length** repeats the chords from bar 1, and adds no lead. A smaller one loses the later
  chords and cuts the lead, with a warning if that costs any of it, even while it's switched off.
  Neither changes a loop.
- Writing, the figures, MIDI and Make up a tune cover the whole song.

### Folding

- Each note is judged by itself, and is never moved outside C2 to C6. No note is cut at both ends,
  or both cut and moved.
- "Come in late" is a permit of its own. It's off in new stalls, and in the examples it's on only for
  Silk, Lanterns and Umbrellas. A late note keeps its end and its pitch, even across a bar line, and
  is struck at its new start. The figures count it as shortened.
- While the music is stopped, every fold shows. While it plays, only those near the train do.

### Let ring

- This switch works like a piano's pedal. A note rings on to the next bar line, or until its stall is
  heard to strike that pitch again. One that ends on a bar line doesn't ring on.
- In Making way, the ringing also stops where it would come within the clearance. That needs no
  permit, and it doesn't start again. As written, it rings on through the lead.
- A note folds by its written length, and then what's left of it rings. So a moved note rings at its
  new pitch, and a shortened or dropped one doesn't ring.
- The ringing is heard, and is exported, as the same note held longer. It's drawn as a paler tail,
  whose cells count as empty for writing.
- The figures count each note once, by its fold, so one that only loses its tail is untouched. As
  written, a note is red, and counts as crowding the lead, if it or its tail does.
- The switch is off in new stalls and the examples, and is saved with the song. The lead has none.

### Playing

- Play starts at bar 1. Pressing a bar's number plays from there to the end and then from bar 1, and
  a note that's held into that bar is heard. If the song is shortened from under the train, the music
  goes back to bar 1.
- A change is heard from the next eighth that's sent to the speaker. A note that should then be
  sounding is struck there, even if only its ringing is left.
- Two notes of a stall that overlap on one pitch sound as one, which is struck again where the later
  begins.
- There's no reverb, since it would linger in the lead's way. For the same reason, Play waits for any
  tone that's dying away, and a note that's written just after Stop waits for the music.
- Bars are as wide at every length, so the market scrolls, and follows the train. It holds still
  while you reach for a sign, or while a part is chosen and the pointer or the keyboard's cursor is
  in the market. On a touch screen, it holds still whenever a part is chosen.

### Writing

- A note that's drawn inside a longer one takes the rest of it.
- A shortened awning is stretched by the end of its cloth or of its outline. The written note ends
  where you let go, unless that's the eighth that you took it by.
- A note that lands in the same bar, on the pitch that it had there before any folding, keeps its
  pitch in every bar. If it hasn't moved in time either, there's no step to undo.
- **Undo** goes back up to 200 steps. A drag of a slider is one, and so is a run of arrow keys, a flip
  of a stall's switch, or replacing the song.
- When a click or a tap closes Start from…, Length or the tune's dialog, by a choice or from outside,
  a second press on that spot does nothing to what lay behind. That goes for half a second, or for as
  long as the system counts it as a double click.

### Saving, and Earlier songs

- The song and the list of Earlier songs both outlast a reload or a crash.
- If the saved song can't be read, the page warns of that, and opens the first example, or any song
  that an old build left. Two stalls that share a cloth make a song unreadable, unless it's from
  before cloths were checked. Then its stalls are dyed afresh.
- A song that Start from… or a tune replaces goes to the top of Earlier songs, with its stalls' names
  and the date and time. The list keeps the ten newest, and isn't shown while it's empty. A built-in
  song isn't listed, and one that's listed already moves to the top.
- A song that's exactly as the last opened tune left it is only a *try*, which another tune replaces
  without putting it away. A reload forgets which that was.
- A tune that leaves the song just as it was makes no step to undo, and puts nothing away. It doesn't
  count as the last tune, or a song of your own could be taken for a try, and lost.
- An entry that you open stays listed, and Undo and Redo never change the list. But the oldest of ten
  leaves as it opens, if the song that it replaces is new to the list. It returns when it's next
  replaced.
- Once a change couldn't be saved, the open song differs from the saved one. Then the open one is put
  away, or the saved one if the open one wouldn't be. If there's no room for that, the page says so,
  and leaves both alone.
- A browser that has saved no song, or only a built-in one, is never refused. If it can't save, the
  page warns of that, and the list lasts until a reload.

### Opening a tune

The page reads a Standard MIDI File of format 0 or 1. You choose a part, and the bar that becomes
bar 1. A part is one channel's notes in one track, apart from drums (channel 10). It has its track's
name or number, and its channel too if the track has several. It's fitted in this order:

- A short first bar is a pickup, which is padded in front to a whole bar and counts as bar 1.
- Each start and end goes to the nearest eighth, or the earlier of two. A note keeps at least one.
- Of notes that then start together, the one that began nearest that eighth is kept, then the
  highest, and then the longest. A note is cut where the next kept one starts.
- Notes that start before the chosen bar, or beyond 32 bars, are left out. The last is cut there.
- What's kept moves by the fewest octaves that fit it into C2 to C6. Nothing snaps to a key.

The tune replaces the lead, and switches it on. The song grows just enough to hold it, and never
shrinks. The file's first tempo, if any, is rounded, held to 50–180, and becomes the song's. Nothing
else changes. The page says how many notes it took and left out, and any octave shift.

A file is refused, with the reason, if it's over 1 MB (1,048,576 bytes), damaged, not such MIDI, not
timed in beats or nothing but drums, or if its bars aren't as below. So is a choice that leaves no
notes, or that no octave shift fits.

- Bars must be four quarter notes long, as they are in 2/2, in 8/8, or if the file doesn't say. A
  signature that only repeats that length starts no new bar. Only the first and last bars may be
  shorter, and they need at least one beat.
- A pickup is a short time signature at the very start, which gives way to a whole one within a bar.
- A short last bar is a short signature on a bar line after at least one whole bar. No signature may
  follow it, and no part's note may start after that one bar, though one may be held past it. It
  needs no pickup, and moves no note.
- A note that's never let go ends with its track. If a key is struck twice before it's let go, the
  earlier note ends first. Pedals and pitch bends are ignored.
- Unknown chunks, padding at the file's end and a track with no closing event aren't damage.

## Limits

The page has been tried only in Chromium, and never with a MIDI file from a music program.

**Writing and playing**

- A click on an empty cell erases a note that's where the new one would snap to.
- While a part is chosen, a swipe or a pinch over the market writes a note.
- Writing in a lead that's switched off puts it back, and can cut notes that you couldn't see.
- The browser's own drop-down lists, such as a bar's chord, aren't shielded from a double click,
  since the page isn't told where they were clicked.
- A double click on a menu that's slower than half a second writes nothing, but may sound a note.
- A change can take 0.76 s to be heard at the slowest tempo. Until then the old notes go on.
- A clear note can be struck again, or stop ringing, if another of its stall moves onto its pitch.
  The figures still count it as untouched.

**Keeping your work**

- Make up a tune doesn't put the song away, so only Undo brings the old lead back.
- Undo is forgotten at a reload, and when another tab changes the song.
- A shorter Length gives no warning of the chords that it loses.
- If any of Earlier songs can't be read, the whole list starts again empty.
- A build from before Length can't read a longer song, or a list that has one. One from before Let
  ring forgets those switches when it saves.

**Opening a tune**

- Sixteenths are thinned to one note an eighth. Triplets are bent onto eighths, and may lose a note.
- A melody needs a track or a channel of its own. Otherwise any backing note that starts by itself
  is taken, and cuts the melody's note short.
- In a file, a key that's struck twice and let go once lengthens later notes of its pitch.
- Of two tracks' time signatures at one tick, the earlier track's wins, so a waltz can open as 4/4.

## The code

It's all in `site/src`. The first four folders have no vars or views, so their claims can be proved.

| Folder | What it has |
|-|-|
| `music/` | Notes, chords, stalls and songs, the shelf of earlier ones, and which song to keep |
| `rules/` | Folding, ringing, and how an awning is drawn and explained. `gentleness.stet` says what "gentlest" means, apart from the code that folds |
| `writing/` | The gestures, and making up a tune |
| `tunes/` | Reading and fitting a MIDI file |
| `sound/` | The synthesizer and the MIDI writer |
| `state/` | The open song and Undo (`studio`), `saving`, `replacing`, the score and awnings (`arrangement`), the `pen` and the `player` |
| `views/` | The page |
| `helpers/` | The songs, steps, readings and fake speaker that the tests share |

A module's tests are beside it. Those of Earlier songs, Let ring and double clicks cross several
modules, so each has a file at the top.

The page uses Stet's look, icons, menus, dialog, toasts, tooltips, shortcuts, undo and the file button
of uploads. It leaves out tabs, since choosing a part changes the pen and not the panel, and zoomable,
whose drag and arrow keys are needed here for writing notes. There's no table, and no upload queue,
since a file never leaves the browser.
