# Make Way for the Melody

A web page for arranging backing loops around a tune. The loops are market stalls, and the lead is a
railway laid through them. Backing notes fold out of the train's way like awnings, and spread out
again behind it. The page synthesizes its own sound.

It's written in Stet, whose pages are experimental. It has been tried only in Chromium.

    stet run --watch    # serves the page, and prints its address
    stet prove          # proves the rules
    stet test           # runs the tests, some of which need Chromium

## Using it

- Press **Play**, and flip the signal between **As written** and **Making way**. The **Clearance**
  slider sets how much room the lead gets. Point at an awning to read what it does, and why.
- Choose a part beside **Write**. Drag to draw, move or stretch a note, and click one to erase it.
  The keyboard can do the same, as the guide at the foot of the page says.
- A song is eight bars of eighth notes from C2 to C6, with a chord over each bar and up to six
  stalls. A stall's booth sets its sound, the length of its loop and the changes that it permits.
- **Start from…** has three examples and an empty street, and **Make up a tune** lays a new lead.
  **MIDI** downloads the version that you're hearing. The song is saved in the browser.

While the music is stopped, every fold shows at once. While it plays, an awning is drawn folded only
near the train, but the figures under the market still count the whole song.

## The rules

1. **No backing note sounds within the clearance of the lead.** A note at exactly that many
   semitones is in the way, so a clearance of 0 still clears unisons. This holds while the signal
   says Making way. As written is there to let you hear it broken.
2. **Each note gets the gentlest permitted change that clears the way.** From the gentlest, it's:
   - left alone;
   - shortened as little as possible, if at least half of it is left;
   - moved an octave down, or else up;
   - moved to the nearest note of its bar's chord that's less than an octave away, or the lower of two;
   - shortened to less than half;
   - dropped, which is always permitted.
3. **Removing the lead restores every stall's original notes exactly,** whether it's switched off or
   erased. For a stall that follows the chords, those are its loop's notes as fitted to each chord.

The brief doesn't say what's gentlest, so that order is this page's own. Each note is judged by
itself. If two notes of a stall come out the same, they sound as one. The rules are about notes and
not their overtones, and there's no reverb, since a tail would linger in the lead's way.

## What's proved, and what's only tested

These are **proved** for every song, in any call that returns:

- The three rules hold of the score that's played and exported. What "gentlest" and "permitted" mean
  is in `rules/gentleness.stet`, apart from the code that chooses.
- Making way never changes the lead, lengthens a note, or moves one to anything but its own octave
  or a chord note.
- Among the tones that are picked to sound at any step of Making way, the backing keeps the
  clearance from the lead.

These are **only tested**:

- Which notes a chord has, and how a loop is repeated and fitted to the chords. The proofs take both
  as they are.
- That every note of the score reaches the speaker on time, and that a change during playback takes
  hold within a step or so. Those tests use a fake speaker. The real synthesizer is tested only to
  run without a fault.
- The drawing, the figures, the explanations, editing, undo, saving and the MIDI file.

## The code

It's in `site/src`. `music/` has notes, chords, stalls and songs, `rules/` the folding and its
proofs, and `writing/` the edits. None of those has a var or a view. `sound/` has the synthesizer
and the MIDI writer, `state/` the vars, and `views/` the page.

It uses Stet's look, icons, menus, toasts, tooltips, shortcuts and undo. It leaves out tabs, since
choosing a part changes the pen and not the panel, and zoomable, whose drag and arrow keys are needed
here for writing notes. There's no table, and no dialog, since every change can be undone.
