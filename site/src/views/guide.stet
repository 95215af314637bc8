import widgets/shortcuts
import ../state/commands

pub view Guide() {
  <footer class="guide">
    <section>
      <h2>"The rules of the market"</h2>
      <p>
        "The shading around the track is the clearance, and no backing note may sound in it. "
        "A note that would gets the first of these that its stall permits and that clears the way:"
      </p>
      <ol>
        <li>
          <b>"Shorten it"</b> " or " <b>"bring it in late"</b> ", if at least half of it is left."
        </li>
        <li><b>"Move it an octave"</b> " down, or else up."</li>
        <li><b>"Pick the nearest chord note"</b> " within an octave."</li>
        <li><b>"Leave a stub"</b> " of its longer end, or else " <b>"drop it"</b> "."</li>
      </ol>
    </section>
    <section>
      <h2>"Writing your own"</h2>
      <p>
        "Choose a part beside “Write”, and draw in the market. "
        "A stall is a loop, so a note that you draw in one repeat shows up in them all. "
        "If it follows the chords, each note takes the nearest note of its bar’s chord. "
        "One that you drag, and that snaps back in its own bar, keeps its pitch in every bar. "
        "Press a bar’s number to play from there."
      </p>
      <p>
        "“Let ring” is a stall’s pedal, which is lifted at every bar line. A note rings on until "
        "then, or until its pitch is struck again, and stops early to make way for the lead. "
        "The ringing is a paler tail, which can’t be grabbed. Your notes stay as you wrote them."
      </p>
      <p>
        "“Open a tune…” takes the lead from a MIDI file. It goes onto eighths, one note at a time, "
        "so it loses sixteenths and triplets, and needs a track or a channel to itself. "
        "The song that it replaces is kept, unless that’s just as the last tune left it."
      </p>
      <p>
        "A dotted outline is where a folded note was written. "
        "Take the lead off the line, and every note goes back there. "
        "Your song is saved in this browser, and “Start from…” keeps the last ten that it replaced."
      </p>
    </section>
    <section>
      <h2>"Keys"</h2>
      <shortcuts.Sheet commands={commands.all}/>
      <p id="market-keys">
        "In the market, the arrows move the cursor. Enter starts a drag, and Enter again ends it. "
        "Shift+Enter on the last eighth of a note, or of its cloth, stretches it. Escape lets go."
      </p>
    </section>
  </footer>
}
