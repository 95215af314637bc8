// Opens a MIDI file, asks which part to take and from which bar, and makes that the lead.
import browser
import icons { Icon }
import uploads
import widgets/dialog
import widgets/toasts
import ../state/replacing
import ../state/studio
import ../tunes/files { FilePart, Flaw, MidiFile, max_file_size }
import ../tunes/fitting { BarNumber, Tune }
import ../tunes/reading
import ./tools { no_room }

// These notices have more to read than most.
const notice_time = 12s

// The file that's been read, while its part is being chosen.
var opened: MidiFile? = none
var opened_name = ""

pub view TuneOpener() {
  <uploads.FileButton
    accept=".mid,.midi,.kar,.smf,audio/midi"
    multiple={false}
    on.files={for file in value { open_file(file) }}
  >
    <Icon name={icons.file_music}/>"Open a tune…"
  </uploads.FileButton>
  if @opened is some(file) { <PartDialog file={file}/> }
}

action open_file(file: File) {
  restart if running

  @opened = none
  @opened_name = Files.name(file)
  if Files.size(file) > max_file_size { return refuse(Flaw.too_large.reason) }
  bytes = await Files.read_bytes(file) else return refuse("The browser couldn’t read it.")
  @opened = reading.read_file(bytes) catch flaw { return refuse(flaw.reason) }
}

fn refuse(reason: Str) {
  toasts.show("“{@opened_name}” can’t be opened. {reason}", kind: :error, duration: notice_time)
}

view PartDialog(file: MidiFile) {
  var chosen = 0
  var first_bar = "1"
  var problem = ""

  fn take_part() {
    bar = read_bar(@first_bar) else {
      @problem = "Enter a bar’s number, from 1."
      return
    }

    part = file.parts[@chosen]
    tune = fitting.fit(file, part, bar) catch misfit {
      @problem = misfit.reason
      return
    }

    if replacing.try_tune(tune.laid_in(studio.song)) == :no_room {
      @problem = no_room
      return
    }

    toasts.show(report(tune, part), duration: notice_time)
    @opened = none
    Window.scroll_into_view("scroller")
  }

  <dialog.Dialog aria-labelledby="tune-title" on.close={@opened = none}>
    <form on.input={@problem = ""} on.submit={take_part()}>
      <h2 id="tune-title">"Open a tune from “{@opened_name}”"</h2>
      <fieldset>
        <legend>"The part to take, with its number of notes"</legend>
        // A file can have thousands of parts, so only those in sight are drawn.
        <div class="parts">
          for i, part in file.parts key i row_height 32 {
            <label>
              <input type="radio" name="part" checked={@chosen == i} on.change={@chosen = i}/>
              "{part.name} ({part.notes.size})"
            </label>
          }
        </div>
      </fieldset>
      <label>"Start from bar" <input inputmode="numeric" value={edit @first_bar}/></label>
      <p class="muted">
        "It replaces the lead, with one note at a time, on the nearest eighths, for up to 32 bars."
      </p>
      if not @problem.is_empty() { <p class="alert danger" role="alert">{@problem}</p> }
      <footer>
        <button type="button" on.click={@opened = none}>"Cancel"</button>
        <button class="primary">"Open"</button>
      </footer>
    </form>
  </dialog.Dialog>
}

fn read_bar(text: Str) -> BarNumber? { BarNumber.of(try text.trim().to_int()) }

fn report(tune: Tune, part: FilePart) -> Text {
  taken = tune.lead.size.with_noun("note", "notes")
  counts = "Took {taken} from {part.name}, and left out {tune.left_out.with_commas()}."
  if tune.octaves == 0 { return counts }

  way = if tune.octaves < 0 { "down" } else { "up" }
  distance = if tune.octaves.abs() == 1 { "an octave" } else { "{tune.octaves.abs()} octaves" }
  "{counts} The tune went {way} {distance} to fit."
}
