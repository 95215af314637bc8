// The market is a piano roll, with the stalls' notes as awnings and the lead as a railway.
import page
import ../music/notes { Note, min_bars, steps_per_bar, steps_per_beat }
import ../music/pitches { highest, lowest, octave }
import ../music/stalls { Stall }
import ../state/arrangement
import ../state/pen
import ../state/player
import ../state/studio
import ../writing/parts { Cell }
import ./awnings { Canopy }
import ./chord_signs { ChordSigns }
import ./plan
import ./railway { Ballast, LeadNotes, Rails }
import ./route { Route }
import ./surface { Surface }
import ./train { Train }

// Eight bars fill the window, unless it's narrower than this. What doesn't fit scrolls sideways.
const least_width = 1080

// The bar at the view's left edge, counted from 0.
var leftmost_bar = 0

// Awnings are drawn only in these steps, which are those in view and a bar on each side. With all
// of a long song's awnings, a frame can take so long that the music stumbles.
live drawn_from = (min(@leftmost_bar, studio.song.bars() - min_bars) - 1) * steps_per_bar
live drawn_until = @drawn_from + (min_bars + 3) * steps_per_bar

pub view Market() {
  var is_at_signs = false

  live rails = Route.through(arrangement.railway.lead, studio.step_count)
  live bars = studio.song.bars()

  // The view doesn't move under someone who's writing, or reaching for a sign.
  task follow_the_train {
    run while player.is_playing and not pen.is_writing and not @is_at_signs
    restart on player.position

    if @bars > min_bars or Window.size().0 < least_width { scroll_to_train() }
  }

  // In another size of window, the same scrolling shows other bars.
  task watch_the_window {
    loop {
      await Window.wait_for(["resize"])
      find_leftmost_bar()
    }
  }

  <div id="scroller" on.scroll={find_leftmost_bar()}>
    <div class="street" style.--least-width="{least_width}px" style.--bars={@bars}>
      <ChordSigns is_aimed_at={edit @is_at_signs}/>
      <PitchLabels/>
      <Surface>
        <svg viewBox="0 0 {plan.width(studio.step_count)} {plan.height}" aria-hidden="true">
          <Ground/>
          <Ballast railway={arrangement.railway}/>
          if @rails is some(rails) { <Rails route={rails}/> }
          <LeadNotes railway={arrangement.railway}/>
          for i, stall in studio.song.stalls key i { <StallAwnings index={i} stall={stall}/> }
          if pen.cursor is some(cell) { <Cursor cell={cell}/> }
        </svg>
        if player.is_playing { <Train route={@rails}/> }
      </Surface>
    </div>
  </div>
}

fn find_leftmost_bar() {
  (some(market), some(frame)) = (page.rect("#market"), page.rect("#scroller")) else return
  bars = studio.song.bars()
  @leftmost_bar = (F64(bars) * (frame.x - market.x) / market.width).to_int_clamped(0, bars)
}

// Puts the train a third of the way across the view.
fn scroll_to_train() {
  (some(market), some(frame)) = (page.rect("#market"), page.rect("#scroller")) else return
  train = market.width * player.position / F64(studio.step_count)
  Window.scroll("scroller", (train - frame.width / 3.0).to_int() else return, 0)
}

view PitchLabels() {
  <div class="pitch-labels" aria-hidden="true">
    for pitch in lowest..=highest by octave {
      <span style.top="{100.0 * F64(plan.middle(pitch)) / F64(plan.height)}%">
        {pitches.name(pitch)}
      </span>
    }
  </div>
}

view Ground() {
  live width = plan.width(studio.step_count)

  for pitch in lowest..=highest {
    if pitch % octave is 1 | 3 | 6 | 8 | 10 {
      <rect class="black-key" y={plan.top(pitch)} width={@width} height={plan.row_height}/>
    }
  }
  for step in 0..studio.step_count by steps_per_beat {
    <path
      class="beat"
      class.bar-line={step % steps_per_bar == 0}
      d="M{plan.left(step)} 0 V{plan.height}"
    />
  }
}

fn is_in_view(note: Note) -> Bool { note.end > @drawn_from and note.start < @drawn_until }

view StallAwnings(index: Size, stall: Stall) {
  live is_chosen = pen.choice == :stall(stall.cloth)

  if @is_chosen or not stall.is_muted {
    <g class="stall cloth-{stall.cloth}" class.faint={pen.choice is :stall(_) and not @is_chosen}>
      for i, awning in arrangement.awnings[index] if is_in_view(awning.written) key i {
        // The key stops the awnings from sliding into each other's places when one is added.
        <Canopy
          key={awning.written.start}
          drawn={player.as_drawn(awning)}
          is_crowding={awning.is_crowding(arrangement.version)}
        />
      }
    </g>
  }
}

// It outlines a cell, and shades the one that a new note would snap to.
view Cursor(cell: Cell) {
  <g transform="translate({plan.left(cell.step)} 0)">
    if pen.ready is some(gesture) and gesture.grip == :empty_cell and studio.gesture is none {
      y = plan.top(gesture.pitch())
      <rect class="nib" y={y} width={plan.step_width} height={plan.row_height} rx="2"/>
    }
    <rect
      id="cursor"
      class="cursor"
      y={plan.top(cell.pitch)}
      width={plan.step_width}
      height={plan.row_height}
      rx="2"
    />
  </g>
}
