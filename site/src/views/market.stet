// The market is a piano roll, with the stalls' notes as awnings and the lead as a railway.
import ../music/notes { bar_count, step_count, steps_per_bar, steps_per_beat }
import ../music/pitches { highest, lowest, octave }
import ../state/player
import ../state/studio
import ./awnings { Canopy }
import ./passing
import ./plan
import ./railway { Ballast, LeadNotes, Rails }
import ./route { Route }
import ./train { Train }

pub view Market() {
  live rails = Route.through(studio.railway.lead)

  <div class="scroller">
    <div class="street">
      <PitchLabels/>
      <div id="market">
        <svg viewBox="0 0 {plan.width} {plan.height}" aria-hidden="true">
          <Ground/>
          <Ballast railway={studio.railway}/>
          if @rails is some(rails) { <Rails route={rails}/> }
          <LeadNotes railway={studio.railway}/>
          <Stalls/>
        </svg>
        if player.is_playing { <Train route={@rails}/> }
      </div>
    </div>
  </div>
}

view PitchLabels() {
  <div class="pitch-labels" aria-hidden="true">
    for pitch in lowest..=highest by octave {
      <span style.top="{100.0 * F64(plan.middle(pitch)) / F64(plan.height)}%">
        {pitches.name(pitch)}
      </span>
    }
  </div>
}

view Ground() {
  for pitch in lowest..=highest {
    if pitch % octave is 1 | 3 | 6 | 8 | 10 {
      <rect class="black-key" y={plan.top(pitch)} width={plan.width} height={plan.row_height}/>
    }
  }
  for step in 0..step_count by steps_per_beat {
    <path
      class="beat"
      class.bar-line={step % steps_per_bar == 0}
      d="M{plan.left(step)} 0 V{plan.height}"
    />
  }
}

view Stalls() {
  for i, stall in studio.song.stalls key i {
    <g class="stall cloth-{stall.cloth}">
      for j, awning in studio.awnings[i] key j {
        is_needed = not player.is_playing or passing.is_near(awning.written, player.step)
        <Canopy
          awning={awning}
          is_folded={studio.version == :making_way and is_needed}
          is_crowding={studio.version == :as_written and awning.fold != :keep}
        />
      }
    </g>
  }
}
