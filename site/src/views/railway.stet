// Draws the lead as a railway.
import ../rules/folding { Railway }
import ./plan
import ./route { Route }

// The ballast covers exactly the cells in which no backing note may sound.
pub view Ballast(railway: Railway) {
  for note in railway.lead key note.start {
    <rect
      class="ballast"
      x={plan.left(note.start)}
      y={plan.top(note.pitch + railway.clearance)}
      width={note.length() * plan.step_width}
      height={(2 * railway.clearance + 1) * plan.row_height}
    />
  }
}

pub view Rails(route: Route) {
  live path = route.svg_path()

  <g class="track">
    <path class="sleepers" d={@path}/>
    <path class="rails" d={@path}/>
    <path class="between-rails" d={@path}/>
  </g>
}

pub view LeadNotes(railway: Railway) {
  <g>
    for note in railway.lead key note.start {
      <rect
        class="lead-note"
        x={plan.left(note.start)}
        y={plan.top(note.pitch)}
        width={note.length() * plan.step_width}
        height={plan.row_height}
        rx="5"
      />
    }
  </g>
}
