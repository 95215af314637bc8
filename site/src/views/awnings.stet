// Draws a backing note as a striped awning. A folded one leaves an outline where it was written.
import ../music/notes { Note }
import ../rules/drawing { DrawnAwning }
import ./plan

const stripe_width = 5

// How far the cloth hangs, above its scallops.
const hem = 7.5

// Where the cloth hangs, and how far it's squeezed across and rolled up.
data Pose { x: Int, y: Int, across: F64 = 1.0, down: F64 = 1.0 }

fn pose(drawn: DrawnAwning) -> Pose {
  note = drawn.awning.written
  cloth = drawn.cloth()
    else return Pose { x: plan.left(note.start), y: plan.top(note.pitch), down: 0.0 }
  across = F64(cloth.length()) / F64(note.length())
  Pose { x: plan.left(cloth.start), y: plan.top(cloth.pitch), across }
}

// Returns a path of every other stripe, each with a scalloped hem.
fn stripes(note: Note, first: Int) -> Text {
  var path = ""
  for x in first * stripe_width..note.length() * plan.step_width by 2 * stripe_width {
    path.add("M{x} 0 v{hem} a2.5 2.5 0 0 0 {stripe_width} 0 v-{hem} z")
  }

  path
}

pub view Canopy(drawn: DrawnAwning, is_crowding: Bool) {
  live note = drawn.awning.written

  (x, hung) = (plan.left(@note.start), pose(drawn))

  <g class="awning" class.folded={drawn.is_folded} class.crowding={is_crowding}>
    if drawn.awning.fold != :keep {
      <rect
        class="outline"
        x={x}
        y={plan.top(@note.pitch)}
        width={@note.length() * plan.step_width}
        height={plan.row_height}
        rx="2"
      />
    }
    if drawn.awning.fold is :octave(to) | :chord_note(to) {
      <path class="rope" d="M{x + 1} {plan.middle(@note.pitch)} V{plan.middle(to)}"/>
    }
    if drawn.awning.fold == :drop {
      <path class="cross" d="M{x + 7} {plan.top(@note.pitch) + 2} l6 6 m0 -6 l-6 6"/>
    }
    if drawn.awning.extent().end > @note.end {
      steps = drawn.tail_end() - @note.end
      <rect
        class="tail"
        width={plan.step_width}
        height={hem}
        style.transform="translate({plan.left(@note.end)}px, {hung.y}px) scale({steps}, 1)"
      />
    }
    <g
      class="cloth"
      style.transform="translate({hung.x}px, {hung.y}px) scale({hung.across}, {hung.down})"
    >
      <path class="dyed" d={stripes(@note, 0)}/>
      <path class="pale" d={stripes(@note, 1)}/>
      <rect class="pole" x="-1" width="2" height={plan.row_height}/>
    </g>
  </g>
}
