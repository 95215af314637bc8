// Draws a backing note as a striped awning. A folded one leaves an outline where it was written.
import ../music/notes { Note }
import ../rules/arranging { Awning }
import ./plan

const stripe_width = 5

// How far the cloth hangs, above its scallops.
const hem = 7.5

// Where the cloth hangs, and how far it's squeezed across and rolled up.
data Pose { x: Int, y: Int, across: F64 = 1.0, down: F64 = 1.0 }

fn pose(awning: Awning, is_folded: Bool) -> Pose {
  note = awning.written
  spread = Pose { x: plan.left(note.start), y: plan.top(note.pitch) }
  if not is_folded { return spread }

  match awning.fold {
    :keep => spread
    :shorten(end) => Pose { ..spread, across: F64(end - note.start) / F64(note.length()) }
    :late(start) => Pose {
      ..spread,
      x: plan.left(start),
      across: F64(note.end - start) / F64(note.length()),
    }
    :octave(to) | :chord_note(to) => Pose { ..spread, y: plan.top(to) }
    :drop => Pose { ..spread, down: 0.0 }
  }
}

// Returns a path of every other stripe, each with a scalloped hem.
fn stripes(note: Note, first: Int) -> Text {
  var path = ""
  for x in first * stripe_width..note.length() * plan.step_width by 2 * stripe_width {
    path.add("M{x} 0 v{hem} a2.5 2.5 0 0 0 {stripe_width} 0 v-{hem} z")
  }

  path
}

pub view Canopy(awning: Awning, is_folded: Bool, is_crowding: Bool) {
  live note = awning.written
  live x = plan.left(@note.start)
  live hung = pose(awning, is_folded)

  <g class="awning" class.folded={is_folded} class.crowding={is_crowding}>
    if awning.fold != :keep {
      <rect
        class="outline"
        x={@x}
        y={plan.top(@note.pitch)}
        width={@note.length() * plan.step_width}
        height={plan.row_height}
        rx="2"
      />
    }
    if awning.fold is :octave(to) | :chord_note(to) {
      <path class="rope" d="M{@x + 1} {plan.middle(@note.pitch)} V{plan.middle(to)}"/>
    }
    if awning.fold == :drop {
      <path class="cross" d="M{@x + 7} {plan.top(@note.pitch) + 2} l6 6 m0 -6 l-6 6"/>
    }
    if awning.tail is some(ringing) and ringing.reach() > @note.end {
      steps = (if is_folded { ringing.folded } else { ringing.spread }) - @note.end
      <rect
        class="tail"
        width={plan.step_width}
        height={hem}
        style.transform="translate({plan.left(@note.end)}px, {@hung.y}px) scale({steps}, 1)"
      />
    }
    <g
      class="cloth"
      style.transform="translate({@hung.x}px, {@hung.y}px) scale({@hung.across}, {@hung.down})"
    >
      <path class="dyed" d={stripes(@note, 0)}/>
      <path class="pale" d={stripes(@note, 1)}/>
      <rect class="pole" x="-1" width="2" height={plan.row_height}/>
    </g>
  </g>
}
