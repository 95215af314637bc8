// The line that the rails take. It runs level along each note of the lead, and curves to the next.
import ../music/notes { End, Note }
import ./plan

// How far into a note a curve may reach.
const max_curve = 18

data Point { x: Int, y: Int }

// It has a height for each whole x across the plan, and joins up with itself at the ends.
pub type Route { heights: List<F64> }

// Returns none for a lead with no notes. The notes are in order, and don't overlap.
pub fn Route.through(lead: [Note], step_count: End) -> Route? {
  width = plan.width(step_count)
  level = lead.flat_map(level_stretch)
  (first, last) = (try level.first(), try level.last())
  var points: List<Point> = [Point { ..last, x: last.x - width }]
  points.extend(level)
  points.push(Point { ..first, x: first.x + width })

  heights = List.filled_by(width, x => {
    next = points.partition_point(point => point.x <= x)
    ease(points[next - 1], points[next], x)
  })

  Route { heights }
}

fn level_stretch(note: Note) -> List<Point> {
  curve = min(max_curve, note.length() * plan.step_width / 2 - 1)
  y = plan.middle(note.pitch)
  [Point { x: plan.left(note.start) + curve, y }, Point { x: plan.left(note.end) - curve, y }]
}

fn ease(from: Point, to: Point, x: Int) -> F64 {
  part = F64(x - from.x) / F64(to.x - from.x)
  F64(from.y) + F64(to.y - from.y) * part * part * (3.0 - 2.0 * part)
}

fn Route.height(self, x: Int) -> F64 { @heights[x.floor_mod(@heights.size)] }

pub fn Route.svg_path(self) -> Text {
  var path = "M"
  for x in 0..=@heights.size by 2 { path.add(" {x} {@height(x).to_fixed(1)}") }

  path
}

// Where a vehicle's front is, and which way it faces.
pub data Place { x: F64, y: F64, degrees: F64 }

// Couples vehicles one behind another, with both ends of each on the rails.
pub fn Route.places(self, front: F64, count: Int, length: F64) -> List<Place> {
  var places = List<Place>(), x = front
  for _ in 0..count {
    y = @height_between(x)
    var back = x
    while (x - back).hypot(y - @height_between(back)) < length { back -= 0.1 }

    places.push(Place { x, y, degrees: (y - @height_between(back)).atan2(x - back).to_degrees() })
    x = back
  }

  places
}

fn Route.height_between(self, x: F64) -> F64 {
  left = x.floor().to_int() else panic("x is near the plan")
  @height(left) + (@height(left + 1) - @height(left)) * (x - F64(left))
}
