// When a click closes a menu, a list or the dialog, the second half of a double click would land on
// whatever lay behind. So an unseen shield covers that spot for a moment.
import page
import ../state/studio

const popups = "[role=menu], [role=listbox], dialog"
const double_click_time = 500ms

// How far the second press may be from the first, in pixels.
const mouse_reach = 4.0
const finger_reach = 24.0

var covered: page.Rect? = none

// Whether the latest press was made while a popup was open, or carried on a run of clicks that was.
var is_popup_press = false

// An open popup is drawn above it, so it does no harm after a click that leaves one open. A press
// on it mustn't take the focus from where the popup gave it back.
pub view Shield() {
  if @covered is some(spot) {
    <div
      class="shield"
      style.left="{spot.x}px"
      style.top="{spot.y}px"
      style.width="{spot.width}px"
      style.height="{spot.height}px"
      on.mousedown.prevent={}
    ></div>
  }
}

pub fn press(event: PointerEvent) {
  is_open = page.exists(popups)
  is_second_half = @is_popup_press and not is_open and event.click_count > 1
  @is_popup_press = is_open or is_second_half

  // A system can be set to allow slower double clicks than the shield waits for. So take back what
  // this press began, and catch its release.
  if is_second_half {
    event.prevent_default()
    studio.cancel_gesture()
    cover(event)
  }
}

// This comes before the click, so a popup that's about to close is still there.
pub fn release(event: PointerEvent) {
  if page.exists(popups) { cover(event) }
}

fn cover(event: PointerEvent) {
  reach = if event.touch { finger_reach } else { mouse_reach }
  (x, y) = (event.client_x - reach, event.client_y - reach)
  cover_briefly(page.Rect { x, y, width: 2.0 * reach, height: 2.0 * reach })
}

action cover_briefly(spot: page.Rect) {
  restart if running

  @covered = spot
  await sleep(double_click_time)
  @covered = none
}
