// Turns the pointer's and the keyboard's events over the market into gestures.
import ../state/pen
import ../state/player
import ../state/studio
import ./plan

pub view Surface(children: view()) {
  // Only the pointer that began a gesture can go on with it.
  var pointer: Int? = none

  // The keyboard's cursor isn't lost when the market scrolls from under a resting mouse.
  var is_pointing = false

  live grip = match (if studio.gesture is none { pen.ready } else { studio.gesture })?.grip {
    some(:empty_cell) => "draw"
    some(:body(_)) => "move"
    some(:end(_)) => "stretch"
    none => "look"
  }

  fn move(event: PointerEvent) {
    if studio.gesture is not none and @pointer != event.id { return }
    @is_pointing = true
    (across, down) = (event.x / event.width, event.y / event.height)
    cell = plan.cell_at(across, down, studio.step_count)
    pen.point_at(cell, at_edge: plan.is_at_edge(across, studio.step_count))
  }

  fn press(event: PointerEvent) {
    if event.button != 0 or @pointer is not none and studio.gesture is not none { return }
    studio.cancel_gesture()
    @pointer = event.id
    move(event)
    pen.press(plan.is_at_edge(event.x / event.width, studio.step_count))
  }

  fn release(event: PointerEvent, is_canceled: Bool) {
    if @pointer != event.id { return }
    @pointer = none
    if is_canceled { studio.cancel_gesture() } else { studio.finish_gesture() }
  }

  fn press_key(event: KeyEvent) {
    if event.ctrl or event.alt or event.meta { return }
    match event.key {
      "ArrowLeft" => move_cursor(-1, 0)
      "ArrowRight" => move_cursor(1, 0)
      "ArrowUp" => move_cursor(0, 1)
      "ArrowDown" => move_cursor(0, -1)
      "Enter" | " " if event.repeat => {}
      " " => player.play_or_stop()
      "Enter" => if studio.gesture is none {
        pen.press(event.shift)
      } else {
        studio.finish_gesture()
      }
      "Escape" => studio.cancel_gesture()
      else => return
    }

    event.prevent_default()
  }

  // The arrows don't scroll here, so in a small window the view has to follow the cursor.
  fn move_cursor(steps: Int, semitones: Int) {
    @is_pointing = false
    pen.move_by(steps, semitones)
    Window.scroll_into_view("cursor")
  }

  <div
    id="market"
    role="application"
    aria-label="The market"
    aria-describedby="market-keys"
    tabindex="0"
    data-grip={@grip}
    class.writing={pen.part is not none}
    on.pointerdown={press(event)}
    on.pointermove={move(event)}
    on.pointerup={release(event, false)}
    on.pointercancel={release(event, true)}
    on.pointerleave={if @is_pointing and studio.gesture is none and not event.touch { pen.leave() }}
    on.blur={pen.leave()}
    on.keydown={press_key(event)}
  >
    children()
  </div>
}
