// The train is the playhead. It has a layer of its own, so moving it doesn't repaint the market.
import ../state/player
import ../state/studio
import ./plan
import ./route { Route }

const vehicle_count = 4
const vehicle_length = 33.0

pub view Train(route: Route?) {
  live width = plan.width(studio.step_count)
  live x = player.position * F64(plan.step_width)

  <svg class="train" viewBox="0 0 {@width} {plan.height}" aria-hidden="true">
    <rect class="playhead" x={@x} width="1" height={plan.height}/>
    if route is some(rails) {
      <Vehicles route={rails} front={@x}/>

      // As the engine comes in on the left, its carriages are still leaving on the right.
      if @x < F64(vehicle_count) * vehicle_length {
        <Vehicles route={rails} front={@x + F64(@width)}/>
      }
    }
  </svg>
}

// Until the music starts, the train waits in a siding beside the title.
pub view Siding() {
  <svg class="siding" viewBox="0 -26 280 52" aria-hidden="true">
    <Beam/>
    <path class="sleepers" d="M0 0 H280"/>
    <path class="rails" d="M0 -4 H280 M0 4 H280"/>
    <g class="waiting" class.departed={player.is_playing}>
      for i in 0..vehicle_count {
        <g transform="translate({180.0 - F64(i) * vehicle_length} 0)">
          if i == 0 { <Engine/> } else { <Carriage/> }
        </g>
      }
    </g>
  </svg>
}

// The siding is always on the page, so it defines this for every engine.
view Beam() {
  <defs>
    <linearGradient id="beam">
      <stop offset="0" stop-color="#fff2c4" stop-opacity="0.6"/>
      <stop offset="1" stop-color="#fff2c4" stop-opacity="0"/>
    </linearGradient>
  </defs>
}

view Vehicles(route: Route, front: F64) {
  for i, place in route.places(front, vehicle_count, vehicle_length) key i {
    <g transform="translate({place.x} {place.y}) rotate({place.degrees})">
      if i == 0 { <Engine/> } else { <Carriage/> }
    </g>
  }
}

// Each vehicle is seen from above, facing right, with its front at the origin.
view Engine() {
  <path d="M0 -3 L100 -26 V26 L0 3 Z" fill="url(#beam)"/>
  <path class="engine" d="M-31 -9 H-9 a9 9 0 0 1 0 18 H-31 Z"/>
  <rect class="roof" x="-29" y="-6.5" width="11" height="13" rx="2"/>
  <circle class="funnel" cx="-9" cy="0" r="3.5"/>
}

view Carriage() {
  <rect class="carriage" x="-31" y="-8.5" width="30" height="17" rx="4"/>
  <rect class="roof" x="-28" y="-4" width="24" height="8" rx="2"/>
  <path class="windows" d="M-27 -6.5 h22 M-27 6.5 h22"/>
}
