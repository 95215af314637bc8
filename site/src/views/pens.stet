// Chooses the part that a gesture writes in.
import icons { Icon }
import ../state/pen { Choice }
import ../state/studio

pub view PenRack() {
  <div class="rack">
    <div class="pens" role="group" aria-label="Part to write">
      <PenButton choice={:look}><Icon name={icons.eye}/>"Just look"</PenButton>
      <span class="muted">"Write"</span>
      <PenButton choice={:lead} aria-label="Write the lead"><i class="gold"></i>"Lead"</PenButton>
      for i, stall in studio.song.stalls key i {
        <PenButton choice={:stall(stall.cloth)} aria-label="Write {stall.title()}">
          <i class="cloth-{stall.cloth}"></i>{stall.title()}
        </PenButton>
      }
    </div>
    <p class="muted">
      if pen.part is none {
        "Choose a part to write in it."
      } else {
        "Drag to draw, move or stretch a note. Click one to erase it."
      }
    </p>
  </div>
}

view PenButton(choice: Choice, children: view(), ...button) {
  <button class="plain pen" aria-pressed={pen.choice == choice} on.click={pen.choose(choice)} ...>
    children()
  </button>
}
