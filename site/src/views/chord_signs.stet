// A sign over each bar sets its chord, and the bar's number plays from there.
import ../music/chords { Quality }
import ../music/notes { steps_per_bar }
import ../music/pitches { octave }
import ../state/player
import ../state/studio

// `is_aimed_at` lasts from when the pointer comes to the signs until it leaves or picks a bar.
pub view ChordSigns(edit is_aimed_at: Bool) {
  fn play_from(bar: Int) {
    @is_aimed_at = false
    player.play_from(bar * steps_per_bar)
  }

  <div class="signs" on.pointerenter={@is_aimed_at = true} on.pointerleave={@is_aimed_at = false}>
    for bar, chord in studio.song.progression key bar {
      <div class="sign" class.lit={player.is_playing and player.step / steps_per_bar == bar}>
        <button
          class="plain lantern"
          aria-label="Play from bar {bar + 1}"
          data-tip="Play from here"
          on.click={play_from(bar)}
        >
          {bar + 1}
        </button>
        <select
          aria-label="Root of bar {bar + 1}"
          value={chord.root}
          on.change={studio.change(song => song.progression[bar].root = value)}
        >
          for root in 0..octave { <option value="{root}">{pitches.class_name(root)}</option> }
        </select>
        <select
          aria-label="Chord of bar {bar + 1}"
          value={chord.quality}
          on.change={studio.change(song => song.progression[bar].quality = value)}
        >
          for quality in Quality.all { <option value={quality.name}>{quality.label}</option> }
        </select>
      </div>
    }
  </div>
}
