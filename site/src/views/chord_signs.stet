// A sign over each bar sets its chord.
import ../music/chords { Quality }
import ../music/notes { steps_per_bar }
import ../music/pitches { octave }
import ../state/player
import ../state/studio

pub view ChordSigns() {
  <div class="signs">
    for bar, chord in studio.song.progression key bar {
      <div class="sign" class.lit={player.is_playing and player.step / steps_per_bar == bar}>
        <span class="lantern" aria-hidden="true">{bar + 1}</span>
        <select
          aria-label="Root of bar {bar + 1}"
          value={chord.root}
          on.change={studio.change(song => song.progression[bar].root = value)}
        >
          for root in 0..octave { <option value="{root}">{pitches.class_name(root)}</option> }
        </select>
        <select
          aria-label="Chord of bar {bar + 1}"
          value={chord.quality}
          on.change={studio.change(song => song.progression[bar].quality = value)}
        >
          for quality in Quality.all { <option value={quality.name}>{quality.label}</option> }
        </select>
      </div>
    }
  </div>
}
