// The controls above the market.
import icons { Icon }
import widgets/menus
import widgets/toasts
import ../music/notes { Length, max_bars, min_bars }
import ../rules/arranging { Version }
import ../rules/folding { max_clearance }
import ../music/songs { max_tempo, min_tempo }
import ../state/arrangement
import ../state/player
import ../state/studio

pub view SignalBox() {
  <div class="signal-box">
    <button class="primary play" on.click={player.play_or_stop()}>
      if player.is_playing {
        <Icon name={icons.square}/>"Stop"
      } else {
        <Icon name={icons.play}/>"Play"
      }
    </button>
    <div class="comparison" role="group" aria-label="Backing to hear">
      <VersionButton version={:as_written} label="As written"/>
      <VersionButton version={:making_way} label="Making way"/>
    </div>
    <ClearanceSlider/>
    <TempoSlider/>
    <LengthField/>
    <label>
      <input
        type="checkbox"
        role="switch"
        checked={studio.song.has_lead}
        on.change={studio.change(song => song.has_lead = checked)}
      />
      "Lead on the line"
    </label>
  </div>
}

view VersionButton(version: Version, label: Str) {
  <button
    class="plain version-{version.name}"
    aria-pressed={arrangement.version == version}
    on.click={arrangement.compare(version)}
  >
    {label}
  </button>
}

view ClearanceSlider() {
  <label class="slider clearance">
    <span>"Clearance " <b>{studio.song.clearance.with_noun("semitone", "semitones")}</b></span>
    <Slider
      aria-label="Clearance"
      min="0"
      max={max_clearance}
      value={studio.song.clearance}
      on.input={studio.change(song => song.clearance = value, dial: :clearance)}
    />
  </label>
}

view TempoSlider() {
  <label class="slider">
    <span>"Tempo " <b>"{studio.song.tempo} bpm"</b></span>
    <Slider
      aria-label="Tempo"
      min={min_tempo}
      max={max_tempo}
      value={studio.song.tempo}
      on.input={studio.change(song => song.tempo = value, dial: :tempo)}
    />
  </label>
}

// A slider or a plain select would set each length on the way to the one that's wanted. That would
// cut the lead too short, or repeat the wrong chords.
view LengthField() {
  <div class="length">
    <label for="length">"Length"</label>
    <menus.Select id="length" popup_label="Lengths">
      view label() { "{studio.song.bars()} bars" }
      for bars in min_bars..=max_bars {
        <menus.Option selected={bars == studio.song.bars()} on.click={change_length(bars)}>
          "{bars} bars"
        </menus.Option>
      }
    </menus.Select>
  </div>
}

fn change_length(bars: Length) {
  resized = studio.song.with_length(bars)
  if resized.lead != studio.song.lead {
    toasts.show("The shorter song cut notes from the lead. Undo brings them back.", kind: :warning)
  }

  studio.change(song => song = copy resized)
}

// A drag is one step to undo, from its press to its release. So is a run of arrow keys.
view Slider(...input) {
  <input type="range" on.pointerdown={studio.end_burst()} on.pointerup={studio.end_burst()} .../>
}
