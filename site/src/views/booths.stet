// The settings of the lead and of each stall, as a row of booths.
import icons { Icon }
import widgets/toasts
import ../music/instruments { Instrument }
import ../music/keys { Key }
import ../music/pitches { octave }
import ../music/stalls { Bars, Stall, max_stalls }
import ../state/pen
import ../state/studio
import ../writing/improvising
import ./tune_opener { TuneOpener }

pub view Booths() {
  <div class="booths" tabindex="-1">
    <LeadBooth/>
    for i, stall in studio.song.stalls key i {
      <StallBooth key={stall.cloth} index={i} stall={stall}/>
    }
  </div>
  if studio.song.stalls.size < max_stalls {
    <button class="open-stall" on.click={open_stall()}>
      <Icon name={icons.plus}/>"Open a stall"
    </button>
  }
}

fn open_stall() {
  studio.change(song => song.open_stall())
  if studio.song.stalls.last() is some(stall) { pen.choose(:stall(stall.cloth)) }
  Window.scroll_into_view("market")
}

view LeadBooth() {
  <article class="booth lead" aria-label="The lead" class.chosen={pen.choice == :lead}>
    <h3>"The lead"</h3>
    <InstrumentField
      owner="the lead"
      instrument={studio.song.lead_instrument}
      on.pick={studio.change(song => song.lead_instrument = value)}
    />
    <label>
      "Snap new notes to"
      <select
        value={if studio.song.snap_to is some(key) { "{key}" } else { "any" }}
        on.change={studio.change(song => song.snap_to = read_key(value))}
      >
        <option value="any">"Any note"</option>
        for key in 0..octave { <option value="{key}">{keys.name(key)}</option> }
      </select>
    </label>
    <div class="actions">
      <TuneOpener/>
      <button on.click={improvise()}><Icon name={icons.dices}/>"Make up a tune"</button>
      <button
        disabled={studio.song.lead.is_empty()}
        on.click={studio.change(song => song.lead = [])}
      >
        <Icon name={icons.eraser}/>"Erase the lead"
      </button>
    </div>
  </article>
}

fn improvise() {
  tune = improvising.tune(studio.song, u64(Random.below(1_000_000_000)))
  studio.change(song => {
    song.lead = copy tune
    song.has_lead = true
  })
}

fn read_key(text: Str) -> Key? { Key.of(try text.to_int()) }

view StallBooth(index: Size, stall: Stall) {
  live title = stall.title()

  <article
    class="booth cloth-{stall.cloth}"
    aria-label={@title}
    class.chosen={pen.choice == :stall(stall.cloth)}
    class.hushed={stall.is_muted}
  >
    <Signboard index={index} stall={stall}/>
    <div class="pair">
      <InstrumentField
        owner={@title}
        instrument={stall.instrument}
        on.pick={change(index, it => it.instrument = value)}
      />
      <label>
        "Loop"
        <select aria-label="Loop of {@title}" value={stall.bars} on.change={set_bars(index, value)}>
          for bars in [1, 2, 4, 8] {
            <option value="{bars}">{bars.with_noun("bar", "bars")}</option>
          }
        </select>
      </label>
    </div>
    <Tick
      label="Follow the chords"
      role="switch"
      checked={stall.follows_chords}
      on.tick={change(index, it => it.follows_chords = value)}
    />
    <Tick
      label="Let ring"
      role="switch"
      checked={stall.lets_ring}
      on.tick={change(index, it => it.lets_ring = value)}
    />
    <fieldset>
      <legend>"To make way, it may"</legend>
      <Tick
        label="Shorten a note"
        checked={stall.permits.shorten}
        on.tick={change(index, it => it.permits.shorten = value)}
      />
      <Tick
        label="Come in late"
        checked={stall.permits.late}
        on.tick={change(index, it => it.permits.late = value)}
      />
      <Tick
        label="Move it an octave"
        checked={stall.permits.octave}
        on.tick={change(index, it => it.permits.octave = value)}
      />
      <Tick
        label="Pick another chord note"
        checked={stall.permits.chord_note}
        on.tick={change(index, it => it.permits.chord_note = value)}
      />
    </fieldset>
  </article>
}

fn change(index: Size, make_change: fn(edit Stall)) {
  studio.change(song => make_change(edit song.stalls[index]))
}

fn set_bars(index: Size, bars: Bars) {
  stall = studio.song.stalls[index]
  if stall.loses_notes_at(bars) {
    toasts.show(
      "The shorter loop cut notes from {stall.title()}. Undo brings them back.",
      kind: :warning,
    )
  }

  change(index, it => it = it.with_bars(bars))
}

view Signboard(index: Size, stall: Stall) {
  <div class="signboard">
    <input
      aria-label="Name of stall {index + 1}"
      maxlength="16"
      placeholder={stall.title()}
      value={stall.name}
      on.input={studio.change(song => song.stalls[index].name = copy value, dial: :name(index))}
    />
    <button
      class="ghost icon"
      aria-label="Mute {stall.title()}"
      data-tip="Mute"
      aria-pressed={stall.is_muted}
      on.click={change(index, it => it.is_muted = not it.is_muted)}
    >
      <Icon name={if stall.is_muted { icons.volume_x } else { icons.volume_2 }}/>
    </button>
    <button
      class="ghost icon"
      aria-label="Remove {stall.title()}"
      data-tip="Remove"
      on.click={remove(index)}
    >
      <Icon name={icons.trash_2}/>
    </button>
  </div>
}

fn remove(index: Size) {
  studio.change(song => { _ = song.stalls.remove(index) })
}

view InstrumentField(owner: Str, instrument: Instrument, on.pick: Instrument) {
  <label>
    "Sound"
    <select aria-label="Sound of {owner}" value={instrument} on.change={on.pick(value)}>
      for choice in Instrument.all { <option value={choice.name}>{choice.label}</option> }
    </select>
  </label>
}

view Tick(label: Str, on.tick: Bool, ...input) {
  <label><input type="checkbox" on.change={on.tick(checked)} .../>{label}</label>
}
