import ../rules/tallies { Tally }
import ../state/arrangement
import ../state/studio

pub view TallyBoard() {
  live crowding = tallies.crowding(arrangement.score, arrangement.railway)
  live tally = Tally.of(studio.song, arrangement.version)

  <dl class="tally">
    <div class={if @crowding == 0 { "clear" } else { "crowded" }}>
      <dt>"crowding the lead"</dt>
      <dd>{@crowding}</dd>
    </div>
    <div><dt>"untouched"</dt><dd>{@tally.kept}</dd></div>
    <div><dt>"shortened"</dt><dd>{@tally.shortened}</dd></div>
    <div><dt>"moved an octave"</dt><dd>{@tally.octaves}</dd></div>
    <div><dt>"on another chord note"</dt><dd>{@tally.chord_notes}</dd></div>
    <div><dt>"dropped"</dt><dd>{@tally.dropped}</dd></div>
  </dl>
}
