import widgets/toasts { ToastList }
import widgets/tooltips { Tooltips }
import ./sound/speaker { Speaker }
import ./sound/synth { Synth }
import ./state/commands
import ./state/player
import ./state/saving
import ./views/booths { Booths }
import ./views/caption { Caption }
import ./views/controls { SignalBox }
import ./views/guide { Guide }
import ./views/market { Market }
import ./views/pens { PenRack }
import ./views/shield { Shield }
import ./views/tally { TallyBoard }
import ./views/tools { SongTools }
import ./views/train { Siding }

with Speaker = Synth {}

// No handler sounds a tone behind the player's back, or ends one without its knowing when.
claim never uses Speaker.start except [player.sound_only, player.audition]
claim never uses Speaker.silence except [player.silence]

view Page() {
  <main
    class="dark"
    on.keydown={commands.press(event)}
    on.mousedown={shield.press(event)}
    on.pointerup={shield.release(event)}
  >
    <header class="masthead">
      <hgroup>
        <h1>"Make Way for the " <em>"Melody"</em></h1>
        <p>"Backing loops fold out of the tune’s path like market awnings before a train."</p>
      </hgroup>
      <Siding/>
      <SongTools/>
    </header>
    if saving.is_unreadable {
      <p class="alert warning" role="alert">
        "The song that’s saved in this browser can’t be read, so another is open. "
        "If you change anything, this one will be saved in its place."
      </p>
    }
    <SignalBox/>
    <PenRack/>
    <Market/>
    <Caption/>
    <TallyBoard/>
    <Booths/>
    <Guide/>
    <Shield/>
    <ToastList/>
    <Tooltips/>
  </main>
}
