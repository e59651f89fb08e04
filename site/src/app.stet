// Chisel a Passing Moon. The rules are in rules/, the page's vars are in state/, what's drawn on
// the canvases is in paint/, and the markup is in views/.
import icons { Icon }
import ./state/commands
import ./state/fanfare
import ./state/keeping
import ./state/play
import ./state/sound { Speaker, WebAudio }
import ./state/spin
import ./views/bench { Bench }
import ./views/coach { Coach }
import ./views/help { Help }
import ./views/nights { Nights }
import ./views/scoreboard { Scoreboard }
import ./views/shelf { Shelf }
import ./views/toolbar { Toolbar }
import ./views/tray { Tray }

with Speaker = WebAudio {}

// No handler can write to the logbook but by `play.save_move`, which goes through `write_move`, or
// to the kept stones but by keeping or discarding one.
claim never uses Storage.set except [
  play.save_move,
  keeping.keep,
  keeping.discard_chosen,
  sound.toggle,
]

// Nothing starts a note but `sound.ring`, which asks whether it's muted.
claim never uses Speaker except [sound.ring]
claim never uses sound.start_tone except [Speaker]

type Overlay = shelf | help

// How long the game takes no clicks after a dialog has closed.
const shield_time = 400ms

task animate {
  var last_frame = await Window.next_frame()
  loop {
    now = await Window.next_frame()

    // A hidden tab gets no frames, so a long gap counts as a short one.
    seconds = min(now - last_frame, 100.0) / 1000.0
    last_frame = now
    spin.advance(seconds)
    fanfare.advance(seconds)
  }
}

view Page() {
  var overlay: Overlay? = none

  // The game is shielded while this runs, or the second half of a double click would land on it.
  action close_overlay() {
    restart if running

    @overlay = none
    await sleep(shield_time)
  }

  <div class="page dark" on.keydown={commands.hear(event)}>
    <header>
      <h1>"Chisel a Passing Moon"</h1>
      <button class="ghost" on.click={@overlay = :shelf}>
        <Icon name={icons.orbit}/><span class="optional">"Moons"</span>
      </button>
      <button class="ghost" on.click={@overlay = :help}>
        <Icon name={icons.circle_question_mark}/><span class="optional">"How to play"</span>
      </button>
      <button
        class="ghost icon"
        aria-label={if sound.is_muted { "Unmute" } else { "Mute" }}
        on.click={sound.toggle()}
      >
        <Icon name={if sound.is_muted { icons.volume_x } else { icons.volume_2 }}/>
      </button>
    </header>
    <main class.shielded={close_overlay.running}>
      <Bench/>
      <Coach/>
      <Toolbar/>
      <div class="record"><Scoreboard/><Nights/><Tray/></div>
    </main>
    if @overlay == :shelf { <Shelf on.close={close_overlay()}/> }
    if @overlay == :help { <Help on.close={close_overlay()}/> }
  </div>
}
