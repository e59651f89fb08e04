// The chink of the chisel, and the chimes for a night that fits and for a win.
import browser
import storage

live muted = storage.slot("chisel-muted", false, shows_notice: false)
pub live is_muted = @muted.value

// A browser allows sound only after a click or a key press, so this is made for the first note.
var audio: AudioContext? = none

pub fn toggle() { @muted.set(not @is_muted) }

// A deeper cut rings lower.
pub fn chink(reach_share: F64) {
  pitch = 900.0 + 1100.0 * reach_share
  for overtone in [1.0, 1.51, 2.27] { ring(pitch * overtone, 0.16 / overtone) }
}

// Each note is rung only when its time comes, since the sound may have been muted by then.
pub action chime(notes: List<F64>) {
  overlap if running

  for i, pitch in notes {
    await sleep(if i == 0 { 150ms } else { 110ms })
    ring(pitch, 1.3)
  }
}

fn ring(pitch: F64, seconds: F64) {
  if @is_muted or not window.supports("AudioContext") { return }
  Speaker.play(pitch, seconds)
}

// A test listens by providing this port.
pub port Speaker {
  play(pitch: F64, seconds: F64)
}

pub data WebAudio {}

pub WebAudio is Speaker {
  fn play(self, pitch: F64, seconds: F64) { start_tone(pitch, seconds) }
}

fn start_tone(pitch: F64, seconds: F64) {
  if @audio is none { @audio = AudioContext() }
  context = @audio else return
  start = context.current_time
  tone = OscillatorNode(context, frequency: pitch, type: :sine)
  volume = GainNode(context)
  volume.gain.set_value_at_time(0.07, start)
  volume.gain.exponential_ramp_to_value_at_time(0.0005, start + seconds)
  tone.connect(volume)
  volume.connect(context.destination)
  tone.start(start)
  tone.stop(start + seconds)
}
