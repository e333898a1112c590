// Plays the board's sounds.
import browser
import storage
import ./clatter

data Speaker { context: AudioContext, clatter_volume: GainNode }

// A browser allows sound only after a click or a key press, so this is made at the first of those.
var speaker: Speaker? = none

live saved_is_on = storage.slot("sound", true)
pub live is_on = @saved_is_on.value

pub fn toggle() {
  @saved_is_on.set(not @is_on)
  wake()
}

// Call this at each click or key press, since a browser may also put the sound to sleep again.
pub action wake() {
  overlap if running

  if not @is_on or not window.supports("AudioContext") { return }
  if @speaker is none { @speaker = new_speaker() }
  if @speaker is some(made) and made.context.state != :running {
    await made.context.resume() catch _ {}
  }
}

fn new_speaker() -> Speaker {
  context = AudioContext()
  buffer = AudioBuffer(length: clatter.sample_rate, sample_rate: clatter.sample_rate)
  buffer.copy_to_channel(Float32Array(clatter.samples()), 0)
  source = AudioBufferSourceNode(context, buffer: buffer, loop_value: true)
  clatter_volume = GainNode(context, gain: 0.0)
  source.connect(clatter_volume)
  clatter_volume.connect(context.destination)
  source.start()
  Speaker { context, clatter_volume }
}

fn audible() -> Speaker? {
  made = try @speaker
  if @is_on and made.context.state == :running { made } else { none }
}

// The clatter dies away by itself unless this is called again, as it must in a hidden tab.
pub fn slide(moving_pins: Int) {
  made = audible() else return
  (gain, now) = (made.clatter_volume.gain, made.context.current_time)
  gain.cancel_scheduled_values(now)
  gain.set_target_at_time(clatter.loudness(moving_pins), now, 0.015)
  gain.set_target_at_time(0, now + 0.08, 0.03)
}

// A knuckle on wood is a low note that drops as it dies.
pub fn knock() {
  context = audible()?.context else return
  now = context.current_time
  (tone, volume) = (OscillatorNode(context, type: :triangle), GainNode(context))
  tone.frequency.set_value_at_time(230, now)
  tone.frequency.exponential_ramp_to_value_at_time(80, now + 0.07)
  volume.gain.set_value_at_time(0.4, now)
  volume.gain.exponential_ramp_to_value_at_time(0.001, now + 0.13)
  tone.connect(volume)
  volume.connect(context.destination)
  tone.start(now)
  tone.stop(now + 0.13)
}
