// Plays the synthesizer's samples. It's a port, so that a test can tell what's being played.
import browser

import ./score { Note }
import ./synth

pub type Clip = hum(List<Note>) | knock(guards: Int, seconds: F64)

pub port Speaker {
  // Returns a number by which to stop the clip. A hum repeats until then.
  start(clip: Clip) -> Int
  stop(id: Int)
  set_volume(percent: Int)
}

unique type Playing { id: Int } cleanup Speaker.stop(id)

// Plays a clip until it ends, or until the task that calls this does.
pub fn play(clip: Clip) {
  _playing = Playing { id: Speaker.start(clip) }
  match clip {
    :hum(_) => loop { await sleep(1h) }
    :knock(_, seconds) =>
      await sleep(200ms + Duration.from_ms((1000.0 * seconds).to_int_clamped(0, 60_000)))
  }
}

const fade_seconds = 0.06

data Output { context: AudioContext, volume: GainNode }
data Channel { source: AudioBufferSourceNode, fader: GainNode }

var output: Output? = none
var channels = Map<Int, Channel>()
var last_id = 0
var gain = 1.0

// A shaper's curve covers its input from -1 to 1, and holds anything louder at its ends. So the sum
// is scaled down to fit, and the curve is stretched to match.
fn sum_limiter(context: AudioContext, sum: GainNode) -> WaveShaperNode {
  (loudest, steps) = (4.0, 1024)
  curve =
    List.filled_by(2 * steps + 1, at => synth.limit_sum(loudest * F64(at - steps) / F64(steps)))
  shaper = WaveShaperNode(context, curve: curve)
  sum.connect(GainNode(context, gain: 1.0 / loudest)).connect(shaper)
  shaper
}

// A browser allows sound only after a click or a key press, so this waits for the first clip.
fn connect() -> Output? {
  if @output is none and window.supports("AudioContext") {
    context = AudioContext(sample_rate: synth.sample_rate)
    volume = GainNode(context, gain: @gain)
    sum_limiter(context, volume).connect(context.destination)
    @output = Output { context, volume }
  }

  @output
}

// A phone suspends the sound after a call or a locked screen.
action wake(context: AudioContext) {
  restart if running

  await context.resume()
}

fn source_of(context: AudioContext, clip: Clip) -> AudioBufferSourceNode {
  samples = match clip {
    :hum(notes) => synth.hum(notes)
    :knock(guards, seconds) => synth.knock(guards, seconds)
  }

  buffer = context.create_buffer(1, samples.size, synth.sample_rate)
  buffer.copy_to_channel(samples, 0)
  AudioBufferSourceNode(context, buffer: buffer, loop_value: clip is :hum(_))
}

fn start_clip(clip: Clip) -> Int {
  @last_id += 1
  Output { context, volume } = connect() else return @last_id
  if context.state != :running { wake(context) }
  source = source_of(context, clip)

  // A hum fades in, but a knock has to land sharply.
  fader = GainNode(context, gain: if clip is :hum(_) { 0.0 } else { 1.0 })
  fader.gain.set_target_at_time(1.0, context.current_time, fade_seconds)
  source.connect(fader).connect(volume)
  source.start()
  @channels[@last_id] = Channel { source, fader }
  @last_id
}

fn fade_out(id: Int) {
  Channel { source, fader } = @channels.swap_remove(id) else return
  now = fader.context.current_time
  fader.gain.set_target_at_time(0.0, now, fade_seconds)
  source.stop(now + 8.0 * fade_seconds)
}

fn turn_to(percent: Int) {
  // The ear hears a squared slider as an even one.
  @gain = (F64(percent) / 100.0).powi(2)
  Output { context, volume } = @output else return
  volume.gain.set_target_at_time(@gain, context.current_time, fade_seconds)
}

pub data WebSpeaker {}

pub WebSpeaker is Speaker {
  fn start(self, clip: Clip) -> Int { start_clip(clip) }
  fn stop(self, id: Int) { fade_out(id) }
  fn set_volume(self, percent: Int) { turn_to(percent) }
}
