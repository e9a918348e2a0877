// Turns notes into samples. Every sound on the page is worked out here, and the browser only plays
// the result.
import math { tau }
import random

import ../rules/sound { Layer }
import ./score { Note }

pub const sample_rate = 24_000

const rate = F64(sample_rate)
const cycle_size = 1024

// Loudness changes slowly, so it's worked out once for this many samples, and ramped between.
const block_size = 48

// A waveform, and how many cycles of its pitch that holds.
data Wave { points: List<F64>, cycles: F64 }

// One cycle of a buzz, in which each harmonic is `brightness` times as loud as the last.
fn buzz(brightness: F64) -> Wave {
  points = List.filled_by(cycle_size, at => {
    angle = tau * F64(at) / F64(cycle_size)
    var sum = 0.0
    for harmonic in 1..=14 {
      sum += brightness.powi(harmonic - 1) * (angle * F64(harmonic)).sin()
    }

    sum * (1.0 - brightness * brightness).sqrt()
  })

  Wave { points, cycles: 1.0 }
}

// Noise that sounds like moving air. It's filtered twice, or it would drown the layers beside it.
fn rush() -> Wave {
  (points_per_cycle, cycles) = (16, 4096)
  var rng = random.new(1)
  var points = List.filled_by(points_per_cycle * cycles, _ => rng.float() - 0.5)
  for _ in 0..2 { resonate(edit points, F64(points_per_cycle)) }
  level = (points.sum(point => point * point) / F64(points.size)).sqrt()
  Wave { points: points.map(point => 0.7 * point / level), cycles: F64(cycles) }
}

fn resonate(edit points: List<F64>, points_per_cycle: F64) {
  damping = 0.92
  feedback = 2.0 * damping * (tau / points_per_cycle).cos()
  var last = 0.0, earlier = 0.0
  for edit point in points {
    point += feedback * last - damping * damping * earlier
    (earlier, last) = (last, point)
  }
}

fn samples_in(seconds: F64) -> Size { (seconds * rate).to_int_clamped(0, 60 * sample_rate) }

// A stretch of one wave, which glides from one pitch to another.
data Tone { start: F64, seconds: F64, pitches: (F64, F64), waver: F64 = 0.0 }

// `gain_at` is given how far through the tone it is, from 0 to 1. A tone that runs past the end of
// the mix comes round to its start, so that a loop has no seam.
fn add_tone(edit mix: List<F64>, wave: Wave, tone: Tone, gain_at: fn(F64) -> F64) {
  blocks = samples_in(tone.seconds) / block_size
  size = F64(wave.points.size)
  (from, to) = tone.pitches
  var at = samples_in(tone.start), phase = (tone.start * 7919.0).floor_mod(1.0) * size, gain = 0.0
  for block in 0..=blocks {
    progress = F64(block) / F64(blocks)
    bend = score.wavering(tone.waver, tone.start + progress * tone.seconds)
    stride = (from + (to - from) * progress) * bend / rate * size / wave.cycles
    ramp = ((if block == blocks { 0.0 } else { gain_at(progress) }) - gain) / F64(block_size)
    for _ in 0..block_size {
      if at >= mix.size { at = 0 }
      mix[at] += gain * wave.points[phase.to_int_clamped(0, wave.points.size - 1)]
      at += 1
      gain += ramp
      phase += if phase + stride < size { stride } else { stride - size }
    }
  }
}

fn add_layer(edit mix: List<F64>, layer: Layer, notes: [Note]) {
  if notes.is_empty() { return }
  score.Timbre { seconds, gain, brightness, waver, .. } = score.timbre(layer)
  wave = if brightness is some(amount) { buzz(amount) } else { rush() }
  for note in notes {
    start = note.start()
    add_tone(
      edit mix,
      wave,
      Tone { start, seconds, pitches: note.pitches(), waver },
      progress => gain * score.loudness(layer, progress, start + progress * seconds),
    )
  }
}

// Lifts a quiet clip and rounds off its peaks, so that by itself it's under full scale.
fn limit_clip(mix: [F64]) -> List<F32> {
  mix.map(sample => F32(sample / (0.4 + sample * sample).sqrt()))
}

// Clips that play together can add up to more than full scale. This leaves their sum as it is up to
// the knee, which no hum reaches at the usual volume, and rounds off the rest.
pub fn limit_sum(sum: F64) -> F64 {
  require sum.abs() <= 100.0
  claim result.abs() < 1.0
  claim if sum.abs() <= 0.75 { result == sum }

  (knee, room) = (0.75, 0.22)
  if sum.abs() <= knee { return sum }
  excess = sum.abs() - knee
  rounded = knee + room * excess / (room + excess)
  if sum < 0.0 { -rounded } else { rounded }
}

// One turn of a colony's hum, to be played as a loop.
pub fn hum(notes: [Note]) -> List<F32> {
  var mix = List.filled(samples_in(score.loop_seconds), 0.0)
  for layer in Layer.all {
    add_layer(edit mix, layer, notes.filter(note => note.layer == layer))
  }

  limit_clip(mix)
}

// A knuckle on the box, and then each guard's buzz, which sinks in pitch as she calms down.
pub fn knock(guards: Int, seconds: F64) -> List<F32> {
  var mix = List.filled(samples_in(seconds + 0.3), 0.0)
  knuckle = Tone { start: 0.0, seconds: 0.12, pitches: (190.0, 80.0) }
  add_tone(edit mix, buzz(0.5), knuckle, progress => 0.9 * (1.0 - progress).powi(4))

  wave = buzz(0.85)
  for guard in 0..guards {
    scatter = (F64(guard) * 0.618).floor_mod(1.0)
    pitch = 290.0 + 90.0 * scatter
    tone = Tone { start: 0.08 + 0.06 * scatter, seconds, pitches: (pitch, 0.65 * pitch) }

    add_tone(edit mix, wave, tone, progress => 0.12 * score.roar_loudness(progress))
  }

  limit_clip(mix)
}
