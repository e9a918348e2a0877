// A hive's sound written out as a loop of notes, with one note for each voice. The synthesizer
// plays these notes and the disc draws them, so the two can't disagree.
import math { pi, tau }

import ../rules/sound { Layer, Sound }

pub const loop_seconds = 6.0

// How a layer's notes sound. `spread`, `glide` and `waver` are fractions of the pitch. A
// `brightness` near 0 is a pure tone and one near 1 is a rasp, and none is a rush of air.
pub data Timbre {
  pitch: F64,
  spread: F64,
  glide: F64 = 0.0,
  waver: F64 = 0.0,
  seconds: F64,
  gain: F64,
  brightness: F64?,
}

// Each layer has a register and a rhythm of its own, so that it can be picked out of the rest.
pub table timbre(layer: Layer) -> Timbre {
  :idling    => Timbre { pitch: 74.0, spread: 0.05, seconds: 2.4, gain: 0.11, brightness: 0.82 }
  :warming   => Timbre { pitch: 131.0, spread: 0.04, seconds: 2.0, gain: 0.1, brightness: 0.7 }
  :nursing   => Timbre { pitch: 196.0, spread: 0.008, seconds: 4.0, gain: 0.05, brightness: 0.45 }
  :foraging  => Timbre { pitch: 280.0, spread: 0.06, glide: -0.22, seconds: 0.8, gain: 0.03, brightness: 0.7 }
  :dancing   => Timbre { pitch: 392.0, spread: 0.02, seconds: 0.55, gain: 0.06, brightness: 0.55 }
  :piping    => Timbre { pitch: 570.0, spread: 0.08, glide: 0.04, seconds: 2.8, gain: 0.12, brightness: 0.32 }
  :begging   => Timbre { pitch: 950.0, spread: 0.08, glide: -0.34, seconds: 0.32, gain: 0.1, brightness: 0.15 }
  :fanning   => Timbre { pitch: 1750.0, spread: 0.12, seconds: 2.6, gain: 0.035, brightness: none }
  :rearing   => Timbre { pitch: 3000.0, spread: 0.08, seconds: 0.33, gain: 0.2, brightness: 0.1 }
  :searching => Timbre { pitch: 235.0, spread: 0.015, waver: 0.09, seconds: 3.0, gain: 0.1, brightness: 0.22 }
}

// The `voice`th of a layer's `voices`, counting from 0.
pub data Note { layer: Layer, voice: Int, voices: Int }

pub fn notes(heard: Sound, layer: Layer) -> List<Note> {
  claim result.size == heard.voices(layer)
  claim every note in result { note.layer == layer }

  voices = heard.voices(layer)
  List.filled_by(voices, voice => Note { layer, voice, voices })
}

pub fn all_notes(heard: Sound) -> List<Note> {
  claim every layer: Layer {
    result.count(note => note.layer == layer) == heard.voices(layer)
  }

  var written = List<Note>()
  for done, next in Layer.all {
    invariant every layer: Layer {
      written.count(note => note.layer == layer)
        == if Int(layer) < done { heard.voices(layer) } else { 0 }
    }

    written.append(notes(heard, next))
  }

  written
}

// A number from 0 to 1 that differs from note to note, so that they don't keep step like a clock.
fn Note.scatter(self, stride: F64) -> F64 {
  (F64(@voice + 3 * Int(@layer)) * stride).floor_mod(1.0)
}

// A layer's notes are spread right round the loop.
pub fn Note.start(self) -> F64 {
  (F64(@voice) + 0.45 * @scatter(0.618)) / F64(@voices) * loop_seconds
}

// The note's pitch in hertz at its start, and at its end.
pub fn Note.pitches(self) -> (F64, F64) {
  Timbre { pitch, spread, glide, .. } = timbre(@layer)
  middle = pitch * (1.0 + spread * (2.0 * @scatter(0.414) - 1.0))
  (middle * (1.0 - glide / 2.0), middle * (1.0 + glide / 2.0))
}

// What a wavering pitch is multiplied by when the loop is at `time`. All the voices rise and fall
// together, or they'd blur into one steady chord.
pub fn wavering(waver: F64, time: F64) -> F64 { 1.0 + waver * (tau * 2.5 * time).sin() }

// How loud a note is, from 0 to 1, when it's `progress` of the way through and the loop is at
// `time`. Throbs and shivers go by the loop's time, so that the whole colony keeps together.
pub fn loudness(layer: Layer, progress: F64, time: F64) -> F64 {
  swell = (pi * progress).sin()
  match layer {
    :nursing | :fanning | :begging | :searching => swell
    :foraging => swell * swell
    :idling => swell * (0.3 + 0.7 * pulse(1.5 * time))
    :warming => swell * pulse(7.0 * time)
    :dancing => min(3.0 * swell, 1.0) * pulse(7.0 * progress)
    :rearing => (1.0 - (3.0 * progress).floor_mod(1.0)).powi(6)
    :piping => toots(progress)
  }
}

fn pulse(cycles: F64) -> F64 { 0.5 - 0.5 * (tau * cycles).cos() }

// A queen gives one long toot, and then four short ones.
fn toots(progress: F64) -> F64 {
  within = if progress < 0.4 { progress / 0.36 } else { (progress - 0.4).floor_mod(0.15) / 0.1 }
  (8.0 * min(within, 1.0 - within)).clamp(0.0, 1.0)
}

// How loud the guards are, from 0 to 1, when they're `progress` of the way to settling.
pub fn roar_loudness(progress: F64) -> F64 {
  min(25.0 * progress, 1.0) * max(1.0 - progress, 0.0).pow(1.3)
}
