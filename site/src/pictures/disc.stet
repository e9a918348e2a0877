// A hum drawn as a record. Time runs clockwise from the top, and pitch rises from the middle out.
import math { tau }

import ../audio/score { Note }
import ../rules/sound { Layer, Sound }

const steps_per_note = 90
const half_width = 4.6

// The rings are evenly spaced, since the moan's pitch is too near its neighbors' to keep them
// apart.
fn ring_of(layer: Layer) -> F64 {
  lower = Layer.all.count(other => score.timbre(other).pitch < score.timbre(layer).pitch)
  34.0 + 11.5 * F64(lower)
}

fn point(time: F64, radius: F64) -> Text {
  angle = tau * time / score.loop_seconds
  "{(radius * angle.sin()).round_to(1)} {(-radius * angle.cos()).round_to(1)}"
}

// A ribbon that follows the note's pitch, and is as wide as the note is loud.
fn outline(note: Note) -> Text {
  (from, to) = note.pitches()
  (timbre, ring) = (score.timbre(note.layer), ring_of(note.layer))
  var outer = List<Text>(), inner = List<Text>()
  for step in 0..steps_per_note {
    progress = F64(step) / F64(steps_per_note)
    time = note.start() + progress * timbre.seconds
    pitch = (from + (to - from) * progress) * score.wavering(timbre.waver, time)
    radius = ring + 17.6 * (pitch / timbre.pitch).log2()
    reach = half_width * score.loudness(note.layer, progress, time)
    outer.push(point(time, radius + reach))
    inner.push(point(time, radius - reach))
  }

  "M{(outer + inner.reversed()).join(" ")}Z"
}

// With `is_tinted`, each layer has its own color, as it does wherever the truth is shown.
pub view Disc(heard: Sound?, is_tinted: Bool) {
  <svg viewBox="-150 -150 300 300" aria-hidden="true" class="disc" class.tinted={is_tinted}>
    <circle class="vinyl" r="150"/>
    for layer in Layer.all {
      <circle class="groove" r={ring_of(layer)}/>
      <g class="notes {layer.name}">
        if heard is some(sound) {
          for note in score.notes(sound, layer) key note.voice { <path d={outline(note)}/> }
        }
      </g>
    }
    <path class="hub" d="M0-17l15 8.5v17l-15 8.5-15-8.5v-17Z"/>
  </svg>
}
