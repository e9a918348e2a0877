// A roar's rise and fall, against a scale of seconds.
import ../audio/score
import ../rules/sound { Roar }

const units_per_second = 50
const steps = 120

// The line zigzags about the middle, like a waveform.
fn zigzag(roar: Roar) -> Text {
  points = List.filled_by(steps + 1, step => {
    progress = F64(step) / F64(steps)
    reach = score.roar_loudness(progress) * if step % 2 == 0 { 14.0 } else { -14.0 }
    "{(progress * roar.seconds() * F64(units_per_second)).to_fixed(1)},{reach.round_to(1)}"
  })

  points.join(" ")
}

// With `is_sounding`, it's drawn at the pace at which it's heard.
pub view RoarTrace(roar: Roar, is_sounding: Bool) {
  <svg viewBox="-8 -16 270 44" aria-hidden="true">
    for second in 0..=5 {
      <path d="M{second * units_per_second} -14v28"/>
      <text x={second * units_per_second} y="26">"{second}s"</text>
    }
    if roar.voices > 0 {
      <polyline
        class="roar"
        class.sounding={is_sounding}
        points={zigzag(roar)}
        style.animation-duration="{roar.seconds()}s"
      />
    }
  </svg>
}
