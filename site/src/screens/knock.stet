// The answer to a knock, which is heard once and then stays on the screen.
import icons { Icon }

import ../audio/speaker
import ../pictures/roar_trace { RoarTrace }
import ../preferences { Aid }
import ../rules/sound { Roar }

pub fn settling(roar: Roar) -> Text {
  if roar.voices == 0 { return "Nothing answers." }
  "The roar settles in {roar.seconds().to_fixed(1)} seconds."
}

// Plays the roar while `is_sounding`, and sends `on.settle` at its end.
pub view Answer(roar: Roar, aid: Aid, is_sounding: Bool, on.settle) {
  task sound {
    run while is_sounding

    await speaker.play(:knock(roar.voices, roar.seconds()))
    await on.settle()
  }

  if aid == :trace { <RoarTrace roar={roar} is_sounding={is_sounding}/> }
  <p class="answer muted" class.sr-only={aid == :trace} role="status">
    if is_sounding {
      "Count the seconds…"
    } else if aid == :ears {
      "You knocked once."
    } else {
      {settling(roar)}
    }
  </p>
}

// A knock that can be heard as often as you like, since no hive is there to be knocked.
pub view ReplayedKnock(label: Str, roar: Roar, aid: Aid = :trace) {
  var is_sounding = false

  <div class="knock">
    <button on.click={@is_sounding = true}><Icon name={icons.hand_fist}/>{label}</button>
    <div>
      <Answer roar={roar} aid={aid} is_sounding={@is_sounding} on.settle={@is_sounding = false}/>
    </div>
  </div>
}
