// Plays a hum for as long as it's on the screen, so what's heard is always what's shown.
import ../audio/score
import ../audio/speaker
import ../pictures/disc { Disc }
import ../preferences { Aid }
import ../rules/sound { Sound }
import ./vocabulary

var is_page_visible = Window.is_visible()

task watch_visibility {
  loop {
    await Window.wait_for(["visibilitychange"])
    @is_page_visible = Window.is_visible()
  }
}

pub view Turntable(heard: Sound, aid: Aid, is_tinted: Bool = false, is_paused: Bool = false) {
  // Each new start draws a new needle, which sets off from the top along with the sound.
  var starts = 0

  task hum {
    run while @is_page_visible and not is_paused
    restart on heard

    @starts += 1
    await speaker.play(:hum(score.all_notes(heard)))
  }

  <figure class="turntable">
    <div class="platter">
      <Disc heard={if aid == :ears { none } else { copy heard }} is_tinted={is_tinted}/>
      if not is_paused {
        <div class="needle" key={@starts} style.animation-duration="{score.loop_seconds}s"></div>
      }
    </div>
    if aid == :words {
      <figcaption aria-live="polite">{vocabulary.caption(heard)}</figcaption>
    }
  </figure>
}

pub view AidChooser() {
  <div class="segmented" role="group" aria-label="Help for your ears">
    for aid in Aid.all {
      <button
        class="small"
        aria-pressed={preferences.aid == aid}
        on.click={preferences.set_aid(aid)}
      >
        {aid.label}
      </button>
    }
  </div>
}
