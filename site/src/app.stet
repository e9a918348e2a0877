import icons { Icon }
import widgets/toasts

import ./audio/speaker { Speaker, WebSpeaker }
import ./preferences
import ./screens/apiary { Apiary }

with Speaker = WebSpeaker {}

task follow_volume {
  restart on preferences.volume

  Speaker.set_volume(preferences.volume)
}

view Page() {
  <div class="page dark">
    <header>
      <h1><img src="/icon.svg" alt=""/>"Listening to the Hives"</h1>
      <Volume/>
    </header>
    <main><Apiary/></main>
    <toasts.ToastList/>
  </div>
}

view Volume() {
  <div class="volume">
    <Icon name={if preferences.volume == 0 { icons.volume_x } else { icons.volume_2 }}/>
    <input
      type="range"
      aria-label="Volume"
      min="0"
      max="100"
      value={preferences.volume}
      on.input={preferences.set_volume(value)}
    />
  </div>
}
