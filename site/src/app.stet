import icons { Icon }
import widgets/tabs
import widgets/toasts
import widgets/tooltips

import ./audio/speaker { Speaker, WebSpeaker }
import ./game
import ./preferences
import ./screens/apiary { Apiary }
import ./screens/recordings { Recordings }

with Speaker = WebSpeaker {}

table Screen | label: Str {
  apiary     | "Apiary"
  recordings | "Recordings"
}

var screen = Screen.apiary

fn show(chosen: Screen) {
  @screen = chosen
  game.settle()
}

task follow_volume {
  restart on preferences.volume

  Speaker.set_volume(preferences.volume)
}

view Page() {
  <div class="page dark">
    <header>
      <h1><img src="/icon.svg" alt=""/>"Listening to the Hives"</h1>
      <tabs.Tabs
        id="screens"
        class="screens"
        aria-label="Screens"
        items={Screen.all}
        selected={@screen}
        on.select={show(value)}
      >
        view label(tab) { {tab.label} }
      </tabs.Tabs>
      <Volume/>
    </header>
    <main>
      <tabs.Panel id="screens" class="screen">
        match @screen {
          :apiary => <Apiary/>
          :recordings => <Recordings/>
        }
      </tabs.Panel>
    </main>
    <tooltips.Tooltips/>
    <toasts.ToastList/>
  </div>
}

view Volume() {
  <div class="volume">
    <Icon name={if preferences.volume == 0 { icons.volume_x } else { icons.volume_2 }}/>
    <input
      type="range"
      aria-label="Volume"
      min="0"
      max="100"
      value={preferences.volume}
      on.input={preferences.set_volume(value)}
    />
  </div>
}
