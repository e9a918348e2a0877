import icons { Icon }
import widgets/dialog
import widgets/tabs
import widgets/toasts
import widgets/tooltips

import ./audio/speaker { Speaker, WebSpeaker }
import ./game
import ./preferences
import ./screens/apiary { Apiary }
import ./screens/ear_test { EarTest }
import ./screens/field_guide { FieldGuide }
import ./screens/keys { KeysHelp }
import ./screens/recordings { Recordings }
import ./screens/season_menu { SeasonMenu }

with Speaker = WebSpeaker {}

// A season is never thrown away without asking.
claim before game.start(_) { dialog.confirm returned true }

table Screen | label: Str {
  apiary     | "Apiary"
  recordings | "Recordings"
  guide      | "Field guide"
  ear_test   | "Ear test"
}

var screen = Screen.apiary

fn show(chosen: Screen) {
  @screen = chosen
  game.settle()
}

task follow_volume {
  restart on preferences.volume

  Speaker.set_volume(preferences.volume)
}

view Page() {
  <div class="page dark" on.keydown={if @screen == :apiary { keys.press(event) }}>
    <header>
      <h1><img src="/icon.svg" alt=""/>"Listening to the Hives"</h1>
      <tabs.Tabs
        id="screens"
        class="screens"
        aria-label="Screens"
        items={Screen.all}
        selected={@screen}
        on.select={show(value)}
      >
        view label(tab) { {tab.label} }
      </tabs.Tabs>
      <div class="tools"><Volume/><KeysHelp/><SeasonMenu/></div>
    </header>
    <main>
      <tabs.Panel id="screens" class="screen">
        match @screen {
          :apiary => <Apiary on.replay={show(:recordings)}/>
          // The key changes when a season starts over, which forgets the chosen recording.
          :recordings => <Recordings key={game.now.day == 0}/>
          :guide => <FieldGuide/>
          :ear_test => <EarTest/>
        }
      </tabs.Panel>
    </main>
    <tooltips.Tooltips/>
    <toasts.ToastList/>
    <dialog.ConfirmDialog/>
  </div>
}

view Volume() {
  <div class="volume">
    <Icon name={if preferences.volume == 0 { icons.volume_x } else { icons.volume_2 }}/>
    <input
      type="range"
      aria-label="Volume"
      min="0"
      max="100"
      value={preferences.volume}
      on.input={preferences.set_volume(value)}
    />
  </div>
}
