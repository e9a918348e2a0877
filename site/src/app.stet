import icons { Icon }
import widgets/dialog
import widgets/shortcuts
import widgets/tabs
import widgets/toasts
import widgets/tooltips

import ./audio/speaker { Speaker, WebSpeaker }
import ./game
import ./preferences
import ./rules/diary
import ./rules/waste
import ./screens/apiary { Apiary }
import ./screens/care
import ./screens/ear_test { EarTest }
import ./screens/field_guide { FieldGuide }
import ./screens/inside
import ./screens/keys { KeysHelp }
import ./screens/lost_season { LostSeason }
import ./screens/recordings { Recordings }
import ./screens/season_menu { SeasonMenu }

with Speaker = WebSpeaker {}

// She said yes, and the save has been read again, and is still of the season that she was shown.
spec fn is_yes_for_this_season() -> Bool {
  dialog.confirm returned true and any game.shown() returned asked_about {
    any game.catch_up() returned saved { saved.is_same_season_as(asked_about) }
  }
}

// A season is never thrown away or cut short without a yes that was about it.
claim before game.start(_) { is_yes_for_this_season() }
claim before game.skip_to_harvest() { is_yes_for_this_season() }

// Listening never changes a hive. Only the controls that are there to change one can do so.
claim never uses game.tend except [game.hear, care.CareButtons, inside.CutButton, keys.make_change]

// Nor does anything else end the day. `is_night` only watches it, and a new season stops it.
claim never uses game.end_day except [apiary.Almanac, keys.make_change, game.is_night, game.start]

// A key only makes the change that it's listed for, so one that listens or knocks makes none.
claim before keys.make_change(change) {
  any shortcuts.Listener.press<keys.Shortcut> returned some(pressed) { pressed == :change(change) }
}

// There's no other way to the diary.
claim never uses game.play except [game.tend, game.end_day]

// A deed is only saved if it has been allowed at that hive, so the night can't slip one in.
claim before game.play(move) {
  move == :end_day or any game.allows(name, deed) returned true { move == :tend(name, deed) }
}

// A jar, the queen or a hive's cells only go if there was nothing to warn of, or after a yes on the
// same day.
claim before game.play(move) {
  if move is :tend(name, deed) and deed is :feed | :give_queen | :cut_cells {
    waste.warning(_, name, deed) returned none
      or (dialog.confirm returned true and diary.Diary.is_same_day_as returned true)
  }
}

// A question, or a no, carries out no deed of any kind.
claim before care.carry_out(name, deed) {
  waste.warning(_, name, deed) returned none or dialog.confirm returned true
}

claim never uses Storage.set except [
  game.play,
  game.start,
  game.skip_to_harvest,
  preferences.set_volume,
  preferences.set_aid,
]

// Every clip is started by the one function that also stops it, so none outlasts its screen.
claim never uses Speaker.start except [speaker.play]

table Screen | label: Str {
  apiary     | "Apiary"
  recordings | "Recordings"
  guide      | "Field guide"
  ear_test   | "Ear test"
}

var screen = Screen.apiary

fn show(chosen: Screen) {
  @screen = chosen
  game.settle()
}

task follow_volume {
  restart on preferences.volume

  Speaker.set_volume(preferences.volume)
}

view Page() {
  <div class="page dark" on.keydown={if @screen == :apiary { keys.press(event) }}>
    <header>
      <h1><img src="/icon.svg" alt=""/>"Listening to the Hives"</h1>
      <tabs.Tabs
        id="screens"
        class="screens"
        aria-label="Screens"
        items={Screen.all}
        selected={@screen}
        on.select={show(value)}
      >
        view label(tab) { {tab.label} }
      </tabs.Tabs>
      <div class="tools"><Volume/><KeysHelp/><SeasonMenu/></div>
    </header>
    <LostSeason/>
    <main>
      <tabs.Panel id="screens" class="screen">
        match @screen {
          :apiary => <Apiary on.replay={show(:recordings)}/>
          :recordings => <Recordings/>
          :guide => <FieldGuide/>
          :ear_test => <EarTest/>
        }
      </tabs.Panel>
    </main>
    <tooltips.Tooltips/>
    <toasts.ToastList/>
    <dialog.ConfirmDialog/>
  </div>
}

view Volume() {
  <div class="volume">
    <Icon name={if preferences.volume == 0 { icons.volume_x } else { icons.volume_2 }}/>
    <input
      type="range"
      aria-label="Volume"
      min="0"
      max="100"
      value={preferences.volume}
      on.input={preferences.set_volume(value)}
    />
  </div>
}
