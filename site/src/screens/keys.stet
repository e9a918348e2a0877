// The apiary's keyboard shortcuts.
import icons { Icon }
import widgets/menus
import widgets/shortcuts { Command }

import ../game
import ../rules/season { Deed, Name }
import ./care

type Shortcut = listen(Name) | knock | give(Deed) | look_inside | end_day

const commands: List<Command<Shortcut>> = [
  Command { id: :listen(:alder), label: "Listen to Alder", keys: "1" },
  Command { id: :listen(:bramble), label: "Listen to Bramble", keys: "2" },
  Command { id: :listen(:clover), label: "Listen to Clover", keys: "3" },
  Command { id: :knock, label: "Knock once", keys: "k" },
  Command { id: :give(:feed), label: "Feed", keys: "f" },
  Command { id: :give(:add_box), label: "Add space", keys: "a" },
  Command { id: :give(:shade), label: "Shade", keys: "s" },
  Command { id: :look_inside, label: "Look inside", keys: "l" },
  Command { id: :end_day, label: "End the day", keys: "e" },
]

var listener = shortcuts.Listener()

pub fn press(key: KeyEvent) {
  if game.now.is_over() { return }
  shortcut = @listener.press(key, commands) else return
  match shortcut {
    :listen(name) => game.listen(name)
    :knock => game.knock(game.keeper_at else return)
    :give(deed) => care.give(game.keeper_at else return, deed)
    :look_inside => game.look_inside(game.keeper_at else return)
    :end_day => game.end_day()
  }
}

pub view KeysHelp() {
  <menus.Popover
    class="ghost icon wide-only"
    aria-label="Keyboard shortcuts"
    popup_label="Keys for the apiary"
  >
    view label() { <Icon name={icons.keyboard}/> }
    <shortcuts.Sheet commands={commands}/>
  </menus.Popover>
}
