// The apiary's keyboard shortcuts.
import icons { Icon }
import widgets/menus
import widgets/shortcuts { Command }

import ../game
import ../rules/season { Deed, Name }
import ./care

pub type Change = request(Deed) | look_inside | end_day
pub type Shortcut = listen(Name) | knock | change(Change)

const commands: List<Command<Shortcut>> = [
  Command { id: :listen(:alder), label: "Listen to Alder", keys: "1" },
  Command { id: :listen(:bramble), label: "Listen to Bramble", keys: "2" },
  Command { id: :listen(:clover), label: "Listen to Clover", keys: "3" },
  Command { id: :knock, label: "Knock once", keys: "k" },
  Command { id: :change(:request(:feed)), label: "Feed", keys: "f" },
  Command { id: :change(:request(:add_box)), label: "Add space", keys: "a" },
  Command { id: :change(:request(:shade)), label: "Shade", keys: "s" },
  Command { id: :change(:look_inside), label: "Look inside", keys: "l" },
  Command { id: :change(:request(:give_queen)), label: "Give the queen", keys: "q" },
  Command { id: :change(:end_day), label: "End the day", keys: "e" },
]

live offered = commands.filter(
  command => command.id != :change(:request(:give_queen)) or game.now.rules.has_losses()
)

var listener = shortcuts.Listener()

pub fn press(key: KeyEvent) {
  // Nothing can be undone, so a key that's held down counts once.
  if key.repeat or game.now.is_over() { return }
  shortcut = @listener.press(key, @offered) else return
  match shortcut {
    :listen(name) => game.listen(name)
    :knock => game.knock(game.keeper_at else return)
    :change(change) => make_change(change)
  }
}

fn make_change(change: Change) {
  match change {
    :request(deed) => care.request(game.keeper_at else return, deed)
    :look_inside => game.look_inside(game.keeper_at else return)
    :end_day => game.end_day()
  }
}

pub view KeysHelp() {
  <menus.Popover
    class="ghost icon wide-only"
    aria-label="Keyboard shortcuts"
    popup_label="Keys for the apiary"
  >
    view label() { <Icon name={icons.keyboard}/> }
    <shortcuts.Sheet commands={@offered}/>
  </menus.Popover>
}
