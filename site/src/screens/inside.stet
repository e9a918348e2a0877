// A hive with its roof off.
import icons { Icon }
import widgets/dialog

import ../game
import ../pictures/comb { Comb }
import ../rules/colony { Colony, Succession }
import ../rules/rulebook { Rules }
import ../rules/season { Name }
import ./care
import ./guidance
import ./truth { RollCall, Tally, Vitals }

// Lifting the roof lets the heat out, so this tells how things stood before that.
fn findings(morning: Colony, now: Colony, rules: Rules) -> Text {
  if not morning.is_alive() { return "There's nothing here but empty comb." }
  price: Text = match now.succession {
    :queen_only | :swarm_cells(_) => guidance.under(rules).price_in_full
    :emergency_cells(_, _) => "a day's foraging and holds its cells back a day"
    :no_queen_or_cells => "a day's foraging"
  }

  "This morning the colony was {truth.diagnosis(morning)}. Now it's chilled, which costs {price}."
}

table advice(succession: Succession, were_cells_cut: Bool) -> Str {
  :queen_only or :swarm_cells(_) | true  => "The queen cells are gone. A crowded colony will start new ones."
  :queen_only or :swarm_cells(_) | false => ""
  :emergency_cells(:living, _)   | _     => "These cells hold its next queen. Cutting them out can doom the colony."
  :emergency_cells(:dead, _)     | _     => "These cells will never hatch. Only a spare queen can save it."
  :no_queen_or_cells             | _     => "It will build no more cells. Only a spare queen can save it."
}

pub view Inside(name: Name) {
  live bees = game.now.hive(name).bees
  live were_cells_cut = game.now.visit(game.now.day, name).deeds.has(:cut_cells)

  <dialog.Dialog class="inside" aria-label="Inside {name.label}" on.close={game.close_hive()}>
    <h2>"Inside {name.label}"</h2>
    <p class="muted">{findings(game.now.hive(name).this_morning, @bees, game.now.rules)}</p>
    <div class="findings">
      <div><Comb bees={@bees}/><Vitals bees={@bees}/></div>
      <RollCall bees={@bees}>
        view line(layer) { <Tally bees={@bees} layer={layer}/> }
      </RollCall>
    </div>
    <footer>
      <p role="status">
        if @bees.is_alive() { {advice(@bees.succession, @were_cells_cut)} }
      </p>
      if game.now.refusal(name, :cut_cells) is none {
        <CutButton name={name} is_advised={@bees.has_queen()}/>
      }
      <button autofocus on.click={game.close_hive()}>"Close the hive"</button>
    </footer>
  </dialog.Dialog>
}

view CutButton(name: Name, is_advised: Bool) {
  <button class.primary={is_advised} on.click={care.request(name, :cut_cells)}>
    <Icon name={icons.scissors}/>"Cut out the queen cells"
  </button>
}
