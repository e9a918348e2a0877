// What's really going on in a colony, which is only seen in an open hive or after the harvest.
import ../rules/colony { Colony }
import ../rules/sound { Layer }
import ./vocabulary { words }

pub fn diagnosis(bees: Colony) -> Text {
  if not bees.is_alive() { return "dead" }
  var troubles = List<Text>()
  if not bees.has_queen() { troubles.push("queenless") }
  if bees.is_hungry() { troubles.push("hungry") }
  if bees.count(:warming) > 0 { troubles.push("cold") }

  // A small queenless colony may have nobody left to fan.
  if bees.is_hot() or bees.count(:fanning) > 0 {
    troubles.push(if bees.is_hot() { "too hot" } else { "warm" })
  }

  if bees.count(:idling) > 0 {
    troubles.push(if bees.is_crowded() { "crowded" } else { "filling up" })
  }

  if bees.succession is :swarm_cells(_) {
    troubles.push(if bees.piping_queens() > 0 { "about to swarm" } else { "rearing queens" })
  }

  vocabulary.listed(troubles) else "content"
}

fn queen_and_cells(bees: Colony) -> Text {
  match bees.succession {
    :queen_only => "A queen, and no queen cells."
    :swarm_cells(_) => "A queen, and living swarm cells."
    :emergency_cells(viability, _) => "No queen, and {viability.name} emergency cells."
    :no_queen_or_cells => "No queen, and no queen cells."
  }
}

pub view Vitals(bees: Colony) {
  if bees.is_alive() {
    <p class="succession" class.danger={not bees.has_queen()}>{queen_and_cells(bees)}</p>
  }
  <dl class="vitals">
    <div><dt>"Workers"</dt><dd>"{bees.workers.size}"</dd></div>
    if bees.is_alive() {
      <div>
        <dt>"Food"</dt>
        <dd class.danger={bees.is_hungry()}>{bees.days_of_food().with_noun("day", "days")}</dd>
      </div>
      <div>
        <dt>"Nest"</dt>
        <dd class.danger={bees.temperature() != colony.ideal_temperature}>
          "{bees.temperature()}°C"
        </dd>
      </div>
      <div>
        <dt>"Comb"</dt><dd class.danger={bees.is_crowded()}>"{bees.percent_full()}% full"</dd>
      </div>
    }
  </dl>
}

// One line of a roll call: who they are, what they sound like, and how many there are.
pub view Tally(bees: Colony, layer: Layer) {
  <span class="tally {layer.name}">
    {words(layer).bees}<i>{words(layer).noise}</i><b>"{layer.bees_in(bees)}"</b>
  </span>
}

// Lists the layers that are sounding, with any moan first and the rest from the highest down, and
// then the guards.
pub view RollCall(bees: Colony, line: view(Layer)) {
  <ul class="roll-call">
    for layer in Layer.all.reversed() {
      if layer.bees_in(bees) > 0 { <li>line(layer)</li> }
    }
    <li>
      <span class="tally guarding">
        "Guards"<i>"roar, if knocked"</i><b>"{bees.count(:guarding)}"</b>
      </span>
    </li>
  </ul>
}
