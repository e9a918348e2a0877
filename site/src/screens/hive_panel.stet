// The panel for the hive that the keeper's ear is against.
import icons { Icon }

import ../game
import ../preferences
import ../rules/season { Name }
import ../rules/sound { Sound }
import ./care { CareButtons }
import ./inside { Inside }
import ./knock { Answer }
import ./turntable { AidChooser, Turntable }
import ./vocabulary { price_of_a_look }

pub view HivePanel(name: Name) {
  live bees = game.now.hive(name).bees

  <section class="panel hive-panel {name.name}" aria-label="At the hive">
    <header><h2>{name.label}</h2><AidChooser/></header>
    <div class="ear"><Turntable heard={Sound.of(@bees)} aid={preferences.aid}/></div>
    <div class="knock">
      <button disabled={not game.allows(name, :knock)} on.click={game.knock(name)}>
        <Icon name={icons.hand_fist}/>"Knock once"
      </button>
      <div>
        if game.now.visit(game.now.day, name).roar_when_knocked is some(roar) {
          <Answer
            roar={roar}
            aid={preferences.aid}
            is_sounding={game.is_roaring}
            on.settle={game.settle()}
          />
        } else {
          <p class="muted">"The longer the roar takes to settle, the less food they have."</p>
        }
      </div>
    </div>
    <CareButtons name={name}/>
    if game.is_looking_inside { <Inside name={name}/> }
  </section>
}

// What the panel shows while the keeper is at none of the hives.
pub view Invitation() {
  <section class="panel invitation">
    <Icon name={icons.ear}/>
    <h2>"Press your ear to a hive"</h2>
    <p>
      "Opening a hive chills it and costs {price_of_a_look(game.now.rules).in_full}, so you keep "
      "yours by ear. Every sound in the hum is made by bees at work. Bring all three colonies "
      "through to the honey harvest."
    </p>
    <dl>
      <div class="begging"><dt>"Falling whimpers"</dt><dd>"They're hungry. Feed them."</dd></div>
      <div class="fanning"><dt>"A rush of air"</dt><dd>"They're hot. Shade them."</dd></div>
      if game.now.rules.has_losses() {
        <div class="idling">
          <dt>"Growl, ticking, no moan"</dt><dd>"They'll swarm. Add space."</dd>
        </div>
        <div class="searching">
          <dt>"A wavering moan"</dt><dd>"No queen. See the field guide."</dd>
        </div>
      } else {
        <div class="idling">
          <dt>"A growl, then ticking"</dt><dd>"They'll swarm. Add space."</dd>
        </div>
      }
    </dl>
    <button class="primary" on.click={game.listen(:alder)}>"Start with Alder"</button>
    <small class="muted">"Best with headphones. There are captions too."</small>
  </section>
}
