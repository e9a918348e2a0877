// The panel for the hive that the keeper's ear is against.
import icons { Icon }

import ../game
import ../preferences
import ../rules/season { Name }
import ../rules/sound { Sound }
import ./care { CareButtons }
import ./guidance
import ./inside { Inside }
import ./knock { Answer }
import ./turntable { AidChooser, Turntable }

pub view HivePanel(name: Name) {
  live bees = game.now.hive(name).bees

  <section class="panel hive-panel {name.name}" aria-label="At the hive">
    <header><h2>{name.label}</h2><AidChooser/></header>
    <div class="ear"><Turntable heard={Sound.of(@bees)} aid={preferences.aid}/></div>
    <div class="knock">
      <button disabled={not game.allows(name, :knock)} on.click={game.knock(name)}>
        <Icon name={icons.hand_fist}/>"Knock once"
      </button>
      <div>
        if game.now.visit(game.now.day, name).roar_when_knocked is some(roar) {
          <Answer
            roar={roar}
            aid={preferences.aid}
            is_sounding={game.is_roaring}
            on.settle={game.settle()}
          />
        } else {
          <p class="muted">"The longer the roar takes to settle, the less food they have."</p>
        }
      </div>
    </div>
    <CareButtons name={name}/>
    if game.is_looking_inside { <Inside name={name}/> }
  </section>
}

// What the panel shows while the keeper is at none of the hives.
pub view Invitation() {
  live advice = guidance.under(game.now.rules)

  <section class="panel invitation">
    <Icon name={icons.ear}/>
    <h2>"Press your ear to a hive"</h2>
    <p>
      "Opening a hive chills it and costs {@advice.price_in_full}, so you keep "
      "yours by ear. Every sound in the hum is made by bees at work. Bring all three colonies "
      "through to the honey harvest."
    </p>
    <dl>
      for sign in @advice.signs {
        <div class="{sign.layer.name}"><dt>{sign.sound}</dt><dd>{sign.meaning}</dd></div>
      }
    </dl>
    <button class="primary" on.click={game.listen(:alder)}>"Start with Alder"</button>
    <small class="muted">"Best with headphones. There are captions too."</small>
  </section>
}
