// The three hives as they look from outside, which gives very little away.
import ../rules/colony { Colony }
import ../rules/season { Name, Season }
import ./keeper { Keeper }
import ./scenery { Rain, Scenery, strewn }

const ground = 448
const stand_height = 36
const box_height = 44
const foragers_per_speck = 10

fn place_of(name: Name) -> Int { 180 + 230 * Int(name) }

pub view Orchard(now: Season, keeper_at: Name?) {
  <svg
    viewBox="0 0 {scenery.width} {scenery.height}"
    role="img"
    aria-label="Three hives in an orchard"
  >
    <Scenery today={now.weather()}/>
    if Name.all.any(name => now.hive(name).recordings.last()?.outcome.has_swarmed else false) {
      <Swarm/>
    }
    for name in Name.all {
      <g class="hive {name.name}" transform="translate({place_of(name)} {ground})">
        if now.hive(name).bees.is_shaded { <Parasol boxes={now.hive(name).bees.boxes}/> }
        <Hive bees={now.hive(name).bees}/>
        if now.visit(now.day, name).deeds.has(:feed) { <Feeder/> }
        if now.hive(name).bees.has_cage { <Cage/> }
      </g>
    }
    if keeper_at is some(name) {
      <g class="keeper" style.transform="translate({place_of(name)}px, {ground}px)"><Keeper/></g>
    }
    if now.weather().sky == :rain { <Rain/> }
  </svg>
}

// The origin is on the ground, under the middle of the hive.
view Hive(bees: Colony) {
  live eaves = -stand_height - bees.boxes * box_height

  <ellipse class="shadow" rx="84" ry="10"/>
  <path class="timber" d="M-50 0l5-28h-17v-8h124v8h-17l5 28h-10l-5-28h-70l-5 28Z"/>
  for level in 1..=bees.boxes {
    <g class="box" transform="translate(0 {-stand_height - level * box_height})">
      <rect class="paint" x="-54" width="108" height={box_height} rx="2"/>
      <path class="shadow" d="M38 0h16v44h-108v-3h92ZM-14 14h28v6h-28Z"/>
    </g>
  }
  <g transform="translate(0 {@eaves})">
    <path class="gable" d="M-58 2v-10l58-24 58 24v10Z"/>
    <path class="roof" d="M-68-5l68-29 68 29"/>
    <circle class="doorway" cy="-14" r="4"/>
  </g>
  <rect class="doorway" x="-22" y="-44" width="44" height="8" rx="3"/>
  for index in 0..bees.count(:foraging).ceil_div(foragers_per_speck) {
    <g transform="translate(0 -40) rotate({strewn(index).0 * 150.0 - 75.0})">
      <g class="forager" style.animation-delay="{-F64(index + bees.sun_trap) * 1.37}s">
        <ellipse class="wings" rx="4.5" ry="1.8"/>
        <ellipse class="body" rx="2" ry="3.2"/>
      </g>
    </g>
  }
}

view Parasol(boxes: Int) {
  live height = stand_height + boxes * box_height + 62

  <g class="parasol">
    <path class="pole" d="M80 0L22 {-@height}"/>
    <g transform="translate(22 {-@height}) rotate(-12)">
      <path
        class="canvas"
        d="M-96 6Q-76-44 0-46Q76-44 96 6q-19-10-38 0q-19-10-38 0q-20-10-40 0q-19-10-38 0q-19-10-38 0Z"
      />
      <path
        class="stripes"
        d="M0-46Q-46-38-58 6q19-10 38 0Q-16-30 0-46Q46-38 58 6q-19-10-38 0Q16-30 0-46Z"
      />
    </g>
  </g>
}

view Feeder() {
  <g class="feeder">
    <rect class="syrup" x="27" y="-70" width="22" height="29" rx="6"/>
    <rect class="timber" x="25" y="-43" width="26" height="7"/>
  </g>
}

view Cage() {
  <g class="cage">
    <rect class="canvas" x="-51" y="-55" width="26" height="18" rx="3"/>
    <ellipse class="body" cx="-38" cy="-46" rx="7" ry="3"/>
    <path class="bars" d="M-51-55h26v18h-26ZM-44.5-55v18M-38-55v18M-31.5-55v18"/>
  </g>
}

// Yesterday's swarm hangs in the lime tree for a day, out of reach.
view Swarm() {
  <g class="swarm" transform="translate(716 128)">
    <path class="pole" d="M-56-12q50 12 104-4" fill="none"/>
    <path class="cluster" d="M-26 0q26-16 52 0q2 40-26 66q-28-26-26-66Z"/>
    for index in 0..90 {
      (x, y) = strewn(index)
      <circle cx={(x - 0.5) * (76.0 - 52.0 * y)} cy={y * 74.0 - 6.0} r="1.5"/>
    }
  </g>
}
