// The inside of a hive, with every worker drawn in the color of her job.
import ../rules/colony { Colony }
import ../rules/sound { Layer }
import ./comb_layout { Cell }

const queen_cells = 3

fn hexagons(cells: [Cell]) -> Text {
  cells.map(cell => "M{cell.x()} {cell.y()}m0-10.5l9 5.25v10.5l-9 5.25-9-5.25v-10.5Z").join("")
}

// If a layer is `singled_out`, the bees who aren't making it are dimmed.
pub view Comb(bees: Colony, singled_out: Layer? = none) {
  live workers = comb_layout.place_workers(bees)
  live floor = Cell { column: 0, row: comb_layout.rows(bees) }.y()
  live depth = max(@floor + 42.0, (@workers.map(bee => bee.cell.y()).max() else 0.0) + 14.0)

  <svg
    viewBox="-20 -20 530 {@depth + 20.0}"
    role="img"
    aria-label="A comb with {bees.workers.size} workers"
    class="comb"
  >
    <defs>
      <g id="bee">
        <path d="M0-2l-7 3q0 5 4 3ZM0-2l7 3q0 5-4 3Z" fill="#fff" opacity="0.5"/>
        <ellipse cy="2" rx="4.2" ry="6.4"/>
        <circle cy="-5.6" r="2.8"/>
        <path d="M-4 1h8M-3.8 4.4h7.6M-2.5-3.4h5" stroke="#1c1309" stroke-width="1.3"/>
      </g>
    </defs>
    <rect class="frame" x="-16" y="-16" width="522" height={@floor + 14.0} rx="6"/>
    <path class="wax" d={hexagons(comb_layout.cells(bees))}/>
    <path class="honey" d={hexagons(comb_layout.honey(bees))}/>
    for index, bee in @workers key index {
      <use
        href="#bee"
        class="bee {bee.job.name}"
        class.dimmed={singled_out is some(layer) and layer.name != bee.job.name}
        transform="translate({bee.cell.x()} {bee.cell.y()}) rotate({index * 137 % 140 - 70})"
      />
    }
    if bees.is_alive() and bees.has_queen() {
      throne = comb_layout.brood_nest(bees)
      <g
        class="queen"
        class.dimmed={singled_out is not none}
        transform="translate({throne.x()} {throne.y()})"
      >
        <circle r="17"/>
        <use href="#bee" transform="scale(1.4 1.7)"/>
      </g>
    }
    match bees.succession {
      :swarm_cells(age) => for index in 0..queen_cells {
        <path
          class="queen-cell"
          class.piping={index < bees.piping_queens()}
          transform="translate({16 + 30 * index} {@floor}) scale(1 {0.6 + 0.1 * F64(age)})"
          d="M-10 0q-4 14 1 22q0 16 9 16t9-16q5-8 1-22ZM-10 10q10 5 20 0M-8 22q8 5 16 0"
        />
      }

      // These are built out sideways from a worker's cell, so they're crooked.
      :emergency_cells(viability, _) => for index in 0..queen_cells {
        <g
          class="emergency-cell {viability.name}"
          class.piping={index < bees.piping_queens()}
          transform="translate({8 + 34 * index} {@floor})"
        >
          <path d="M-9 0h16q13 3 13 18q0 14-8 14t-8-14q-13-2-13-18Z"/>
          if viability == :dead { <path d="M7 14l10 10M17 14l-10 10"/> }
        </g>
      }
      :queen_only | :no_queen_or_cells => {}
    }
  </svg>
}
