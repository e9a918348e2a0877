// The orchard's backdrop. Its colors follow the sky and the bloom, and are in scenery.css.
import ../rules/weather { Weather }

pub const width = 800.0
pub const height = 530.0

// The `index`th of a run of points that cover a unit square evenly, without lining up.
pub fn strewn(index: Int) -> (F64, F64) {
  step = F64(index)
  ((step * 0.7549 + 0.04 * (step * step).sin()).floor_mod(1.0), (step * 0.5698).floor_mod(1.0))
}

pub view Scenery(today: Weather) {
  <g class="scenery sky-{today.sky.name} bloom-{today.bloom.name}">
    <linearGradient id="sky" x2="0" y2="1">
      <stop class="zenith" offset="0"/>
      <stop class="horizon" offset="0.55"/>
    </linearGradient>
    <rect width={width} height={height} fill="url(#sky)"/>
    if today.sky == :sun {
      for radius in [34, 52, 76] {
        <circle
          class="sun"
          cx="560"
          cy="84"
          r={radius}
          opacity={if radius == 34 { 1.0 } else { 0.25 }}
        />
      }
    }
    for cloud in 0..(if today.sky == :sun { 2 } else { 6 }) { <Cloud index={cloud}/> }
    <path class="far-hill" d="M0 240Q120 180 280 226T560 214 800 196V400H0Z"/>
    <path class="near-hill" d="M0 268Q180 296 380 258T800 270V400H0Z"/>
    for bush in 0..23 {
      <circle class="hedge" cx={bush * 37} cy={322.0 + 14.0 * strewn(bush).1} r="30"/>
    }
    <path class="meadow" d="M0 336Q400 316 800 338V530H0Z"/>
    <Tree is_lime={false} is_in_flower={today.bloom == :apple}/>
    <Tree is_lime={true} is_in_flower={today.bloom == :lime}/>
    <path class="mown" d="M0 420Q360 384 800 416V476Q400 500 0 470Z"/>
    for index in 0..110 {
      (x, y) = strewn(index)
      <g transform="translate({x * width} {352.0 + y * 176.0}) scale({0.6 + y * 0.8})">
        <path class="tuft" d="M0 0l-4-7M0 0v-10M0 0l4-7"/>
        if index % 2 == 0 { <circle class="flower" cy="-11" r="3"/> }
      </g>
    }
  </g>
}

view Cloud(index: Int) {
  (x, y) = strewn(index + 2)

  <g transform="translate({250.0 + x * 430.0 - F64(index % 2) * 40.0} {60.0 + y * 120.0})">
    <path
      class="cloud"
      style.animation-delay="{-7 * index}s"
      d="M0 0a17 17 0 0 1 12-30a27 27 0 0 1 50-10a21 21 0 0 1 34 14a13 13 0 0 1 4 26Z"
    />
  </g>
}

view Tree(is_lime: Bool, is_in_flower: Bool) {
  <g
    class.lime={is_lime}
    transform={if is_lime { "translate(738 372) scale(-1.3 1.36)" } else { "translate(62 368)" }}
  >
    <path class="trunk" d="M-13 0q8-50 0-92l-26-40 9-5 26 32 22-44 10 5-20 54q-4 50 7 90Z"/>
    for (x, y, radius) in [(-52, -138, 46), (54, -140, 48), (0, -150, 50)] key x {
      <circle class="shaded-leaves" cx={x} cy={y} r={radius}/>
    }
    for (x, y, radius) in [(-40, -168, 44), (46, -172, 42), (2, -196, 46)] key x {
      <circle class="leaves" cx={x} cy={y} r={radius}/>
    }
    if is_in_flower {
      for index in 1..70 {
        (reach, angle) = ((F64(index) / 70.0).sqrt(), F64(index) * 2.4)
        <circle
          class="blossom"
          cx={88.0 * reach * angle.cos()}
          cy={62.0 * reach * angle.sin() - 163.0}
          r={2 + index % 3}
        />
      }
    }
  </g>
}

pub view Rain() {
  <g class="rain">
    for index in 0..70 {
      (x, y) = strewn(index)
      <path
        d="M{x * (width + 40.0)} {y * height - 60.0}l-4 18"
        style.animation-delay="{-F64(index) * 0.137}s"
      />
    }
  </g>
}
