// The view from Marta's roof, with the town to the left and the sea to the right. The drawing runs
// far past its viewBox, so that a wider window sees more of it.
import ./game
import ./timetable { errands, hour_of }
import ./vane { Vane }

pub view Sky() {
  <div class="sky {hour_of(game.errand).name}" class.night={game.errand == errands}>
    <svg
      viewBox="-300 0 600 330"
      preserveAspectRatio="xMidYMax meet"
      role="img"
      aria-label="The weathervane: {game.mind.pull(:stay)} for staying, {game.mind.pull(:go)} for going"
    >
      <Heavens/>
      <Sea/>
      <Town/>
      <g transform="translate(0 282)"><Vane/></g>
      <Roof/>
    </svg>
  </div>
}

view Heavens() {
  <g class="stars">
    for star in 0..150 {
      <circle
        cx={star * 613 % 1900 - 950}
        cy={star * star * 37 % 390 - 190}
        r={0.6 + F64(star % 3) * 0.4}
      />
    }
  </g>
  <g class="sun"><circle r="46" opacity="0.2"/><circle r="26"/></g>
  <g class="clouds">
    for at, (x, y) in [(-820, 70), (-450, 48), (-250, 104), (190, 52), (420, 128), (760, 64)]
        key at {
      <path d="M{x},{y} h118 a15,15 0 0 0 -21,-15 a23,23 0 0 0 -42,-9 a17,17 0 0 0 -29,10 a18,14 0 0 0 -26,14"/>
    }
  </g>
}

view Sea() {
  <rect class="sea" x="-2000" y="226" width="4000" height="110"/>
  <g class="waves">
    for wave in 0..44 {
      <path d="M{wave * 197 % 1150 - 110},{236 + wave * 29 % 72} q7,-4 14,0 t14,0"/>
    }
  </g>
  <g class="steamer">
    <path class="smoke" d="M405,196 q-8,-14 -26,-12 t-34,-8"/>
    <path class="wall" d="M380,219 v-9 h48 v9"/>
    <path class="tiles" d="M402,210 l-1,-12 h9 l1,12"/>
    <path class="hull" d="M364,218 h88 l-10,13 h-73"/>
  </g>
  for at, (x, y) in [(262, 276), (330, 292), (640, 270)] key at {
    <path class="wall" d="M{x},{y - 2} v-27 l17,27 Z M{x - 3},{y - 2} v-19 l-11,19 Z"/>
    <path class="hull" d="M{x - 17},{y} h37 l-7,7 h-24"/>
  }
}

// The height of the hillside, which climbs away from the harbor and then levels off.
fn ground(x: Int) -> Int { max(176, 300 + (x + 110) * 31 / 100) }

view Town() {
  <path class="hill far" d="M-2000,150 Q-900,70 -560,124 T-90,227 Q-190,246 -130,290 H-2000"/>
  <path class="hill" d="M-2000,168 H-510 L-110,288 L-20,335 H-2000"/>
  <g transform="translate(-428 196)">
    <path class="wall" d="M-15,0 v-74 h30 v74"/>
    <path class="tiles" d="M-19,-74 L0,-106 L19,-74"/>
    <path class="window" d="M-5,-48 v-11 a5,5 0 0 1 10,0 v11"/>
  </g>
  for street in 0..4 {
    for plot in 0..20 - street {
      x = -1080 + plot * 46 - street * 13
      <House
        x={x}
        y={ground(x) + street * 37 + plot * 7 % 11}
        height={24 + (plot * 5 + street * 3) % 14}
      />
    }
  }
}

view House(x: Int, y: Int, height: Int) {
  <g transform="translate({x} {y - height})">
    <rect
      class="wall"
      class.ocher={height % 5 == 0}
      class.rose={height % 7 == 1}
      width="36"
      height={height}
    />
    <path class="tiles" d="M-3,1 l9,-12 h24 l9,12"/>
    <path class="window" class.unlit={height % 3 == 0} d="M7,7 h6 v8 h-6 Z M23,7 h6 v8 h-6 Z"/>
  </g>
}

view Roof() {
  <path class="eaves" d="M-2000,314 H-150 L0,278 L150,314 H2000 V331 H-2000"/>
  <path class="ridge" d="M0,279 L150,315 H2000 M0,279 L-150,315 H-2000"/>
  <path class="spindle" d="M0,282 V331"/>
  <circle class="tiles" cy="279" r="9"/>
}
