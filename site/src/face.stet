// The moon's face. `tension` runs from 0 for calm to 1 for a scowl, and `sleep` from 0 for eyes
// that are open to 1 for eyes that are shut.
import ./forehead
import ./position { Position, blend }

const head_radius = 385
const eye_height = 620.0

// Each is (x, y, radius).
const craters = [
  (178, 205, 34), (128, 290, 16), (590, 150, 22), (688, 372, 38), (640, 290, 13), (92, 500, 24),
  (716, 520, 15), (330, 78, 14),
]

pub view Face(tension: F64, sleep: F64, looking_at: Position) {
  (x, y) = (forehead.middle.x, forehead.middle.y)

  <g class="face" aria-hidden="true">
    <defs>
      <radialGradient id="glow">
        <stop offset="0.66" stop-color="#ffe9b8" stop-opacity="0.5"/>
        <stop offset="0.8" stop-color="#ffe9b8" stop-opacity="0.13"/>
        <stop offset="1" stop-color="#ffe9b8" stop-opacity="0"/>
      </radialGradient>
      <radialGradient id="roundness" cx="0.44" cy="0.36" r="0.68">
        <stop offset="0" stop-color="#fffaf0" stop-opacity="0.75"/>
        <stop offset="0.68" stop-color="#fff3e0" stop-opacity="0.2"/>
        <stop offset="1" stop-color="#b4506e" stop-opacity="0.32"/>
      </radialGradient>
      <clipPath id="eye-opening"><path d={eye_opening(tension, sleep)}/></clipPath>
    </defs>
    <circle class="glow" cx={x} cy={y} r="540" opacity={1.0 - 0.75 * tension}/>
    <circle
      cx={x}
      cy={y}
      r={head_radius}
      fill="hsl({blend(45.0, 12.0, tension)} 88% {blend(82.0, 76.0, tension)}%)"
    />
    <circle class="roundness" cx={x} cy={y} r={head_radius}/>
    for at, crater in craters key at {
      <circle class="crater" cx={crater.0} cy={crater.1} r={crater.2}/>
    }
    <g transform="translate({x} 0)">
      for side in [-1, 1] {
        <HalfFace side={F64(side)} tension={tension} sleep={sleep} looking_at={looking_at}/>
      }
      <path class="crease" d="M-24 672q-6 16 10 17q14 10 28 0q16 -1 10 -17"/>
      <path class="mouth" d={mouth(tension)}/>
      <path class="crease" d="M-20 756q20 -10 40 0" opacity={tension}/>
    </g>
  </g>
}

// This draws the right half, and a `side` of -1 mirrors it.
view HalfFace(side: F64, tension: F64, sleep: F64, looking_at: Position) {
  across = 122.0 + ((looking_at.x - F64(forehead.middle.x)) * side - 40.0) / 17.0
  down = eye_height + (looking_at.y - eye_height) / 36.0

  <g transform="scale({side} 1)">
    <ellipse class="cheek" cx="182" cy="682" rx="44" ry="24" opacity={1.0 - 0.7 * tension}/>
    <g class="eye">
      <path class="white" d={eye_opening(tension, sleep)}/>
      <circle class="pupil" cx={across} cy={down} r="21"/>
      <circle class="white" cx={across - 7.0 * side} cy={down + 3.0} r="4.5"/>
    </g>
    <path class="lid" d={upper_lid(tension, sleep)}/>
    <path
      class="lashes"
      d="M104 638l-4 13M128 640l1 14M152 633l7 12"
      opacity={(4.0 * sleep - 3.0).clamp(0.0, 1.0)}
    />
    <g opacity={tension}>
      <path class="crease" d="M24 512q-16 30 -10 62"/>
      <path class="crease" d="M88 652q42 18 84 -8"/>
      <path class="crease" d="M198 612l24 -6M197 626l22 8"/>
      <path class="crease" d="M52 690q26 16 32 48"/>
    </g>
    <path class="brow" d={brow(tension)}/>
  </g>
}

fn brow(tension: F64) -> Text {
  (inner_x, inner_y) = (blend(66.0, 40.0, tension), blend(550.0, 590.0, tension))
  (arch, outer_y) = (blend(532.0, 552.0, tension), blend(574.0, 536.0, tension))
  thickness = blend(1.0, 20.0, tension)
  "M{inner_x} {inner_y - thickness}Q130 {arch - thickness} 208 {outer_y}Q130 {arch + blend(4.0, 12.0, tension)} {inner_x} {inner_y}z"
}

fn upper_lid(tension: F64, sleep: F64) -> Text {
  "M68 622Q{blend(124.0, 150.0, tension)} {blend(blend(556.0, 568.0, tension), 660.0, sleep)} 180 614"
}

fn eye_opening(tension: F64, sleep: F64) -> Text { "{upper_lid(tension, sleep)}Q124 660 68 622z" }

fn mouth(tension: F64) -> Text {
  (width, corner) = (blend(40.0, 58.0, tension), blend(722.0, 744.0, tension))
  "M{-width} {corner}Q0 {blend(754.0, 700.0, tension)} {width} {corner}"
}
