// The night behind everything, whose storm clears as the tension goes.
import random

data Star { x: F64, y: F64, size: F64 }

const stars = scatter_stars(110)

fn scatter_stars(count: Int) -> List<Star> {
  var rng = random.new(3)
  List.filled_by(count, _ => Star {
    x: 1600.0 * rng.float(),
    y: 1000.0 * rng.float(),
    size: 0.7 + 1.6 * rng.float() * rng.float(),
  })
}

pub view Sky(tension: F64) {
  <div class="sky" aria-hidden="true">
    <svg viewBox="0 0 1600 1000" preserveAspectRatio="xMidYMid slice">
      for at, star in stars key at { <circle cx={star.x} cy={star.y} r={star.size}/> }
    </svg>
    <div class="storm" style.opacity={tension}></div>
  </div>
}

// The cloud that the moon rests on, in the stage's coordinates.
pub view Pillow() {
  <g class="pillow">
    <path
      class="behind"
      d="M40 850a52 52 0 0 1-6-103a66 66 0 0 1 112-40a58 58 0 0 1 84 50a90 90 0 0 1 70 42h200a80 80 0 0 1 66-44a62 62 0 0 1 100-52a60 60 0 0 1 100 46a51 51 0 0 1-6 101z"
    />
    <path d="M110 860a38 38 0 0 1 4-76a52 52 0 0 1 92-12a46 46 0 0 1 74 20a50 50 0 0 1 70 12a70 70 0 0 1 96 0a54 54 0 0 1 78-10a54 54 0 0 1 94-18a42 42 0 0 1 72 14a35 35 0 0 1 0 70z"/>
  </g>
}
