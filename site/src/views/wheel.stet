// The cycle as a clock face, with its first beat at the top.
import math { tau }
import ../rules/beats { ticks_per_beat }
import ../rules/tala { Count, Tala }

const rim = 100.0

data Point { x: F64, y: F64 }

fn point_at(time: Int, radius: F64, tala: Tala) -> Point {
  angle = tau * F64(time) / F64(tala.ticks())
  Point { x: radius * angle.sin(), y: -radius * angle.cos() }
}

pub view Wheel(tala: Tala) {
  beats = tala.beats()

  <svg
    class="wheel"
    viewBox="-120 -120 240 240"
    role="img"
    aria-label="A cycle of {beats.with_noun("beat", "beats")}"
  >
    <circle class="rim" r={rim}/>
    for count in tala.counts().flat_map(anga => anga) { <Bead count={count} tala={tala}/> }
    <text class="total" y="-6">"{beats}"</text>
    <text class="caption" y="18">
      if beats == 1 { "beat" } else { "beats" }
    </text>
  </svg>
}

view Bead(count: Count, tala: Tala) {
  center = point_at((count.number - 1) * ticks_per_beat, rim, tala)

  // The beads of a long cycle shrink to fit, and lose their numbers once those can't be read.
  radius = min(12.0, 0.45 * tau * rim / F64(tala.beats()))

  <g class="bead {count.gesture.name}">
    <circle cx={center.x} cy={center.y} r={radius}/>
    if radius > 8.0 { <text x={center.x} y={center.y}>"{count.number}"</text> }
  </g>
}
