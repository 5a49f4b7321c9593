// The cycle as a clock face, with its first beat at the top.
import math { tau }
import ../player
import ../rules/beats { ticks_per_beat }
import ../rules/placement { Placement }
import ../rules/tala { Count, Tala }

const rim = 100.0

data Point { x: F64, y: F64 }

fn point_at(time: Int, radius: F64, tala: Tala) -> Point {
  angle = tau * F64(time) / F64(tala.ticks())
  Point { x: radius * angle.sin(), y: -radius * angle.cos() }
}

fn degrees_at(time: Int, tala: Tala) -> F64 { 360.0 * F64(time % tala.ticks()) / F64(tala.ticks()) }

pub view Wheel(tala: Tala, placement: Placement? = none) {
  beats = tala.beats()

  <svg
    class="wheel"
    viewBox="-120 -120 240 240"
    role="img"
    aria-label="A cycle of {beats.with_noun("beat", "beats")}"
  >
    <circle class="rim" r={rim}/>
    if placement is some(closing) { <Spiral placement={closing} tala={tala}/> }
    if player.playhead is some(time) {
      <path class="hand" transform="rotate({degrees_at(time, tala)})" d="M0 -32 V-{rim}"/>
    }
    for count in tala.counts().flat_map(anga => anga) { <Bead count={count} tala={tala}/> }
    <text class="total" y="-6">"{beats}"</text>
    <text class="caption" y="18">
      if beats == 1 { "beat" } else { "beats" }
    </text>
  </svg>
}

view Bead(count: Count, tala: Tala) {
  center = point_at((count.number - 1) * ticks_per_beat, rim, tala)

  // The beads of a long cycle shrink to fit, and lose their numbers once those can't be read.
  radius = min(12.0, 0.45 * tau * rim / F64(tala.beats()))

  <g class="bead {count.gesture.name}">
    <circle cx={center.x} cy={center.y} r={radius}/>
    if radius > 8.0 { <text x={center.x} y={center.y}>"{count.number}"</text> }
  </g>
}

// The closing winds inward, so that one longer than a cycle doesn't cover itself.
fn spiral_radius(time: Int, placement: Placement, tala: Tala) -> F64 {
  span = max(placement.end, placement.intended) - placement.start
  78.0 - 38.0 * F64(time - placement.start) / F64(max(span, 2 * tala.ticks()))
}

fn spiral_points(from: Int, to: Int, placement: Placement, tala: Tala) -> Text {
  steps = (96 * (to - from) / tala.ticks()).clamp(1, 1000)
  List
    .filled_by(steps + 1, step => {
      time = from + (to - from) * step / steps
      point = point_at(time, spiral_radius(time, placement, tala), tala)
      "{point.x.to_fixed(1)},{point.y.to_fixed(1)}"
    })
    .join(" ")
}

view Spiral(placement: Placement, tala: Tala) {
  Placement { start, end, intended, phrase, gap, .. } = placement

  <polyline class="thread" points={spiral_points(start, end, placement, tala)}/>
  for round in 0..3 {
    from = start + round * (phrase + gap)
    <polyline
      class="phrase round-{round + 1}"
      points={spiral_points(from, from + phrase, placement, tala)}
    />
  }
  if end != intended {
    <polyline
      class="miss"
      points={spiral_points(min(end, intended), max(end, intended), placement, tala)}
    />
  }

  <path
    class="aim"
    class.missed={end != intended}
    transform="rotate({degrees_at(intended, tala)})"
    d="M0 -34 V-88 l12 5 l-12 5"
  />
}
