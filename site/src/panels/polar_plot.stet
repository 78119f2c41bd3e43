// A boat's speed at each angle to the wind, as sailors usually draw it.
import ../chart/shapes { polyline }
import ../rules/boat { Polar }
import ../rules/geometry { Vector, along }
import ../rules/knots { to_float }

const radius = 88.0

pub view PolarPlot(polar: Polar) {
  live top_speed = max(max(polar.close_hauled, polar.beam_reach), max(polar.broad_reach, polar.run))
  live outer_knots = to_float(@top_speed).ceil()
  live (left, right) =
    (along(360 - polar.closest_angle, radius), along(polar.closest_angle, radius))

  <svg
    class="polar"
    viewBox="-100 -112 200 218"
    role="img"
    aria-label="Speed at each angle to the wind"
  >
    <circle class="ring" r={radius}/>
    <circle class="ring" r={radius / 2.0}/>
    <path
      class="no-go"
      d="M0,0L{@left.x},{@left.y}A{radius},{radius} 0 0 1 {@right.x},{@right.y}Z"
    />
    <polygon class="speeds" points={polyline(curve(polar, radius / @outer_knots))}/>
    <text y="-98">"Wind ↓"</text>
    <text y="-58">"Too close"</text>
    <text y="102">"{@outer_knots.to_fixed(0)} knots"</text>
  </svg>
}

fn curve(polar: Polar, scale: F64) -> List<Vector> {
  right = List.filled_by(181 - polar.closest_angle, step => {
    angle = polar.closest_angle + step
    along(angle, polar.knots_at(angle) * scale)
  })

  [Vector { x: 0.0, y: 0.0 }] + right + right.reversed().map(it => Vector { x: -it.x, y: it.y })
}
