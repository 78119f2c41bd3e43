import ../report/wording { meters }
import ../rules/geometry { Point }
import ../rules/safety { Farthest }
import ../rules/setup { SafetyBoat }

// The circle that the safety boat covers, and a line to the farthest that anyone may get from it.
pub view Cover(boat: SafetyBoat, farthest: Farthest?) {
  live station: Point = boat.station

  <circle class="cover" cx={@station.x} cy={@station.y} r={boat.range}/>
  if farthest is some(far) {
    label = @station.vector().toward(far.at.vector(), 0.62)
    <g class="tether" class.stretched={far.meters > boat.range}>
      <line x1={@station.x} y1={@station.y} x2={far.at.x} y2={far.at.y}/>
      <text class="caption" x={label.x} y={label.y}>{meters(far.meters)}</text>
    </g>
  }
}

pub view SafetyBoatMark() {
  <circle class="grip" r="26"/>
  <path class="rescue" d="M-17,-9H5Q16,-8 21,0Q16,8 5,9H-17Z"/>
  <path class="cross" d="M-6,0H4M-1,-5V5"/>
  <text class="caption" y="23">"Safety boat"</text>
}
