// Turns places on the chart into SVG attributes. One unit of the drawing is one meter.
import ../rules/geometry { Point, Vector }
import ../rules/hull { hull, sides }
import ../rules/patch { Patch }

pub fn polyline(places: [Vector]) -> Text {
  places.map(place => "{number(place.x)},{number(place.y)}").join(" ")
}

fn number(value: F64) -> Text { value.to_fixed(1).replace(".0", "") }

pub fn ring(corners: [Point]) -> Text {
  "M{corners.map(corner => "{corner.x},{corner.y}").join(" ")}Z"
}

// A patch's exact edge: each side moved outward by its reach, with an arc round each corner.
pub fn outline(patch: Patch) -> Text {
  corners = hull(patch.corners)
  radius = "{patch.reach},{patch.reach}"
  if corners is [only] {
    (west, east) = ("{only.x - patch.reach},{only.y}", "{only.x + patch.reach},{only.y}")
    return "M{west}A{radius} 0 0 1 {east}A{radius} 0 0 1 {west}Z"
  }

  moved = sides(corners).map(((from, to)) => moved_out(from, to, F64(patch.reach)))
  steps = sides(moved).map(((side, next)) => "L{side.1}A{radius} 0 0 1 {next.0}")
  "M{moved[0].0}{steps.join("")}Z"
}

fn moved_out(from: Point, to: Point, distance: F64) -> (Text, Text) {
  side = from.to(to)
  shift = Vector { x: side.y, y: -side.x }.times(distance / side.length())
  (polyline([from.vector().plus(shift)]), polyline([to.vector().plus(shift)]))
}

expect outline(Patch { corners: [Point { x: 20, y: 20 }, Point { x: 90, y: 20 }], reach: 5 })
  == "M20,15L90,15A5,5 0 0 1 90,25L20,25A5,5 0 0 1 20,15Z"

expect outline(Patch { corners: [Point { x: 20, y: 20 }], reach: 5 })
  == "M15,20A5,5 0 0 1 25,20A5,5 0 0 1 15,20Z"
