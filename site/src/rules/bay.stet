// The chart: its shore, its shallows and the jetty that the boats leave from.
import json { Json }
import ./geometry { Point, Vector, point }
import ./hull { sides }
import ./patch { Patch }

pub const chart_width = 1000
pub const chart_height = 700

// The water is taken to be shallow for this many meters out from the shore.
pub const foreshore = 20

pub type Place = Point where is_on_chart(it)
pub type ShoalReach = Int where 5 <= it <= 150

pub data Shoal { key id: Int, name: Text, corners: List<Place>, reach: ShoalReach }
  where 1 <= corners.size <= 8

pub Shoal is Json

// The shore is a ring round the water. Where a point of it is on the chart's edge, the bay is open.
pub data Bay { shore: List<Place>, shoals: List<Shoal>, jetty: Place }
  where 3 <= shore.size <= 40 and Set.of(shoals.map(shoal => shoal.id)).size == shoals.size

pub Bay is Json

pub fn is_on_chart(place: Point) -> Bool {
  0 <= place.x <= chart_width and 0 <= place.y <= chart_height
}

// The place on the chart that's nearest to a position.
pub fn nearest_place(position: Vector) -> Place {
  point(
    position.x.round().to_int_clamped(0, chart_width),
    position.y.round().to_int_clamped(0, chart_height),
  )
}

pub fn Bay.shoal(self, id: Int) -> Shoal? { @shoals.first_where(shoal => shoal.id == id) }

// Does nothing if there's no such shoal.
pub fn Bay.change_shoal(edit self, id: Int, make_change: fn(edit Shoal)) {
  var shoals = copy @shoals
  if edit shoals.first_where(shoal => shoal.id == id) is some(shoal) { make_change(edit shoal) }
  @shoals = shoals
}

pub fn Shoal.patch(self) -> Patch { Patch { corners: @corners, reach: @reach } }

pub fn Shoal.middle(self) -> Vector {
  total = Vector { x: F64(@corners.sum(it => Int(it.x))), y: F64(@corners.sum(it => Int(it.y))) }
  total.times(1.0 / F64(@corners.size))
}

// A shoal keeps its shape, so it stops when any of its corners reaches the chart's edge.
pub fn Shoal.move_to(edit self, middle: Vector) {
  wanted = middle.minus(@middle())
  var east = wanted.x.round().to_int_clamped(), south = wanted.y.round().to_int_clamped()
  for corner in @corners {
    east = east.clamp(-corner.x, chart_width - corner.x)
    south = south.clamp(-corner.y, chart_height - corner.y)
  }

  @corners = @corners.map(corner => point(corner.x + east, corner.y + south))
}

pub fn Shoal.title(self) -> Text {
  if @name.is_blank() { "Unnamed shallows" } else { @name.trim() }
}

// A smooth ring through the shore's points. This is both what's drawn and what's checked.
pub fn Bay.coastline(self) -> List<Point> {
  claim never panics
  claim result.size == 6 * @shore.size

  anchors = @shore.map(anchor)
  var ring = List<Point>()
  for i in 0..anchors.size {
    around = List.filled_by(4, step => anchors[(i + step) % anchors.size])
    for step in 0..6 {
      ring.push(spline(around, F64(step) / 6.0).point() else panic("the coast is near the chart"))
    }
  }

  ring
}

// A point on the chart's edge stands for open water, so it takes the coast well out of sight.
fn anchor(place: Place) -> Vector {
  claim result.is_within(2000.0)

  place.vector()
    .plus(Vector { x: overshoot(place.x, chart_width), y: overshoot(place.y, chart_height) })
}

fn overshoot(position: Int, size: Int) -> F64 {
  if position == 0 { -150.0 } else if position == size { 150.0 } else { 0.0 }
}

// A Catmull-Rom curve between the middle two of four places.
fn spline(around: [Vector], share: F64) -> Vector {
  proved require around.size == 4, 0.0 <= share <= 1.0
  claim if (every place in around { place.is_within(2000.0) }) { result.is_within(90_000.0) }

  (before, start, end, after) = (around[0], around[1], around[2], around[3])
  early = before.toward(start, share + 1.0).toward(start.toward(end, share), (share + 1.0) / 2.0)
  late = start.toward(end, share).toward(end.toward(after, share - 1.0), share / 2.0)
  early.toward(late, share)
}

// The shallow strip along a coastline.
pub fn foreshore_patches(coastline: [Point]) -> List<Patch> {
  claim result.size == coastline.size
  claim every index, strip in result {
    strip.corners == [coastline[index], coastline[(index + 1) % coastline.size]]
      and strip.reach == foreshore
  }

  sides(coastline).map(((from, to)) => Patch { corners: [from, to], reach: foreshore })
}

// A line due west from a place in the water crosses the coast an odd number of times.
pub fn is_afloat(place: Point, coastline: [Point]) -> Bool {
  crossings = sides(coastline).count(((from, to)) => {
    (from.y > place.y) != (to.y > place.y)
      and (from.to(to).cross(from.to(place)) < 0.0) == (to.y > from.y)
  })

  crossings % 2 == 1
}
