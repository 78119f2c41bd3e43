// Adding things to a setup, and taking them out. A plan only knows the sailors and the shallows
// that are in the setup, so the claims here say that a change to one of them leaves the others
// alone.
import ./bay { Shoal, nearest_place }
import ./boat { Boat }
import ./compass { turned }
import ./geometry { along, point }
import ./hull { sides }
import ./setup { Buoy, BuoyId, Setup, fewest_buoys, most_buoys, most_waypoints }

// How far from the jetty a route begins, in meters.
const first_tow = 60.0

// Taking the lowest free id keeps the boats' colors and the buoys' letters apart.
fn free_id(taken: [Int]) -> Int {
  var id = 0
  while taken.has(id) { id += 1 }
  id
}

pub fn add_boat(edit setup: Setup, boat: Boat) {
  claim identical(setup, Setup { ..old setup, boats: setup.boats })
  claim setup.boats.last() is some(added)
    and setup.boats == old setup.boats + [Boat { ..boat, id: added.id }]

  id = free_id(setup.boats.map(other => other.id))
  setup.boats = setup.boats + [Boat { ..boat, id }]
}

// `seen` is the boat as the coach saw it, before they began to change it. If another tab has
// changed or removed it since, its id may be someone else's, so `boat` is added and replaces
// nobody.
pub fn replace_boat(edit setup: Setup, seen: Boat, boat: Boat) {
  claim identical(setup, Setup { ..old setup, boats: setup.boats })

  // Nothing is lost that the coach didn't see, and nor is what they entered.
  claim every other in old setup.boats { other == seen or setup.boats.has(other) }
  claim any saved in setup.boats { saved == Boat { ..boat, id: saved.id } }

  claim if old setup.boats.has(seen) {
    setup.boats.size == old setup.boats.size and every index, was in old setup.boats {
      setup.boats[index] == (if was == seen { Boat { ..boat, id: seen.id } } else { was })
    }
  } else {
    setup.boats.last() is some(added) and setup.boats == old setup.boats + [added]
  }

  if not setup.boats.has(seen) { return add_boat(edit setup, boat) }
  changed = Boat { ..boat, id: seen.id }
  setup.boats = setup.boats.map(other => if other == seen { changed } else { other })
}

pub fn remove_boat(edit setup: Setup, id: Int) {
  claim identical(setup, Setup { ..old setup, boats: setup.boats })
  claim every boat: Boat {
    setup.boats.has(boat) == (old setup.boats.has(boat) and boat.id != id)
  }

  setup.boats = setup.boats.filter(boat => boat.id != id)
}

// The new buoy splits the longest leg, and stands a little to one side of it.
pub fn add_buoy(edit setup: Setup) {
  if setup.buoys.size == most_buoys { return }
  legs = sides(setup.buoys.map(buoy => buoy.at))
  lengths = legs.map(((from, to)) => from.meters_to(to))
  index = lengths.find(lengths.max() else 0) else panic("a course has legs")
  (from, to) = legs[index]
  aside = along(turned(from.bearing_to(to), 90), 80.0)
  at = nearest_place(from.vector().toward(to.vector(), 0.5).plus(aside))
  added = Buoy { id: free_id(setup.buoys.map(buoy => Int(buoy.id))), at }
  setup.buoys = setup.buoys[..index + 1] + [added] + setup.buoys[index + 1..]
}

pub fn remove_buoy(edit setup: Setup, id: BuoyId) {
  if setup.buoys.size > fewest_buoys { setup.buoys = setup.buoys.filter(buoy => buoy.id != id) }
}

// The start stays where it is.
pub fn reverse_course(edit setup: Setup) {
  setup.buoys = setup.buoys[..1] + setup.buoys[1..].reversed()
}

// A new waypoint goes last, on the way to the first buoy.
pub fn add_waypoint(edit setup: Setup) {
  claim identical(setup, Setup { ..old setup, waypoints: setup.waypoints })
  claim setup.waypoints.size == min(old setup.waypoints.size + 1, most_waypoints)
  claim setup.waypoints.starts_with(old setup.waypoints)

  if setup.waypoints.size == most_waypoints { return }
  (jetty, start) = (setup.bay.jetty, setup.buoys[0].at)
  at = if setup.waypoints.last() is some(last) {
    last.vector().toward(start.vector(), 0.5)
  } else {
    distance = jetty.to(start).length()
    jetty.vector()
      .toward(start.vector(), if distance > first_tow { first_tow / distance } else { 1.0 })
  }

  setup.waypoints = setup.waypoints + [nearest_place(at)]
}

// Does nothing if there's no such waypoint.
pub fn remove_waypoint(edit setup: Setup, index: Int) {
  claim identical(setup, Setup { ..old setup, waypoints: setup.waypoints })
  claim if 0 <= index < old setup.waypoints.size {
    setup.waypoints == old setup.waypoints[..index] + old setup.waypoints[index + 1..]
  } else {
    setup.waypoints == old setup.waypoints
  }

  if 0 <= index < setup.waypoints.size { _ = setup.waypoints.remove(index) }
}

// New shallows appear near the middle of the chart, each a little way from the last.
pub fn add_shoal(edit setup: Setup) {
  claim keeps_all_but_the_shoals(setup, old setup)
  claim setup.bay.shoals.last() is some(added)
    and setup.bay.shoals == old setup.bay.shoals + [added]

  id = free_id(setup.bay.shoals.map(shoal => shoal.id))
  (x, y) = (420 + id % 5 * 50, 240 + id % 5 * 40)
  corners: List<bay.Place> = [point(x - 45, y + 25), point(x, y - 45), point(x + 45, y + 25)]
  setup.bay.shoals =
    setup.bay.shoals + [Shoal { id, name: "Shallows {id + 1}", corners, reach: 20 }]
}

pub fn remove_shoal(edit setup: Setup, id: Int) {
  claim keeps_all_but_the_shoals(setup, old setup)
  claim every shoal: Shoal {
    setup.bay.shoals.has(shoal) == (old setup.bay.shoals.has(shoal) and shoal.id != id)
  }

  setup.bay.shoals = setup.bay.shoals.filter(shoal => shoal.id != id)
}

spec fn keeps_all_but_the_shoals(now: Setup, was: Setup) -> Bool {
  identical(now, Setup { ..was, bay: now.bay })
    and now.bay.shore == was.bay.shore
    and now.bay.jetty == was.bay.jetty
}

expect free_id([0, 3, 1]) == 2 and free_id([]) == 0
