// Adding things to a setup, and taking them out.
import ./boat { Boat }
import ./setup { Setup }

// Taking the lowest free id keeps the boats' colors and the buoys' letters apart.
fn free_id(taken: [Int]) -> Int {
  var id = 0
  while taken.has(id) { id += 1 }
  id
}

pub fn add_boat(edit setup: Setup, boat: Boat) {
  id = free_id(setup.boats.map(other => other.id))
  setup.boats = setup.boats + [Boat { ..boat, id }]
}

// Does nothing if the boat has been removed meanwhile.
pub fn replace_boat(edit setup: Setup, boat: Boat) {
  setup.boats = setup.boats.map(other => if other.id == boat.id { boat } else { other })
}

pub fn remove_boat(edit setup: Setup, id: Int) {
  setup.boats = setup.boats.filter(boat => boat.id != id)
}

expect free_id([0, 3, 1]) == 2 and free_id([]) == 0
