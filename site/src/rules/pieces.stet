// The things that can be moved on the chart.
import ./bay { nearest_place }
import ./geometry { Vector }
import ./setup { Buoy, BuoyId, Setup }

pub type Piece = buoy(BuoyId)

// This is none if the piece is no longer there.
pub fn position(setup: Setup, piece: Piece) -> Vector? {
  match piece {
    :buoy(id) => setup.buoys.first_where(buoy => buoy.id == id)?.at.vector()
  }
}

// A piece stops at the chart's edge.
pub fn move(edit setup: Setup, piece: Piece, to: Vector) {
  place = nearest_place(to)
  match piece {
    :buoy(id) => setup.buoys =
      setup.buoys.map(buoy => if buoy.id == id { Buoy { id, at: place } } else { buoy })
  }
}

pub fn nudge(edit setup: Setup, piece: Piece, step: Vector) {
  if position(setup, piece) is some(from) { move(edit setup, piece, from.plus(step)) }
}
