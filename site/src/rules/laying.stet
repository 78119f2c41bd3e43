// The directions for the boat that lays the buoys.
import ./compass { Bearing }
import ./geometry { Point }
import ./setup { Buoy, Setup }

pub data Run { bearing: Bearing, meters: Int }

// The boat leaves the jetty and visits the buoys in order. `from_jetty` is a check on each drop,
// since errors add up along the way.
pub data Drop { buoy: Buoy, previous: Buoy?, run: Run, from_jetty: Run }

pub fn drops(setup: Setup) -> List<Drop> {
  List.filled_by(setup.buoys.size, index => {
    (buoy, previous) = (setup.buoys[index], setup.buoys.get(index - 1))
    Drop {
      buoy,
      previous,
      run: run(previous?.at else setup.bay.jetty, buoy.at),
      from_jetty: run(setup.bay.jetty, buoy.at),
    }
  })
}

fn run(from: Point, to: Point) -> Run {
  Run { bearing: from.bearing_to(to), meters: from.meters_to(to) }
}
