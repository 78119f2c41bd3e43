// The parts of an outing, and the marks that each leg of them runs between.
import ./bay { Place }
import ./hull { sides }
import ./setup { Buoy, Setup }

// In the order that they're sailed.
pub type Stage = out | lap | home

// Something for each leg of an outing.
pub data ByStage<T: Copy + Owned> { out: List<T>, lap: List<T>, home: List<T> }

pub fn ByStage.of(self, stage: Stage) -> [T] {
  match stage {
    :out => @out
    :lap => @lap
    :home => @home
  }
}

pub fn ByStage.in_order(self) -> List<T> { @out + @lap + @home }

// A buoy, named by its letter, or a waypoint, named by its number.
pub data Mark { name: Text, at: Place }

pub data Ends { from: Mark, to: Mark }

pub fn buoy_mark(buoy: Buoy) -> Mark { Mark { name: buoy.letter(), at: buoy.at } }

pub fn leg_ends(setup: Setup, stage: Stage) -> List<Ends> {
  trip_legs = setup.waypoints.size
  match stage {
    :out => List.filled_by(trip_legs, index => {
      Ends { from: route_mark(setup, index), to: route_mark(setup, index + 1) }
    })
    :lap => sides(setup.buoys.map(buoy_mark)).map(((from, to)) => Ends { from, to })
    :home => List.filled_by(trip_legs, index => {
      Ends {
        from: route_mark(setup, trip_legs - index),
        to: route_mark(setup, trip_legs - index - 1),
      }
    })
  }
}

// After the last waypoint comes the first buoy.
fn route_mark(setup: Setup, index: Int) -> Mark {
  at = setup.waypoints.get(index) else return buoy_mark(setup.buoys[0])
  Mark { name: "{index + 1}", at }
}
