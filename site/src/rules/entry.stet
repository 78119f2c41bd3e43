// One racing boat's passages and times, out, round and home.
import ./boat { Boat }
import ./helm { Helm }
import ./passage { Passage, longest_passage, sail }
import ./plan_rules { is_estimated_fairly, points_no_higher_than_it_can }
import ./setup { Setup, fewest_buoys, most_buoys, most_waypoints }
import ./stages { ByStage, Ends, Stage, leg_ends }

// The time for a lap or a trip.
pub type StageSeconds = Int where 0 <= it <= most_buoys * longest_passage

// One boat's outing. It has a passage for each leg, which is none if the boat can't sail that leg.
pub data Entry { boat: Boat, passages: ByStage<Passage?> }
  where fewest_buoys <= passages.lap.size <= most_buoys
    and passages.out.size == passages.home.size <= most_waypoints

pub fn enter(boat: Boat, setup: Setup) -> Entry {
  claim result.boat == boat
  claim every stage: Stage {
    (passages, legs) = (result.passages.of(stage), leg_ends(setup, stage))
    passages.size == legs.size
      and points_no_higher_than_it_can(passages, boat, setup.weather)
      and every index, leg in legs {
        is_estimated_fairly(passages[index], Helm(boat, setup.weather), leg.from.at, leg.to.at)
      }
  }

  helm = Helm(boat, setup.weather)
  Entry {
    boat,
    passages: ByStage {
      out: sail_all(helm, leg_ends(setup, :out)),
      lap: sail_all(helm, leg_ends(setup, :lap)),
      home: sail_all(helm, leg_ends(setup, :home)),
    },
  }
}

fn sail_all(helm: Helm, legs: [Ends]) -> List<Passage?> {
  legs.map(leg => sail(helm, leg.from.at, leg.to.at))
}

// This is none if the stage has a leg that the boat can't sail. A trip with no legs takes no time.
pub fn Entry.seconds(self, stage: Stage) -> Int? {
  spec sailed = @passages.of(stage)
  claim (result is none) == (any passage in sailed { passage is none })
  claim if result is some(total) {
    total == sailed.filter_map(passage => passage?.seconds).sum(seconds => Int(seconds))
  }

  claim 0 <= (result else 0) <= most_buoys * longest_passage

  passages = @passages.of(stage)
  if passages.any(passage => passage is none) { return none }
  passages.sum(passage => Int(passage?.seconds else 0))
}

// The seconds that a stage takes the slowest boat that can sail it, or 0 if none can.
pub fn longest(entries: [Entry], stage: Stage) -> StageSeconds {
  claim every entry in entries { (entry.seconds(stage) else 0) <= result }
  claim result == 0 or any entry in entries { entry.seconds(stage) == result }

  entries.filter_map(entry => entry.seconds(stage)).max() else 0
}
