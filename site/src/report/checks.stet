// The safety checks, which stay in sight while a buoy is dragged.
import icons { Icon }
import ../rules/bay { Bay }
import ../rules/hazards { Hazards, Waters }
import ../rules/safety { is_deep, seconds_to_cover }
import ../rules/setup { SafetyBoat }
import ../rules/streams { Meeting }
import ../rules/survey { Leg }
import ../state
import ./wording { and_list, clock, meters }

type Tone = success | warning | danger

pub view Checks() {
  <ul class="checks" aria-label="Checks">
    <ShallowsCheck legs={state.race.legs.in_order()}/>
    <StreamsCheck meetings={state.meetings} legs={state.race.legs.lap}/>
    <CoverCheck boat={state.current.safety_boat} bay={state.current.bay}/>
  </ul>
}

view ShallowsCheck(legs: [Leg]) {
  live flagged = legs.filter(leg => leg.is_flagged())

  if @flagged.is_empty() {
    <Check topic="shallows" tone={:success} title="Clear of the shallows">
      <p>"No leg's sailing area touches any."</p>
    </Check>
  } else {
    <Check
      topic="shallows"
      tone={:danger}
      title="{@flagged.size.with_noun("leg risks", "legs risk")} running aground"
    >
      for leg in @flagged key leg.name() {
        <p>"{leg.name()} takes in {and_list(names_of(leg.hazards))}."</p>
      }
    </Check>
  }
}

view StreamsCheck(meetings: [Meeting], legs: [Leg]) {
  if meetings.is_empty() {
    <Check topic="streams" tone={:success} title="No opposing streams">
      <p>"The legs keep out of each other's way."</p>
    </Check>
  } else {
    <Check
      topic="streams"
      tone={:warning}
      title="Opposing streams meet in {meetings.size.with_noun("place", "places")}"
    >
      for leg in legs key leg.name() {
        others = meetings.filter(met => met.first == leg).map(met => met.second.name())
        if not others.is_empty() { <p>"{leg.name()} meets {and_list(others)}."</p> }
      }
    </Check>
  }
}

view CoverCheck(boat: SafetyBoat, bay: Bay) {
  if not is_deep(boat.station, Waters(bay)) {
    <Check topic="cover" tone={:danger} title="The safety boat is aground">
      <p>"Drag it into deep water."</p>
    </Check>
  } else if state.most_remote is some((sailor, far)) {
    is_covered = far.meters <= boat.range
    <Check
      topic="cover"
      tone={if is_covered { :success } else { :warning }}
      title="{if is_covered { "Within" } else { "Beyond" }} the safety boat's {meters(boat.range)}"
    >
      <p>
        "{sailor} may be {meters(far.meters)} off, "
        "reached in {clock(seconds_to_cover(far.meters, boat))} at best."
      </p>
    </Check>
  }
}

fn names_of(hazards: Hazards) -> List<Text> {
  var names = hazards.shoals.map(shoal => shoal.title())
  if hazards.meets_shore { names.push("the shore") }
  if hazards.leaves_chart { names.push("water off the chart") }
  names
}

view Check(topic: Literal, tone: Tone, title: Str, children: view()) {
  <li class="check-{topic} tone-{tone.name}">
    <Icon name={if tone == :success { icons.circle_check } else { icons.triangle_alert }}/>
    <div><h3 aria-live="polite">{title}</h3>children()</div>
  </li>
}
