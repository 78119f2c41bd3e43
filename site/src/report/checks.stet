// The safety checks, which stay in sight while a buoy is dragged.
import icons { Icon }
import ../rules/plan { Leg }
import ../state
import ./wording { and_list }

type Tone = success | warning | danger

pub view Checks() {
  <ul class="checks" aria-label="Checks">
    <ShallowsCheck legs={state.race.legs}/>
  </ul>
}

view ShallowsCheck(legs: [Leg]) {
  live flagged = legs.filter(leg => leg.is_flagged())

  if @flagged.is_empty() {
    <Check topic="shallows" tone={:success} title="Clear of the shallows">
      <p>"No leg's sailing area touches any."</p>
    </Check>
  } else {
    <Check
      topic="shallows"
      tone={:danger}
      title="{@flagged.size.with_noun("leg risks", "legs risk")} running aground"
    >
      for leg in @flagged key leg.from.id {
        <p>"{leg.name()} takes in {and_list(hazards(leg))}."</p>
      }
    </Check>
  }
}

pub fn hazards(leg: Leg) -> List<Text> {
  var names = leg.shoals.map(shoal => shoal.title())
  if leg.meets_shore { names.push("the shore") }
  if leg.leaves_chart() { names.push("water off the chart") }
  names
}

view Check(topic: Literal, tone: Tone, title: Str, children: view()) {
  <li class="check-{topic} tone-{tone.name}">
    <Icon name={if tone == :success { icons.circle_check } else { icons.triangle_alert }}/>
    <div><h3 aria-live="polite">{title}</h3>children()</div>
  </li>
}
