// The chart, with its layers from the seabed up.
import ../rules/bay { chart_height, chart_width }
import ../state
import ./course { BuoyMark, LegLine, SailingArea, Tracks }
import ./seabed { ScaleBar, ShoalShape, Stipple, Water }

pub view Chart() {
  <svg
    class="chart"
    viewBox="0 0 {chart_width} {chart_height}"
    role="group"
    aria-label="Chart of the bay"
  >
    <defs><Stipple/></defs>
    <Water bay={state.setup.bay}/>
    for index, leg in state.race.legs key index { <SailingArea leg={leg}/> }
    for shoal in state.setup.bay.shoals {
      <ShoalShape shoal={shoal} is_flagged={state.race.legs.any(leg => leg.shoals.has(shoal))}/>
    }
    for entry in state.race.entries key entry.boat.id {
      <Tracks entry={entry} legs={state.race.legs}/>
    }
    for index, leg in state.race.legs key index { <LegLine leg={leg}/> }
    <ScaleBar/>
    for index, buoy in state.setup.buoys {
      <g transform="translate({buoy.at.x} {buoy.at.y})">
        <BuoyMark buoy={buoy} is_start={index == 0}/>
      </g>
    }
  </svg>
}
