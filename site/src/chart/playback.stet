// Plays the race on the chart, at a minute a second.
import icons { Icon }
import ../report/wording { clock, meters }
import ../rules/boat { Boat }
import ../rules/compass { turned }
import ../rules/replay { Fix }
import ../state
import ../typing

const speed_up = 60.0

var is_playing = false
var clock_seconds = 0.0

live duration = replay.duration(state.race)

// A change to the course can end the race earlier than the clock says.
live seconds = min(@clock_seconds, F64(@duration))

// Before the first start the boats would all be on top of the first buoy, so none is shown.
live on_course: List<(Boat, Fix)> = state.race.entries.filter_map(entry => {
  if @seconds == 0.0 { return none }
  some((entry.boat, try replay.fix(entry, state.race, @seconds)))
})

task play {
  run while @is_playing

  var last_frame = await Window.next_frame()
  while @seconds < F64(@duration) {
    now = await Window.next_frame()

    // A hidden tab gets no frames, and the race waits for it.
    @clock_seconds = @seconds + min(now - last_frame, 250.0) / 1000.0 * speed_up
    last_frame = now
  }

  @is_playing = false
}

fn toggle() {
  if not @is_playing and @seconds >= F64(@duration) { @clock_seconds = 0.0 }
  @is_playing = not @is_playing
}

pub view PlaybackBar() {
  live whole_seconds = @seconds.floor().to_int_clamped()

  <div class="playback">
    <button class="primary" disabled={@duration == 0} on.click={toggle()}>
      if @is_playing {
        <Icon name={icons.pause}/>"Pause"
      } else {
        <Icon name={icons.play}/>"Play the race"
      }
    </button>
    <input
      type="range"
      aria-label="Time into the race"
      aria-valuetext={clock(@whole_seconds)}
      min="0"
      max={@duration}
      value={@whole_seconds}
      on.pointerdown={typing.finish_for(event)}
      on.input={(@is_playing, @clock_seconds) = (false, F64(value))}
    />
    <span class="race-clock">"{clock(@whole_seconds)} of {clock(@duration)}"</span>
  </div>
}

// The names go in a list, since on the chart they would pile up wherever the boats are bunched.
pub view Distances() {
  live station = state.current.safety_boat.station.vector()

  if not @on_course.is_empty() {
    <div class="distances">
      <p class="hint" id="distances-hint">"From the safety boat:"</p>
      <ul aria-labelledby="distances-hint">
        for (boat, fix) in @on_course key boat.id {
          distance = fix.at.minus(@station).length().round().to_int_clamped()
          <li class="boat-{boat.color()}">
            <strong>{boat.sailor}</strong>" "<span>{meters(distance)}</span>
          </li>
        }
      </ul>
    </div>
  }
}

pub view SailingBoats() {
  for (boat, fix) in @on_course key boat.id { <SailingBoat boat={boat} fix={fix}/> }
}

view SailingBoat(boat: Boat, fix: Fix) {
  // The boom swings to leeward, by half the boat's angle to the wind.
  live wind_on_bow = turned(state.current.weather.breeze().from, -fix.heading)
  live boom = (if @wind_on_bow <= 180 { @wind_on_bow } else { @wind_on_bow - 360 }) / 2

  <g class="dinghy boat-{boat.color()}" transform="translate({fix.at.x} {fix.at.y})">
    <g class="marker">
      <g transform="rotate({fix.heading})">
        <path class="hull" d="M0,-15Q9,-3 6,12H-6Q-9,-3 0,-15Z"/>
        <path class="boom" d="M0,0V17" transform="translate(0 -5) rotate({@boom})"/>
      </g>
    </g>
  </g>
}
