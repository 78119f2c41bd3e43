import ../state

pub view Legend() {
  <ul class="legend" aria-label="Key to the chart">
    <li><span class="swatch sailing"></span>"Sailing area"</li>
    if state.current.has_route() {
      <li><span class="swatch trip"></span>"Trips out and home"</li>
    }
    <li><span class="swatch meeting"></span>"Opposing streams"</li>
    <li><span class="swatch shallows"></span>"Shallows"</li>
    <li><span class="swatch risk"></span>"Leg takes in shallows"</li>
    <li><span class="swatch range"></span>"Range and distances from the safety boat"</li>
  </ul>
}
