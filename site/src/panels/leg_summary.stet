import ../report/wording { meters }
import ../rules/compass { bearing_text }
import ../rules/survey { Leg }

pub view LegSummary(leg: Leg) {
  <strong>{leg.name()}</strong>
  " {bearing_text(leg.bearing())}, {meters(leg.meters())} "
  if leg.is_flagged() { <span class="badge danger">"Shallows"</span> }
}
