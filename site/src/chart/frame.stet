// The part of the chart that's in view.
import browser
import extra/zoomable { Zoom, Zoomable }
import ../rules/bay { chart_height, chart_width }
import ../rules/geometry { Vector }

var zoom = Zoom()

// How far down the page was scrolled when Tab was last pressed.
var scroll_at_tab: F64? = none

pub view Frame(children: view()) {
  <Zoomable label="Zoomable chart" most={4.0} zoom={edit @zoom}>children()</Zoomable>
}

pub fn note_tab() { @scroll_at_tab = window.scroll_y }

// For a piece that has just got the focus. If that was by a pointer, the chart mustn't move.
pub fn show_if_tabbed_to(place: Vector) {
  top = @scroll_at_tab.take() else return
  if document.query_selector(":focus-visible") is none { return }

  // The browser has already scrolled after the piece, even if it's far outside the frame.
  window.scroll_to(window.scroll_x, top)
  show_focused_piece(place)
}

// Pans the chart to the piece that has the focus, which is at `place`, and scrolls the page if it
// has to.
pub action show_focused_piece(place: Vector) {
  restart if running

  @zoom = Zoom(
    scale: @zoom.scale,
    x: pan(@zoom.x, place.x / F64(chart_width), @zoom.scale),
    y: pan(@zoom.y, place.y / F64(chart_height), @zoom.scale),
  )

  await next_draw()
  document.active_element?.scroll_into_view(block: :nearest)
}

// The middle of the view, moved just enough to have `place` in its central half, or until the view
// meets the chart's edge. Both go from 0 to 1 across the chart.
fn pan(middle: F64, place: F64, scale: F64) -> F64 {
  half_view = 0.5 / scale
  middle.clamp(place - half_view / 2.0, place + half_view / 2.0).clamp(half_view, 1.0 - half_view)
}
