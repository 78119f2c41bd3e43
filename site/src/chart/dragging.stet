// Moves pieces with a pointer or the arrow keys. A piece hears the press, and the chart hears the
// rest, since only it can tell where the pointer is in meters.
import ../rules/bay { chart_width }
import ../rules/geometry { Vector, along }
import ../rules/pieces { Piece }
import ../state
import ../typing
import ./frame

// `offset` leads from the pointer to the piece, so that the piece doesn't jump when it's picked up.
data Grip { piece: Piece, pointer: Int, offset: Vector? = none }

var grip: Grip? = none

pub view Handle(piece: Piece, label: Str, at: Vector, children: view()) {
  <g
    class="handle"
    class.held={@grip?.piece == piece}
    transform="translate({at.x} {at.y})"
    role="button"
    tabindex="0"
    aria-label={label}
    aria-describedby="chart-help"
    on.pointerdown={
      if event.button == 0 and @grip is none { @grip = Grip { piece, pointer: event.id } }
    }
    // Chromium ignores `touch-action` inside an <svg>, and would take a finger's slide for a
    // scroll.
    on.touchmove.prevent={}
    on.focus={frame.show_if_tabbed_to(at)}
    on.keydown={press_key(piece, event)}
  >
    <g class="marker">children()</g>
  </g>
}

pub fn begin(event: PointerEvent) {
  held = @grip else return

  // Otherwise the frame round the chart would take this as the start of a pan or a pinch.
  event.stop_propagation()
  if held.pointer != event.id { return }
  from = pieces.position(state.current, held.piece) else return cancel()
  @grip = Grip { ..held, offset: from.minus(pointer_position(event)) }
  typing.finish_for(event)
}

pub fn follow(event: PointerEvent) {
  held = @grip else return
  offset = held.offset else return
  if held.pointer != event.id { return }
  state.preview(setup => pieces.move(edit setup, held.piece, pointer_position(event).plus(offset)))
}

pub fn finish(event: PointerEvent) {
  if @grip?.pointer != event.id { return }
  @grip = none
  state.keep_preview()
}

// Puts the piece that's held back where it was.
pub fn cancel() {
  if @grip.take() is not none { state.discard_preview() }
}

fn pointer_position(event: PointerEvent) -> Vector {
  Vector { x: event.x, y: event.y }.times(F64(chart_width) / event.width)
}

fn press_key(piece: Piece, event: KeyEvent) {
  bearing = match event.key {
    "ArrowUp" => 0
    "ArrowRight" => 90
    "ArrowDown" => 180
    "ArrowLeft" => 270
    else => return
  }

  event.prevent_default()
  event.stop_propagation()
  step = along(bearing, if event.shift { 25.0 } else { 5.0 })
  state.change(setup => pieces.nudge(edit setup, piece, step))
  if pieces.position(state.current, piece) is some(place) { frame.show_focused_piece(place) }
}
