import icons { Icon }
import widgets/dialog { ConfirmDialog }
import widgets/toasts { ToastList }
import widgets/tooltips { Tooltips }
import ./chart/chart { Chart }
import ./chart/dragging
import ./chart/frame
import ./chart/legend { Legend }
import ./chart/playback { Distances, PlaybackBar }
import ./controls { IconButton }
import ./lost_clicks
import ./panels/panels { Panels }
import ./report/checks { Checks }
import ./report/laying_table { LayingTable }
import ./report/legs_table { LegsTable }
import ./report/times_table { TimesTable }
import ./report/trips_table { TripsTable }
import ./report/verdict { Verdict }
import ./state
import ./typing
import ./undo_keys

fn listen() {
  typing.listen()
  undo_keys.listen()
  lost_clicks.listen()
}

fn press_key(event: KeyEvent) {
  match event.key {
    "Escape" => dragging.cancel()
    "Tab" => frame.note_tab()
    else => undo_keys.press(event)
  }
}

view Page() {
  <div class="app" on.mount={listen()} on.keydown={press_key(event)}>
    <Masthead/>
    if state.is_unreadable {
      <p class="alert warning" role="alert">
        "Your saved setup couldn't be read, so this is the example."
      </p>
    }
    <main>
      <section class="chart-room" aria-label="Chart">
        <Chart is_surveying={panels.open == :bay}/><PlaybackBar/><Distances/><Legend/>
      </section>
      <div class="side">
        <div class="summary"><Verdict/><Checks/></div>
        <Panels/>
      </div>
      <div class="sheets">
        <TimesTable/>
        if state.current.has_route() { <TripsTable/> }
        <LayingTable/>
        <LegsTable/>
      </div>
    </main>
    <footer class="hint">
      "These are estimates for a steady wind and an even current. They don't replace a real chart, or "
      "a look at the water."
    </footer>
    <Tooltips/>
    <ToastList/>
    <ConfirmDialog/>
  </div>
}

view Masthead() {
  <header class="masthead">
    <h1><Icon name={icons.sailboat}/>"Dinghy Race Course Setter"</h1>
    <p>"Drag the buoys and the wind arrow until the race suits everyone."</p>
    <IconButton label="Undo" disabled={not state.can_undo} on.click={state.undo()}>
      <Icon name={icons.undo_2}/>
    </IconButton>
    <IconButton label="Redo" disabled={not state.can_redo} on.click={state.redo()}>
      <Icon name={icons.redo_2}/>
    </IconButton>
    <IconButton label="Print the briefing" on.click={Window.print()}>
      <Icon name={icons.printer}/>
    </IconButton>
  </header>
}
