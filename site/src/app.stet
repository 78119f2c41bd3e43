import icons { Icon }
import ./chart/chart { Chart }

view Page() {
  <div class="app">
    <header class="masthead">
      <h1><Icon name={icons.sailboat}/>"Dinghy Race Course Setter"</h1>
    </header>
    <main>
      <section class="chart-room" aria-label="Chart"><Chart/></section>
    </main>
  </div>
}
