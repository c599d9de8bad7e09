import ./panels
import ./play
import ./stage { Stage }

view Page() {
  <main class="bench dark">
    <header>
      <hgroup>
        <h1>"A Sheet of Packing Bubbles"</h1>
        <p>"Sheet no. {play.bench.number}"</p>
      </hgroup>
      <panels.Tally/>
    </header>
    <Stage/>
    <footer>
      <p class="advice">{play.bench.tool.advice}</p>
      <panels.Gauge/>
      <panels.Tools/>
    </footer>
  </main>
}
