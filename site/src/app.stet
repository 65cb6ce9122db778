import ./controls { Controls }
import ./game
import ./gauges { Gauges }
import ./sign { Sign }
import ./stage { Stage }

view Page() {
  <main class="light" on.keydown={controls.press_key(event)}>
    <header>
      <h1>"The Empty Playground Swing"</h1>
      <p role="status">{game.monitor.remark()}</p>
    </header>
    <Stage/>
    <Controls/>
    <aside><Gauges/><Sign/></aside>
  </main>
}
