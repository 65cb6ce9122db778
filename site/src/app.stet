import ./controls { Controls }
import ./gauges { Gauges }
import ./stage { Stage }

view Page() {
  <main class="light" on.keydown={controls.press_key(event)}>
    <header>
      <h1>"The Empty Playground Swing"</h1>
      <p>"Nobody’s watching. Go on."</p>
    </header>
    <Stage/>
    <Controls/>
    <aside><Gauges/></aside>
  </main>
}
