import ./controls { Controls }
import ./game
import ./gauges { Gauges }
import ./sign { Sign }
import ./sound
import ./stage { Stage }

view Page() {
  <main
    class="light"
    on.pointerup={sound.wake()}
    on.keydown={
      sound.wake()
      controls.press_key(event)
    }
  >
    <header>
      <h1>"The Empty Playground Swing"</h1>
      <p role="status">{game.monitor.remark()}</p>
    </header>
    <Stage/>
    <Controls/>
    <aside><Gauges/><Sign/></aside>
  </main>
}
