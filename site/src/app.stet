import widgets/dialog
import ./controls { Controls }
import ./dare_list { DareList }
import ./game
import ./gauges { Gauges }
import ./keeper
import ./last_throw { LastThrow }
import ./physics/playground { Playground }
import ./physics/resting
import ./play
import ./progress
import ./rules/book { Book }
import ./rules/winding { Winding }
import ./sign { Sign }
import ./sound
import ./stage { Stage }

// Hanging a new swing clears the counts, so only the page's opening and Start over may do it.
claim never uses Playground.new except [game.first_playground, game.start_over]
claim never uses game.start_over except [sign.Sign]

// Counts are given outright only to the swing that the page opens with.
claim never uses Winding.resumed except [resting.hang]
claim never uses resting.hang except [keeper.load]
claim never uses keeper.load except [game.first_opening]

// The page plays only through play.stet, which does the saving.
claim never uses game.catch_seat except [play.catch_seat]
claim never uses game.throw_seat except [play.throw_seat]
claim never uses game.drop_seat except [play.drop_seat]
claim never uses game.perform except [play.perform]
claim never uses game.start_over except [play.start_over]

// Only these two write to the browser's storage, and each claims which keys are its own.
claim never uses Storage.set except [progress.save, keeper.write]

// The dares are forgotten only when the player has said yes to that.
claim never uses Book.forget except [progress.forget]
claim before progress.forget() { dialog.confirm returned true }

view Page() {
  <main
    class="light"
    on.pointerup={sound.wake()}
    on.keydown={
      sound.wake()
      controls.press_key(event)
    }
  >
    <header>
      <h1>"The Empty Playground Swing"</h1>
      <p role="status">{game.monitor.remark()}</p>
    </header>
    <Stage/>
    <LastThrow/>
    <Controls/>
    <DareList/>
    <aside><Gauges/><Sign/></aside>
    <dialog.ConfirmDialog/>
  </main>
}
