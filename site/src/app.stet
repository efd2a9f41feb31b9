import ./entry { Entry }
import ./game
import ./keyboard { Keyboard, take_stray_key }
import ./preview { Preview }
import ./scene { Scene }

view Page() {
  <main on.keydown={take_stray_key(event)}>
    <header><h1>"Alphabet Canal Locks"</h1></header>
    <section class="board" aria-label="The locks">
      <Scene
        canal={game.attempt.canal}
        word={game.attempt.word()}
        barge={game.shown_barge}
        water_left={game.attempt.water_left()}
        reservoir={game.attempt.reservoir}
      >
        <Preview
          canal={game.attempt.canal}
          word={game.attempt.word()}
          barge={game.attempt.barge()}
          sketch={game.outlook}
        />
      </Scene>
      <div class="controls"><Entry/><Keyboard/></div>
    </section>
  </main>
}
