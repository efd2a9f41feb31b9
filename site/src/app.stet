import ./entry { Entry }
import ./game
import ./preview { Preview }
import ./scene { Scene }

view Page() {
  <main>
    <header><h1>"Alphabet Canal Locks"</h1></header>
    <section class="board" aria-label="The locks">
      <Scene
        canal={game.attempt.canal}
        word={game.attempt.word()}
        barge={game.shown_barge}
        water_left={game.attempt.water_left()}
        reservoir={game.attempt.reservoir}
      >
        <Preview
          canal={game.attempt.canal}
          word={game.attempt.word()}
          barge={game.attempt.barge()}
          sketch={game.outlook}
        />
      </Scene>
      <div class="controls"><Entry/></div>
    </section>
  </main>
}
