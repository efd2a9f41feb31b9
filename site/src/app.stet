import ./entry { Entry }
import ./game
import ./scene { Scene }

view Page() {
  <main>
    <header><h1>"Alphabet Canal Locks"</h1></header>
    <section class="board" aria-label="The locks">
      <Scene
        canal={game.attempt.canal}
        word={game.attempt.word()}
        barge={game.shown_barge}
        water_left={game.attempt.water_left()}
        reservoir={game.attempt.reservoir}
      />
      <div class="controls"><Entry/></div>
    </section>
  </main>
}
