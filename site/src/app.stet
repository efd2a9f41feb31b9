import ./atlas
import ./pilot
import ./scene { Scene }

var voyage = pilot.launch(atlas.tour[0].chart(), atlas.tour[0].spare)

view Page() {
  <main>
    <h1>"Alphabet Canal Locks"</h1>
    <Scene
      canal={@voyage.canal}
      word={@voyage.word()}
      barge={@voyage.barge()}
      water_left={@voyage.water_left()}
      reservoir={@voyage.reservoir}
    />
  </main>
}
