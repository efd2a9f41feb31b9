import icons { Icon }
import widgets/toasts
import ./arrival { Arrival }
import ./effects { Confetti, Pouring }
import ./entry { Entry }
import ./game
import ./help { Help }
import ./keyboard { Keyboard, take_stray_key }
import ./logbook { Briefing, Logbook }
import ./picker { Picker }
import ./preview { Preview }
import ./saving { SaveWarning }
import ./scene { Scene }

view Page() {
  var is_picking = false
  var is_helping = false

  <main on.keydown={take_stray_key(event)}>
    <header>
      <h1>"Alphabet Canal Locks"</h1>
      <button class="ghost" aria-label="How to play" on.click={@is_helping = true}>
        <Icon name={icons.circle_question_mark}/><span class="wide-only">"How to play"</span>
      </button>
      <button aria-label="Canals" on.click={@is_picking = true}>
        <Icon name={icons.map}/><span class="wide-only">"Canals"</span>
      </button>
    </header>
    <Briefing/>
    <section class="board" aria-label="The locks">
      <div class="picture"><Picture key={game.puzzle.id}/></div>
      <div class="controls">
        if game.is_moored { <Arrival key={game.puzzle.id}/> } else { <Entry/><Keyboard/> }
      </div>
    </section>
    <Logbook/>
    if @is_picking { <Picker on.close={@is_picking = false}/> }
    if @is_helping { <Help on.close={@is_helping = false}/> }
    if game.archive.is_warning { <SaveWarning on.dismiss={game.archive.dismiss_warning()}/> }
    <toasts.ToastList/>
  </main>
}

view Picture() {
  canal = game.voyage.canal
  word = game.voyage.word()

  <Scene
    canal={canal}
    word={word}
    barge={game.shown_barge.place}
    water_left={game.voyage.water_left()}
    reservoir={game.voyage.reservoir}
  >
    <Preview canal={canal} word={word} barge={game.voyage.barge()} sketch={game.outlook}/>
    if game.shown_barge.is_filling { <Pouring voyage={game.voyage}/> }
    if game.is_moored { <Confetti/> }
  </Scene>
}
