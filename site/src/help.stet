// The rules, in the player's words.
import widgets/dialog

pub view Help(on.close) {
  <dialog.Dialog class="help" aria-label="How to play" on.close={on.close()}>
    // Otherwise the button would get the focus, and a small screen would scroll down to it.
    <h2 tabindex="-1" autofocus>"How to play"</h2>
    <p>"Lift the barge from the river to the summit, on as little water as you can."</p>
    <ol>
      <li>
        <b>"A word sets five levels. "</b>
        "Each letter is the height of the water in one chamber, with A lowest and Z highest. "
        "You may change as many letters as you like."
      </li>
      <li>
        <b>"Close letters open a gate. "</b>
        "Its sign shows how far apart they are, and turns green within the posted difference. "
        "The barge sails on until it meets a shut gate, and the gates behind it no longer matter."
      </li>
      <li>
        <b>"Raising costs water. "</b>
        "From CANAL to BARGE, N rises 4 steps to R and A rises 6 to G, which draws 10. "
        "Lowering is free, but gives nothing back."
      </li>
    </ol>
    <p>
      "Par is the water used by the cheapest route through the game's word list, "
      "and the reservoir holds that much and some to spare."
    </p>
    <p>
      <b>"The reckoning shows where the water went. "</b>
      "Forecast is what you've spent, plus the least that could still reach the summit, so it starts at par. "
      "A word's waste is how much it raised the forecast, which can be more than it drew. "
      "A star limit is struck out once the forecast is over it."
    </p>
    <p>
      "It shows when you've arrived or are stranded, or all along if you switch on Reckoning in the logbook. "
      "Go back takes back a word and all those after it. That costs no stars, and you keep your best."
    </p>
    <p>
      <b>"Drop takes out a word that didn't move the barge. "</b>
      "Your other words draw as if you'd never played it, and it costs no stars. "
      "If the next word only put the levels back, that goes too."
    </p>
    <p>"Straight after Restart or Try again, Undo brings your whole voyage back."</p>
    <p>
      "On the letter keys, green ones move the barge on, a number is what the letter costs, "
      "and faded ones don't lead to a word. In high contrast, the green keys are filled in instead."
    </p>
    <button class="primary" on.click={on.close()}>"Cast off"</button>
  </dialog.Dialog>
}
