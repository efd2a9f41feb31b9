// A route to read, with a line for each word.
import ./row { RowParts }
import ./voyage { Voyage }

pub view Route(voyage: Voyage) {
  <ol class="route">
    for row in 0..voyage.moves.size {
      <li><RowParts voyage={voyage} row={row}/></li>
    }
  </ol>
}
