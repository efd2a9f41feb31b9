import ./samples { first_lift }
import ./word { levels_in }

fn sketch(text: Str) -> Sketch { Sketch.of(Voyage(first_lift, 50), levels_in(text)) }

expect sketch("").water == 0 and sketch("").barge == 0 and not sketch("").settles(0)
expect sketch("de").water == 1 + 4 and sketch("de").word.text() == "DENAL"

// D is close to the A that's beside it now, but that A hasn't been typed.
expect sketch("d").barge == 1 and sketch("d").settles(0) and not sketch("d").settles(1)
expect sketch("hijk").barge == 4 and sketch("hijkl").barge == 6 and sketch("hijkl").settles(5)
