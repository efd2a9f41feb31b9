import ./atlas
import ./lexicon { known }
import ./samples { sailed }
import ./voyage { Refusal }

test "every canal of the tour can be sailed on par by its hints, with all of its spare left" {
  set_time_limit(120s)
  for puzzle in atlas.tour {
    var session = Session(puzzle)
    while session.best_word() is some(word) { session.play(word) }
    expect session.voyage.has_arrived() and session.voyage.water_left() == puzzle.spare
  }
}

test "a stranded voyage gets no hint, and starting over refills its reservoir" {
  var session = sailed("decaf drove")
  expect session.is_stranded() and session.best_word() is none
  expect session.play(known("trust")) fails Refusal.too_thirsty
  session.undo()
  expect session.best_word() == known("cabal")
  session.start_over()
  expect session.voyage.water_left() == 11 + 40 and session.best_word() == known("decaf")
}
