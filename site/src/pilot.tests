import ./lexicon { known, words }
import ./samples { chart_of, heron_stairs }
import ./word { levels_in, spell }

test "the cheapest voyage is sailed word by word" {
  moves = cheapest_voyage(chart_of(heron_stairs)).moves
  expect moves.map(move => move.word.text()) == ["MELON", "FELON", "BEGIN", "BEBOP", "ABBOT"]
  expect moves.map(move => Int(move.water)) == [5, 0, 0, 8, 4]
}

test "a voyage is stranded once it has wasted more than the spare water" {
  // NEEDS draws 6 + 5, and opens the first gate.
  chart = chart_of(heron_stairs)
  var wasteful = launch(chart, 99)
  wasteful.play(known("needs"), words)
  waste = finish(chart, wasteful).spent() - 17
  expect wasteful.spent() == 11 and waste > 0

  var enough = launch(chart, u8(waste)), short = launch(chart, u8(waste - 1))
  expect not would_strand(chart, enough, known("needs"))
    and would_strand(chart, short, known("needs"))
  enough.play(known("needs"), words)
  short.play(known("needs"), words)
  expect not is_stranded(chart, enough) and is_stranded(chart, short)
}

test "a hint gives away one letter more than the draft has right" {
  hints = ["", "m", "mex", "xelon", "melo", "melon"].map(
    text => spell(hint(known("melon"), levels_in(text)))
  )
  expect hints == ["M", "ME", "MEL", "M", "MELON", "MELON"]
}
