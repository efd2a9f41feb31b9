// One attempt at a canal: the words played so far, and the water that's left.
import ./canal { Canal, Place, summit }
import ./word { Water, Word, water_between }

// A word, the water that it drew, and where the barge stopped afterward.
pub data Move { word: Word, water: Water, barge: Place }

pub type Refusal = arrived | unlisted | unchanged | too_thirsty

pub type Voyage {
  pub readonly canal: Canal,
  pub readonly reservoir: Size,
  pub readonly moves: List<Move>,
}
  claim every i in 0..@moves.size { follows(@canal, state_after(@canal, @moves, i), @moves[i]) }
  claim @moves.sum(move => Int(move.water)) <= @reservoir

// A move draws exactly the steps that it raises, and the barge goes as far as its gates allow. It
// changes the word, and there's none after the summit.
pub spec fn follows(canal: Canal, before: Move, move: Move) -> Bool {
  move.water == water_between(before.word, move.word)
    and move.barge == canal.reach(move.word, before.barge)
    and move.word != before.word
    and before.barge != summit
}

// How things stand after the first `count` moves.
pub fn state_after(canal: Canal, moves: [Move], count: Size) -> Move {
  require count <= moves.size

  if count == 0 {
    Move { word: canal.first_word, water: 0, barge: canal.first_stop() }
  } else {
    moves[count - 1]
  }
}

pub fn Voyage.new(canal: Canal, reservoir: Size) -> Voyage {
  claim result.canal == canal and result.word() == canal.first_word
  claim result.barge() == canal.reach(canal.first_word, 0) and result.water_left() == reservoir

  Voyage { canal, reservoir, moves: [] }
}

pub fn Voyage.word(self) -> Word { state_after(@canal, @moves, @moves.size).word }

pub fn Voyage.barge(self) -> Place {
  claim result == summit or not @canal.is_open(@word(), result)

  state_after(@canal, @moves, @moves.size).barge
}

pub fn Voyage.has_arrived(self) -> Bool { @barge() == summit }

pub fn Voyage.spent(self) -> Int { @moves.sum(move => Int(move.water)) }

pub fn Voyage.water_left(self) -> Int {
  claim 0 <= result <= @reservoir

  @reservoir - @spent()
}

// What a word would do, whether or not it may be played.
pub fn Voyage.preview(self, word: Word) -> Move {
  Move { word, water: water_between(@word(), word), barge: @canal.reach(word, @barge()) }
}

pub fn Voyage.refusal(self, word: Word, listed: [Word]) -> Refusal? {
  if @has_arrived() { return :arrived }
  if not listed.has(word) { return :unlisted }
  if word == @word() { return :unchanged }
  if @preview(word).water > @water_left() { return :too_thirsty }
  none
}

pub fn Voyage.play(edit self, word: Word, listed: [Word]) {
  spec before = old self
  spec cost = water_between(before.word(), word)
  claim succeeds
    == (listed.has(word)
      and word != before.word()
      and cost <= before.water_left()
      and not before.has_arrived())
  claim if fails { identical(self, before) }
  claim if succeeds {
    @word() == word and @water_left() == before.water_left() - cost
  }

  claim if succeeds { @moves == before.moves + [before.preview(word)] }
  claim @canal == before.canal and @reservoir == before.reservoir

  // Whatever is played, no water comes back, and the barge never slips back or jumps a shut gate.
  claim @water_left() <= before.water_left() and @barge() >= before.barge()
  claim every gate in before.barge()..@barge() { @canal.difference(word, gate) <= @canal.posted }

  if @refusal(word, listed) is some(reason) { fail reason }
  @moves.push(@preview(word))
}

// Takes the last word back altogether, so the levels, the barge and the water are as they were.
pub fn Voyage.undo(edit self) {
  claim @moves == (old @moves)[..max((old @moves).size - 1, 0)]
  claim @canal == old @canal and @reservoir == old @reservoir

  _ = @moves.pop()
}

// Takes back the word in this row of the log, counting from 0, and all those after it.
pub fn Voyage.go_back(edit self, row: Size) {
  require row < @moves.size
  claim @moves == (old @moves)[..row] and not @has_arrived()
  claim @canal == old @canal and @reservoir == old @reservoir

  @moves.truncate(row)
}

// Whether the word in this row of the log left the barge where it was.
pub fn Voyage.got_nowhere(self, row: Size) -> Bool {
  require row < @moves.size
  claim result == not @canal.is_open(@moves[row].word, state_after(@canal, @moves, row).barge)

  @moves[row].barge == state_after(@canal, @moves, row).barge
}

// Takes out a word that got nowhere, as if it had never been played.
pub fn Voyage.drop_word(edit self, row: Size) {
  require row < @moves.size and @got_nowhere(row)
  claim is_without(self, old self, row)
  claim @canal == old @canal and @reservoir == old @reservoir

  // Whatever is dropped, the barge is where it was, and no more water is spent.
  claim @barge() == old @barge() and @spent() <= old @spent()

  levels = state_after(@canal, @moves, row).word
  _ = @moves.remove(row)
  if row == @moves.size { return }

  // The next word now starts from other levels. If they're its own, it can't be played at all.
  next = @moves[row].word
  if next == levels {
    _ = @moves.remove(row)
  } else {
    @moves[row].water = water_between(levels, next)
  }
}

// The shorter voyage has the longer one's other words in order, and each stops where it did. It
// lacks the word after the row as well exactly when that would already be set.
pub spec fn is_without(shorter: Voyage, longer: Voyage, row: Size) -> Bool {
  require row < longer.moves.size

  is_put_back = row + 1 < longer.moves.size
    and longer.moves[row + 1].word == state_after(longer.canal, longer.moves, row).word
  gone = if is_put_back { 2 } else { 1 }
  shorter.moves.size == longer.moves.size - gone and every i, move in shorter.moves {
    was = longer.moves[if i < row { i } else { i + gone }]
    move.word == was.word and move.barge == was.barge
  }
}

// A canal and the words are enough to work out the moves, so only the words have to be saved.
pub proof fn same_words_same_moves(one: Voyage, other: Voyage, count: Size) {
  require one.canal == other.canal and count <= one.moves.size and count <= other.moves.size
  require every i in 0..count { one.moves[i].word == other.moves[i].word }
  claim one.moves[..count] == other.moves[..count]

  if count > 0 { same_words_same_moves(one, other, count - 1) }
}

// A voyage that has repeated some of another's moves isn't refused the next of them.
pub proof fn next_move_is_allowed(earlier: Voyage, later: Voyage, listed: [Word]) {
  require earlier.canal == later.canal and earlier.reservoir == later.reservoir
  require earlier.moves.size < later.moves.size
    and later.moves[..earlier.moves.size] == earlier.moves
  require every move in later.moves { listed.has(move.word) }
  claim earlier.refusal(later.moves[earlier.moves.size].word, listed) is none
}

// However the top chamber went up and down, the voyage paid for at least its net rise.
pub proof fn top_chamber_is_paid_for(voyage: Voyage, count: Size) {
  require count <= voyage.moves.size
  claim voyage.moves[..count].sum(move => Int(move.water))
    >= state_after(voyage.canal, voyage.moves, count).word.levels[4]
      - voyage.canal.first_word.levels[4]

  if count > 0 { top_chamber_is_paid_for(voyage, count - 1) }
}
