// Canals and voyages for the tests of the rules.
import ./atlas
import ./canal { Canal }
import ./chart { Chart }
import ./lexicon { known }
import ./session { Session }
import ./word { levels_in }

pub fn canal_of(river: Str, first_word: Str, summit: Str, posted: Int) -> Canal {
  Canal {
    river_level: levels_in(river)[0],
    first_word: known(first_word),
    summit_level: levels_in(summit)[0],
    posted,
  }
}

pub const water_flight = canal_of("C", "WATER", "T", 3)
pub const first_lift = canal_of("J", "CANAL", "R", 6)
pub const heron_stairs = canal_of("O", "HERON", "V", 2)

pub fn chart_of(canal: Canal) -> Chart {
  Chart.survey(canal, lexicon.words) else panic("no way through")
}

// Plays words such as "decaf cabal" on the canal that has this id.
pub fn sailed(texts: Str, id: Str = "first_lift") -> Session {
  var session = Session(atlas.find(id) else panic("no such canal"))
  for text in texts.words() {
    session.play(known(text)) catch _ { panic("a word was refused") }
  }

  session
}
