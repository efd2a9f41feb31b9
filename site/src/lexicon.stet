// The built-in word list.
import ./word { Word }

const source: Str = embed "words.txt"

// Every word that can be played, in alphabetical order.
pub const words: List<Word> = source.words().list().map(known)

// Reads a word that's written in the program, where a slip is a bug and not a player's mistake.
pub fn known(text: Str) -> Word { Word.parse(text) else panic("not five letters") }
