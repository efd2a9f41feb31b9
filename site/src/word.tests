import ./lexicon { known }

expect Word.parse("abyzM") == Word { levels: [0, 1, 24, 25, 12] }
expect Word.parse("lock") is none and Word.parse("canals") is none
expect Word.parse("lo ck") is none and Word.parse("café") is none
expect known("barge").text() == "BARGE"
expect spell(levels_in(" it's 4 U!")) == "ITSU"

// C to B falls, A stays, N to R rises 4, A to G rises 6 and L to E falls.
expect water_between(known("canal"), known("barge")) == 10
expect water_between(known("barge"), known("canal")) == 8
expect water_between(known("aaaaa"), known("zzzzz")) == 125
expect water_between(known("zzzzz"), known("aaaaa")) == 0

test "a word reads back from its text" (word: Word) { expect Word.parse(word.text()) == word }
