expect daily_words.all(text => lexicon.words.has(lexicon.known(text)))
