# Alphabet Canal Locks

A word puzzle in a web page. A five-letter word sets the water in five lock chambers, with A lowest and Z highest. Lift a barge from the river to the summit, on as little water as you can.

Type a word, or tap the letter keys, and press Enter. As you type, the picture shows what each letter costs, which gates would open and where the barge would stop. Hint gives away the best next word a letter at a time. There's a tour of twelve canals and a new one each day, and your voyages and best scores are kept in your browser.

    stet run --watch    # serves it at http://127.0.0.1:8080, and needs Node 22.15 or later
    stet prove          # proves the claims
    stet test           # runs the tests, some of them in Chromium
    stet release        # writes the site to site/dist

It's written in Stet, whose pages are experimental. It has only been tried in Chromium.

## The rules

From [the brief](SPEC.md):

- A word has to be in the built-in list.
- The water spent is exactly the number of alphabet steps raised. Lowering refunds nothing.
- The barge only passes a gate whose two letters are within the posted difference.
- The reservoir is sized from the cheapest route through the list. That route's water is called *par*.

Decided here:

- The river and the summit have fixed letters, so there are six gates. The barge sails on by itself until it meets a shut one, and never goes back.
- The reservoir holds par, and from 40 steps to spare on the first canal down to 12 on the last. A daily canal has 24. Three stars are for using at most a quarter of the spare, and two for at most half.
- A word may change any number of letters, and may be played again later. One that leaves the barge where it is still costs its water. One that needs more than is left, or is already set, is refused.
- Undo takes a word back altogether, with its levels, its water and the barge's move. Undo and hints cost no stars.
- The daily canal goes by the device's date.

The list, site/src/words.txt, has about 4,600 words, with plurals and both British and American spellings. It was written for this game, and not taken from a dictionary, so some real words are missing. Changing it can change a canal's par.

## What's proved

These hold for any canal and any word list, in every call that returns.

- **Water.** A word draws exactly the steps that it raises. Playing one never adds water to the reservoir, or overdraws it.
- **Gates.** The barge passes only gates within the posted difference, and stops only at a shut gate or the summit.
- **Words.** A word is accepted exactly when it's listed, differs from the levels as they are and can be afforded, and the barge hasn't arrived. A refused word changes nothing.
- **Par.** No voyage of listed words reaches the summit on less than par, and there's one that reaches it on exactly par. The reservoir is par and the spare. This applies whenever each gate has some word that opens it, and that the built-in list always has one is only tested.
- **Hints.** The word behind a hint is listed, moves the barge and begins a cheapest way to finish. Giving it away by letters is only tested.
- **Being stranded.** A voyage counts as stranded exactly when no listed words could finish it.
- **The preview.** A half-typed word never shows more cost or more progress than any way of finishing it, and a whole word's are exact.
- **Scores.** Using less water never earns fewer stars, par earns three, and recording a finish never makes a saved best worse.

## What's only tested

All that's between those rules and the screen: the handlers, the picture, the figures, the messages, the marks on the keys, the star limits, the daily canals, saving and resuming, and fitting a phone. Page tests read these back and compare them with answers worked out by hand. The route finder is also compared with a plain search on generated canals. The look and the animations were checked by eye from still pictures.

## The code

All of it is in site/src.

| Files | What they have |
|-|-|
| word, canal, voyage | The rules of play |
| chart, pilot | The cheapest route, the reservoir, hints, and the proofs about par |
| sketch, rating, advice, progress | The preview's sums, stars, messages and what's saved |
| lexicon, atlas | The word list and the canals |
| game | The page's state |
| scene, scenery, reservoir, preview, effects, geometry | The SVG picture |
| app, entry, keyboard, logbook, route, stars, arrival, picker, help | The HTML round it |

It uses Stet's look, icons, dialog and toasts. It leaves out these parts:

- extra/undo, since a voyage is already the list of its moves, and that list has to outlast a reload.
- extra/data_table, since the logbook is a short list in a fixed order, with nothing to sort or filter.
- widgets/combobox, since a list of matching words would do the player's thinking for them.
- widgets/shortcuts, since every letter key spells, and there are no commands to list.
