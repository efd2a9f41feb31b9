# Alphabet Canal Locks

This is a word puzzle in a web page. A five-letter word sets the water in five lock chambers, with A lowest and Z highest, and you play words to lift a barge from the river to the summit on as little water as you can. There's a tour of twelve canals, and a new canal each day. [SPEC.md](SPEC.md) is the owner's brief.

## Start the game

It's written in Stet, and needs Node 22.15 or later. Run the first command, and open http://127.0.0.1:8080.

    stet run --watch     # serves the page
    stet prove           # proves the claims
    stet test            # runs the tests, some of them in Chromium
    stet test --scripts  # also runs those in test/, which need Python 3
    stet release         # writes the site to site/dist

## Sail a canal

The page first opens on First Lift. The river is at J, the chambers spell CANAL, and the summit is at R. A gate opens when the letters beside it are at most 6 apart, and the reservoir holds 51.

1. Type DECAF, or tap its letters, and press Enter. C rises to D and A rises to E, which draws 5. The barge sails to chamber 5, and waits there because F is 12 from R.
2. Play CABAL. Only F rises, to L, which draws 6 and opens the last gate.

The page says "A perfect passage!" and gives three stars, since no route uses less than 11. As you type, the picture shows what each letter costs, which gates would open and where the barge would stop. If you're stuck, press Hint. To choose another canal, press Canals.

## Rules that always hold

These rules are proved. The proofs cover the answers that the game works out, and don't rule out a crash or a hang. They assume that each gate has a listed word that opens it, which is only tested. That the controls use these rules, and that the page shows their answers, is only tested too.

- **Words.** A word is accepted exactly when it's in the built-in list, differs from the levels as they are and can be afforded, and the barge hasn't arrived. So it may change any number of letters, or be played again later. A refused word changes nothing.
- **Water.** A word draws exactly the alphabet steps that it raises, even if the barge stays where it is. Lowering refunds nothing, and the reservoir is never overdrawn.
- **Gates.** The river and the summit have fixed letters, so there are six gates. The barge passes only those whose letters are within the posted difference. It sails on until it meets a shut gate or the summit, and no word takes it back.
- **Par.** No voyage reaches the summit on less water than *par*, and one reaches it on exactly par. The reservoir holds par and the canal's *spare*.
- **Stars.** Three stars are for using at most a quarter of the spare, and two for at most half. The logbook's limits agree, and less water never earns fewer stars.
- **Canals.** Par, the hints and the voyage always belong to the canal that's open.
- **Being stranded.** The barge is stranded exactly when no further words could take it to the summit on the water that's left. A typed word is judged to strand it exactly when playing it would, and its remark is then marked as bad news.
- **Hints.** There's a hint unless the barge has arrived or is stranded. Its word would be accepted, moves the barge and begins a cheapest way to finish. Hint keeps the typed letters as far as they agree with that word, and gives the next one.
- **The preview.** A half-typed word shows exactly the cost of its letters and the progress that they decide, which is never more than any way of finishing it.
- **The letter keys.** A key's cost is the steps that its letter would raise. It's green exactly when that letter would take the barge further, and faded exactly when no listed word goes on that way. A green key may still be faded, or cost more than is left. After five letters, all are faded, and none is green or has a cost.
- **Forecast.** The *forecast* is the water spent, plus the least that could reach the summit from there, whatever the reservoir holds. So it starts at par. No way of playing on arrives on less, and one arrives on exactly that if the reservoir holds it. Dropping a word or taking one back can still lower it.
- **Waste.** A word's *waste* is how much it raised the forecast, which is never negative and can be more than it drew. The wastes add up to the forecast less par. The worst word is the earliest with the most waste, and there's none if nothing was wasted.
- **Undo and Go back.** Undo takes back the last word, with its levels, its water and the barge's move. "Go back" takes back its row's word and all later ones, as that many Undos would.
- **Starting over.** Straight after Restart or Try again, Undo instead gives back exactly the voyage that there was. It can't replace a word that this tab has played since, or bring back another canal's voyage.
- **Drop.** A word can be dropped exactly when it left the barge's gate shut. If the next word only put the levels back, that goes too, so dropping FADED from FACED, FADED, FACED leaves one FACED. The other words keep their order and their stops, and each draws what it now raises, so Spent can fall by more or less than the dropped word drew. The barge stays where it was. Spent and the forecast never rise, the stars never fall, and a barge that wasn't stranded still isn't.
- **Daily canals.** Each has 24 to spare, starts with the barge on the river at a shut gate, has its summit above its river, and needs at least 8 steps of water. From 1 February 2027 on, none has the same river, first word, summit and posted difference as any of the 365 before it.

## Saving

The browser keeps the open canal, each canal's words and its *best*, which is the least water on which it has been finished, with the stars that it earned then. These rules are proved of the words and bests in the page's memory:

- A best changes exactly when a voyage arrives on less water, or is the first to arrive. A new best is never under par, and saving one canal leaves the others alone.
- A voyage is resumed by playing its saved words again, up to the first that's refused. It comes back whole, so long as its canal and the word list haven't changed.
- After a failed save, a tab holds back just the words that it has changed, and every better best. When it lays them over a newer save, its words stand on those canals and no others. No best is lost, made dearer or made up.
- The earlier days are exactly the dailies before today that have a saved word or a best, each once, newest first.

**That any of this reaches storage and comes back is only tested,** as are these rules:

- Each move and each choice of canal is saved at once. Two tabs on one canal share its voyage, so a move in either shows in both.
- If a save fails, a notice says so, until it's dismissed or a save works. While saves go on failing, it comes again only for a new best.
- A tab shows its own voyage on the canals that it couldn't save, and tries again at its next move or choice of canal. If two tabs changed one canal, the words that are saved later stand, with the lower best. Opening a canal doesn't count as changing it.
- Any move outlasts a browser that's killed two seconds later. It may come back a moment after the page opens, which then goes to the canal that was open, unless the voyage has changed meanwhile.
- What earlier versions saved is left where it is. Its words count on any canal that the new save lacks, and its bests wherever they're lower.
- Words and bests go by a canal's id, which for a daily is its date. **So an id has to keep its canal and its spare in every later version.**
- The Reckoning switch is saved apart from the voyages, as one setting for all canals and tabs.

Some things can still be lost:

- A killed browser loses the last two seconds of moves, and the last minute's use of the switch. A move that's made just before the others come back gives way to them. If the browser refuses only IndexedDB, the game can't tell, and a kill can take a minute of moves.
- A tab loses what it couldn't save when it's reloaded or closed. Making room isn't enough, since saving takes another move.
- If two tabs save within a few milliseconds, even on different canals, one's move and any best that it made are lost with no notice. The browser has no lock to prevent that.
- Clearing the site's data, or closing a private window, loses everything.
- A tab that still runs an earlier version loses the words that it plays on a canal that this version has saved. Its bests are kept.
- A save that was damaged by hand isn't reported. If any part can't be read, such as a best with four stars, the game starts afresh, or from what an earlier version saved. The old text is set aside, under a key that ends in `alphabet-canal-locks.unread`. A best that can be read is believed, even one that nobody could beat.
- A saved word that's no longer listed cuts its voyage short with no notice, and choosing that canal saves it so.

## The other rules

These rules are only tested.

### Canals

- The spare falls from 40 on the tour's first canal to 12 on its last. The tally in Canals counts only the tour's 36 stars.
- The daily canal goes by the device's date, and a date has the same canal everywhere. From 1 February 2027 on, the days go round a shuffled list of 1,300, which starts again in August 2030, and none has the first word of the day before. Earlier dates each drew their own canal, so some of those repeat.
- Canals lists "Earlier days" below the tour. Each is played and scored as on its own day.

### The reckoning

- The reckoning shows from the moment that the barge arrives or is stranded. Otherwise it follows the logbook's switch, which starts off and changes only what's shown. Using the switch returns the focus to the word, without scrolling the page.
- While it shows, Forecast stands with Spent, Left and Par, each row gives its word's waste, and a star's limit is struck out once the forecast exceeds it. While it's hidden, limits are struck out by the water spent.
- No waste or forecast is shown for a word that's only typed, or in "A cheapest route". But whatever the switch says, the remark warns of a typed word that would be accepted and strand the barge. That word can still be played.
- Over par, the verdict names the worst word, and "Retry from" goes back at its row. The copied result lists each word's waste, and gives away no word.

### Taking words back

- Hints, Undo, Go back and Drop cost no stars. A finish that a drop has made cheaper counts like any other.
- Every row of the logbook has Go back. Every row that says "gate shut" has Drop, with or without the reckoning, and whether the barge is sailing, stranded or at the summit. Undo doesn't bring a dropped word back, and a double click on either button acts once.
- After Undo, Go back or Drop, a half-typed word is cleared, a sailing barge goes straight to its stop, and the focus returns to the word unless the barge has arrived.
- Only the tab that started over can bring the voyage back. Its offer lasts until a word is played on that canal here or saved there by another tab, or until this tab chooses a canal or is reloaded. Typing, hints and refused words don't end it. The logbook shows the offer all that time, and so does the remark while nothing is typed.

### On the screen

- Letters go at the end of the word, however it was clicked or tabbed to, and Enter then plays it.
- The drawn barge never gets ahead of the real one, and always catches up.
- Where the logbook scrolls by itself, it returns to its newest word whenever the voyage or the canal changes. Until then it stays where the player has scrolled it.
- In high contrast, shape tells whatever color alone would. Earned stars, green keys, the differences at gates that would open, raised letters and the main button are filled in. Bad news is boxed, and the next tile and the open canal's card have thick edges. The picture keeps its own colors.
- A window from 560 to 960 wide and at most 480 high counts as a phone on its side. The picture and the word are on the left, and the remark and the keys, or the verdict, are on the right. The canal's name and the posted difference take the title's place, and the logbook is below.

## Limits

- Stet's pages are experimental, and this one has only been tried in Chromium.
- The word list lacks some real words, such as ABACI, ABEAM, ADZES and TITRE, so par and "No route uses less" are true only of this list. It was written for this game, and has about 4,600 words, with plurals and both British and American spellings. Changing it can change a canal's par.
- An earlier day with no best leaves Canals when its last word is dropped or taken back, and can't be returned to once another canal is opened.
- A reload opens the canal on which any tab last saved, so it can change a tab's canal. The other voyage is still in Canals.
- A slow second tap can land on another button, since Go back and Drop can make a phone's page jump, and "Show a cheapest route" moves its neighbors. Undo reverses a stray Restart or Try again, and Canals a stray "Next canal". A word that a stray Undo took has to be played again.

## How it's tested

Page tests press the controls, read back the picture, the figures and the messages, and compare them with answers worked out by hand. They measure the layout from 320 wide up, on the sides of six phones and with a year of earlier days, and try the date in time zones on both sides of UTC.

Two slow models check the rest. A plain search is compared with par, the forecast and the wastes on generated canals. A plain model of the rules above is compared with two or three tabs as they take random steps, and as storage fills and empties.

Other tests pin the tour's canals, spares and pars, and the canal of every date from 2007 to 2045. They also check that each week's dailies are varied, and that the word list has just the words of words.txt. The ordinary colors, the look and the animations were only checked by eye, from still pictures.

## The code

The program is in site/src. A view's styles are in the .css file of the same name, and the shared colors are in site/style.css.

| Files | What they have |
|-|-|
| word, canal, voyage | The rules of play |
| chart, pilot | The cheapest route, the reservoir, hints, and the proofs about par |
| reckoning | The forecast, each word's waste and the worst of them |
| session, progress | A puzzle with its chart and voyage, and what's saved of it |
| sketch, rating, advice | The preview's sums and the marks on the keys, the stars, and the remarks |
| lexicon, words.txt, atlas, rota | The word list, the canals, and which one each date has |
| game | The open canal, the typed word, and what each control does |
| saving, following | The browser's storage, and what a tab shows after a save that it didn't make |
| barge | The barge's animation |
| scene, scenery, reservoir, preview, effects, geometry | The SVG picture |
| app, entry, keyboard, logbook, stars, arrival, picker, help | The HTML round it |
| played, route, row | The logbook's words, "A cheapest route", and the parts that their rows share |

A file's tests are in the .tests file of the same name. The tests in daily, drop, earlier, go_back, hints, restart, sideways and switch each cover one feature of the page. These files support the tests, or go beyond them:

| Files | What they have |
|-|-|
| helpers.tests, save_helpers.tests | Steps on the page, ways to read it back, and saves to start from |
| samples.tests | Canals and voyages for the tests of the rules |
| plain_search.tests, model.tests | The two slow models, which have to stay apart from the code that they check |
| walks.tests | The comparison of tabs with the model |
| test/killed.py | A script that kills Chromium after each kind of move, and reads back what was saved |
| test/contrast.py | A script that reads the page from its pixels, in light and dark high contrast |
| test/chromium.py | What drives the browser for those two |

`stet prove` writes proofs/, and `stet accept` records the save's form in saved/.

The page uses Stet's look, icons, dialog and toasts. It leaves out these parts:

- It doesn't use extra/undo, since a voyage is already the list of its moves, and has to outlast a reload.
- It doesn't use widgets/toasts for a failed save, since a plain toast can't be taken away when a later save works, or for Undo's offer, since on a phone a toast would cover the logbook's buttons.
- It doesn't use extra/data_table, since the logbook is a short list with nothing to sort or filter.
- It doesn't use widgets/combobox, since a list of matching words would do the player's thinking.
- It doesn't use widgets/tooltips, since Drop and Go back are labeled in words, or widgets/shortcuts, since every letter key spells and there are no commands to list.
