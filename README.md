# Alphabet Canal Locks

A word puzzle in a web page. A five-letter word sets the water in five lock chambers, with A lowest and Z highest. Lift a barge from the river to the summit, on as little water as you can.

Type a word, or tap the letter keys, and press Enter. As you type, the picture shows what each letter costs, which gates would open and where the barge would stop. Hint gives away the best next word a letter at a time. The reckoning shows which words wasted water, and you can go back to any of them. Drop takes out a word that didn't move the barge, and keeps the later ones. There's a tour of twelve canals and one for each day, and your voyages and best scores are kept in your browser.

    stet run --watch    # serves it at http://127.0.0.1:8080, and needs Node 22.15 or later
    stet prove          # proves the claims
    stet test           # runs the tests, some of them in Chromium
    stet test --scripts # also runs those in test/, which need Python
    stet release        # writes the site to site/dist

It's written in Stet, whose pages are experimental. It has only been tried in Chromium.

## The rules

From [the brief](SPEC.md):

- A word has to be in the built-in list.
- The water spent is exactly the number of alphabet steps raised. Lowering refunds nothing.
- The barge only passes a gate whose two letters are within the posted difference.
- The reservoir is sized from the cheapest route through the list. That route's water is called *par*.

Decided here:

- The river and the summit have fixed letters, so there are six gates. The barge sails on by itself until it meets a shut one, and never goes back.
- The reservoir holds par, and from 40 steps to spare on the first canal down to 12 on the last. A daily canal has 24. Three stars are for using at most a quarter of the spare, and two for at most half.
- A word may change any number of letters, and may be played again later. One that leaves the barge where it is still costs its water. One that needs more than is left, or is already set, is refused.
- Undo takes a word back altogether, with its levels, its water and the barge's move. Undo and hints cost no stars.
- Straight after Restart or Try again, Undo brings the whole voyage back as it was, and saves it. That lasts until a word is played on that canal in any tab, or this tab chooses a canal or is reloaded. Typing, hints and refused words don't end it. The logbook says so all that time, and so does the remark while nothing is typed. Only the tab that restarted can do it, and it learns of another tab's word when that's saved.
- The daily canal goes by the device's date, and a date has the same canal everywhere.
- From 1 February 2027 on, no daily canal is one that was set in the 365 days before, and none has the first word of the day before. Two canals are the same when their river, first word, summit and posted difference all agree. The days go round a shuffled list of 1,300, which starts again in August 2030. Earlier dates each drew their own canal, so some of those repeat.
- Below the tour, Canals lists under "Earlier days" each daily before today that has a saved word or a best, newest first. It's played and scored as on its own day, and the tally counts only the tour's 36 stars. A day whose words have all been taken back, and that has no best, leaves the list.
- Saved words and bests go by a canal's id, which for a daily one is its date. So an id has to keep its canal and its spare in every later version.
- A voyage is resumed by playing its saved words again, up to the first that's refused. Two tabs on one canal share its voyage, so a move in either shows in both.
- Where the logbook scrolls by itself, it returns to its newest word whenever the voyage or the canal changes. Until then it stays where the player has scrolled it.
- A best is the least water on which a canal has been finished, with the stars that it earned then.

### The reckoning

- A voyage's *forecast* is the water spent, plus the least on which listed words could reach the summit from where it stands, whatever the reservoir holds. So it starts at par. A word's *waste* is how much it raised the forecast, which can be more than it drew.
- While the reckoning shows, Forecast stands with Spent, Left and Par, each row of the logbook gives its word's waste, and a star's limit is struck out once the forecast exceeds it. While it's hidden, limits are struck out by the water spent.
- It always shows from the moment that a word takes the barge to the summit or strands it. Otherwise it follows the logbook's switch, "Reckoning", which starts off. That's one setting for all canals and tabs, and it outlasts a reload. It's saved apart from the voyages, and changes only what's shown. Using it returns the focus to the word, without scrolling the page.
- No waste or forecast is shown for a word that's only typed, or in "A cheapest route". But whatever the switch says, a typed word that would be accepted and leave the barge stranded gets a warning. It can still be played.
- "Go back", on each row of the logbook, takes back that word and all later ones, as that many Undos would. It costs no stars, and keeps the best. The second click of a double click is ignored, since by then another row may be under the pointer.
- Over par, the verdict names the word that wasted the most, or the earliest of those that tie, and "Retry from" goes back at its row. The copied result lists each word's waste, and gives away no word.

### Dropping a word

- "Drop" is on each row of the logbook that says "gate shut", with or without the reckoning, and whether the barge is sailing, stranded or at the summit. It takes that word out, and the voyage goes on with the others, in their order.
- Dropping leaves the barge where it had got to. It never raises Spent, and never loses a best or makes one worse.
- The word's water goes back in the reservoir, and the next word then draws the steps that it raises from the word now before it, since the water spent is always exactly the steps raised. So Spent can fall by more or less than the dropped word drew, or stay as it was.
- If the next word only put the levels back as they were before the dropped one, it goes too, since a word that's already set can't be played. So dropping FADED from FACED, FADED, FACED leaves one FACED. Such a word never moved the barge either.
- It costs no stars, and a finish that's been made cheaper counts like any other. The shorter voyage is saved, and Undo doesn't bring a dropped word back.
- As after Undo, a half-typed word is cleared, a sailing barge goes straight to its stop, and the focus returns to the word unless the barge has arrived. A double click drops once.

### Saving

- Each move is saved at once. If that fails, a notice says so, until it's dismissed or a save works. While saves go on failing, it comes again for each new best, but not for other moves.
- A tab holds on to what it couldn't save, and shows its own voyage on those canals, whatever other tabs play there. Its next move or choice of canal saves all of that, if there's room, and keeps what other tabs saved on other canals.
- If two tabs changed one canal, the words that are saved later stand, and so does the lower best. Opening a canal doesn't count as changing it.
- A saved move outlasts a browser that's killed two seconds later, and so does taking one back. It may come back a moment after the page opens, which then goes to the canal that was open, unless a move has been made meanwhile.
- What earlier versions saved is left where it is, and lies under the new save: its words count on any canal that the new one lacks, and its bests wherever they're lower.

### On the screen

- In high contrast, whatever color alone would tell is told by shape. Earned stars, green keys, the differences at gates that would open, raised letters and the main button are filled in. Bad news is boxed, and the next tile and the open canal's card have thick edges. The picture keeps its own colors.
- A phone on its side has the picture and the word on the left, and the remark and the keys, or the verdict, on the right. The canal's name and the posted difference take the title's place, and the logbook is below. That's for any window from 560 to 960 wide that's at most 480 high.

## Limits

- **Some things can still be lost.**
  - If the browser is killed: the last two seconds of moves, and the last minute's use of the Reckoning switch. A move that's made in the moment before the others come back gives way to them. The copy that outlasts a kill is in IndexedDB, and if the browser refuses only that, the game can't tell, and a kill can take a minute of moves.
  - If a save has failed: whatever that tab hasn't saved by the time that it's reloaded or closed. Making room isn't enough, since it takes another move.
  - If two tabs save within a few milliseconds, even on different canals: one's move, and any best that it made, with no notice. The browser has no lock to prevent it, but one person could hardly do it.
  - Everything, if the site's data is cleared, or a private window is closed.
  - Words that are played in a tab that still runs an earlier version, on a canal that this version has saved. Its bests are kept.
- **A damaged save isn't reported.** Only editing it by hand causes that. If any part can't be read, such as a best with four stars, the game starts afresh without a word, or from what an earlier version saved, and all the other bests are gone. The old text is set aside, under a key that ends in `alphabet-canal-locks.unread`. A best that can be read is believed, even one that nobody could beat.
- **The word list lacks some real words,** such as ABACI, ABEAM, ADZES and TITRE, so par and "No route uses less" are true only of this list. It's site/src/words.txt, and has about 4,600, with plurals and both British and American spellings. It was written for this game, and not taken from a dictionary. Changing it can change a canal's par.
- **A saved word that's no longer listed cuts its voyage short,** with no notice, and choosing that canal saves it so. This matters only if the list changes.
- **An earlier day can go out of reach.** If it has no best, and its only word is dropped or all are taken back, it leaves Canals, and can't be returned to once another canal is opened.
- **A reload can change a tab's canal.** It opens the one on which any tab last saved. The other voyage is still there, in Canals.
- **A slow second tap can land on another button,** since "Go back" and "Drop" can make a phone's page jump, and "Show a cheapest route" moves its neighbors. Undo reverses a stray Restart or Try again, and Canals a stray "Next canal". A word that a stray Undo took has to be played again.

## What's proved

The proofs cover the answers that the game works out. They don't rule out a crash or a hang. That each control does the right thing, and that the page shows those answers rightly, is only tested.

For any canal and any word list, so long as each gate has some word that opens it (that the built-in list always has one is only tested):

- **Water.** A word draws exactly the steps that it raises. Playing one never adds water to the reservoir, or overdraws it.
- **Gates.** The barge passes only gates within the posted difference, and stops only at a shut gate or the summit.
- **Words.** A word is accepted exactly when it's listed, differs from the levels as they are and can be afforded, and the barge hasn't arrived. A refused word changes nothing.
- **Par.** No voyage of listed words reaches the summit on less than par, and there's one that reaches it on exactly par.
- **The preview.** A half-typed word never shows more cost or more progress than any way of finishing it. It shows exactly the cost of its letters and the progress that they decide.
- **The letter keys.** A key's cost is the steps that its letter would raise. It's green exactly when that letter would take the barge further, and faded exactly when no listed word goes on that way. A green key may still be faded, or cost more than is left. Once five letters are typed, all are faded, and none is green or has a cost.
- **Forecast.** No way of playing on with listed words arrives on less than the forecast, and one arrives on exactly that, if the reservoir holds it. Dropping a word or taking one back can still lower it.
- **Waste.** A word's waste is how much it raised the forecast, and is never negative. A voyage's wastes add up to its forecast less par, which at the summit is the water spent over par. The worst word is the earliest with the most waste, and there's none exactly when nothing was wasted.
- **The warning.** A typed word is judged to strand the barge exactly when playing it would, and its remark is then marked as bad news. That the remark says "stranded", and says it of no other word, is only tested.
- **Stars.** Three are for at most a quarter of the spare, and two for at most half, and the limits in the logbook agree. Using less water never earns fewer.

For the game on the page, with the built-in list:

- **Canals are never mixed up.** Whatever the player does, par, the hints and the voyage belong to the canal that's open. The reservoir holds that canal's par and spare, and every word played is listed.
- **Being stranded.** The barge counts as stranded exactly when no further listed words could take it to the summit on the water that's left.
- **Undo after starting over** gives back exactly the voyage that there was. It can't replace a word that this tab has played since, or bring back another canal's voyage. At any other time it takes back just the last word. That it ends with another tab's word, a choice of canal or a reload is only tested.
- **Going back** keeps exactly the words before that row, on the same canal and reservoir. It changes no best.
- **Dropping** is allowed exactly for a word that left the barge's gate shut. If the next word only put the levels back, that goes too. The other words keep their order and their stops, and each draws exactly the steps that it now raises. The barge stays where it was, on the same canal and reservoir. Spent and the forecast never rise, the stars never fall, and a barge that wasn't stranded still isn't.
- **Hints.** There's one unless the barge has arrived or is stranded. Its word would be accepted, moves the barge and begins a cheapest way to finish. Hint keeps the typed letters as far as they agree with that word, and gives the next one.
- **Daily canals.** Each has 24 to spare, starts with the barge on the river at a shut gate, and has its summit above its river. None can be finished on less than 8 steps of water. From 1 February 2027 on, each date's canal differs from that of each of the 365 dates before it.

The next four are proved of the words and bests in the page's memory. **That they reach the browser's storage and come back is only tested, and can fail.** [Limits](#limits) has the ways in which a best can still be lost.

- **Bests.** Recording a voyage changes its canal's best exactly when it has arrived, and there's no best yet or it used less water. The new best is that voyage's water and stars, and is never under par. Recording never removes a best or makes one dearer, and leaves other canals' words and bests alone.
- **Catching up.** What a tab holds back after a failed save is just the words that differ from those saved, and includes every better best. Putting that over a newer save takes its words on those canals and no others. It loses no best of either, makes none dearer, and makes none up.
- **Resuming.** Whatever words were saved, they're played in order by the same rules, up to the first that can't be. A recorded voyage comes back whole, so long as its canal and the word list haven't changed.
- **Earlier days** are exactly those before today that have a saved word or a best, each once, newest first.

## What's only tested

- **Which canal an id has,** and that every canal is found by its id. The tour's canals, spares and pars are written out in atlas.tests, which also pins the canal of every date from 2007 to 2045, and a week's pars. It also checks that from February 2027 the first word changes every day, and that each week is varied.
- **The word list:** that it has just the words of words.txt.
- **The device's date,** in time zones on both sides of UTC, and across midnight.
- **The handlers:** that each control makes the right move, opens the right canal and saves. Two tabs are compared with a plain model as they take turns to play, undo, go back, restart, bring a voyage back, use the switch, choose and reload.
- **Saves that fail:** three tabs are compared with the model while storage fills and empties, to see what each shows, what's saved and when the notice comes. Damaged saves have tests too.
- **A killed browser:** test/killed.py kills Chromium two seconds after each kind of move, and reads back the canal, the words and the best. Saves from earlier versions are tested there too, and in saving.tests.
- **The reckoning on the page:** when it shows, which limits it strikes out, the verdict and the copied result, and that each button goes back at its own row. The switch is tested to leave the save's text as it was, and to let typing go on.
- **Drop on the page:** which rows have it, that each button drops its own row and saves, and that a double click drops once. Two tabs are compared with the plain model after a drop. Rows are measured from 320 wide up, to see that they fit and are no taller, and that Drop is well away from Go back.
- **A year of earlier days:** that it moves no other canal, that only the days near the screen are drawn, and that scrolling reaches them all, on a phone too.
- **The logbook's newest word:** that it's in sight after each kind of change, in three sizes of window, while the page and the focus stay put.
- **Spelling:** that letters go at the end of the word however it was clicked or tabbed to, and that Enter then plays it.
- **The drawn barge** never gets ahead of the real one, and always catches up. That's checked after each event in the page tests.
- **High contrast:** test/contrast.py reads the stars, the keys and the cards from the pixels, in Chromium's light and dark forced colors. It also checks that each state that a view marks can be seen, unless words say the same.
- **A phone on its side:** that the picture, the posted difference, the word, the remark and the keys are in sight together and big enough, in six sizes from 568 by 320 to 956 by 440.
- **What's on the screen:** the picture, the figures, the messages, the keys and fitting a phone. Page tests read these back and compare them with answers worked out by hand.

The route finder, the forecast and the wastes are also compared with a plain search on generated canals. The ordinary colors, the look and the animations were only checked by eye, from still pictures.

## The code

All of it is in site/src.

| Files | What they have |
|-|-|
| word, canal, voyage | The rules of play |
| chart, pilot | The cheapest route, the reservoir, hints, and the proofs about par |
| reckoning | The forecast, each word's waste and the worst of them |
| session, progress | A puzzle with its chart and voyage, and what's saved of it |
| sketch, rating, advice | The preview's sums, the marks on the keys, stars and messages |
| lexicon, atlas, rota | The word list, the canals, and which one each date has |
| game, saving | The page's state, and how it reaches the browser's storage |
| scene, scenery, reservoir, preview, effects, geometry | The SVG picture |
| app, entry, keyboard, logbook, route, stars, arrival, picker, help | The HTML round it |

It uses Stet's look, icons, dialog and toasts. It leaves out these parts:

- extra/undo, since a voyage is already the list of its moves, and that list has to outlast a reload. Only the one voyage from before a restart is kept beside it.
- widgets/toasts for the notice of a failed save, since a plain toast can't be taken away when a later save works, and for Undo after a restart, since on a phone a toast would cover the logbook's buttons.
- extra/data_table, since the logbook is a short list in a fixed order, with nothing to sort or filter.
- widgets/combobox, since a list of matching words would do the player's thinking for them.
- widgets/tooltips, since "Drop" and "Go back" are labeled in words, and a `title` only adds detail.
- widgets/shortcuts, since every letter key spells, and there are no commands to list.
