# Reviews

These say what was seen at the time. Both bugs have since been mended, and so have the tab that stays unable to save, the killed browser, the wiped voyage and the phone on its side. The other points are in README.md, under Limits.

## 8 January 2027, at 5ce7683

One bug was found, in saving. None was found in the rules of play, the reckoning or Drop.

### What was tried

All of it was in the built page, in Chromium, with emulated touch and no screen reader.

- Some 680 random steps in two tabs, on the twelve canals and seven dailies from 1969 to 9999, with 122 drops, 118 goings back and 181 hinted words. Par, the figures, the wastes, the keys, the warning, the hints and the bests all matched a separate model with its own search of the word list.
- Double clicks and taps on Drop, Go back, "Retry from", "Next canal" and "Show a cheapest route". Enter held on Drop, a drop as the barge arrives, and one from 89 words with an empty reservoir.
- A sixth letter, digits, accents, inserted and composed text, and ways of moving the caret.
- A tab that was frozen, or left and returned to with Back, while another played. Storage that's full, blocked or damaged. 1,500 earlier days. Widths from 320 to 1280, and a phone by night.

### Bugs

**1. A tab can show a new best that it hasn't saved, with no warning, though storage has room.** It takes one failed save and a second tab, so it should be rare.

- Input: open First Lift in tabs A and B, with nothing saved. In A, play CAMEL. Fill the site's local storage, and play DECAF. A rightly says "Your changes couldn't be saved on this device." Press Dismiss, and free the storage. In B, open Otter Holt. In A, play CABAL, drop CAMEL, look at Canals, and reload.
- The right answer: the finish and its best are saved, as they are if B does nothing. At the least, A says that they weren't. README.md allows that A can't save until it's reloaded, but promises "It says that it couldn't save."
- What it did: there was no notice after CABAL or after the drop, and Canals said "best 11". After the reload, First Lift had no best, and its logbook had only CAMEL.

### For the owner to decide

Each of these was seen. README.md names all but the first.

- **On a phone, a second tap can wipe the voyage.** At 375 by 667, with CAMEL, FACED, FADED and DECAF on First Lift, scroll until DECAF's row is at the foot of the screen, and tap its "Go back". The page jumps, and Restart is under the finger. A double tap is ignored, but a tap 0.6 seconds later takes every word, and nothing brings them back. FADED's "Drop" likewise puts Undo there.
- **A tab stays unable to save,** as in bug 1, even if its notice is left up. The cure is a reload, which loses all that it played since its last good save.
- **A damaged save loses every best without a word.** One best with four stars also took another canal's good best. And an edited best of 1, with one star, outlasted a perfect passage. Both took editing the save by hand.
- **A saved word that's no longer listed cuts the voyage without a word.** A save of CAMEL, ABACI, DECAF, CABAL came back as CAMEL, and choosing the canal saved it so. This matters only if the list changes.
- **Two tabs that save in the same millisecond lose a move,** even on different canals, with no notice. It happened in all ten scripted tries, and once took a new best. One person could hardly do it.
- **An earlier day can be lost by Drop too.** Dropping the only word of a day that has no best takes it out of Canals, so it can't be reached once another canal is opened.
- **Real words are refused,** such as ABEAM. So "No route uses less" is true only of the game's list.

## 9 January 2027, at 9083a49

A second review of the same code, which looked where the first didn't. One bug was found, in how stars are drawn. The bug of 8 January is still open, and wasn't tried again.

### What was tried

All of it was in the released page, in Chromium, with emulated touch and device settings. The accessibility tree was read, but no screen reader was used.

- 330 words, a letter at a time, to the summit of the twelve canals and 48 dailies up to October 2030. The picture's levels, gate signs and tank, the preview, the remarks, "A cheapest route" and the copied result all matched a separate model with its own search.
- High contrast, reduced motion, larger text, and windows from 280 to 1920 wide, with tablets and phones on their sides.
- Thai, Persian, Arabic, Turkish and Japanese locales, time zones from UTC-11 to UTC+14, plain HTTP, and a processor six times slower.
- Typing, opening Canals, changing canal and reloading while the barge sails to the summit. Editing shortcuts in the word, and quick taps on neighboring keys.
- Double presses that open or close a dialog, and second presses on Hint, Undo and "Show a cheapest route". Tabbing through 200 earlier days and back.
- Quitting the browser, killing it, and clearing its storage during a voyage.

### Bugs

**1. In high contrast, a finish shows three stars whatever it earned, and so do canals that were never played.** The saved stars and the tally are right.

- Input: turn on forced colors, as a Windows contrast theme does. Here it was Chromium's emulation of `forced-colors: active`. With nothing saved, play CANDY, DECAF, BEACH and CABAL on First Lift, and then open Canals.
- The right answer: two stars in the verdict, since 31 is over the limit of 21 for three. No stars on the other canals. Three, two and one over the logbook's limits.
- What it did: the verdict had three filled stars, all alike. So did today's daily and the eleven unplayed canals, under "2 of 36 stars". So did each limit, which reads as three stars for "up to 51". Only the open canal's card had the right stars, and its name could hardly be read: black on near black in a dark theme, and white on cream in a light one.
- Also in that mode, the keys that How to play calls green look like the rest. At the start of First Lift, nothing sets D to P apart.

### For the owner to decide

Each of these was seen, and README.md names none of them.

- **A browser that's killed loses the latest words and best, without a warning.** On First Lift, play CAMEL, then DECAF 12 seconds later, and CABAL 8 seconds after that. When Chromium was killed 1, 8 or 20 seconds after the finish, it came back with only CAMEL, and no best. Quitting it normally kept everything. `stet doc PAGES.saving` says that up to a minute can be lost. README.md's list of the ways to lose a best leaves this out.
- **A second click on "Show a cheapest route" can wipe the voyage.** At 1280 by 800, after the four words of bug 1, that button goes and "Try again" comes under the right half of where it was. A double click is ignored, but a click 0.8 seconds later empties the logbook, and nothing brings the words back. At 375 by 667, it's "Next canal" that comes under the finger.
- **A reload can change a tab's canal.** Play CAMEL on First Lift in tab A, open Otter Holt in tab B, and reload A. It shows Otter Holt with an empty logbook. CAMEL is still saved, but it looks lost.
- **A phone on its side can't show the picture and the keys together.** At 844 by 340 the page opens scrolled down to the word. The barge, the gate signs, the tank and the posted difference are all above the screen.
