# Reviews

## 8 January 2027, at 5ce7683

One bug was found, in saving. None was found in the rules of play, the reckoning or Drop.

### What was tried

All of it was in the built page, in Chromium, with emulated touch and no screen reader.

- Some 680 random steps in two tabs, on the twelve canals and seven dailies from 1969 to 9999, with 122 drops, 118 goings back and 181 hinted words. Par, the figures, the wastes, the keys, the warning, the hints and the bests all matched a separate model with its own search of the word list.
- Double clicks and taps on Drop, Go back, "Retry from", "Next canal" and "Show a cheapest route". Enter held on Drop, a drop as the barge arrives, and one from 89 words with an empty reservoir.
- A sixth letter, digits, accents, inserted and composed text, and ways of moving the caret.
- A tab that was frozen, or left and returned to with Back, while another played. Storage that's full, blocked or damaged. 1,500 earlier days. Widths from 320 to 1280, and a phone by night.

### Bugs

**1. A tab can show a new best that it hasn't saved, with no warning, though storage has room.** It takes one failed save and a second tab, so it should be rare.

- Input: open First Lift in tabs A and B, with nothing saved. In A, play CAMEL. Fill the site's local storage, and play DECAF. A rightly says "Your changes couldn't be saved on this device." Press Dismiss, and free the storage. In B, open Otter Holt. In A, play CABAL, drop CAMEL, look at Canals, and reload.
- The right answer: the finish and its best are saved, as they are if B does nothing. At the least, A says that they weren't. README.md allows that A can't save until it's reloaded, but promises "It says that it couldn't save."
- What it did: there was no notice after CABAL or after the drop, and Canals said "best 11". After the reload, First Lift had no best, and its logbook had only CAMEL.

### For the owner to decide

Each of these was seen. README.md names all but the first.

- **On a phone, a second tap can wipe the voyage.** At 375 by 667, with CAMEL, FACED, FADED and DECAF on First Lift, scroll until DECAF's row is at the foot of the screen, and tap its "Go back". The page jumps, and Restart is under the finger. A double tap is ignored, but a tap 0.6 seconds later takes every word, and nothing brings them back. FADED's "Drop" likewise puts Undo there.
- **A tab stays unable to save,** as in bug 1, even if its notice is left up. The cure is a reload, which loses all that it played since its last good save.
- **A damaged save loses every best without a word.** One best with four stars also took another canal's good best. And an edited best of 1, with one star, outlasted a perfect passage. Both took editing the save by hand.
- **A saved word that's no longer listed cuts the voyage without a word.** A save of CAMEL, ABACI, DECAF, CABAL came back as CAMEL, and choosing the canal saved it so. This matters only if the list changes.
- **Two tabs that save in the same millisecond lose a move,** even on different canals, with no notice. It happened in all ten scripted tries, and once took a new best. One person could hardly do it.
- **An earlier day can be lost by Drop too.** Dropping the only word of a day that has no best takes it out of Canals, so it can't be reached once another canal is opened.
- **Real words are refused,** such as ABEAM. So "No route uses less" is true only of the game's list.
