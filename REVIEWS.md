# Reviews

## 2027-01-08, at 5f84e6c: no bug found

### What I tried

- **The built site in Chromium,** with a mouse, keys and touch: the whole week from Hint to the sign-off, one broadcast in real time, a drag, Undo, shortcuts while a dialog is open, double clicks and double taps, full storage and damaged saves.
- **Two tabs on Monday's book,** for 226 random steps of playing, watching, choosing, rubbing out and reloading, in a new season and in one saved before there were books. After each step, the other tab's entries, marks and chosen try agreed with a model written from README.md. That took in 107 tries, 37 entries pushed out and 9 rubbings out.
- **150,000 random arrangements** over the seven nights, with utensils laid in the lid's way. The longest roll took 17 seconds. No lid jumped, rang the pan from a distance, missed by 0 cm, or was wrongly called wedged.

I didn't try other browsers, a real phone, the sounds or the spoken voices.

### For the owner to decide

None of these breaks a written rule, but each could hurt a player. The worst are first.

1. **A damaged save starts a new season without a word.** Win Monday, cut the last five characters off the saved `season`, and reload. The week is empty, and there's no notice. The old text is kept as `season.unread` after the next edit, but the page can't bring it back. One wrong count in one night's book does the same to the whole season. I found no way for the page to damage a save itself.
2. **Losing the books turns Desmond's wins into the player's own.** README.md says that a tab from before the scorebook drops the books when it saves. I won all seven nights with "Set it all up", took `books` out of the save as that tab would, and played Sunday again. The sign-off gave "0 tries" for six nights, "Your own: 7 wins and 7 rosettes", and "all your own work".
3. **A winning knock can be shown and then not kept.** On Monday, play (2, 2, 2, 3), and stop about two seconds after the pan rings. The screen had "Knock 76%", "at its peak" and Desmond's "proper clang", but she wasn't yet awake, so there's no win and no entry. The arrangement stays, and can be played again.
4. **The lid can end up lying on a silent pan.** On Thursday, take Hint's whole solution, and add a spoon at (240, 495) turned 170° and a board at (200, 525) turned 5°. The lid wobbles down plainly over the pan's rim. Desmond says "Not a whisper from the pan", and the scorecard has a miss by 5 cm. The last wobble can't ring the pan, as README.md says.
5. **"Rub out misses" can leave a miss.** This is README.md's open question. Play (3, 3, 3), (3, 3) and (2, 2, 2): it asks about 2, says why try 2 stays, and keeps it.
6. **A phone's first screen has only 2 pixels to spare at 390 by 800.** With (3, 3, 3) at 360 by 740, the advice is behind the controls again. At 390 by 664 and 375 by 667, so is the foot of the dial. Held sideways, at 800 by 390, pressing Scorebook opens the book out of sight, behind the controls.

## 2027-01-08, at 7202325: two bugs

I looked where the review above didn't, driving the released site in Chromium.

### Bugs

1. **An announced win can be lost, without a word, if another window saves at that moment.**
   - *Input:* Open a new season in two windows, side by side. In the first, play (2, 2, 2, 3) on Monday, and jump to "The roll". In the second, lay out a spoon, and keep it moving with the arrow keys held down (30 repeats a second) until Marjorie says "She's up" in the first. Then skip to the loaf, and reload.
   - *Right answer:* Monday is won, with try 1 in its book. README.md says that an announced result is never lost, and that two tabs share the book.
   - *What it did:* In 2 runs of 30, the morning said "She woke at the peak" and offered "On to Tuesday", but the save had no loaf and no book. After the reload, Monday's book had "0 tries", and Tuesday was locked.
   - *Another way:* Put (3, 3, 4) on air in one window and (3, 3) in the other, and have a script press "Skip to the loaf" in both. With the miss 0, 1 or 9 ms after the win, the miss replaced it as Monday's best, though README.md says that a worse try in a second tab doesn't. At 4 ms, and at 16 gaps from 16 to 361 ms, both were kept. So it's rare in ordinary play.
2. **On a phone, a finger on one utensil picks up its neighbor.**
   - *Input:* In a new season, at 390 by 800 with touch, tap the drawer's spoon, board, board, rolling pin, tea towel, spoon and board. Put a finger on the middle of the second spoon, at (295, 110), and drag it down to (295, 410).
   - *Right answer:* The spoon moves. It's in plain sight, and nothing is drawn under the finger but the spoon.
   - *What it did:* The spoon stayed, and the board beside it moved from (350, 115) to (350, 415).
   - *With just two:* Have a spoon at (500, 250), and then a board at (500, 280), both at 0°. A touch on 82% of the drawn spoon goes to the board. Dragging the spoon's middle moves the board, and tapping it and then "Put it back" removes the board. With a mouse, the same drag moves the spoon. No utensil in Hint's solutions is affected.

### For the owner to decide

1. **On a phone, a notice covers Undo and Play.** "There's no room for it there" hides them for about five seconds. "Your changes couldn't be saved" hides them until it's dismissed, and didn't come back when the next two saves failed.
2. **Play is below the fold on a small laptop.** At 1366 by 625, the buttons end 32 pixels below the window. On a tablet of 768 by 1024, the dial is out of sight on opening.
3. **The sign-off can claim wins that are gone.** With Sunday open, clear the site's storage from another tab, and win Sunday. It says "Seven nights won", above a list of one.
4. **Item 2 of the last review is narrower than it says, and so is README.md's line on it.** I built the page from before the scorebook (700f710). Left open while the new page saved a book, it didn't drop the books: it said that it couldn't save. Loaded afresh after that, it did drop them.

### What else I tried, and found right

- 350 arrangements near Hint's, over the seven nights, gave the same entry in the built page as in the native code that most tests run.
- The sounds, measured in four broadcasts: they play, at half the pitch in the replay, never clip, and are silent when switched off. With Chromium's own speech switched on, every line of one broadcast was handed to it in order.
- A page brought back by Back, or frozen and woken, after another tab's work. Storage that's blocked outright. A save made by the older page itself.
- Double clicks and double taps on 16 buttons that change the screen, at three sizes. Undo by key after the focused control has gone. Every knob in Hint's solutions, by touch. Four screens at seven sizes, from 320 by 568 to 2560 by 1300.

I didn't try other browsers or a real phone, and nobody has yet listened to the sounds or the voices.
