# Reviews

## 2027-01-08, at 5f84e6c: no bug found

### What I tried

- **The built site in Chromium,** with a mouse, keys and touch: the whole week from Hint to the sign-off, one broadcast in real time, a drag, Undo, shortcuts while a dialog is open, double clicks and double taps, full storage and damaged saves.
- **Two tabs on Monday's book,** for 226 random steps of playing, watching, choosing, rubbing out and reloading, in a new season and in one saved before there were books. After each step, the other tab's entries, marks and chosen try agreed with a model written from README.md. That took in 107 tries, 37 entries pushed out and 9 rubbings out.
- **150,000 random arrangements** over the seven nights, with utensils laid in the lid's way. The longest roll took 17 seconds. No lid jumped, rang the pan from a distance, missed by 0 cm, or was wrongly called wedged.

I didn't try other browsers, a real phone, the sounds or the spoken voices.

### For the owner to decide

None of these breaks a written rule, but each could hurt a player. The worst are first.

1. **A damaged save starts a new season without a word.** Win Monday, cut the last five characters off the saved `season`, and reload. The week is empty, and there's no notice. The old text is kept as `season.unread` after the next edit, but the page can't bring it back. One wrong count in one night's book does the same to the whole season. I found no way for the page to damage a save itself.
2. **Losing the books turns Desmond's wins into the player's own.** README.md says that a tab from before the scorebook drops the books when it saves. I won all seven nights with "Set it all up", took `books` out of the save as that tab would, and played Sunday again. The sign-off gave "0 tries" for six nights, "Your own: 7 wins and 7 rosettes", and "all your own work".
3. **A winning knock can be shown and then not kept.** On Monday, play (2, 2, 2, 3), and stop about two seconds after the pan rings. The screen had "Knock 76%", "at its peak" and Desmond's "proper clang", but she wasn't yet awake, so there's no win and no entry. The arrangement stays, and can be played again.
4. **The lid can end up lying on a silent pan.** On Thursday, take Hint's whole solution, and add a spoon at (240, 495) turned 170° and a board at (200, 525) turned 5°. The lid wobbles down plainly over the pan's rim. Desmond says "Not a whisper from the pan", and the scorecard has a miss by 5 cm. The last wobble can't ring the pan, as README.md says.
5. **"Rub out misses" can leave a miss.** This is README.md's open question. Play (3, 3, 3), (3, 3) and (2, 2, 2): it asks about 2, says why try 2 stays, and keeps it.
6. **A phone's first screen has only 2 pixels to spare at 390 by 800.** With (3, 3, 3) at 360 by 740, the advice is behind the controls again. At 390 by 664 and 375 by 667, so is the foot of the dial. Held sideways, at 800 by 390, pressing Scorebook opens the book out of sight, behind the controls.
