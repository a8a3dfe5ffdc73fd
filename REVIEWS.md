# Reviews

## 2027-01-08, at 2c4426f

### What was tried

All of it was on the built page, in Chromium.

- 58 random games, of 3,533 moves, against a separate model that tries every group. They had picks,
  shreds, Take back, expedites, reloads and 4,584 looks at a permit, by mouse and by Tab. The lit
  cards, days, slips, points, records, odds of growing, choice and tags always agreed.
- The tags under dialogs, after a resize and with a finger, and their layout in 24 sizes of window.
- Held keys, runs of taps, odd file numbers, damaged saves, full storage, two tabs and 10,000 records.

### Bugs, worst first

**1. After one failed save, a move in another tab stops the first tab from saving until it's
reloaded. The games and best scores that it goes on to earn are lost.**

- Input: open file 3, draw twice, and open a second tab. Fill the site's localStorage, and draw in
  the first tab, which says that it couldn't save. Free the storage. Draw three times in the second
  tab. Then go back to the first, and play on to the end.
- Right: the first tab catches up to day 5, and saves from there on, since there's room. README.md
  says "If a tab has missed another's save, its next move only brings it up to date", and its limit
  covers only the time "while the browser's storage is full".
- Seen: the first tab stays on day 3, and its next draw goes to day 4. It plays to a certificate for
  480 points, and the cabinet lists that score, but none of it is stored. Nor is opening a new file.
  "Your changes couldn't be saved on this device" stays up, but doesn't come back once it's
  dismissed. A reload gives day 5 of file 3, and no best score. Saving also stops if the other
  write is a damaged game.

**2. In a short, narrow window, opening the choice scrolls most of the cards and tags out of sight.**

- Input: a window of 960 by 540, and file 3 after 9 draws. Click Expedite, and point at Moat.
- Right: the cards stay in sight, with their eight tags. README.md says "The choice hides no card".
- Seen: the page jumps down 331 pixels, and the lower 40% of the window shows the sheets. Seats 1,
  2, 3, 8 and 9, which were in full view, are wholly above the window, and three tags can be seen.
  The page stays there after the expedite. It's much the same at 999 by 520, 640 by 540, 360 by 500
  and 540 by 360. At 800 by 560 only one tag is cut, and at 800 by 580 none is.

**3. One kind of damage to a save stops all saving, even after a reload.** This is unlikely to happen.

- Input: store `{"file":3,"moves":["dr?"],"records":[{"file":7,"score":1200,"largest_circle":8}]}`
  under `permit-office`, with the lone surrogate U+D800 in place of `?`. Reload, and draw.
- Right: as with other damage, the old text is set aside, and the new game is saved with the scores.
- Seen: the old text is copied, but never replaced. The page says that it couldn't save, though
  there's room. Opening another file doesn't help, and a reload goes back to day 0.

### For the owner to decide

- The advice can name points that no card would bring. In file 415 after 15 draws, it says "One more
  card would make it 100 points". Each of the 11 cards that grow the circle makes 170, 260 or 750.
  The figure is right only if "one more card" means one more in the circle, and not one more draw.
- A card with no tag may still get in, though the ticket asks for a tag on each card that would. In
  file 9 after 13 draws, Dog says "Circle 0 to 3" and tags nothing. README.md gives the reason.
- While storage is full, a reload undoes an expedite and returns its slip, after the player has seen
  the card. README.md lists that as a limit, but also says that reloading never gains a slip.
- Two taps on Stamp, 0.4 seconds apart, stamp the picked cards and then the circle that was kept
  back (file 3 after 10 draws, with seats 1 and 6 picked). On Draw, such taps count as one run.
