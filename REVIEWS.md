# Reviews

## 2027-01-08, at 2c4426f

### What was tried

All of it was on the built page, in Chromium.

- 58 random games, of 3,533 moves, against a separate model that tries every group. They had picks,
  shreds, Take back, expedites, reloads and 4,584 looks at a permit, by mouse and by Tab. The lit
  cards, days, slips, points, records, odds of growing, choice and tags always agreed.
- The tags under dialogs, after a resize and with a finger, and their layout in 24 sizes of window.
- Held keys, runs of taps, odd file numbers, damaged saves, full storage, two tabs and 10,000 records.

### Bugs, worst first

**1. After one failed save, a move in another tab stops the first tab from saving until it's
reloaded. The games and best scores that it goes on to earn are lost.**

- Input: open file 3, draw twice, and open a second tab. Fill the site's localStorage, and draw in
  the first tab, which says that it couldn't save. Free the storage. Draw three times in the second
  tab. Then go back to the first, and play on to the end.
- Right: the first tab catches up to day 5, and saves from there on, since there's room. README.md
  says "If a tab has missed another's save, its next move only brings it up to date", and its limit
  covers only the time "while the browser's storage is full".
- Seen: the first tab stays on day 3, and its next draw goes to day 4. It plays to a certificate for
  480 points, and the cabinet lists that score, but none of it is stored. Nor is opening a new file.
  "Your changes couldn't be saved on this device" stays up, but doesn't come back once it's
  dismissed. A reload gives day 5 of file 3, and no best score. Saving also stops if the other
  write is a damaged game.

**2. In a short, narrow window, opening the choice scrolls most of the cards and tags out of sight.**

- Input: a window of 960 by 540, and file 3 after 9 draws. Click Expedite, and point at Moat.
- Right: the cards stay in sight, with their eight tags. README.md says "The choice hides no card".
- Seen: the page jumps down 331 pixels, and the lower 40% of the window shows the sheets. Seats 1,
  2, 3, 8 and 9, which were in full view, are wholly above the window, and three tags can be seen.
  The page stays there after the expedite. It's much the same at 999 by 520, 640 by 540, 360 by 500
  and 540 by 360. At 800 by 560 only one tag is cut, and at 800 by 580 none is.

**3. One kind of damage to a save stops all saving, even after a reload.** This is unlikely to happen.

- Input: store `{"file":3,"moves":["dr?"],"records":[{"file":7,"score":1200,"largest_circle":8}]}`
  under `permit-office`, with the lone surrogate U+D800 in place of `?`. Reload, and draw.
- Right: as with other damage, the old text is set aside, and the new game is saved with the scores.
- Seen: the old text is copied, but never replaced. The page says that it couldn't save, though
  there's room. Opening another file doesn't help, and a reload goes back to day 0.

### For the owner to decide

- The advice can name points that no card would bring. In file 415 after 15 draws, it says "One more
  card would make it 100 points". Each of the 11 cards that grow the circle makes 170, 260 or 750.
  The figure is right only if "one more card" means one more in the circle, and not one more draw.
- A card with no tag may still get in, though the ticket asks for a tag on each card that would. In
  file 9 after 13 draws, Dog says "Circle 0 to 3" and tags nothing. README.md gives the reason.
- While storage is full, a reload undoes an expedite and returns its slip, after the player has seen
  the card. README.md lists that as a limit, but also says that reloading never gains a slip.
- Two taps on Stamp, 0.4 seconds apart, stamp the picked cards and then the circle that was kept
  back (file 3 after 10 draws, with seats 1 and 6 picked). On Draw, such taps count as one run.

## 2027-01-08, a second review, at a09ec75

The code hasn't changed since the review above, so its three bugs still stand.

### What was tried

It looked where that review didn't. The page was run in Chromium, with phones and settings emulated.

- The clerks, the standings and the certificate in files 1 to 200, on the released page, against a
  separate model. They always agreed, in 44 ties too, and so did five copied results. Outside the
  page, the clerks finished files 1 to 20,000 and every date's file from 2027 to 2031.
- A short save with each of its characters changed, and then deleted. Storage that's blocked, cleared
  or too full for the old text. The Back button, a frozen tab, and four other zones and languages.
- Double clicks and taps on Shred and on the cabinet's and the notices' buttons, taps at the edge of
  Draw, keys behind the cabinet, and where the focus goes after a move.
- Dark and high-contrast themes, larger fonts, and long advice and wide choices in 16 sizes of window.

### Bugs, worst first

Both are small, and few players would meet them.

**1. Damage to a field's name in the save loses the best scores, or the game, without a word.**

- Input: store this under `permit-office`, with one letter of `records` changed. Reload, and draw.
  `{"file":3,"moves":["draw","draw","draw"],"recxrds":[{"file":7,"score":1200,"largest_circle":8}]}`
- Right: the page says that the scores couldn't be read, and sets the old text aside. README.md says
  "If the scores can't be read … it says so", and that a damaged save goes to `permit-office.unread`.
- Seen: there's no warning, and the cabinet is empty. The draw saves `"records":[]`. The old text is
  kept, but under `permit-office.replaced`, which neither the page nor README.md mentions. Likewise,
  with `mxves` for `moves`, the scores stay, but the game goes back to day 0 with no warning.
  Changing or deleting any one letter of either name does the same.

**2. If the browser has a minimum font size, a tag covers the "Picked" label.**

- Input: set Chromium's minimum font size to 12. Then follow the ticket's case 5 at 375 by 667: in
  file 3 after 9 draws, pick seat 3, press E, and Tab to Moat.
- Right: "Picked" can be read. README.md says "A tag covers neither the card's permit, its needs,
  its days nor its "Picked" label".
- Seen: the tag hides half of the word, which reads "Pic", and the top of "Party". With a minimum of
  16 it hides all of the word, and a quarter of it at 1280 by 800. With no minimum, it hides none.

### For the owner to decide

- A finish whose save failed isn't saved once there's room, until another file is opened. Fill the
  storage, make a game's last stamp, free the storage, wait 35 seconds and reload: the finish is gone.
  The notice stays up meanwhile. README.md's limit speaks only of a reload while storage is full.
- A saved move that the rules refuse is skipped, as README.md says, but the player isn't told. In
  one save of file 15, changing `{"shred":43}` to `{"shred":48}` turned day 48 and 1,230 points into
  day 47 and 1,000 points.
- A phone's own toolbars leave less room than the sizes that README.md and the tests name. At 375 by
  553, the advice and the moves cover the needs and days of seats 5 and 6 until the page is scrolled
  (file 3 after 10 draws). At 740 by 280, the foot of Stamp is cut off.
- With the browser's font size at 24, the choice runs off the right of a 1280 by 800 window, which
  cuts off part of Moat and Noise (file 3 after 9 draws). At 20 it fits.
- With a Russian keyboard layout, the D key doesn't draw.
