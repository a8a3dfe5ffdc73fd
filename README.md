# Permit Office Patience

This is a patience game for anyone who has waited at the wrong counter. Every permit requires other
permits, and you score by assembling circles of paperwork that all justify one another. Cards expire
as you draw, so you choose between stamping a small circle and waiting for a magnificent one.

## How to play

The game is a web page, written in Stet. Run this, and open the address that it prints:

    stet run --watch

**Draw** (D) until some cards meet all of each other's needs. They light up, and are tied together
in red tape. **Stamp** them (S), or wait for a bigger circle. To stamp only part of the circle, pick
those cards first by clicking them. **Expedite** (E) spends an express slip, to draw the permit that
you choose. Three other clerks play the same cards, and your rank depends on how many you beat.

Each order of the deck is a numbered *file*. Try file 3:

1. Press N for the filing cabinet, type 3 under "File number", and click Open.
2. Draw six times. A Party that needs Noise lights up, with a Noise that needs Party. You could
   stamp them for 20 points, but wait.
3. Draw three more times, and press E. Moat says "Circle 9". Point at it, and all eight cards on the
   desk are tagged "Would be in".
4. Click Moat, and press S. The circle of nine pays 750 points, and earns you a new slip.

## The rules

The rules marked **Always** must hold, whatever else is changed.

### Cards and circles

- The deck has 48 cards, six for each of eight permits. Each card grants one permit, demands one or
  two others, and lasts 7, 10 or 12 days. The cards that haven't been drawn are in the in-tray.
- Each draw ages every waiting card by exactly one day. A card on its last day expires just before
  the next one arrives, which can make room for it.
- The desk holds nine cards. If there's no room for the next, you have to stamp, or shred one card.
  That's the only time you can shred.
- A group of cards can be stamped exactly when it isn't empty, and every demand in it is granted by
  another card in it. One card can meet several demands, and separate loops can be one group.
- **Always:** The cards of the largest such group, which is called the circle, are visibly lit, and
  no others are.
- Stamping and shredding take no time. You can take them back (U) until the next card or the end.
- The game ends when there's nothing left to draw or stamp. You win a tie with a clerk.
- Files are numbered from 1 to 99999999, as the cabinet says, and every date has its own.

| Cards stamped | 2  | 3  | 4   | 5   | 6   | 7   | 8   | 9   |
|---------------|----|----|-----|-----|-----|-----|-----|-----|
| Points        | 20 | 50 | 100 | 170 | 260 | 380 | 540 | 750 |

### Express slips

- You start with one slip, and each stamp of five or more cards earns another, unless you hold two.
  Taking back a stamp restores the number that you held before it. Unused slips pay nothing.
- **Always:** You hold from zero to two slips, and can't gain any by taking back, or by reloading a
  game that has been saved.
- You can expedite exactly when you hold a slip and could draw. It spends the slip, even for the top
  card, and in every other way it's a draw.
- **Always:** An expedite brings forward just one card, the first in the in-tray that grants the
  chosen permit. No card is lost, doubled or otherwise moved.
- The clerks get slips too. One who is about to draw finds the permit whose least circle is the
  greatest, taking the earliest from Dog to Noise on a tie. If that's at least seven, and larger
  than the lit circle, the clerk expedites it.

### The choice of a permit

- The choice shows how many cards of each permit are left, and the least and the greatest circle
  that one of them would leave lit. No circle counts as 0. A permit with none left can't be chosen.
- Tab goes through the choice, and Enter, Space, a click or a tap chooses. Escape and the close
  button close it without changing the picks. Any move closes it too, in any tab.
- You look at a permit by putting the mouse or the keyboard's focus on it, but not a finger. The
  mouse wins over the focus, even on a permit with no cards left.
- **Always:** Looking at a permit changes nothing: not the game, the picks or the save.
- The permit that you look at tags each waiting card, lit or not, that would be in the circle
  whichever of its remaining cards came. So it tags nothing if it has none left, and never tags a
  card on its last day. The tags go when the choice closes.
- **Always:** Every card that a permit tags is in the lit circle once that permit is expedited.
- **Always:** The choice, its tags and the advice give away nothing about the in-tray's order.

### The advice

- **Always:** Each figure in the advice on waiting is one that a remaining card would really bring.
- When the circle is safe and can grow, the advice gives the least and the most that it would pay,
  over the remaining cards that would grow it. If those are equal, it gives one figure.
- If you pick only part of the circle, and stamping it would end the game, the advice says so, and
  what the whole circle pays. You may stamp it anyway.
- If the picked cards can't be stamped, the Stamp button says "Check your picks".

### Quick clicks

The browser says which clicks make a quick run. A tap within half a second of the last is in one
too.

- **Always:** A repeated click on Draw never expires a card of the lit circle. The later clicks of a
  run do nothing just while such a card is on its last day. A fresh click, or a key, draws even
  then.
- The later clicks of a run on Stamp do nothing.
- For half a second, a click or a tap does nothing to a control that has taken the first one's
  place. So a double click on Expedite only opens the choice, and one on a permit makes one move.

### Saving

- The browser keeps your game, and your best score for each file.
- **Always:** A failed save never stops a tab from saving its later moves once there's room.
- Tabs share one game. If a tab has missed another's save, its next move only brings it up to date.
  A tab that catches up drops its unsaved moves, with any score that they earned.
- If the save is removed, a tab with unsaved moves keeps them, and any other starts today's file
  with no scores.
- A game that was saved before there were slips has those that its stamps would have earned. Its
  clerks use theirs, which can change a finished game's rank.
- **Always:** Damage that makes a save's game or scores unreadable is reported, and damage to the
  game alone never costs a best score.
- A game is also unreadable if the rules refuse one of its moves, and scores are if two are for one
  file. A save may leave out `moves` or `records`, but if it then has a list under another name,
  that part counts as damaged.
- If only the game is damaged, the page says so, and starts today's file. If the scores are, it says
  so and starts afresh, but a tab that's already open says that play goes on, with its own game and
  scores. Either way, the next move sets the old text aside in storage, under
  `permit-office.unread`.
- Any other extra field is dropped at the next move, and the text that had it is kept under
  `permit-office.replaced`.

### Windows

- A window of at least 375 by 553, or at least 667 by 375, shows the whole desk, the day, the
  points, the slips, the advice, Draw, Expedite and Stamp together. Its cards are over 90 pixels
  wide, or 80 while there's a warning about the save.
- The choice covers no card, and opening it in such a window doesn't scroll the page. In a narrow or
  low window it takes the place of the advice and the three moves.
- A tag covers neither the card's permit, its needs, its days nor its "Picked" label.

### Limits

- Stet's pages are experimental, and this one has been tried only in Chromium.
- A card with no tag may still get into the circle. Tagging by the card that would really come would
  give away the in-tray's order.
- A browser that's killed may lose its latest moves, and a best score with them.
- A save that failed is tried again only at the next move, or when a file is opened. Until then, a
  reload loses the unsaved moves, even if there's room by now. That can lose a finish and its score,
  or undo an expedite and return its slip after the card has been seen.
- Only the latest damaged text is kept, and the page can't restore it. Damage that leaves a sound
  save, such as a changed digit in a score, can't be noticed.
- A page from before there were slips takes a saved expedite for a damaged game.
- The rules for windows hold at the browser's usual font sizes. With a minimum size set (12 at 375
  by 667, or 16 at 1280 by 800), a tag covers some or all of "Picked". With a font size of 24, the
  choice runs off the right of a window of 1280 by 800.
- A smaller window than those above may need a scroll, and at 740 by 280 Stamp is cut off. The
  sheets, the welcome and the certificate may need one in any window.
- The keys go by their Latin letters, so D doesn't draw on a Russian layout.

## What's proved, and what's only tested

    stet prove --thorough             # proves the claims
    stet test --thorough --scripts    # runs the tests, some of which need Chromium or Python

### Proved

The proofs cover site/src/rules, in every game. They say nothing of code that stops with an error,
but making a move and replaying a career's moves are proved never to do that.

- **Moves.** A draw, a stamp, a shred and an expedite are each accepted exactly when the rules above
  allow it, and do just what those say to the cards, the day, the score and the slips. A refused
  move changes nothing. The game is over exactly when no move is allowed, so nobody is ever stuck.
- **The circle.** It's on the desk, meets its own demands, and contains every other group that does.
  Stamping it stamps just its cards. The permits that a group is said to lack are just those that it
  demands and doesn't grant. Two circles pay more together than apart, and a larger one pays more
  for each card.
- **The desk.** It never holds more than nine cards, one that has expired, the same card twice, or
  two in one seat. A card keeps its seat, and its age is the number of draws since it was dealt.
  Every card that was drawn is counted as waiting, stamped, expired or shredded.
- **Slips.** A game starts with one, always has from zero to two, and counts each that's spent.
- **The choice.** It has the eight permits in order, just when a slip can be spent. Its counts, its
  ranges and its tags are as the rules say, and the real expedite keeps to the range and the tags.
- **The advice's figures.** The least and the most points are as the rules say, and there are none
  just when no draw can grow the circle. The size that it could shrink to is the least that a
  remaining card would leave. The odds are given just when a draw is allowed, add up to the cards
  left, and have a smaller worst case just when they count a shrink.
- **The in-tray's order.** The list of cards left has just those that haven't been drawn. That list,
  the choice, the tags, the odds and the advice's figures are the same for two games that differ
  only in their order.
- **Repeated clicks.** The check on Draw stops a click exactly when a card of the circle is on its
  last day, and any draw that it lets through leaves the whole circle on the desk.
- **Files and scores.** A shuffle keeps the same cards, and no two dates share a file. A file's
  first finish, or a better one, becomes its only record, and no other move, Take back or opening of
  a file changes the records.
- **Take back.** It restores just what was there before a stamp or a shred, and so changes the
  position whenever it's allowed. It never undoes a draw, an expedite or a finish, or adds a slip.
- **Saves.** A tab's position is what its moves lead to, and it never holds a move that the rules
  refuse. A move, Take back or opening of a file is refused if the position that it's given as seen
  isn't the saved one. A tab that's given a changed save that's sound takes it whole, even after a
  failed save, and it keeps its unsaved moves if the save hasn't changed.
- **Damage.** A tab marks a save that it didn't write as damaged exactly when that can't be read.
  The scores that are found in it are all kept, with a new game, unless two are for one file. So are
  those that the tab had failed to save.

### Only tested

No proof covers the views, the wording, the other clerks or the browser's storage. So it's only
tested that the page passes the rules the right cards, the screen's position and the latest save,
and that it shows what they answer. The same goes for telling a repeated click from a fresh one,
knowing which permit is looked at, spotting a misspelled name in a save, finding the scores in a
damaged one, and reading back the page's own saves. A save is checked for damage whenever it's read.

- rules/model.tests is a plain version of the game that tries every group on the desk. The rules,
  the counts in the odds, the warning about the last circle and the clerks' expedites are compared
  with it in generated games. The advice is compared with every card that could come next.
- The page is compared with that model after every move of three games. They stamp circles of every
  size, spend every slip and look at every permit. So are picks in generated files, and runs of
  clicks on Draw in nine files.
- Two tabs take random steps, with full storage, reloads, damage and writes that they miss. Saves
  are damaged at random, at each character and by each cut. test/surrogate.py tries one that isn't
  valid Unicode.
- The layout is measured on both sides of each boundary, and in windows drawn from the promised
  sizes. test/highlight.py checks in pictures that just the lit cards have a frame, with a contrast
  of 3 to 1. No test can turn on a high-contrast theme, so test/rings.sh refuses a ring that's drawn
  with a shadow, which such a theme would drop.
- That different files have different orders is tried on generated pairs.
- Examples cover the rest, including the deck, the points in the table, which seat a card gets, the
  ranks, the certificate, the keys, taps, old saves and the moves of file 3 above.

The sounds are run by a test, but nobody has listened to them. The animations, and the tags' lying
over the red tape, have been seen only in still pictures.

## The code

| In site/src             | What it has                                                        |
|-------------------------|--------------------------------------------------------------------|
| rules/                  | The game and its claims, with no vars or views                     |
| rules/career.stet       | What's saved: a file, its moves and the best scores                |
| rules/saves.stet        | Reading a save's text, and what counts as damage                   |
| rules/working_copy.stet | What a tab does with the text that it finds                        |
| words/                  | The wording of the advice, ranges, fine print and certificate      |
| session.stet            | Making moves, and keeping them in the browser's storage            |
| selection.stet          | The picked cards and the open choice                               |
| effects.stet            | What's seen and heard for a moment after a move                    |
| app.stet, views/        | The page, with each view's styles beside it                        |
| app.css                 | Which window gets which layout, which windows.stet reads as well   |

Tests are beside what they test, or in a file named for their subject, such as tabs.tests and
damage.tests. The page tests share their steps through playing.tests. Keep rules/model.tests and the
spec functions apart from the code that they check, even where they look like copies of it.

A save holds moves and not cards, so a change to the deck or the shuffle changes what saved games
and records mean. A test pins one file's whole order. An expedite is saved by its permit's name.

The page uses Stet's look, icons, dialog, toasts, tooltips, shortcuts and data table. It leaves out
extra/undo, because Take back only has to drop the last saved move, and so works after a reload.
The four standings aren't a data table, since they have no headings and only one order. The choice
isn't a dialog, which would shut off the desk and the keys, or a menu, which would take D and S for
its typeahead. Those and a popover all float, and on a phone the only room that hides no card is
where the moves are. The tags aren't tooltips or hover cards, which appear only beside the element
that's pointed at.
