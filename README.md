# Permit Office Patience

A patience game in which every permit requires other permits. You score by assembling circles of
paperwork that all justify one another. It's a web page of HTML and SVG, written in Stet. Stet's
pages are experimental, and this one has been tried only in Chromium.

    stet run --watch                  # serves the page, and prints its address
    stet prove --thorough             # proves the claims
    stet test --thorough --scripts    # runs the tests, some of which need Chromium or Python

## Guarding against mistakes

These must always hold:

- A repeated click on Draw never expires a card of the lit circle.
- A failed save never stops a tab from saving its later moves once there's room.
- Damage that makes a save's game or scores unreadable is always reported, and damage to the game
  alone never costs a best score.
- The cards of the largest group, and no others, are visibly lit.
- An expedite brings forward just one card, the first that grants the chosen permit. No card is
  lost, doubled or otherwise moved.
- A player always holds from zero to two slips, and can't gain any by taking back, or by reloading a
  game that has been saved.
- The choice of permits gives away nothing about the in-tray's order, and nor do its tags.
- Each figure in the advice on waiting is one that a remaining card would really bring, and it gives
  away nothing about the in-tray's order.
- Looking at a permit changes nothing: not the game, the picks or the save.
- Every card that a permit tags is in the lit circle once that permit is expedited.

In detail:

- The second and later clicks of a quick run on Draw do nothing while a card of the lit circle is on
  its last day. At any other time every click draws. A fresh click, or a key, draws even then.
  The browser says which clicks make a run. A tap within half a second of the last is in one too.
- The second and later clicks or taps of such a run on Stamp always do nothing.
- A double click on Expedite only opens the choice, and one on a permit makes just one move. For
  half a second, a click or a tap does nothing to a control that has taken the first one's place.
- If the saved game can't be read but the best scores can, the page keeps the scores, starts today's
  file, and says that only the game was lost. If the scores can't be read, or have two records for
  one file, it says so and starts afresh, but a tab that's already open says that play goes on, with
  its own game and scores. Either way, the old text is set aside.
- A game can't be read if the rules refuse one of its moves. A save may leave out `moves` or
  `records`, but if it then has a list under another name, that part counts as damaged.
- A tab catches up with another's save by its next move at the latest, and drops its own unsaved
  moves, with any score that they earned. If the save was only removed, it keeps them.
- When the circle is safe and can grow, the advice gives the least and the most that it would pay,
  over the remaining cards that would grow it. If those are equal, it gives one figure.
- A finish is final. So if the picked cards are only part of the lit circle, and stamping them would
  end the game, the advice says so, and what the whole circle pays. The stamp is still allowed.
- If the picked cards can't be stamped, the Stamp button says "Check your picks". The filing cabinet
  shows that file numbers run from 1 to 99999999.
- A window of at least 375 by 553, or at least 667 by 375, shows the whole desk, the day, the
  points, the slips, the advice, Draw, Expedite and Stamp together. Opening the choice there doesn't
  scroll the page or hide a card. The cards are over 90 pixels wide, or 80 while there's a warning
  about the save.

## Limits

- A browser that's killed may lose its latest moves, and a record with them.
- A save that failed is tried again only at the next move, or when a file is opened. Until then, a
  reload loses the unsaved moves, even if there's room by now. That can lose a finish and its score,
  or undo an expedite and return its slip after the card has been seen.
- A card with no "Would be in" tag may still get into the circle.
- What's said here about layout holds for the browser's usual font sizes. With a minimum size set
  (12 at 375 by 667, or 16 at 1280 by 800), a tag covers some or all of "Picked". With a font size
  of 24, the choice runs off the right of a window of 1280 by 800.
- The keys go by their Latin letters, so D doesn't draw on a Russian layout.
- A window that's smaller than the sizes above may need a scroll, and at 740 by 280 Stamp is cut
  off. The sheets, the welcome and the certificate may need one in any window.

## How to play

**Draw** (D) until some cards meet all of each other's needs. They light up, and are tied together
in red tape. **Stamp** them (S), or wait for a bigger circle and risk that a card expires. To stamp
only part of the circle, click those cards first. **Expedite** (E) spends an express slip, to draw
the permit that you choose. Point at a permit first, to see which cards would be in the circle.

| Cards  | 2  | 3  | 4   | 5   | 6   | 7   | 8   | 9   |
|--------|----|----|-----|-----|-----|-----|-----|-----|
| Points | 20 | 50 | 100 | 170 | 260 | 380 | 540 | 750 |

Three other clerks play the same cards, and your rank depends on how many of them you beat. Each
order of the deck is a numbered *file*, and every date has its own. The browser keeps your game,
and your best score for each file.

## The rules

From the brief:

- Each card grants one permit and demands one or two others. The desk holds nine.
- A group can be stamped exactly when every demand in it is granted by another card in it.
- The desk always highlights the largest such group.
- Each draw ages every waiting card by exactly one day.

Decided here, where the brief is silent:

- A group has at least one card, and needn't be a single loop. One card can meet several demands,
  and separate loops can be stamped as one group.
- The deck has 48 cards, six for each of eight permits. They last 7, 10 or 12 days.
- A card on its last day expires just before the next one arrives, which can make room for it.
- If there's no room, you have to stamp, or shred one card. That's the only time you can shred.
- Stamping and shredding take no time, and can be taken back until the next card or the end.
- The game ends when there's nothing left to draw or stamp. You win a tie with a clerk.

Express slips:

- A game starts with one. Each stamp of five or more cards earns another, unless two are held.
  Taking back a stamp restores the number held before it. Unused slips pay nothing.
- You can expedite exactly when you hold a slip and could draw. That spends the slip, and draws the
  in-tray's first card that grants the permit you choose, even if it's on top. The others keep their
  order. In every other way it's a draw, so it takes a day and can't be taken back.
- The choice shows how many cards of each permit are left, and the least and the greatest circle
  that one of them would leave lit. No circle counts as 0. A permit with none left can't be chosen.
- The choice covers no card. In a narrow or low window it takes the place of the advice and the
  three moves. Tab goes through it, and Enter or Space chooses. Escape or its close button changes
  nothing, not even the picks. Any move closes it, in any tab.
- The clerks get slips too. One who is about to draw finds the permit whose least circle is the
  greatest, taking the earliest from Dog to Noise on a tie. If that's at least seven, and larger
  than the lit circle, the clerk expedites it.
- A game that was saved before there were slips has those that its stamps would have earned. Its
  clerks use theirs, which can change a finished game's rank.

"Would be in" tags:

- While the mouse is over a permit in the choice, or the keyboard's focus is on it, each waiting
  card that's sure to be in the lit circle after that expedite has a tag, whether or not it's lit
  now. A card on its last day never has one, and a permit with no cards left tags nothing.
- "Sure" means whichever of the permit's remaining cards comes. So a card with no tag may still end
  up in the circle. Tagging by the card that would really come would give away the in-tray's order.
- The mouse wins over the focus, even on a permit with no cards left. A finger isn't a mouse: a tap
  expedites at once, as a click does. The tags go when the choice closes, whatever closes it.
- At the usual font sizes, a tag covers neither the card's permit, its needs, its days nor its
  "Picked" label.

## What's proved, and what's tested

### Proved

These hold in every game, for the rules in site/src/rules. They say nothing of code that stops with
an error, but making a move and replaying a save are proved never to do that.

The proofs stop at the rules. It's only tested that the page passes them the right cards, shows what
they answer, and keeps the save in the browser.

Moves:

- A stamp is accepted exactly when the chosen group isn't empty, and every demand in it is granted
  by another card in it. It then removes just those cards, and adds the payout for their number.
- A draw is accepted exactly when there's a card left and room for it. It makes every waiting card
  exactly one day older, removes just those whose term is up, and adds the next card at age 0.
- A shred is accepted exactly when it names a waiting card, and the next card has no room. It
  removes just that one.
- An expedite is accepted exactly when a slip is held, there's room, and a card of that permit is
  left. It spends one slip, and is then a draw of the first such card. The rest keep their order,
  and no other move reorders the in-tray.
- Only a draw or an expedite takes time, and only a stamp changes the score. A refused move changes
  nothing.
- The check on a repeated click on Draw stops it exactly when a card of the circle is on its last
  day. Any draw that it lets through leaves every card of the circle on the desk. Telling a repeated
  click from a fresh one, and making the check, are only tested.
- The game is over exactly when no move is allowed, so a player is never stuck.
- Two circles pay more together than apart, and a larger circle pays more for each card.

Slips:

- A game starts with one, and always has from zero to two. A stamp adds one exactly when it has five
  or more cards and fewer than two are held. A draw or a shred leaves them alone.
- The count of slips spent goes up by one with each expedite, and with nothing else.
- The choice has the eight permits in order, just when a slip can be spent. Each has the number of
  its cards that are left, and the least and the greatest circle that they would give. The circle
  that an expedite really leaves is in that range.
- Two games with the same desk, slips and cards left get the same choice and the same tags,
  whatever the cards' order.
- A permit tags just the waiting cards that each of its remaining cards would leave in the circle,
  and none if it can't be expedited. A tagged card isn't on its last day, and is in the circle that
  the expedite really leaves. Which permit is looked at, and drawing the tags, are only tested.

The figures for the advice on waiting:

- The least and the most points are each what some remaining card would make the circle pay, by
  growing it. Every card that grows it pays within them, as does the real next draw if it grows it.
  There are none just when no draw can grow it.
- The size that the circle could shrink to is the least that a remaining card would leave.
- These are the same for two games with the same desk and cards left, whatever the cards' order.
  Choosing the sentence, and putting the figures in it, are only tested.

The desk:

- The game's circle is on the desk, meets all its own demands, and contains every other group that
  does. Stamping the circle stamps just its cards.
- The desk never holds more than nine cards, one that has expired, the same card twice, or two in
  one seat. A card stays in its seat, and its age is the number of draws since it was dealt.
- The permits that a group is said to lack are just those that it demands and doesn't grant.
- The in-tray's list has just the cards that haven't been drawn, sorted so as to hide their order.
- The numbers of cards waiting, stamped, expired and shredded add up to the number drawn.

Saved games:

- A shuffle keeps the same cards, and each date has a file number of its own.
- A saved game's position is what its moves lead to, and its next move follows the rules above.
- A tab never holds a game with a move that the rules refuse. So whenever Take back is allowed, it
  changes the position.
- A tab marks a save that it didn't write as damaged exactly when that can't be read, as with a
  refused move. Spotting a misspelled name, showing the warning, and that the page can read its own
  saves are only tested.
- Take back after a stamp or a shred restores just what was there before. It never undoes a draw,
  an expedite or a finish, never adds a slip, and never touches the records.
- A file's first finish, or a better one, becomes its only record. Nothing else that a move does
  changes the records, and nor does opening a file.
- A move, Take back or opening a file is refused if the position on the screen isn't the saved one.
  Only the comparison is proved, and not that the page gives it the screen's position and the latest
  save.
- A tab that's given a changed save that can be read takes it whole, whether or not its own last
  save failed. If the save hasn't changed, the tab keeps its unsaved moves.
- The best scores that are found in a damaged save are all kept, with a new game, unless two are for
  one file. So are those that the tab had failed to save. Finding them, and saving them again, are
  only tested.

### Only tested

No proof covers session.stet, a view, the wording of the advice or the other clerks.

Several tests compare with rules/model.tests, a plain version of the game that tries every group on
the desk. Keep it separate from the real rules.

- The highlight, the cards, their days left, the amount of tape, the buttons and the score are
  compared with the model after every move of two whole games, which stamp circles of every size.
  Picking cards is compared on day 9 of generated files. These tests read the highlight's class and
  label. Another measures its frame.
- A third game spends every slip, and also compares the choice, the in-tray's counts, the odds of
  growing and the fine print. That slips survive a reload, and that old saves open, are examples.
- That game also points at every permit, compares the tags with the model, and checks that the
  desk, the picks and the save stay as they were. Examples cover the mouse against the focus, a
  finger, what takes the tags away, and that they overlap no card's print on each shape of desk.
  That they lie over the red tape has only been seen in pictures.
- When a clerk expedites is compared with the model, through generated games.
- test/highlight.py reads pictures of file 3, day 10, on each shape of desk. The circle's cards, and
  no others, must have a frame with a contrast of 3 to 1 against the blotter.
- The game and the choice are measured in windows drawn from the promised sizes, with the longest
  advice, with a mouse and a touch screen, and with and without a warning about the save.
- Runs of clicks on Draw are compared with the model through the first 16 days of nine files.
- Two tabs take random steps, with full storage, reloads, damage and writes that they miss. Each
  press of Draw with room has to be saved, or to catch up. test/surrogate.py has the built page
  replace a save that isn't valid Unicode.
- Generated damage to the game's part of a save must leave every best score in the next save.
- One save is damaged at each character, and has each stretch cut out. No changed character may cost
  a move or a score without a warning, and no cut may so cost a score that's still there.
- The rules are compared with the model through generated games, and the odds of the next draw on
  day 8 of generated files. Of the odds' counts, it's only proved that they're given when a draw is
  allowed, add up to the cards left, and have a smaller worst case just when they count a shrink.
- The advice on waiting is compared with every card that could come next, through generated games.
  The warning about the last circle is compared with the model, for each circle on their last days.
- That different files have different orders is tried on generated pairs.
- No test can turn on a high-contrast theme, which drops shadows. So test/rings.sh refuses a ring
  that's drawn with one.
- Examples cover the deck's contents, the points in the table above, which free seat a card gets,
  and which file each button opens.
- They also cover the other clerks, the ranks, the advice, the certificate, the browser's storage,
  two tabs at once, the keys (held or not), quick taps, double clicks, what closes the choice, and
  fitting a phone either way up.

The sounds are run by a test, but nobody has listened to them. The animations have been seen only
as still pictures.

### Checked as the page runs

A save is checked as it's read. If it's damaged, or has two records for one file, the next move sets
the old text aside in storage, under `permit-office.unread`. Only the latest such text is kept, and
the page can't restore it. Damage that leaves a sound save, such as a changed digit in a score,
can't be noticed. An extra field is dropped at the next move, and Stet keeps the text that had it
under `permit-office.replaced`.

Tabs share one game. If a tab has missed another's save, its next move only brings it up to date.

## The code

| In site/src      | What it has                                                   |
|------------------|---------------------------------------------------------------|
| rules/           | The game and its claims, with no vars or views                |
| words/           | The advice, the fine print and the certificate's wording      |
| session.stet     | The saved game, the picked cards and the open choice          |
| effects.stet     | What's seen and heard for a moment after a move               |
| app.stet, views/ | The page, with each view's styles beside it                   |

A save is a file number and a list of moves, so a change to the deck or the shuffle changes what
saved games and records mean. A test pins one file's whole order. An expedite is saved by its
permit's name. A page from before there were slips takes that for a damaged game, and keeps the
scores.

The page uses Stet's look, icons, dialog, toasts, tooltips, shortcuts and data table. It leaves out
extra/undo, because Take back only has to drop the last saved move, and so works after a reload.
It uses storage's slot only to write, since one whose save has failed ignores other tabs.
The four standings are an ordered list and not a data table, since they have no headings and only
one order. The choice isn't a dialog, a menu or a popover. A dialog would shut off the desk and the
keys, and a menu would take D and S for its typeahead. All three float, and on a phone the only room
that hides no card is where the moves are. The tags aren't tooltips or hover cards, which appear
beside the element that's pointed at, and not on several others.
