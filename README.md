# Permit Office Patience

A patience game in which every permit requires other permits. You score by assembling circles of
paperwork that all justify one another. It's a web page of HTML and SVG, written in Stet. Stet's
pages are experimental, and this one has been tried only in Chromium.

    stet run --watch                  # serves the page, and prints its address
    stet prove --thorough             # proves the claims
    stet test --thorough --scripts    # runs the tests, some of which need Chromium

## How to play

**Draw** (D) until some cards meet all of each other's needs. They light up, and are tied together
in red tape. **Stamp** them (S), or wait for a bigger circle and risk that a card expires. To stamp
only part of the circle, click those cards first.

| Cards  | 2  | 3  | 4   | 5   | 6   | 7   | 8   | 9   |
|--------|----|----|-----|-----|-----|-----|-----|-----|
| Points | 20 | 50 | 100 | 170 | 260 | 380 | 540 | 750 |

Three other clerks play the same cards, and your rank depends on how many of them you beat. Each
order of the deck is a numbered *file*, and every date has its own. The browser keeps your game,
and your best score for each file.

## The rules

From the brief:

- Each card grants one permit and demands one or two others. The desk holds nine.
- A group can be stamped exactly when every demand in it is granted by another card in it.
- The desk always highlights the largest such group.
- Each draw ages every waiting card by exactly one day.

Decided here, where the brief is silent:

- A group has at least one card, and needn't be a single loop. One card can meet several demands,
  and separate loops can be stamped as one group.
- The deck has 48 cards, six for each of eight permits. They last 7, 10 or 12 days.
- A card on its last day expires just before the next one arrives, which can make room for it.
- If there's no room, you have to stamp, or shred one card. That's the only time you can shred.
- Stamping and shredding take no time, and can be taken back until the next draw or the end.
- The game ends when there's nothing left to draw or stamp. You win a tie with a clerk.

## What's proved, and what's tested

Proved of the code in site/src/rules, for calls that don't panic:

- A stamp is accepted exactly when the chosen group isn't empty, and every demand in it is granted
  by another card in it. It then removes just those cards, and adds the payout for their number.
- The group that's found as the largest is on the desk, meets all its own demands, and contains
  every other group that does. The search for it ends.
- A draw makes every waiting card exactly one day older, removes just those whose term is up, and
  adds the new card at age 0.
- The desk never holds more than nine cards, or one that has expired.
- The numbers of cards waiting, stamped, expired and shredded add up to the number drawn.
- A move that's refused leaves the game as it was.
- Two circles pay more together than apart, and a larger circle pays more for each card.
- A shuffle keeps the same cards, and recording a score never loses a better one.

Only tested:

- That the page passes the right cards to those rules, and shows what they answer. That includes
  the highlight, the tape, the days left and the scores.
- The deck's contents, the seating, and that a game can always be played to its end.
- Which draws the odds count as growing or shrinking the circle.
- The other clerks, the advice, the certificate, saving, two tabs at once, Take back, the keys,
  and fitting a small screen.

The sounds are run by a test, but nobody has listened to them. The animations have been seen only
as still pictures.

## The code

| In site/src      | What it has                                                   |
|------------------|---------------------------------------------------------------|
| rules/           | The game and its claims, with no vars or views                |
| words/           | The advice, the fine print and the certificate's wording      |
| session.stet     | The saved game and the picked cards                           |
| effects.stet     | What's seen and heard for a moment after a move               |
| app.stet, views/ | The page, with each view's styles beside it                   |

A save is a file number and a list of moves, so a change to the deck or the shuffle changes what
saved games and records mean. A test pins the start of one shuffle.

The page uses Stet's look, icons, dialog, toasts, tooltips, shortcuts and data table. It leaves out
extra/undo, because Take back only has to drop the last saved move, and so works after a reload.
The four standings are an ordered list and not a data table, since they have no headings and only
one order.
