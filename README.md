# Sums for the Cake Trolley

This is a word game for the browser. You stack two words and a total, such as SEED + TEN = NEST, and an
office of fussy accountants checks whether the sum balances when its letters become digits. Any sum that
balances earns a slice of cake. A sum with exactly one solution earns the gateau, and becomes a puzzle
card to send to a friend.

The words come on a trolley, nine at a time. There's a trolley for each day, and 99,999 in all. **Dot**
is the tea lady. She says how many gateaux a trolley holds, gives hints, and will swap a word before play
begins. **Mr Grudge** is the accountant who adds up the columns. He also gives hints, with his reasons,
to anyone who is solving a card. Your progress stays in your browser.

## Start it and play

The game is written in Stet, whose pages are experimental. It has only been tried in Chromium.

    stet run --watch    # serves it at http://127.0.0.1:8080, and needs Node 22.15 or later
    stet test           # runs the tests
    stet prove          # proves the claims
    stet release        # writes a static site to site/dist

1. Open http://127.0.0.1:8080/?trolley=4. Without a number, you get today's trolley.
2. Press **TEN**, **USE** and **LEND** to write them on the slip, and then **Ring for an audit**. The
   stamp says **Several**, since the sum has 26 solutions, and you get seed cake.
3. Press **Clear**, then **SEED**, **TEN** and **NEST**, and ring again. From the units, the columns
   leave 64, 238, 12 and 1 ways. The stamp says **Exactly one**, and the slip shows 6882 + 987 = 7869.
   That's a gateau, and three of those clear the trolley's top shelf.
4. Press **Its puzzle card**, and then **Copy a link for a friend**. The link ends with
   `?card=SEED-TEN-NEST`, and opens the card blank in your friend's browser.
5. Your friend taps or types a letter and then its digit. After `s6 e8 d2 t9 n7`, typed without the
   spaces, the card says "It balances. The gateau is yours."

## What is proved, and what is only tested

The three rules of [the brief](SPEC.md) are proved, for every sum and every trolley.

1. **Different letters always take different digits, and no number begins with zero.** That holds for
   every solution that the audit finds, and for whatever a friend has written on a card so far.
2. **A sum is called unique only when there's no second answer.** The audit finds every solution and
   nothing else, so its verdict and its count are right. The search is proved to miss nothing. That each
   find is a solution is proved because it's checked against the whole sum.
3. **Every trolley holds at least one unique sum,** made of three different words that are on it. That
   holds after a swap too.

"Solution" is defined once, by `solves` in [sum.stet](site/src/rules/sum.stet), as ordinary addition of
the numbers that the words spell.

It's also proved that each sum earns the right cake, that every gateau's link opens, that a card's ticks
and crosses follow their rule, and that Mr Grudge's hints never strike out a true value and always lead
to the answer.

The proofs cover the functions in site/src/rules, for calls that return. An audit, a deal and a hint are
proved to end, but not to be quick, and only a hint is proved free of panics. The proofs use two facts
that the build works out: that the vocabulary has no repeats, and that the house puzzle is unique and
made from it.

**All that the page draws, says, times and stores is only tested.** Where a proved rule speaks of saved
work, the proof is of what the game makes of that work, and not of its reaching the browser's storage and
coming back. It's only tested, too, that a number always deals the same trolley, that Mr Grudge takes the
first step that applies, and that a card gets the right grade.

The animations have no tests. Blocked storage and the blank look of a printed sheet were checked by hand
in Chromium, and nothing has been printed on paper. All 99,999 trolleys have been dealt once, by a native
build of the dealer, and none panicked.

## The rules in detail

A rule is proved where it says so, and otherwise only tested. "Just if" means "if, and only if".

### The trolley

- *Proved:* As dealt or with a swap, a trolley has nine different words, all from the vocabulary.
- *Proved:* Its list of unique sums has every one that its words make, once each. The goal that clears
  the top shelf is three of them, or all if there are fewer.
- *Proved:* Dot counts and hints from a list of just those that aren't in the day book yet. A sum from
  the slip is one word away just if changing one of its words would make a sum on that list.
- A number always deals everyone the same trolley. 109 of them are
  [pinned](site/src/rules/trolley/golden/trolleys.txt), with the whole vocabulary. Any change to the
  vocabulary or the dealer changes every trolley.
- If the search for a trolley's first sum gives up, it gets the house puzzle, SEND + MORE = MONEY. That
  happens to 6 of the first 12,000.
- A cherry marks a sum that's one word away. Dot's hint gives a sum away a word at a time.
- "Today's" trolley goes by the player's date, however long the page has been open. But a page keeps the
  trolley that it opened with, so midnight doesn't end a game. The new day's is under Trolleys, or comes
  with the next visit.

### The audit

- *Proved:* The slip never has a word twice, so TWO + TWO can't be stacked.
- *Proved:* The audit that's being heard is of the sum on the slip, and any change to the slip withdraws
  it.
- *Proved:* The stamp is the audit's verdict, which is **No solution**, **Several** or **Exactly one**.
  It comes after the last column, or after one that leaves no way, and then it's No solution. It takes at
  most one more step than the sum has columns.
- *Proved:* Digits are pencilled in only with the stamp, just if the sum balances, and are one of its
  solutions.
- *Proved:* The auditors' working never strikes out a digit of any solution. The ways left after the last
  column are the number of solutions.
- *Proved:* A sum that's objected to, for its length or for too many letters, has that fault and no
  solution.
- Each word goes on the line that the pencil points at.
- The ways left under the other columns agree with a brute-force model, and the working strikes out the
  digits that it should.
- The page takes an audit to its end, and saves just the sums that were stamped, so a withdrawn one earns
  nothing. If you leave for another screen, the audit finishes and pays as usual, unless one of its words
  is swapped or put back first.

### The day book and the cake

- *Proved:* A sum's entry has its true number of solutions. It earns the gateau for one, Battenberg for
  two to nine, seed cake for ten or more, and nothing for none.
- *Proved:* The day book has every saved sum that can be stacked from its trolley, and no other. So a
  saved sum keeps its cake for as long as its three words are on the trolley.
- *Proved:* The day book has no sum twice, even with the two upper words the other way round.
- The day book keeps the order of play, and the plate adds it up. No verdict is saved, so each sum is
  audited again when it's read.
- The receipt opens two seconds after the top shelf is cleared, unless you've changed the slip or left by
  then. Dot has a button for it either way.

### Swapping a word

- *Proved:* A trolley is dealt with no swap. **Swap a word** puts the new word in the old one's place,
  and leaves the other eight and the number alone. **Put it back** gives the trolley as dealt.
- *Proved:* Once the day book has a sum or Dot has given a hint, play has begun, and she won't swap a
  word or put one back. Until then, she'll always put one back.
- *Proved:* Before play, she makes a swap just if the trolley has none, the old word is on it, the new
  one is in the vocabulary but not on it, and **a unique sum is left.**
- *Proved:* Swapping and putting back leave the sums and the hints alone, and a refusal changes nothing.
- *Proved:* A saved swap reads back, and one that the dealt trolley doesn't allow is ignored.
- *Proved:* As you type, Dot offers at most eight words, all from the vocabulary and none on the trolley.
- Her offers are the first in the alphabet that begin that way, and a blank field gets none. Taking one
  fills the field, and Swap or Enter asks her. Capitals and surrounding spaces don't matter.
- When she refuses, she gives the right reason, and you may try again. Her button goes once play has
  begun. Swapping works by keyboard, and fits a phone.
- The new word is marked as swapped. Swapping and putting back clear the slip, in every tab.
- **Dot's count, her hints, the cherries and the goal go by the words that are on the trolley now.**
- **A swap changes one word on one trolley.** It's saved with that day book, and no link carries it.
- A gateau with the new word makes an ordinary card. The receipt and its copied result name the swap.

### A card and its marks

- *Proved:* A card is the sum in its link, which has no verdict in it. A link opens just if it spells a
  unique sum of words from the vocabulary, so every gateau from every trolley makes a link that opens.
- *Proved:* A card's sum has exactly one solution, and an attempt counts as solved just if it's that one.
- *Proved:* A friend's digits read back as they were saved, and get no cross while all of them are right.
- *Proved:* **A column is marked as soon as its own letters are filled. It gets a tick just if it adds up
  with a carry that it may be given,** and otherwise a cross.
  - Nothing is carried into the units, and nothing may be carried out of the last column.
  - A ticked column passes on the carry that comes of its adding up.
  - A column that's unfinished or crossed goes by its two digits above the line, where a word too short
    to reach it counts as 0. Ten or more carries one, and eight or less carries nothing. Exactly nine
    passes on the carry that it was given, or either carry if it may be given either.
  - If a digit above the line is blank, that column may pass on either carry.
- *Proved:* Where no digit is missing above the line, from the units up to a column, its mark agrees with
  plain addition.
- **The marks look no further.** They don't ask which digits are left for the blank letters, or what a
  column further left needs. So a tick doesn't say that its digits are the answer's, and it can turn to a
  cross as the columns to its right are filled in.
- Each mark is drawn under its own column.
- **Reveal a letter** writes the right digit for the first letter that's blank or wrong, from the units.
- A link carries no work, and a card in the box is checked just as a link is.
- A card prints on one page in portrait, with a blank sheet and no digit, tick, cross or hint.

### Keys and presses

Runs of typing and tapping are compared with a [plain model](site/src/cards/keyboard_model.tests).

- **A press or a key does what it was aimed at, and never costs other digits.** A digit goes to the
  letter that was chosen last, which can be typed in either case.
- A card hears typing wherever the focus is, unless a dialog is open. Enter and Space still press the
  button that has the focus, so a notice can be dismissed by keyboard.
- A letter from A to Z that isn't on the card leaves no letter chosen, and the card says so. No digit is
  then written or rubbed out until a letter of the card is typed, tapped or revealed. A solved card
  ignores a stray letter.
- **Start again** takes one press, and always chooses the letter that the card opens with.
- Every button answers over its whole face, at any width from 320 pixels. Its middle and corners are
  tried at five widths in the office, and at two on a card and in the masthead's and Dot's dialogs.
- A card's buttons stay where they are, and its page never gets shorter, whatever is played. That's tried
  at twelve widths. On a solved card, Rub out and Reveal a letter stay, greyed out.

### The working sheet

A card has a row of 0 to 9 for each letter, and a row of 0 and 1 for the carry into each column but the
units.

- *Proved:* A written letter has only its digit *left*, and a written digit is never struck.
- *Proved:* A blank letter has left the digits that are neither struck nor taken by another letter.
- *Proved:* A carry has left whatever isn't struck.
- *Proved:* A letter that begins a word has 0 struck for good.
- The letters come in the order that they're revealed, and then the carries from the tens leftwards.
- Tapping a value strikes it out or restores it, even if it's taken. One that's both shows as struck.
- A written letter's row can't be tapped. It keeps its strikes, and its other digits are faded.
- Writing or revealing a struck digit restores it. Ticks and crosses ignore the sheet.
- A solved card takes no strikes. Neither the sheet nor Mr Grudge changes which letter is chosen, and
  both work when none is.

### Asking Mr Grudge

Each press takes the first of these steps that applies.

1. **Mistake.** He wipes the first row that has a wrong digit written or its true value struck, and
   doesn't tell the answer.
2. **Last digit.** He writes in the first blank letter that has one digit left.
3. **Column.** A *way* makes one column add up from what's left for its letters and its carries in and
   out, with different digits for different letters. Nothing is carried into the units or out of the last
   column. He takes the leftmost column with values left that none of its ways uses, and strikes them
   all.
4. **Trial.** He goes through the blank letters, fewest digits left first and then in row order, trying
   each one's digits upwards. He strikes the first that would lead by steps 2 and 3, in their usual
   order, to a letter with nothing left or a column with no way. He says which digits would follow, and
   names the first failure that he meets.
5. **Long audit.** He strikes the first wrong digit in that order, and admits to a full audit.

- *Proved:* **He never strikes out a true value or writes a wrong digit,** and he changes just what his
  hint names. A solved card gets no hint, and any other gets one.
- *Proved:* **Whatever is written or struck, asking him again and again solves the card.**
- *Proved:* A row that he wipes had a mistake, and he takes no other step while any row has one. A digit
  that he writes was the only one left. For each row that a column's hint names, he leaves just the
  values that its ways use. A digit that a trial or a long audit strikes was left, and is wrong.
- He takes the first step that applies, with the right row, column or digit, and strikes all that a
  column rules out. The rest of a trial's reason is true of the card as it stood. Each hint is compared
  with a [plain model](site/src/rules/card/grudge_model.tests) on six cards, from blank and from random
  muddles.
- He says what he did and why, and highlights the rows and the column concerned. After a column, those
  are the rows that he struck in.
- His hint stays until the card next changes, and choosing a letter isn't a change. His words aren't
  saved, and go if you leave the card.

### A card's grade and its cake

- *Proved:* A solved card earns the gateau just if it has counted no hint and no reveal, and seed cake
  just if it has counted a reveal. Hints alone make it Battenberg.
- *Proved:* Recording a change adds its help to the counts, and takes none away.
- The grade counts the trials and long audits that Mr Grudge needs to solve the blank card. None is
  **Gentle**, one to five is **Tricky**, and more is **Fiendish**. The card, its printout and the card
  box show it.
- The page counts every hint and reveal. A card's cake doesn't go on the office's plate.
- **Help once taken always counts, whichever way up the sum is.** So Start again clears the digits and
  the strikes but not the counts, and help on SEED + TEN = NEST counts on TEN + SEED = NEST too, once.
  Each way up keeps its own digits, strikes, order of rows and grade.
- Strikes and counts are saved with the digits. A card that was saved before it had them keeps its
  digits, and has had no help.

### Saving, and when the browser won't

Runs of play are compared with a [plain model](site/src/unsaved_model.tests) while storage fills and
empties, and another tab saves.

- The page still reads what earlier visits saved.
- **Moving about the page never loses cake, hints or digits.** If storage is full or blocked, the page
  keeps each trolley's swap, day book and hints, each card's digits, strikes and counts, and the card box
  until it's closed or reloaded.
- Once saving works again, the next change to a trolley, a card or the box saves all of that one's work,
  and other work waits. A gateau's stamp is a change to the box, even if the sum is a repeat.
- The page warns for as long as anything is unsaved. If the warning is dismissed, it comes back when
  another trolley, card or the box can't be saved.
- **Every saved gateau has its card in the box.** Saving a day book saves its own gateaux's cards first,
  and if there's no room for them the day book waits too. A box that lacks such a card gets it back when
  that trolley is next opened. A card is filed once, whichever way up its sum is.
- *Proved:* The gateaux that are picked out of a trolley's saved sums, to have their cards filed, are
  just those that are unique and can be stacked from it.
- If another tab saves while this one has unsaved work, their day books, hints, help and card boxes are
  joined. Their digits and strikes on one card can't be, so this tab keeps its own, and saves them next.
- *Proved:* A join keeps all the sums, hints and help of both on record, and counts what they share once.
- *Proved:* If the tabs have different words, one tab's are kept, so **the other's can change even after
  play has begun.** Every word of a saved sum or hint stays on the trolley. So does every word of an
  unsaved one, unless that would cost a saved one a word.
- If two tabs' words differ and just one has begun play, its words stand. If neither has, this tab's
  change does. If both have, the saved words stand, unless this tab's are the only ones that lose
  nothing.

## Known limits

- **If each of two tabs has played a word that the other lacks, the unsaved sums with that word leave the
  day book,** with their cake, even if the saved sum earned none. Their cards stay in the box, but a
  reload loses them unless the box has been saved since.
- When another tab's words replace this one's, Dot may stop showing an unsaved hint, though its sum is
  still to be found.
- If another tab saves all that this one had waiting on a trolley, this one goes on warning of it until
  that trolley is on its screen.
- A tab left open from before swaps existed can drop a saved swap, and any gateau with the new word.
- A damaged save starts afresh without a warning. Its text stays in storage, but the page doesn't offer
  it.
- On a phone, a notice covers what's under it until it goes or is dismissed. If the browser refuses to
  copy a long link, the notice that shows it can have its × off the edge of the screen.
- The receipt opens over any other dialog, and takes its keys.
- On a Russian keyboard, a letter's key chooses nothing, so the next digit goes to the letter before.
- High contrast doesn't show a sheet's strikes. With a dark theme, the letters of the auditors' working
  are almost black on black.
- A card may take two pages in landscape.
- The specimen beside the empty slip is SEND + MORE = MONEY. That gives a gateau away on 40 trolleys in
  99,999, of which 810 is the first, and the owner has decided that it does no harm.
- A trolley is dealt by searching, which takes about 0.2 seconds on a desktop. The slowest of the first
  1,500 does about five times that work. A swap on each of the first 60 typically took 75 ms, and at most
  0.2 seconds.
- A card is graded afresh each time, which adds about 0.4 ms for each card in the box. The slowest of Mr
  Grudge's 20,559 hints on 606 cards took 40 ms.

## The code

| In site/src | What it has |
|-|-|
| app.stet | The frame of the page, and the choice of screen by its address |
| rules/ | The game, with no vars or views. Words, sums and cakes are at its top, so start with sum.stet |
| rules/audit/ | The search for solutions in audit.stet, and the slip and the hearing that show it |
| rules/trolley/ | Dealing and swapping, the day book, cherries and Dot's whispers. What's saved is in progress.stet |
| rules/card/ | A card's link, marks, sheet and grade, and Mr Grudge's hints. What's saved is in notes.stet |
| rules/card/proofs/ | Why his hints are true and lead to the answer. None of it runs |
| office/ | The main screen. Its state is in sitting.stet, which saves through ledger.stet |
| cards/ | The card, laid out by card_view.stet with its state in solving.stet, and the box, saved by collection.stet |
| keeping.stet | Every save, and what's kept and said when one fails |
| art/ | The staff and the cakes, in SVG |

A module's tests are beside it, under its name. Tests that cross several modules are named for their
subject, as printing.tests and unsaved.tests are. Shared helpers are in finger.tests, in saves.tests, and
in the files whose names end in helpers.tests.

The page uses Stet's look, icons, dialog, toasts, shortcuts, combobox and data_table. It leaves out three
parts that might have fitted:

- **extra/sortable** reorders lists, but the slip has three fixed lines where one word replaces another,
  and a tap is quicker than a drag.
- **widgets/tabs** switches panels in place, but these screens are links with their own addresses.
- **extra/data_table** draws the day book but not the auditors' working, which is an SVG drawing with
  nothing to sort. Nor does it draw a card's sheet, whose rows are sets of buttons, of two lengths and in
  a fixed order, with no columns to head.

Nor is the warning of unsaved work a toast, or a storage slot's own notice. It has to go by itself when
the last work is saved, from whichever screen, and has no button but Dismiss.
