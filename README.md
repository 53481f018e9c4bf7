# Sums for the Cake Trolley

A word game for the browser. Stack two words and a total from the trolley, and ring for an audit.
Three fussy accountants turn the letters into digits, column by column, and stamp your sum
**No solution**, **Several** or **Exactly one**.

- Any sum that balances earns a slice: seed cake for ten solutions or more, Battenberg for two to
  nine, and the gateau for exactly one.
- Three gateaux clear the top shelf, or all of them on a trolley that has fewer. A cherry marks a
  sum that's one word away from a gateau, and Dot the tea lady gives hints.
- Before play begins, Dot will swap one of the trolley's words for another that you'd like.
- Each gateau comes with a puzzle card. Send its link or print it. A friend solves it by tapping, or
  by typing a letter and then a digit. It has a grade, a working sheet, and Mr Grudge to ask.
- There's a trolley for each day, and 99,999 in all. Your progress stays in your browser.

It's written in Stet, whose pages are experimental. It has only been tried in Chromium.

    stet run --watch    # serves it at http://127.0.0.1:8080, and needs Node 22.15 or later
    stet test           # runs the tests
    stet prove          # proves the claims
    stet release        # writes a static site to site/dist

## The rules that it keeps

"Solution" is defined once, by `solves` in [sum.stet](site/src/rules/sum.stet), as ordinary addition
of the numbers that the words spell.

### Presses

**A press or a key does what it was aimed at, and never costs other digits.** Every button answers over
its whole face, at any width from 320 pixels, however many gateaux are won.

A card's buttons stay where they are, whatever is played. So presses on one spot go on revealing letters
until the card is solved, and then do nothing, since Rub out and Reveal a letter are greyed out. Start
again takes one press. Room is kept for Mr Grudge's longest hint so far, so the page never gets shorter.

### Swapping a word

**Swap a word** takes one of the trolley's nine words off, and puts another from the vocabulary in its
place, marked as swapped. Capitals and surrounding spaces don't matter. As you type, Dot offers the
first eight words, alphabetically, that begin that way and aren't on the trolley.

She turns down a word that the office doesn't know, or that's on the trolley already. **She also turns
down a swap that would leave no unique sum,** since every trolley has to hold one. She says why,
nothing changes, and you may try again.

- A trolley has one swap at a time. **Put it back** restores it as dealt, and allows another. Both
  clear the slip, in every tab.
- Once the day book has a sum or Dot has given a hint, the button goes and the words are fixed.
- **A swap changes one word on one trolley, and a number still deals everyone the same words.** A
  trolley's link carries no swap.
- **Dot's count, her hints, the cherries and the goal go by the words that are on the trolley now.**
- A gateau with the new word makes an ordinary card. The receipt and its copied result name the swap.
- The swap is saved with the day book, and kept with it when the browser won't save.

### The marks on a card

A column is marked as soon as its own letters are filled. It gets a tick if it adds up with a carry
that it may be given, and otherwise a cross.

- Nothing is carried into the units, and nothing may be carried out of the last column.
- A ticked column passes on the carry that comes of its adding up.
- A column that's unfinished or crossed goes by its two digits above the line, where a word too short
  to reach it counts as 0. Ten or more carries one, and eight or less carries nothing. Exactly nine
  passes on the carry that it was given, or either carry if it may be given either.
- If a digit above the line is blank, that column may pass on either carry.

**The marks look no further.** They don't ask which digits are left for the blank letters, or what a
column further left needs. So a tick doesn't say that its digits are the answer's, and it can turn to
a cross as the columns to its right are filled in.

### Typing on a card

**A card hears typing wherever the focus is, even on a notice, unless a dialog is open.** Enter and Space
still press the button that has the focus, so a notice can be dismissed by keyboard.

A letter from A to Z that isn't on the card leaves no letter chosen, and the card says so. **No digit
is then written or rubbed out** until a letter of the card is typed, tapped or revealed. Start again
always chooses the letter that the card opens with. A solved card ignores a stray letter.

### The working sheet

A card has a row of 0 to 9 for each letter, in the order that they're revealed, and then a row of 0
and 1 for the carry into each column, from the tens leftwards. Tapping a value strikes it out or
restores it. A letter that begins a word has 0 struck for good.

- A written letter has only its digit *left*, and its row can't be tapped.
- A blank letter has left the digits that are neither struck nor taken by another letter.
- A carry has left whatever isn't struck.

Writing or revealing a struck digit restores it. Ticks and crosses ignore the sheet. A solved card
takes no strikes or hints. Neither the sheet nor Mr Grudge changes which letter is chosen, and both
work when none is.

### Asking Mr Grudge

Each press takes the first of these steps that applies. He says what he did and why, and highlights
the rows and the column concerned, until the card next changes.

1. **Mistake.** He wipes the first row that has a wrong digit written or its true value struck, and
   doesn't tell the answer.
2. **Last digit.** He writes in the first blank letter that has one digit left.
3. **Column.** A *way* makes one column add up from what's left for its letters and its carries in
   and out, with different digits for different letters. Nothing is carried into the units or out of
   the last column. He takes the leftmost column with values left that none of its ways uses, and
   strikes them all.
4. **Trial.** He goes through the blank letters, fewest digits left first and then in row order,
   trying each one's digits upwards. He strikes the first that would lead by steps 2 and 3 to a letter
   with nothing left or a column with no way. He says which digits would follow, and where it fails.
5. **Long audit.** He strikes the first wrong digit in that order, and admits to a full audit.

**He never strikes out a true value or writes a wrong digit, and his reasons are true of the card as
it stood. Whatever is written or struck, asking him again and again solves the card.**

### A card's grade and its cake

The grade counts the trials and long audits that Mr Grudge needs to solve the blank card. None is
**Gentle**, one to five is **Tricky**, and more is **Fiendish**. The card, its printout and the card
box show it.

A card counts its hints and its reveals. Solving it with neither earns the gateau, with hints alone
Battenberg, and with any reveal seed cake. This cake doesn't go on the office's plate.

**Help once taken always counts, whichever way up the sum is.** So Start again clears the digits and the
strikes but not the counts, and help on SEED + TEN = NEST counts on TEN + SEED = NEST too, once. Each
way up keeps its own digits, strikes, order of rows and grade.

Strikes and counts are saved with the digits. A card that was saved before it had them keeps its
digits, and has had no help. A link carries no work. A card prints on one page in portrait, with a
blank sheet and no hint.

### When the browser won't save

**Moving about the page never loses cake, hints or digits.** If storage is full or blocked, the page
warns, and keeps each trolley's swap, day book and hints, each card's digits, strikes and counts, and
the card box until it's closed or reloaded. Once saving works again, the next change to a trolley, a
card or the box saves all of that one's work, and other work waits. The warning goes once nothing is
unsaved. If it's dismissed, it comes back when another trolley, card or the box can't be saved.

**Every saved gateau has its card in the box.** Saving a day book saves its gateaux's cards first, and
if there's no room for them the day book waits too. A box that lacks such a card gets it back when that
trolley is next opened. A card is filed once, whichever way up its sum is.

### Proved

"Just if" means "if, and only if". Where a rule speaks of saved work, the proof is of what the game
makes of that work. That it reaches the browser's storage and comes back is only tested.

The audit:

- **Different letters always take different digits, and no number begins with zero.** That holds for
  every solution that the audit finds, and for whatever a friend has written on a card so far.
- **The audit finds every solution, and nothing else.** So its verdict and its count of solutions are
  right, and **a sum is called unique only when there's no second answer.** The search is proved to
  miss nothing. That each find is a solution is proved because it's checked against the whole sum.
- The audit that's being heard is of the sum on the slip, and any change to the slip withdraws it.
- The stamp is the audit's verdict. It comes after the last column, or after one that leaves no way,
  and then it's "No solution". It takes at most one more step than the sum has columns.
- Digits are pencilled in only with the stamp, just if the sum balances, and are one of its solutions.
- The working never strikes out a digit of any solution. The ways left after the last column are the
  number of solutions.
- A sum that's objected to, for its length or for too many letters, has that fault and no solution.

The trolley, as dealt or with a swap:

- **Every trolley holds at least one unique sum,** made of three different words that are on it.
- It has nine different words, all from the vocabulary.
- Its list of unique sums has every one that its words make, once each. The goal is three of them,
  or all if there are fewer.
- Dot counts and hints from a list of just those that aren't in the day book yet. A sum from the
  slip is one word away just if changing one of its words would make a sum on that list.

The swap:

- **It puts the new word in the old one's place, and leaves the other eight and the number alone.** A
  trolley is dealt with none, and putting it back gives the trolley as dealt.
- Once play has begun, Dot won't swap a word or put one back. Until then, she'll always put one back.
- Before play, on a trolley with no swap, she makes one just if the old word is on the trolley, the new
  one is in the vocabulary but not on the trolley, and a unique sum is left.
- Swapping and putting back leave the sums and the hints alone, and a refusal changes nothing.
- A saved swap reads back, and one that the dealt trolley doesn't allow is ignored.
- If a tab that couldn't save has different words from one that could, one tab's words are kept, so
  **the other's can change even after play has begun.** Every word of a saved sum or hint stays on the
  trolley. So does every word of an unsaved one, unless that would cost a saved one a word. That Dot
  goes on showing the hint isn't proved, and she may not.
- Dot offers at most eight words, all from the vocabulary and none on the trolley. Which ones, and
  their order, are only tested.

The cake:

- A sum's entry has its true number of solutions. It earns the gateau for one, Battenberg for two to
  nine, seed cake for ten or more, and nothing for none.
- The day book has every saved sum that can be stacked from its trolley, and no other. So a sum that
  has been saved keeps its cake for as long as its three words are on the trolley.
- The gateaux that are picked out of a trolley's saved sums are just those that are unique and can be
  stacked from it. That their cards are then saved in the box is only tested.
- The day book has no sum twice, even with the two upper words the other way round.
- When unsaved sums and hints are joined with saved ones, all stay on record, and what both have counts
  once. **A sum still leaves the day book, with its cake, if one of its words leaves the trolley.**

The cards:

- A card is the sum in its link. A link opens just if it spells a unique sum of words from the
  vocabulary, so every gateau from every trolley makes a link that opens.
- A card's sum has exactly one solution, and an attempt counts as solved just if it's that one.
- **A filled column gets a tick just if it adds up with a carry that it may be given,** and otherwise
  a cross. An unfinished one has no mark. Where no digit is missing above the line, from the units
  up to a column, its mark agrees with plain addition.
- A friend's digits read back as they were saved, and get no cross while all of them are right.

The sheet and Mr Grudge:

- A row has left just what the rules above say. A leading zero is always struck, and a written digit
  never is.
- **He never strikes out a true value or writes a wrong digit,** and he changes just what his hint
  names. A solved card gets no hint, and any other gets one.
- **Whatever is written or struck, asking him again and again solves the card.** No hint panics.
- A row that he wipes had a mistake, and he takes no other step while any row has one. A digit that
  he writes was the only one left. For each row that a column's hint names, he leaves just the values
  that its ways use. A digit that a trial or a long audit strikes was left, and is wrong. **The rest
  of a trial's reason is only tested,** as is the wording of them all.
- Recording a change adds its help to the counts, and takes none away. Joining unsaved work with
  another tab's counts the help of both, and what they share once. That the page records every hint
  and reveal, and adds up the two ways up of a sum, is only tested.
- A card's cake is the gateau just if it has counted no hint and no reveal, and seed cake just if it
  has counted a reveal.

### Where the proofs stop

They cover the functions in site/src/rules, for calls that return. An audit, a deal and a hint are
proved to end, but not to be quick, and only a hint is proved free of panics. The page's views,
timers and storage are outside them. Two facts that they use are worked out by the build: that the
vocabulary has no repeats, and that the house puzzle is unique and made from it.

All 99,999 trolleys have been dealt once, by a native build of the dealer, and none panicked. Mr Grudge
has solved 606 cards in the built page, in Chromium on a desktop. That took 20,559 presses, and the
slowest took 40 ms. A swap on each of the first 60 trolleys typically took 75 ms there, and at most
0.2 seconds.

### Only tested

- That a number always deals the same trolley. 109 of them are
  [pinned](site/src/rules/trolley/golden/trolleys.txt), with the whole vocabulary.
- The ways left under the other columns, which are compared with a brute-force model, and that the
  working strikes out the digits that it should.
- That a card draws each mark under its own column. Which letter is revealed, and that its digit is
  right.
- That Mr Grudge takes the first step that applies, with the right row, column or digit, and strikes
  all that a column rules out. Which digits would follow in a trial, where it fails, and that a long
  audit comes only when no trial does. Each hint is compared with a
  [plain model](site/src/rules/card/grudge_model.tests) on six cards, from blank and from random muddles.
- The grade, the order of the rows, what a tap does, and that strikes and counts read back as saved.
- That a digit goes to the letter that was chosen last, and nowhere after a stray letter. That's in
  either case and wherever the focus is, unless a dialog is open. Runs of typing and tapping are
  compared with a plain model.
- That capitals and spaces don't matter in a swap, and that Dot gives the right reason for a refusal.
  That the page goes by the swapped trolley, clears the slip in every tab, and saves the swap under
  that trolley alone. That swapping works by keyboard, and fits a phone.
- That "Today's" trolley goes by the player's date, however long the page has been open.
- Which line of the slip a word goes on, the order of the day book, the totals on the plate, and
  which words of a hint are given away.
- That the page takes a hearing to its end, saves just the sums that were stamped, files each card
  once, and still reads what earlier visits saved.
- That unsaved work lasts from screen to screen, and is saved by the next change that can be. Runs of
  play are compared with a plain model while storage fills and empties, and another tab saves.
  The model also says when the warning shows, and which cards a day book is saved with.
  Blocked storage has no test, and was tried by hand in Chromium.
- That a printed card shows no written digit, tick, cross or hint, and that the largest fits one page.
  That's tried with Chromium's print styles, and not on paper. That its sheet looks blank has no
  test, and was checked by hand, by comparing pictures.
- That every button answers at its middle and its corners. The office is tried at five widths, and a
  card and the masthead's and Dot's dialogs at two. That a card's buttons stay put through runs of play
  is tried at twelve.
- All else that the page draws and says.

The animations have no tests.

## Decisions where the brief is silent

- A trolley has one of each word, so TWO + TWO can't be stacked.
- Changing the slip during an audit withdraws it, and it earns nothing. If you leave for another
  screen, the audit finishes and pays as usual, unless one of its words is swapped or put back first.
- Taking one of Dot's offers fills the field, and Swap or Enter asks her. A blank field gets no offers.
- The receipt opens two seconds after the top shelf is cleared, unless you've changed the slip or
  left by then. Dot has a button for it either way.
- A page keeps the trolley of the day that it was opened on, so midnight doesn't end a game. The new
  day's is under Trolleys, or comes with the next visit.
- If another tab saves while this one has unsaved work, their day books, hints and card boxes are
  joined. Two sets of digits and strikes on one card can't be, so this tab keeps its own, and saves
  them next. The help that each tab took is added up. If the other tab saves all that this one had
  waiting on a trolley, this one notices when that trolley is on its screen, and stops warning of it.
- Nor can two tabs' different words be joined. If just one has begun play, its words stand, and if
  neither has, this tab's change does. If both have, the saved words stand, unless this tab's are the
  only ones that lose nothing. **If each tab has played a word that the other lacks, the unsaved sums
  with that word leave the day book.** Their cards stay in the box.
- A value that's both struck and taken shows as struck, and a taken one can be tapped. A written
  letter keeps its strikes, and its other digits are faded.
- Choosing a letter doesn't change the card, so it leaves Mr Grudge's hint up. His words aren't
  saved, and go if you leave the card. After a column, he highlights the rows that he struck in.
- A trial follows steps 2 and 3 in their usual order, and names the first failure that it meets.
- A card is graded afresh each time, which adds about 0.4 ms for each card in the box.
- No verdict is saved or put in a link. Sums are audited again when they're read, and a card whose
  sum isn't unique, or has a word from outside the vocabulary, is refused.
- A trolley is dealt by searching, which takes about 0.2 seconds on a desktop. The slowest of the first
  1,500 does about five times that work. Any change to the vocabulary or the dealer changes
  every trolley.
- If the search for a trolley's first sum gives up, it gets the house puzzle, SEND + MORE = MONEY.
  That happens to 6 of the first 12,000.
- The specimen beside the empty slip is SEND + MORE = MONEY. That gives a gateau away on 40 trolleys
  in 99,999, of which 810 is the first, and the owner has decided that it does no harm.

## Known limits

- A tab left open from before swaps existed can drop a saved swap.
- A damaged save starts afresh without a warning.
- A card fits one page in portrait, and may take two in landscape.
- High contrast doesn't show a sheet's strikes.

## The code

| In site/src | What it has |
|-|-|
| rules/ | The game, with no vars or views. Start with sum.stet, audit.stet and trolley.stet. The hints are in grudge.stet, and what's saved of a trolley is in progress.stet |
| office/ | The main screen. Its state is in sitting.stet |
| cards/ | The puzzle card, its sheet and the card box. A card's state is in solving.stet |
| keeping.stet | Saving, and what's kept and said when that fails. Every save goes through it |
| art/ | The staff and the cakes, in SVG |

The page uses Stet's look, icons, dialog, toasts, shortcuts, combobox and data_table. It leaves out
three parts that might have fitted:

- **extra/sortable** reorders lists, but the slip has three fixed lines where one word replaces
  another, and a tap is quicker than a drag.
- **widgets/tabs** switches panels in place, but these screens are links with their own addresses.
- **extra/data_table** draws the day book but not the auditors' working, which is an SVG drawing
  with nothing to sort. Nor does it draw a card's sheet, whose rows are sets of buttons, of two
  lengths and in a fixed order, with no columns to head.

Nor is the warning of unsaved work a toast, or a storage slot's own notice. It has to go by itself when
the last work is saved, from whichever screen, and has no button but Dismiss.
