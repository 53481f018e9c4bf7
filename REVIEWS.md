# Reviews

## 2027-01-08, at f944ae8

One bug, in typing on a card. No wrong verdict, count or cake turned up.

### What was tried

All of it was in the built page, in Chromium.

- Against a separate solver: 80 trolleys with a random swap on each (3 rightly refused), their counts,
  goals and offers, and 786 day book rows with their cake and cherries. Mr Grudge solved 40 muddled
  cards, all with the right answer.
- Day books with all 252 sums, and a box of 343 cards. Each opened within 0.6 seconds.
- Storage that's really full, blocked, and freed again. Two tabs, a tab with the previous build, Back
  from another page, and putting a word back while its audit is left running.
- Double clicks and taps in the swap at five screen sizes, a phone in dark mode, odd links and trolley
  numbers, Caps Lock and the number pad, and a half-solved card in print styles.

### Bug: a card stops hearing the keyboard after a notice is clicked, and a digit can go to the wrong letter

Each of these starts at `?card=SEND-MORE-MONEY` with nothing saved.

| Input | Right answer | What the page did |
|-|-|-|
| Type E, 5. Click **Copy a link for a friend**, and then the text of its notice. Type N, 6. | E is 5 and N is 6. | It ignored both keys. Clicking 6 on the keypad then made **E** 6, and N stayed blank. |
| Type E, 5. Click **Copy a link for a friend**, and press Tab twice to reach the notice's ×. Type N, Enter, 6. | E is 5 and N is 6. | **E** became 6, and N stayed blank. |
| With storage full, click 3 in D's row of the sheet, and type 7. Click **Dismiss** on the warning. Type E, 5. | D is 7 and E is 5. | It ignored both keys. E stayed blank, and D stayed chosen. |

README.md says that a card is solved by typing a letter and then a digit, and that the digit goes to the
letter chosen last "wherever the focus is, unless a dialog is open". None was open.

### For the owner to decide

Each was seen, and may be deliberate. The first three start on trolley 4, by swapping SETTLE for SCONE
and winning NEST + TEN = SCONE.

1. **A tab left open from before the swap feature takes a saved gateau away.** Audit TEN + USE = LEND
   in that older tab. The new tab goes back to SETTLE and loses the gateau, with no warning and no way
   to swap again. The card stays in the box. README.md doesn't mention this.
2. **A gateau can be saved without its card.** Start with storage full, free it, audit TEN + USE = LEND
   and reload, as in the ticket's case 6. The gateau is there, but the card box is empty. README.md
   allows this ("and no other's"). Auditing the sum again files the card.
3. **Another tab's worthless sum can cost an unsaved gateau.** Start with storage full, free it, and
   audit TEN + USE = SETTLE in a second tab. The first loses SCONE and its gateau, as README.md says.
   Its card stays in the box, but is unsaved, so a reload loses that too. If the second tab plays
   SEED + TEN = NEST instead, its SETTLE turns into SCONE when the first next saves, although its words
   were "fixed".
4. **An unsaved hint can vanish.** With storage full on trolley 4, swap NEST for TREAT and ask Dot, who
   says "? + ? = LATTE". Free it, and audit TEN + USE = LEND in a second tab. The first goes back to
   NEST and shows no hint, though that sum is still to be found.
5. **A card with its upper words the other way round is a separate card,** though the day book and the
   box count the two as one. A reveal on SEED + TEN = NEST doesn't count on TEN + SEED = NEST. And
   READ + RAISE = ORDER is Fiendish, while RAISE + READ = ORDER is Tricky. Two of 343 grades differed.

## 2027-01-08, a second review, at 86c7be7

One small bug, on a narrow phone. No wrong count, hint or grade turned up. The code hasn't changed since
the review above, so its bug is still open.

### What was tried

All of it was in the built page, in Chromium. Phones, keyboards and time zones were emulated.

- Mr Grudge against a separate model, on 100 blank cards: the step taken and the values left after each
  of 3,508 hints (17 were long audits), what follows in each trial and where it fails, and every grade.
- The auditors' working against brute force, on 48 sums: the ways under each column, and the digits
  left at the stamp.
- Sorting and paging a day book of 50 sums, and copying one out. Today's trolley in three time zones.
- Typing after Back, a reload and a dialog, and on French and Russian keyboards. One card in two tabs.
- Pressing Reveal and Ask Mr Grudge again and again on one spot, a refused clipboard, saves cut short,
  the site in a folder, high contrast, and printing to PDF.

### Bug: on a narrow phone, Start again slides under a finger that's tapping Reveal, and wipes the card

- **Input.** Open `?card=SEND-MORE-MONEY` at 320 by 800, with nothing saved. Press the middle of
  **Reveal a letter** eight times on the same spot, about 0.6 seconds apart.
- **Right answer.** Eight letters are revealed and the card is solved, as happens at 375, 390, 412 and
  1280 pixels wide. Pressing again to reveal a letter shouldn't lose what's on the card.
- **What the page did.** After the seventh press, the buttons moved up 22 pixels. The eighth hit
  **Start again**, which wiped all seven digits, with no question and no undo. At 344 and 360 pixels
  wide, the eighth press missed and did nothing.

### For the owner to decide

Each was seen, and may be deliberate or beyond the brief.

1. **The receipt opens over another dialog, and takes its keys.** Clear trolley 4's top shelf, open
   **Trolleys** at once, and type 12345 slowly. The receipt came up after 123, and the rest was dropped.
   Enter closed it, and another Enter brought trolley 123. README.md allows it to open then.
2. **Strikes don't show in high contrast.** With forced colours and a dark theme, a struck value on a
   card's sheet has no stroke. It's only less bold, and looks just like a taken one. In the office, the
   letters that head the auditors' working are almost black on black.
3. **A card can print on two pages in landscape.** LEDGER + MINCE = INCOME does on Letter paper. In
   portrait it takes one, on Letter or A4. README.md says "one page", and doesn't say which way up.
4. **On a Russian keyboard, a digit goes to the letter before.** On the card above, choose N, press the
   S key (which types ы), and then 9. N becomes 9. README.md guards only against stray letters from A to Z.
5. **A damaged save is dropped without a warning.** With the saved day book and card box cut short by
   hand, the next gateau started both afresh. The old text is kept in storage, but the page doesn't
   offer it.
6. **A refused copy's notice can lose its × off the edge of a phone.** Serve the site from the folder
   /SumsForTheCakeTrolley/, deny the clipboard, and press **Copy result** at 360 by 640. The notice covers
   the receipt's three buttons, and its × is off the screen. A press outside still closes the receipt.
