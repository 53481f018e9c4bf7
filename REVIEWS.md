# Reviews

## 2027-01-08, at f944ae8

One bug, in typing on a card. No wrong verdict, count or cake turned up.

### What was tried

All of it was in the built page, in Chromium.

- Against a separate solver: 80 trolleys with a random swap on each (3 rightly refused), their counts,
  goals and offers, and 786 day book rows with their cake and cherries. Mr Grudge solved 40 muddled
  cards, all with the right answer.
- Day books with all 252 sums, and a box of 343 cards. Each opened within 0.6 seconds.
- Storage that's really full, blocked, and freed again. Two tabs, a tab with the previous build, Back
  from another page, and putting a word back while its audit is left running.
- Double clicks and taps in the swap at five screen sizes, a phone in dark mode, odd links and trolley
  numbers, Caps Lock and the number pad, and a half-solved card in print styles.

### Bug: a card stops hearing the keyboard after a notice is clicked, and a digit can go to the wrong letter

Each of these starts at `?card=SEND-MORE-MONEY` with nothing saved.

| Input | Right answer | What the page did |
|-|-|-|
| Type E, 5. Click **Copy a link for a friend**, and then the text of its notice. Type N, 6. | E is 5 and N is 6. | It ignored both keys. Clicking 6 on the keypad then made **E** 6, and N stayed blank. |
| Type E, 5. Click **Copy a link for a friend**, and press Tab twice to reach the notice's ×. Type N, Enter, 6. | E is 5 and N is 6. | **E** became 6, and N stayed blank. |
| With storage full, click 3 in D's row of the sheet, and type 7. Click **Dismiss** on the warning. Type E, 5. | D is 7 and E is 5. | It ignored both keys. E stayed blank, and D stayed chosen. |

README.md says that a card is solved by typing a letter and then a digit, and that the digit goes to the
letter chosen last "wherever the focus is, unless a dialog is open". None was open.

### For the owner to decide

Each was seen, and may be deliberate. The first three start on trolley 4, by swapping SETTLE for SCONE
and winning NEST + TEN = SCONE.

1. **A tab left open from before the swap feature takes a saved gateau away.** Audit TEN + USE = LEND
   in that older tab. The new tab goes back to SETTLE and loses the gateau, with no warning and no way
   to swap again. The card stays in the box. README.md doesn't mention this.
2. **A gateau can be saved without its card.** Start with storage full, free it, audit TEN + USE = LEND
   and reload, as in the ticket's case 6. The gateau is there, but the card box is empty. README.md
   allows this ("and no other's"). Auditing the sum again files the card.
3. **Another tab's worthless sum can cost an unsaved gateau.** Start with storage full, free it, and
   audit TEN + USE = SETTLE in a second tab. The first loses SCONE and its gateau, as README.md says.
   Its card stays in the box, but is unsaved, so a reload loses that too. If the second tab plays
   SEED + TEN = NEST instead, its SETTLE turns into SCONE when the first next saves, although its words
   were "fixed".
4. **An unsaved hint can vanish.** With storage full on trolley 4, swap NEST for TREAT and ask Dot, who
   says "? + ? = LATTE". Free it, and audit TEN + USE = LEND in a second tab. The first goes back to
   NEST and shows no hint, though that sum is still to be found.
5. **A card with its upper words the other way round is a separate card,** though the day book and the
   box count the two as one. A reveal on SEED + TEN = NEST doesn't count on TEN + SEED = NEST. And
   READ + RAISE = ORDER is Fiendish, while RAISE + READ = ORDER is Tricky. Two of 343 grades differed.
