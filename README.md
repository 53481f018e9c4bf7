# Sums for the Cake Trolley

A word game for the browser. Stack two words and a total from the trolley, and ring for an audit.
Three fussy accountants turn the letters into digits, column by column, and stamp your sum
**No solution**, **Several** or **Exactly one**.

- Any sum that balances earns a slice: seed cake for ten solutions or more, Battenberg for two to
  nine, and the gateau for exactly one.
- Three gateaux clear the top shelf, or all of them on a trolley that has fewer. A cherry marks a
  sum that's one word away from a gateau, and Dot the tea lady gives hints.
- Each gateau comes with a puzzle card. Send its link or print it. A friend solves it by tapping, or
  by typing a letter and then a digit.
- There's a trolley for each day, and 99,999 in all. Your progress stays in your browser.

It's written in Stet, whose pages are experimental. It has only been tried in Chromium.

    stet run --watch    # serves it at http://127.0.0.1:8080, and needs Node 22.15 or later
    stet test           # runs the tests
    stet prove          # proves the claims
    stet release        # writes a static site to site/dist

## The rules that it keeps

These are proved, for every call that returns. "Solution" is defined once, by `solves` in
[sum.stet](site/src/rules/sum.stet), as ordinary addition of the numbers that the words spell.

- **Different letters always take different digits, and no number begins with zero.** That holds for
  every solution that the audit finds, and for whatever a friend has written on a card so far.
- **The audit finds every solution, and nothing else.** So its verdict and its count of solutions are
  right, and **a sum is called unique only when there's no second answer.** The search is proved to
  miss nothing. That each find is a solution is proved because it's checked against the whole sum.
- **Every trolley holds at least one unique sum,** made of three different words that are on it.
- A sum earns cake just if it has a solution, and the gateau just if it has exactly one.
- A trolley's day book has no sum twice, even with the two upper words swapped.
- A card's sum has exactly one solution, and an attempt counts as solved just if it's that one.

These are only tested:

- The "ways left" under each column, which are compared with a brute-force model, and the digits
  that the working strikes out.
- That a trolley has nine words, and that Dot's count of its unique sums leaves none out.
- The line between Battenberg and seed cake, the cherries, the hints, and a card's ticks and crosses.
- Reading words, links and saved games, and all that the page draws, says and saves.

Printing and the animations have no tests.

## Decisions where the brief is silent

- A trolley has one of each word, so TWO + TWO can't be stacked.
- Changing the slip during an audit withdraws it, and it earns nothing. If you leave for another
  screen, the audit finishes and pays as usual.
- No verdict is saved or put in a link. Sums are audited again when they're read, and a card whose
  sum isn't unique, or has a word from outside the vocabulary, is refused.
- A trolley is dealt by searching, which takes about 0.2 seconds on a desktop. The slowest of the first
  1,500 does about five times that work. Any change to the vocabulary or the dealer changes
  every trolley.

## The code

| In site/src | What it has |
|-|-|
| rules/ | The game, with no vars or views. Start with sum.stet, audit.stet and trolley.stet |
| office/ | The main screen. Its state is in sitting.stet |
| cards/ | The puzzle card and the card box |
| art/ | The staff and the cakes, in SVG |

The page uses Stet's look, icons, dialog, toasts, shortcuts and data_table. It leaves out three parts
that might have fitted:

- **extra/sortable** reorders lists, but the slip has three fixed lines where one word replaces
  another, and a tap is quicker than a drag.
- **widgets/tabs** switches panels in place, but these screens are links with their own addresses.
- **extra/data_table** draws the day book but not the auditors' working, which is an SVG drawing
  with nothing to sort.
