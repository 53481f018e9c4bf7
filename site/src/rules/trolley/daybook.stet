// The office's record of the sums that it has audited from one trolley, and of the cake released.
import ../audit/audit { Audit }
import ../cake { Cake }
import ../key { Key }
import ../sum {
  Sum, alike_sums_have_the_same_count, are_alike, has_solutions, is_unique, solves, written,
}
import ./trolley { Trolley, can_be_stacked, is_made_from }

pub const most_solutions_for_battenberg = 9

const gateaux_on_the_top_shelf = 3

pub type Entry { pub readonly sum: Sum, pub readonly solutions: Size, pub readonly cake: Cake? }
  // A sum earns cake just if it can balance, and the gateau just if it has one answer and no other.
  claim (@cake is none) == (every key: Key { not solves(key, @sum) })
  claim (@cake == some(:gateau)) == is_unique(@sum)
  // The count is the sum's own, and the cake is what the tariff gives for that count.
  claim has_solutions(@sum, @solutions)
  claim match @cake {
    none => @solutions == 0
    some(:gateau) => @solutions == 1
    some(:battenberg) => 2 <= @solutions <= 9
    some(:seed_cake) => @solutions >= 10
  }

pub fn Entry.of(audit: Audit) -> Entry {
  claim result.sum == audit.sum and result.solutions == audit.answers.size

  cake: Cake? = match audit.verdict() {
    :no_solution => none
    :exactly_one => :gateau
    :several if audit.answers.size <= most_solutions_for_battenberg => :battenberg
    :several => :seed_cake
  }

  Entry { sum: audit.sum, solutions: audit.answers.size, cake }
}

pub type Daybook { pub readonly entries: List<Entry> }
  // No sum is paid for twice, even with the two words above the line swapped.
  claim every later in 0..@entries.size {
    every earlier in 0..later { not are_alike(@entries[earlier].sum, @entries[later].sum) }
  }

pub spec fn is_entered(sum: Sum, book: Daybook) -> Bool {
  any entry in book.entries { are_alike(entry.sum, sum) }
}

spec fn is_saved(sum: Sum, saved_sums: [Text]) -> Bool {
  any text in saved_sums { text == written(sum) }
}

// Only the sums are saved. Each is audited afresh, so no verdict is taken on trust.
pub fn Daybook.read(trolley: Trolley, saved_sums: [Text]) -> Daybook {
  claim is_book_of(result, trolley, saved_sums)

  var book = Daybook { entries: [] }
  for at, text in saved_sums {
    invariant is_book_of(book, trolley, saved_sums[..at])

    if Sum.parse(text) is some(sum) and is_made_from(sum, trolley.words) { book.enter(sum) }
  }

  book
}

// The book has every saved sum that can be stacked from the trolley, and no other.
spec fn is_book_of(book: Daybook, trolley: Trolley, saved_sums: [Text]) -> Bool {
  (every entry in book.entries {
    can_be_stacked(entry.sum, trolley.words) and is_saved(entry.sum, saved_sums)
  })
    and every sum: Sum {
      if can_be_stacked(sum, trolley.words) and is_saved(sum, saved_sums) { is_entered(sum, book) }
    }
}

fn Daybook.enter(edit self, sum: Sum) {
  if not @has(sum) { @entries.push(Entry.of(Audit.of(sum))) }
}

pub fn Daybook.has(self, sum: Sum) -> Bool {
  claim result == is_entered(sum, self)

  @entries.any(entry => entry.sum.is_same_as(sum))
}

pub fn Daybook.slices_of(self, cake: Cake) -> Int { @entries.count(entry => entry.cake == cake) }

// How many gateaux it takes to clear the top shelf.
pub fn goal_for(trolley: Trolley) -> Int {
  claim 1 <= result <= trolley.puzzles.size
  claim result == if trolley.puzzles.size >= 3 { 3 } else { trolley.puzzles.size }

  min(gateaux_on_the_top_shelf, trolley.puzzles.size)
}

// Once a sum's text is saved, every later reading has its cake, whatever else is saved around it.
pub proof fn earned_cake_is_kept(earned: Entry, trolley: Trolley, saved: [Text], book: Daybook) {
  require can_be_stacked(earned.sum, trolley.words) and saved.has(earned.sum.text())
  require is_book_of(book, trolley, saved)
  claim any kept in book.entries {
    are_alike(kept.sum, earned.sum)
      and kept.solutions == earned.solutions
      and kept.cake == earned.cake
  }

  prove every kept in book.entries {
    if are_alike(kept.sum, earned.sum) { kept.solutions == earned.solutions }
  } by {
    alike_sums_have_the_same_count(kept.sum, kept.solutions, earned.sum, earned.solutions)
  }
}

// The trolley's unique sums that the player has yet to find.
pub fn unfound(trolley: Trolley, book: Daybook) -> List<Sum> {
  claim every sum in result { is_to_be_found(sum, trolley, book) }
  claim every sum: Sum {
    if is_to_be_found(sum, trolley, book) {
      any listed in result { are_alike(listed, sum) }
    }
  }

  claim every later in 0..result.size {
    every earlier in 0..later { not are_alike(result[earlier], result[later]) }
  }

  trolley.puzzles.map(puzzle => puzzle.sum).filter(sum => not book.has(sum))
}

spec fn is_to_be_found(sum: Sum, trolley: Trolley, book: Daybook) -> Bool {
  can_be_stacked(sum, trolley.words) and is_unique(sum) and not is_entered(sum, book)
}
