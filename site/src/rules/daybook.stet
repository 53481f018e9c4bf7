// The office's record of the sums that it has audited from one trolley, and of the cake released.
import ./audit { Audit }
import ./key { Key }
import ./sum { Sum, solves }
import ./trolley { Trolley, is_made_from }

pub table Cake | title: Str {
  gateau       | "Gateau"
  battenberg   | "Battenberg"
  seed_cake    | "Seed cake"
}

pub const most_solutions_for_battenberg = 9

const gateaux_on_the_top_shelf = 3

pub type Entry { pub readonly sum: Sum, pub readonly solutions: Size, pub readonly cake: Cake? }
  // A sum earns cake just if it can balance, and the gateau just if it has one answer and no other.
  claim (@cake is none) == (every key: Key { not solves(key, @sum) })
  claim (@cake == some(:gateau)) == (any answer: Key {
    every key: Key { solves(key, @sum) == (key == answer) }
  })

pub fn Entry.of(audit: Audit) -> Entry {
  claim result.sum == audit.sum and result.solutions == audit.answers.size

  cake: Cake? = match audit.verdict() {
    :no_solution => none
    :exactly_one => :gateau
    :several if audit.answers.size <= most_solutions_for_battenberg => :battenberg
    :several => :seed_cake
  }

  Entry { sum: audit.sum, solutions: audit.answers.size, cake }
}

pub type Daybook { pub readonly entries: List<Entry> }
  // No sum is paid for twice, even with the two words above the line swapped.
  claim every later in 0..@entries.size {
    every earlier in 0..later {
      spec (one, other) = (@entries[earlier].sum, @entries[later].sum)
      one != other and (one.lower, one.upper, one.total) != (other.upper, other.lower, other.total)
    }
  }

// Only the sums are saved. Each is audited afresh, so no verdict is taken on trust.
pub fn Daybook.read(trolley: Trolley, saved_sums: [Text]) -> Daybook {
  claim every entry in result.entries { is_made_from(entry.sum, trolley.words) }

  var book = Daybook { entries: [] }
  for text in saved_sums {
    if Sum.parse(text) is some(sum) and is_made_from(sum, trolley.words) { book.enter(sum) }
  }

  book
}

fn Daybook.enter(edit self, sum: Sum) {
  if not @has(sum) { @entries.push(Entry.of(Audit.of(sum))) }
}

pub fn Daybook.has(self, sum: Sum) -> Bool { @entries.any(entry => entry.sum.is_same_as(sum)) }

pub fn Daybook.slices_of(self, cake: Cake) -> Int { @entries.count(entry => entry.cake == cake) }

// How many gateaux it takes to clear the top shelf.
pub fn goal_for(trolley: Trolley) -> Int {
  claim 1 <= result <= trolley.puzzles.size

  min(gateaux_on_the_top_shelf, trolley.puzzles.size)
}
