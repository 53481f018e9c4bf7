// A trolley of words. Its number is the seed that it's dealt from, so it's the same for everyone.
import random { Rng }
import ./audit { Audit }
import ./objection
import ./puzzle { Puzzle }
import ./sum { Sum, alike_sums_have_the_same_answers, are_alike, is_unique }
import ./vocabulary { are_recognised }
import ./word { Word }

pub const last_number = 99_999

pub type TrolleyNumber = Int where 1 <= it <= last_number

const words_on_a_trolley = 9

// Only about one sum in seventy is unique, so chance alone would leave many trolleys bare. This
// many words are picked because they make another unique sum with two that are already there.
const planted_words = 2

// The most sums that are tried in the search for one unique sum.
const usual_patience = 5000

pub type Trolley {
  pub readonly number: TrolleyNumber,
  pub readonly words: List<Word>,
  // The unique sums that its words make.
  pub readonly puzzles: List<Puzzle>,
}
  claim @puzzles.size >= 1
  claim every puzzle in @puzzles { can_be_stacked(puzzle.sum, @words) }
  // None is left out, and none is listed twice.
  claim every sum: Sum {
    if can_be_stacked(sum, @words) { is_covered(sum, @puzzles) }
  }
  claim lists_each_once(@puzzles)
  claim @words.size == 9 and @words.all_distinct(it => it)
  claim are_recognised(@words)

// The player can stack a sum if it has three different words from the trolley.
pub spec fn can_be_stacked(sum: Sum, words: [Word]) -> Bool {
  words.has(sum.upper)
    and words.has(sum.lower)
    and words.has(sum.total)
    and sum.upper != sum.lower
    and sum.upper != sum.total
    and sum.lower != sum.total
}

// If the sum is unique, it's among the puzzles, with one or other of its first two words on top.
pub spec fn is_covered(sum: Sum, puzzles: [Puzzle]) -> Bool {
  not is_unique(sum) or any puzzle in puzzles { are_alike(puzzle.sum, sum) }
}

pub spec fn lists_each_once(puzzles: [Puzzle]) -> Bool {
  every later in 0..puzzles.size {
    every earlier in 0..later { not are_alike(puzzles[earlier].sum, puzzles[later].sum) }
  }
}

// Whether the sum has three different words, which are all among these.
pub fn is_made_from(sum: Sum, words: [Word]) -> Bool {
  claim result == can_be_stacked(sum, words)

  words.has(sum.upper) and words.has(sum.lower) and words.has(sum.total) and has_no_repeats(sum)
}

fn has_no_repeats(sum: Sum) -> Bool {
  sum.upper != sum.lower and sum.upper != sum.total and sum.lower != sum.total
}

pub fn Trolley.deal(number: TrolleyNumber, patience: Int = usual_patience) -> Trolley {
  claim result.number == number
  claim terminates

  var rng = random.new(number)
  first = find_puzzle(edit rng, vocabulary.words, patience) else house_puzzle
  var words = first.sum.words()
  for planted in 0..planted_words {
    invariant words.size <= 3 + 3 * planted and are_recognised(words)

    if find_puzzle(edit rng, words, patience) is some(next) {
      add_new(edit words, next.sum.words())
    }
  }

  fill_up(edit rng, edit words)

  // Sorting them hides which ones were planted together.
  words.sort_by(it => (it.size(), it.text()))
  Trolley { number, puzzles: all_puzzles(words, first), words }
}

// A trolley starts from this if the search for its first sum runs out of patience.
const house_puzzle: Puzzle = house() else panic("the house puzzle has to be a fair one")

fn house() -> Puzzle? {
  sum = try Sum.parse("SEND+MORE=MONEY")
  if is_made_from(sum, vocabulary.words) { puzzle_from(sum) } else { none }
}

// Looks for a unique sum that has two of these words, and one from the vocabulary.
fn find_puzzle(edit rng: Rng, words: [Word], patience: Int) -> Puzzle? {
  proved require are_recognised(words)
  claim if result is some(found) { can_be_stacked(found.sum, vocabulary.words) }

  for _ in 0..patience {
    var three = rng.sample(words, 2) + rng.sample(vocabulary.words, 1)
    rng.shuffle(edit three)
    sum = Sum { upper: three[0], lower: three[1], total: three[2] }
    if is_promising(sum) and puzzle_from(sum) is some(found) { return found }
  }

  none
}

// A sum with few letters for its width is quicker to audit, and likelier to be unique.
fn is_promising(sum: Sum) -> Bool { sum.letters().size <= min(8, sum.width() + 3) }

fn puzzle_from(sum: Sum) -> Puzzle? {
  claim if result is some(found) { found.sum == sum }
  claim (result is not none) == (has_no_repeats(sum) and is_unique(sum))

  if has_no_repeats(sum) and objection.to(sum) is none { Puzzle.of(Audit.of(sum)) } else { none }
}

fn add_new(edit words: List<Word>, more: [Word]) {
  proved require words.all_distinct(it => it)
  claim words.all_distinct(it => it)
  claim every one in old words { words.has(one) }
  claim every one in words { (old words).has(one) or more.has(one) }
  claim words.size <= old words.size + more.size

  for one in more {
    if not words.has(one) { words.push(one) }
  }
}

// The rest are the words that bring the fewest new letters, so most sums stay within ten.
fn fill_up(edit rng: Rng, edit words: List<Word>) {
  proved require words.size <= words_on_a_trolley and words.all_distinct(it => it)
  proved require are_recognised(words)
  claim words.size == words_on_a_trolley and words.all_distinct(it => it) and are_recognised(words)
  claim every one in old words { words.has(one) }

  letters = Set.of(words.flat_map(it => it.letters))
  var spare = rng.sample(vocabulary.words, 40)
  spare.sort_by(it => Set.of(it.letters).count(letter => not letters.has(letter)))
  for one in spare {
    if words.size < words_on_a_trolley and not words.has(one) { words.push(one) }
  }

  // Forty different words can't all be on a trolley that still has room.
  proof vocabulary.has_plenty_of_different_words()
  prove spare.all_distinct(it => it)
  prove if words.size < words_on_a_trolley { spare.size <= words.size } by {
    pigeonhole(spare, it => it, words)
  }
}

fn all_puzzles(words: [Word], first: Puzzle) -> List<Puzzle> {
  proved require words.all_distinct(it => it) and can_be_stacked(first.sum, words)
  claim result.size >= 1 and lists_each_once(result)
  claim every puzzle in result { can_be_stacked(puzzle.sum, words) }
  claim every sum: Sum {
    if can_be_stacked(sum, words) { is_covered(sum, result) }
  } by {
    // Only one order of the first two words is audited.
    alike_sums_have_the_same_answers(sum, Sum { ..sum, upper: sum.lower, lower: sum.upper })
  }

  var puzzles: List<Puzzle> = [first]
  for lower in 0..words.size {
    invariant is_listed_up_to(puzzles, first, words, lower, 0, 0)

    for upper in lower + 1..words.size {
      invariant is_listed_up_to(puzzles, first, words, lower, upper, 0)

      for total in 0..words.size {
        invariant is_listed_up_to(puzzles, first, words, lower, upper, total)

        sum = Sum { upper: words[upper], lower: words[lower], total: words[total] }
        if not sum.is_same_as(first.sum) and puzzle_from(sum) is some(found) { puzzles.push(found) }
      }
    }
  }

  puzzles
}

// The puzzles are the first, and then just the other unique sums that come before these positions.
spec fn is_listed_up_to(
  puzzles: [Puzzle],
  first: Puzzle,
  words: [Word],
  lower: Int,
  upper: Int,
  total: Int,
) -> Bool {
  puzzles.size >= 1
    and puzzles[0].sum == first.sum
    and lists_each_once(puzzles)
    and (every puzzle in puzzles { can_be_stacked(puzzle.sum, words) })
    and (every at in 1..puzzles.size { comes_before(puzzles[at].sum, words, lower, upper, total) })
    and every sum: Sum {
      if can_be_stacked(sum, words) and comes_before(sum, words, lower, upper, total) {
        is_covered(sum, puzzles)
      }
    }
}

spec fn comes_before(sum: Sum, words: [Word], lower: Int, upper: Int, total: Int) -> Bool {
  spec its_lower = words.find(sum.lower) else 0
  spec its_upper = words.find(sum.upper) else 0
  spec its_total = words.find(sum.total) else 0
  its_lower < its_upper and (its_lower, its_upper, its_total) < (lower, upper, total)
}
