// A trolley of words. Its number is the seed that it's dealt from, so it's the same for everyone.
import random { Rng }
import ../audit/audit { Audit }
import ../audit/objection
import ../audit/puzzle { Puzzle }
import ../sum { Sum, alike_sums_have_the_same_answers, are_alike, is_unique }
import ../vocabulary { are_recognised }
import ../word { Word }

pub const last_number = 99_999

pub type TrolleyNumber = Int where 1 <= it <= last_number

const words_on_a_trolley = 9

// Only about one sum in seventy is unique, so chance alone would leave many trolleys bare. This
// many words are picked because they make another unique sum with two that are already there.
const planted_words = 2

// The most sums that are tried in the search for one unique sum.
const usual_patience = 5000

pub data Swap { old_word: Word, new_word: Word }

pub type Trolley {
  pub readonly number: TrolleyNumber,
  pub readonly words: List<Word>,
  // The unique sums that its words make.
  pub readonly puzzles: List<Puzzle>,
  // It has none as it's dealt.
  pub readonly swap: Swap? = none,
}
  claim @puzzles.size >= 1
  claim every puzzle in @puzzles { can_be_stacked(puzzle.sum, @words) }
  // None is left out, and none is listed twice.
  claim every sum: Sum {
    if can_be_stacked(sum, @words) { is_covered(sum, @puzzles) }
  }
  claim lists_each_once(@puzzles)
  claim @words.size == 9 and @words.all_distinct(it => it)
  claim are_recognised(@words)

// The player can stack a sum if it has three different words from the trolley.
pub spec fn can_be_stacked(sum: Sum, words: [Word]) -> Bool {
  words.has(sum.upper)
    and words.has(sum.lower)
    and words.has(sum.total)
    and sum.upper != sum.lower
    and sum.upper != sum.total
    and sum.lower != sum.total
}

// If the sum is unique, it's among the puzzles, with one or other of its first two words on top.
pub spec fn is_covered(sum: Sum, puzzles: [Puzzle]) -> Bool {
  not is_unique(sum) or any puzzle in puzzles { are_alike(puzzle.sum, sum) }
}

pub spec fn lists_each_once(puzzles: [Puzzle]) -> Bool {
  every later in 0..puzzles.size {
    every earlier in 0..later { not are_alike(puzzles[earlier].sum, puzzles[later].sum) }
  }
}

// Whether the sum has three different words, which are all among these.
pub fn is_made_from(sum: Sum, words: [Word]) -> Bool {
  claim result == can_be_stacked(sum, words)

  words.has(sum.upper) and words.has(sum.lower) and words.has(sum.total) and has_no_repeats(sum)
}

fn has_no_repeats(sum: Sum) -> Bool {
  sum.upper != sum.lower and sum.upper != sum.total and sum.lower != sum.total
}

pub fn Trolley.deal(number: TrolleyNumber, patience: Int = usual_patience) -> Trolley {
  claim result.number == number and result.swap is none
  claim terminates

  var rng = random.new(number)
  first = find_puzzle(edit rng, vocabulary.words, patience) else house_puzzle
  var words = first.sum.words()
  for planted in 0..planted_words {
    invariant words.size <= 3 + 3 * planted and are_recognised(words)

    if find_puzzle(edit rng, words, patience) is some(next) {
      add_new(edit words, next.sum.words())
    }
  }

  fill_up(edit rng, edit words)

  // Sorting them hides which ones were planted together.
  words.sort_by(it => (it.size(), it.text()))
  Trolley { number, puzzles: all_puzzles(words, [first]), words }
}

// Why Dot turns a swap down.
pub type Refusal =
  | play_has_begun
  | has_a_swap
  | not_on_trolley
  | unknown_word
  | already_there
  | no_unique_sum

pub fn Trolley.swapped(self, swap: Swap) -> Trolley fails Refusal {
  claim if succeeds { comes_of(result, self, swap) }
  claim succeeds == allows(self, swap)
  claim never fails :play_has_begun
  claim if fails :has_a_swap { @swap is not none }
  claim if fails :not_on_trolley { not @words.has(swap.old_word) }
  claim if fails :unknown_word { not vocabulary.words.has(swap.new_word) }
  claim if fails :already_there { @words.has(swap.new_word) }
  claim if fails :no_unique_sum { not leaves_a_unique_sum(swap, @words) }

  if @swap is not none { fail Refusal.has_a_swap }
  place = @words.find(swap.old_word) else fail Refusal.not_on_trolley
  if not vocabulary.words.has(swap.new_word) { fail Refusal.unknown_word }
  if @words.has(swap.new_word) { fail Refusal.already_there }

  var words = copy @words
  words[place] = swap.new_word
  puzzles = all_puzzles(words, @puzzles.filter(it => is_made_from(it.sum, words)))
  if puzzles.is_empty() { fail Refusal.no_unique_sum }
  prove can_be_stacked(puzzles[0].sum, words) and is_unique(puzzles[0].sum)
  Trolley { number: @number, words, puzzles, swap }
}

// The new word has the old one's place, and the other eight are where they were.
pub spec fn comes_of(after: Trolley, before: Trolley, swap: Swap) -> Bool {
  after.number == before.number
    and after.swap == some(swap)
    and after.words == with_swap(before.words, swap)
}

spec fn with_swap(words: [Word], swap: Swap) -> [Word] {
  words.map(it => if it == swap.old_word { swap.new_word } else { it })
}

pub spec fn allows(trolley: Trolley, swap: Swap) -> Bool {
  trolley.swap is none
    and trolley.words.has(swap.old_word)
    and vocabulary.words.has(swap.new_word)
    and not trolley.words.has(swap.new_word)
    and leaves_a_unique_sum(swap, trolley.words)
}

spec fn leaves_a_unique_sum(swap: Swap, words: [Word]) -> Bool {
  any sum: Sum {
    can_be_stacked(sum, with_swap(words, swap)) and is_unique(sum)
  }
}

// A trolley starts from this if the search for its first sum runs out of patience.
const house_puzzle: Puzzle = house() else panic("the house puzzle has to be a fair one")

fn house() -> Puzzle? {
  sum = try Sum.parse("SEND+MORE=MONEY")
  if is_made_from(sum, vocabulary.words) { puzzle_from(sum) } else { none }
}

// Looks for a unique sum that has two of these words, and one from the vocabulary.
fn find_puzzle(edit rng: Rng, words: [Word], patience: Int) -> Puzzle? {
  proved require are_recognised(words)
  claim if result is some(found) { can_be_stacked(found.sum, vocabulary.words) }

  for _ in 0..patience {
    var three = rng.sample(words, 2) + rng.sample(vocabulary.words, 1)
    rng.shuffle(edit three)
    sum = Sum { upper: three[0], lower: three[1], total: three[2] }
    if is_promising(sum) and puzzle_from(sum) is some(found) { return found }
  }

  none
}

// A sum with few letters for its width is quicker to audit, and likelier to be unique.
fn is_promising(sum: Sum) -> Bool { sum.letters().size <= min(8, sum.width() + 3) }

fn puzzle_from(sum: Sum) -> Puzzle? {
  claim if result is some(found) { found.sum == sum }
  claim (result is not none) == (has_no_repeats(sum) and is_unique(sum))

  if has_no_repeats(sum) and objection.to(sum) is none { Puzzle.of(Audit.of(sum)) } else { none }
}

fn add_new(edit words: List<Word>, more: [Word]) {
  proved require words.all_distinct(it => it)
  claim words.all_distinct(it => it)
  claim every one in old words { words.has(one) }
  claim every one in words { (old words).has(one) or more.has(one) }
  claim words.size <= old words.size + more.size

  for one in more {
    if not words.has(one) { words.push(one) }
  }
}

// The rest are the words that bring the fewest new letters, so most sums stay within ten.
fn fill_up(edit rng: Rng, edit words: List<Word>) {
  proved require words.size <= words_on_a_trolley and words.all_distinct(it => it)
  proved require are_recognised(words)
  claim words.size == words_on_a_trolley and words.all_distinct(it => it) and are_recognised(words)
  claim every one in old words { words.has(one) }

  letters = Set.of(words.flat_map(it => it.letters))
  var spare = rng.sample(vocabulary.words, 40)
  spare.sort_by(it => Set.of(it.letters).count(letter => not letters.has(letter)))
  for one in spare {
    if words.size < words_on_a_trolley and not words.has(one) { words.push(one) }
  }

  // Forty different words can't all be on a trolley that still has room.
  proof vocabulary.has_plenty_of_different_words()
  prove spare.all_distinct(it => it)
  prove if words.size < words_on_a_trolley { spare.size <= words.size } by {
    pigeonhole(spare, it => it, words)
  }
}

// Those that are known already come first, and aren't audited again.
fn all_puzzles(words: [Word], known: [Puzzle]) -> List<Puzzle> {
  proved require words.all_distinct(it => it) and lists_each_once(known)
  proved require every puzzle in known { can_be_stacked(puzzle.sum, words) }
  claim result.size >= known.size and lists_each_once(result)
  claim every puzzle in result { can_be_stacked(puzzle.sum, words) }
  claim every sum: Sum {
    if can_be_stacked(sum, words) { is_covered(sum, result) }
  } by {
    // Only one order of the first two words is audited.
    alike_sums_have_the_same_answers(sum, Sum { ..sum, upper: sum.lower, lower: sum.upper })
  }

  var puzzles: List<Puzzle> = known
  for lower in 0..words.size {
    invariant is_listed_up_to(puzzles, known, words, lower, 0, 0)

    for upper in lower + 1..words.size {
      invariant is_listed_up_to(puzzles, known, words, lower, upper, 0)

      for total in 0..words.size {
        invariant is_listed_up_to(puzzles, known, words, lower, upper, total)

        sum = Sum { upper: words[upper], lower: words[lower], total: words[total] }
        if known.any(it => sum.is_same_as(it.sum)) { continue }
        if puzzle_from(sum) is some(found) { puzzles.push(found) }
      }
    }
  }

  puzzles
}

// The puzzles are the known ones, and then just the other unique sums that come before these
// positions.
spec fn is_listed_up_to(
  puzzles: [Puzzle],
  known: [Puzzle],
  words: [Word],
  lower: Int,
  upper: Int,
  total: Int,
) -> Bool {
  puzzles.size >= known.size
    and (every at in 0..known.size { puzzles[at].sum == known[at].sum })
    and lists_each_once(puzzles)
    and (every puzzle in puzzles { can_be_stacked(puzzle.sum, words) })
    and (every at in known.size..puzzles.size {
      comes_before(puzzles[at].sum, words, lower, upper, total)
    })
    and every sum: Sum {
      if can_be_stacked(sum, words) and comes_before(sum, words, lower, upper, total) {
        is_covered(sum, puzzles)
      }
    }
}

spec fn comes_before(sum: Sum, words: [Word], lower: Int, upper: Int, total: Int) -> Bool {
  spec its_lower = words.find(sum.lower) else 0
  spec its_upper = words.find(sum.upper) else 0
  spec its_total = words.find(sum.total) else 0
  its_lower < its_upper and (its_lower, its_upper, its_total) < (lower, upper, total)
}
