import codec
import random
import sha256
import ../helpers { sum_of, swap_of }

// This audits every arrangement of three words, with none of the dealer's shortcuts.
fn unique_sums(words: [Word]) -> List<Sum> {
  var found = List<Sum>()
  for upper in words {
    for lower in words {
      for total in words {
        sum = Sum { upper: copy upper, lower: copy lower, total }
        if Set.of(sum.words()).size == 3 and Audit.of(sum).answers.size == 1 { found.push(sum) }
      }
    }
  }

  found
}

test "a trolley lists each of its unique sums once" {
  set_time_limit(120s)
  trolley = Trolley.deal(each(1, 7, 99_999))
  expected = unique_sums(trolley.words)
  expect expected.size == 2 * trolley.puzzles.size
  expect expected.all(sum => trolley.puzzles.count(it => it.sum.is_same_as(sum)) == 1)
}

test "a trolley has nine different words from the vocabulary" {
  set_time_limit(120s)
  words = Trolley.deal(each(1..=20)).words
  expect Set.of(words).size == 9 and words.size == 9
  expect words.all(it => vocabulary.words.has(it))
}

// Each line has a number, its words, and its unique sums in the order that Dot hints at them. These
// are what players have been dealt, and links and saved games rely on them. If they no longer
// match, mend the dealer and not the file.
//
// It has the first sixty, every 2,500th and the last. It also has three whose search takes over
// 4,000 tries, and six, such as 810, where the dealer gives up and uses the house puzzle.
const dealt: [u8] = embed "golden/trolleys.txt"

test "trolleys from first to last are dealt as they always were" {
  set_time_limit(120s)
  lines = dealt.utf8_lossy().lines().map(line => "{line}")
  expect lines.size == 109
  line = lines[each(0..109)]
  trolley = Trolley.deal(TrolleyNumber(line.cut(':').0.to_int() else panic("no number")))
  words = trolley.words.map(it => it.text()).join(" ")
  sums = trolley.puzzles.map(it => it.sum.text()).join(" ")
  expect "{trolley.number}: {words} | {sums}" == line
}

// Changing one word might spare all of those, and still change thousands of others.
test "the vocabulary has the words that it always had, in the same order" {
  listing = vocabulary.words.map(it => it.text()).join(" ")
  expect vocabulary.words.size == 403
  expect codec.hex(sha256.sha256(listing))
    == "c7bc4bec844019269629f18724c84a5f424799fbaba286372c9dca0fa35c7a54"
}

test "a dealer who finds nothing falls back on the house puzzle" {
  trolley = Trolley.deal(1, patience: 0)
  expect trolley.puzzles[0].sum == sum_of("SEND+MORE=MONEY") and trolley.words.size == 9
}

test "a swap puts the new word in the old one's place, and the sums are counted afresh" {
  (swap, words, count) = each(
    ("SCONE for SETTLE", "TEN USE LEND NEST SEED LATER LATTE LEASE SCONE", 6),
    ("TREAT for SETTLE", "TEN USE LEND NEST SEED LATER LATTE LEASE TREAT", 8),
    ("CAKE for SEED", "TEN USE LEND NEST CAKE LATER LATTE LEASE SETTLE", 2),
    ("TREAT for NEST", "TEN USE LEND TREAT SEED LATER LATTE LEASE SETTLE", 4),
  )
  trolley = Trolley.deal(4).swapped(swap_of(swap))
  expect trolley.words.map(it => it.text()).join(" ") == words and trolley.puzzles.size == count
}

test "a swap is turned down for the reason that applies" {
  four = Trolley.deal(4)
  expect four.swapped(swap_of("SCONE for CAKE")) fails Refusal.not_on_trolley
  expect four.swapped(swap_of("ZEBRA for SETTLE")) fails Refusal.unknown_word
  expect four.swapped(swap_of("NEST for SETTLE")) fails Refusal.already_there
  expect four.swapped(swap_of("SETTLE for SETTLE")) fails Refusal.already_there
  once = four.swapped(swap_of("SCONE for SETTLE"))
  expect once.swapped(swap_of("CAKE for SEED")) fails Refusal.has_a_swap
}

// Both of trolley 7's unique sums need EEL and RARE.
test "a swap is made just if it leaves a unique sum, and then the trolley lists them all" {
  set_time_limit(120s)
  trolley = Trolley.deal(7)
  var rng = random.new(each(1..=6))
  old_word = trolley.words[each(0, 5, 8)]
  new_word = rng.sample(vocabulary.words.filter(it => not trolley.words.has(it)), 1)[0]
  expected = unique_sums(trolley.words.filter(it => it != old_word) + [new_word])
  swap = Swap { old_word, new_word }
  if expected.is_empty() {
    expect trolley.swapped(swap) fails Refusal.no_unique_sum
  } else {
    puzzles = trolley.swapped(swap).puzzles
    expect expected.size == 2 * puzzles.size
    expect expected.all(sum => puzzles.count(it => it.sum.is_same_as(sum)) == 1)
  }
}

test "a swap that would leave no unique sum is turned down" {
  expect Trolley.deal(7).swapped(swap_of("SUGAR for EEL")) fails Refusal.no_unique_sum
}
