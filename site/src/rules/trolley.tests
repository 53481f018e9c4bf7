import codec
import sha256
import ./helpers { sum_of }

// This audits every arrangement of three words, with none of the dealer's shortcuts.
fn unique_sums(words: [Word]) -> List<Sum> {
  var found = List<Sum>()
  for upper in words {
    for lower in words {
      for total in words {
        sum = Sum { upper: copy upper, lower: copy lower, total }
        if Set.of(sum.words()).size == 3 and Audit.of(sum).answers.size == 1 { found.push(sum) }
      }
    }
  }

  found
}

test "a trolley lists each of its unique sums once" {
  set_time_limit(120s)
  trolley = Trolley.deal(each(1, 7, 99_999))
  expected = unique_sums(trolley.words)
  expect expected.size == 2 * trolley.puzzles.size
  expect expected.all(sum => trolley.puzzles.count(it => it.sum.is_same_as(sum)) == 1)
}

test "a trolley has nine different words from the vocabulary" {
  set_time_limit(120s)
  words = Trolley.deal(each(1..=20)).words
  expect Set.of(words).size == 9 and words.size == 9
  expect words.all(it => vocabulary.words.has(it))
}

test "a number always deals the same trolley, since links and saved games rely on that" {
  expect Trolley.deal(4).words.map(it => it.text()).join(" ")
    == "TEN USE LEND NEST SEED LATER LATTE LEASE SETTLE"
}

// Each line has a number, its words, and its unique sums in the order that Dot hints at them. These
// are what players have been dealt. If they no longer match, mend the dealer and not the file.
//
// It has the first sixty, every 2,500th and the last. It also has three whose search takes over
// 4,000 tries, and six, such as 810, where the dealer gives up and uses the house puzzle.
const dealt: [u8] = embed "golden/trolleys.txt"

test "trolleys from first to last are dealt as they always were" {
  set_time_limit(120s)
  lines = dealt.utf8_lossy().lines().map(line => "{line}")
  expect lines.size == 109
  line = lines[each(0..109)]
  trolley = Trolley.deal(TrolleyNumber(line.cut(':').0.to_int() else panic("no number")))
  words = trolley.words.map(it => it.text()).join(" ")
  sums = trolley.puzzles.map(it => it.sum.text()).join(" ")
  expect "{trolley.number}: {words} | {sums}" == line
}

// Changing one word might spare all of those, and still change thousands of others.
test "the vocabulary has the words that it always had, in the same order" {
  listing = vocabulary.words.map(it => it.text()).join(" ")
  expect vocabulary.words.size == 403
  expect codec.hex(sha256.sha256(listing))
    == "c7bc4bec844019269629f18724c84a5f424799fbaba286372c9dca0fa35c7a54"
}

test "a dealer who finds nothing falls back on the house puzzle" {
  trolley = Trolley.deal(1, patience: 0)
  expect trolley.puzzles[0].sum == sum_of("SEND+MORE=MONEY") and trolley.words.size == 9
}

test "the vocabulary lists no word twice" {
  expect Set.of(vocabulary.words).size == vocabulary.words.size
}
