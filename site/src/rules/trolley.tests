import ./helpers { sum_of }

// This audits every arrangement of three words, with none of the dealer's shortcuts.
fn unique_sums(words: [Word]) -> List<Sum> {
  var found = List<Sum>()
  for upper in words {
    for lower in words {
      for total in words {
        sum = Sum { upper: copy upper, lower: copy lower, total }
        if Set.of(sum.words()).size == 3 and Audit.of(sum).answers.size == 1 { found.push(sum) }
      }
    }
  }

  found
}

test "a trolley lists each of its unique sums once" {
  set_time_limit(120s)
  trolley = Trolley.deal(each(1, 7, 99_999))
  expected = unique_sums(trolley.words)
  expect expected.size == 2 * trolley.puzzles.size
  expect expected.all(sum => trolley.puzzles.count(it => it.sum.is_same_as(sum)) == 1)
}

test "a trolley has nine different words from the vocabulary" {
  set_time_limit(120s)
  words = Trolley.deal(each(1..=20)).words
  expect Set.of(words).size == 9 and words.size == 9
  expect words.all(it => vocabulary.words.has(it))
}

test "a number always deals the same trolley, since links and saved games rely on that" {
  expect Trolley.deal(4).words.map(it => it.text()).join(" ")
    == "TEN USE LEND NEST SEED LATER LATTE LEASE SETTLE"
}

test "a dealer who finds nothing falls back on the house puzzle" {
  trolley = Trolley.deal(1, patience: 0)
  expect trolley.puzzles[0].sum == sum_of("SEND+MORE=MONEY") and trolley.words.size == 9
}

test "the vocabulary lists no word twice" {
  expect Set.of(vocabulary.words).size == vocabulary.words.size
}
