import random
import ../helpers { sum_of }

fn cake_for(text: Str) -> Cake? { Entry.of(Audit.of(sum_of(text))).cake }

test "fewer solutions earn better cake" {
  expect cake_for("NEST+SEED=LEASE") is none
  expect cake_for("SEED+TEN=NEST") == :gateau
  expect cake_for("LEND+SEED=LATER") == :battenberg  // It has two.
  expect cake_for("AB+A=AA") == :battenberg          // It has nine.
  expect cake_for("LATTE+TEN=LEASE") == :seed_cake   // It has ten.
}

test "the book leaves out repeats, nonsense, and sums that aren't from its trolley" {
  saved: List<Text> = [
    "SEED+TEN=NEST", "TEN+SEED=NEST", "SEED+TEN=NEST", "cake, please", "SEND+MORE=MONEY",
    "TEN+TEN=SEED", "TEN+NEST=SEED",
  ]

  book = Daybook.read(Trolley.deal(4), saved)
  expect book.entries.map(entry => entry.sum.text()) == ["SEED+TEN=NEST", "TEN+NEST=SEED"]
  expect Cake.all.map(cake => book.slices_of(cake)) == [1, 0, 0]
}

test "the goal is three gateaux, or as many as the trolley has" {
  expect goal_for(Trolley.deal(4)) == 3 and goal_for(Trolley.deal(7)) == 2
}

// With only four words, the same sum often comes up twice, or with its first two words swapped.
test "the book keeps the order of play, and the plate adds it up" {
  set_time_limit(120s)
  trolley = Trolley.deal(4)
  words: List<Text> = ["SEED", "TEN", "NEST", "LEND"]
  var rng = random.new(each(1..=4)), saved = List<Text>(), expected = List<Text>()
  for _ in 0..30 {
    three = List.filled_by(3, _ => copy words[rng.below(4)])
    text = "{three[0]}+{three[1]}={three[2]}"
    is_new = not saved.has(text) and not saved.has("{three[1]}+{three[0]}={three[2]}")
    if is_new and Set.of(three).size == 3 { expected.push(copy text) }
    saved.push(text)

    book = Daybook.read(trolley, saved)
    expect book.entries.map(entry => entry.sum.text()) == expected
    for cake in Cake.all {
      expect book.slices_of(cake) == expected.count(it => cake_for(it) == cake)
    }
  }
}
