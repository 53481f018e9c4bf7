import ./helpers { sum_of }

fn cake_for(text: Str) -> Cake? { Entry.of(Audit.of(sum_of(text))).cake }

test "fewer solutions earn better cake" {
  expect cake_for("NEST+SEED=LEASE") is none
  expect cake_for("SEED+TEN=NEST") == :gateau
  expect cake_for("LEND+SEED=LATER") == :battenberg  // It has two.
  expect cake_for("AB+A=AA") == :battenberg          // It has nine.
  expect cake_for("LATTE+TEN=LEASE") == :seed_cake   // It has ten.
}

test "the book leaves out repeats, nonsense, and sums that aren't from its trolley" {
  saved: List<Text> = [
    "SEED+TEN=NEST", "TEN+SEED=NEST", "SEED+TEN=NEST", "cake, please", "SEND+MORE=MONEY",
    "TEN+TEN=SEED", "TEN+NEST=SEED",
  ]

  book = Daybook.read(Trolley.deal(4), saved)
  expect book.entries.map(entry => entry.sum.text()) == ["SEED+TEN=NEST", "TEN+NEST=SEED"]
  expect Cake.all.map(cake => book.slices_of(cake)) == [1, 0, 0]
}

test "the goal is three gateaux, or as many as the trolley has" {
  expect goal_for(Trolley.deal(4)) == 3 and goal_for(Trolley.deal(7)) == 2
}
