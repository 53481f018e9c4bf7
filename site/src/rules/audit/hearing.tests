import ../helpers { sum_of }

// What the player sees after each step: the ways that are left, or else the stamp.
fn watched(text: Str) -> List<Text> {
  var hearing = Hearing(Audit.of(sum_of(text))), seen = List<Text>()
  while not hearing.is_over {
    expect hearing.answer() is none
    hearing.go_on()
    seen.push(hearing.verdict()?.name else "{hearing.latest()?.ways else -1}")
  }

  seen
}

test watched {
  "SEED+TEN=NEST"   => ["64", "238", "12", "1", "exactly_one"]
  "A+A=CB"          => ["9", "5", "several"]
  "NEST+SEED=LEASE" => ["72", "0", "no_solution"]
  "A+B=A"           => ["0", "no_solution"]
}

test "turning through the solutions shows each once, and comes back to the first" {
  var hearing = Hearing(Audit.of(sum_of("TWO+TWO=FOUR"))), shown = List<Key>()
  while not hearing.is_over { hearing.go_on() }
  step = each(1, -1)
  for _ in 0..8 {
    shown.push(hearing.answer() else panic("it has seven"))
    hearing.turn_answer(step)
  }

  expect Set.of(shown[..7]) == hearing.audit.answers and shown[7] == shown[0]
}
