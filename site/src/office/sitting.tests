import random
import test_tabs { css, open_tab, wait }
import ./helpers { open_trolley_four, pick, written }

with test_tabs

// These counts come from a separate program that tries every permutation.
const sums: List<(Text, Int)> = [
  ("SEED TEN NEST", 1), ("TEN SEED NEST", 1), ("NEST USE LATER", 1), ("LEND SEED LATER", 2),
  ("SEED LEND LATER", 2), ("TEN USE LEND", 26), ("TEN USE SEED", 0), ("NEST SEED LEASE", 0),
]

type Ending = wait_for_stamp | pick_a_word | rub_out | clear | copy_from_book | reload

fn stamp_for(solutions: Int) -> Text {
  if solutions == 0 { "No solution" } else if solutions == 1 { "Exactly one" } else { "Several" }
}

// No time passes between one audit's ending and the next bell, so a withdrawn audit that was still
// running would be seen to stamp or pay for the wrong sum.
test "over a run of audits, just those that were stamped are paid, and each only once" {
  set_time_limit(180s)
  tab = open_trolley_four()
  var rng = random.new(each(1, 2, 3)), book = List<Text>(), cards = 0
  var endings = Ending.all.flat_map(ending => [ending, :wait_for_stamp])
  rng.shuffle(edit endings)
  for ending in [Ending.wait_for_stamp] + endings {
    (text, solutions) = sums[rng.below(sums.size)]
    if tab.is_enabled("Clear") { tab.click("Clear") }
    pick(tab, text)
    tab.click("Ring for an audit")
    wait(500ms)
    expect tab.count(css(".stamp")) == 0
    match ending {
      :wait_for_stamp => {
        wait(2s)
        expect written(tab).join(" ") == text and tab.texts(css(".stamp")) == [stamp_for(solutions)]
        words = written(tab)
        swapped = "{words[1]} + {words[0]} = {words[2]}"
        entry = "{words[0]} + {words[1]} = {words[2]}"
        if not book.has(entry) and not book.has(swapped) {
          book.insert(0, entry)
          if solutions == 1 { cards += 1 }
        }
      }
      :pick_a_word => pick(tab, "SETTLE")
      :rub_out => tab.click(css(".line.upper"))
      :clear => tab.click("Clear")
      :copy_from_book => tab.click(book[0])
      :reload => tab.reload()
    }

    expect ending == :wait_for_stamp or tab.count(css(".stamp, .count i, .answer")) == 0
    expect tab.texts(css(".again")) == book
    expect tab.is_visible("Gateau × {cards}") and tab.is_visible("Card box ({cards})")
  }
}

test "an audit that's left for the card box still earns its cake and a card that opens" {
  tab = open_trolley_four()
  pick(tab, "TEN SEED NEST")
  tab.click("Ring for an audit")
  tab.click("Card box (0)")
  wait(3s)
  tab.click("TEN + SEED = NEST")
  friend = open_tab(tab.address(), browser: "friend")
  expect friend.texts(css(".box b")).join("") == "TENSEEDNEST"
  tab.click("The office")
  expect tab.is_visible("Gateau × 1")
}
