import ../helpers { swap_of }

fn four() -> Trolley { Trolley.deal(4) }

// Each of `work` is a sum, a hint such as "?NEST+USE=LATER", or a swap such as "SCONE for SETTLE".
fn after(work: [Str]) -> Progress {
  var progress = Progress {}
  for text in work {
    if text.contains(" for ") {
      progress.make_swap(four(), swap_of(text)) catch _ { panic("{text} was turned down") }
    } else if text.strip_prefix("?") is some(hinted) {
      progress.whispers.push(hinted)
    } else {
      progress.sums.push(text)
    }
  }

  progress
}

fn last_word(progress: Progress) -> Text { trolley_after(four(), progress.swap).words[8].text() }

test "a trolley has one swap at a time, and putting it back allows another" {
  var progress = after(["SCONE for SETTLE"])
  expect progress.make_swap(four(), swap_of("CAKE for SEED")) fails Refusal.has_a_swap
  expect last_word(progress) == "SCONE"
  progress.put_back(four())
  expect progress == Progress {}
  progress.make_swap(four(), swap_of("TREAT for SETTLE"))
  expect last_word(progress) == "TREAT"
}

test "a sum or a hint fixes the words" {
  play = each("TEN+USE=SEED", "?NEST+USE=LATER")
  var dealt = after([play]), swapped = after(["SCONE for SETTLE", play])
  expect dealt.make_swap(four(), swap_of("SCONE for SETTLE")) fails Refusal.play_has_begun
  expect swapped.put_back(four()) fails Refusal.play_has_begun
  expect last_word(dealt) == "SETTLE" and last_word(swapped) == "SCONE"
}

test "a saved swap that Dot would have turned down is ignored" {
  (old_word, new_word) =
    each(("SETTLE", "ZEBRA"), ("SETTLE", "NEST"), ("CAKE", "SCONE"), ("SETTLE", "sc one"), ("", ""))
  expect trolley_after(four(), SavedSwap { old_word, new_word }) == four()
}

test "a swap is saved in this form, and a trolley with none is saved as it always was" {
  expect json.encode(after([])) == `{"sums":[],"whispers":[]}`
  expect json.encode(after(["SCONE for SETTLE"]))
    == `{"sums":[],"whispers":[],"swap":{"old_word":"SETTLE","new_word":"SCONE"}}`
}

fn last_word_joined(saved: [Str], unsaved: [Str], shared: [Str] = []) -> Text {
  last_word(joined(four(), after(saved), after(unsaved), after(shared)))
}

const scone = "SCONE for SETTLE"
const treat = "TREAT for SETTLE"

test "before play, a join takes the swap of the tab that changed it, or else the unsaved one" {
  expect last_word_joined([], [scone]) == "SCONE"
  expect last_word_joined([scone], []) == "SCONE"
  expect last_word_joined([scone], [], shared: [scone]) == "SETTLE"
  expect last_word_joined([], [scone], shared: [scone]) == "SETTLE"
  expect last_word_joined([treat], [scone]) == "SCONE"
}

test "play in either tab fixes the words for both" {
  play = each("TEN+USE=SEED", "?NEST+USE=LATER")
  expect last_word_joined([play], [scone]) == "SETTLE"
  expect last_word_joined([scone], [play]) == "SETTLE"
  expect last_word_joined([scone, play], [], shared: [scone]) == "SCONE"
  expect last_word_joined([], [scone, play], shared: [scone]) == "SCONE"
}

test "if both have played, the saved words stand, unless only the unsaved ones lose nothing" {
  expect last_word_joined(["TEN+USE=LEND"], [scone, "SEED+TEN=NEST"]) == "SETTLE"
  expect last_word_joined(["TEN+USE=LEND"], [scone, "NEST+TEN=SCONE"]) == "SCONE"
  expect last_word_joined(["TEN+USE=LEND"], [scone, "?NEST+TEN=SCONE"]) == "SCONE"
  expect last_word_joined(["LATTE+LEASE=SETTLE"], [scone, "NEST+TEN=SCONE"]) == "SETTLE"
}
