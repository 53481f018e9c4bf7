import random
import test_tabs { BrowserTab, css, open_blank_tab, open_tab }
import ../office/helpers { audit, open_trolley_four }
import ../saves { StoredHelp, store_box, store_help }
import ./card_helpers {
  answer, ask, boxes, cell, counts, open_money, progress_line, strikes, type_keys,
}

with test_tabs

test "strikes cost nothing, and a reveal leaves seed cake even after Start again" {
  tab = open_money()
  tab.click(cell("E", 3))
  type_keys(tab, answer)
  expect progress_line(tab) == "It balances. The gateau is yours."
    and tab.is_visible(css(".gateau"))
  expect counts(tab) == "0 hints · 0 reveals"

  tab.click("Start again")
  for _ in 0..2 { tab.click("Reveal a letter") }
  tab.click("Start again")
  tab.reload()
  expect boxes(tab) == "SENDMOREMONEY" and strikes(tab) == "S0 M0"
  type_keys(tab, answer)
  expect progress_line(tab) == "It balances. The seed cake is yours."
  expect counts(tab) == "0 hints · 2 reveals" and tab.is_visible(css(".seed_cake"))
}

test "unsaved help and another tab's both count, and what they share counts once" {
  (tab, other) = (open_money(), open_money())
  tab.click("Reveal a letter")
  tab.set_storage_full(true)
  for _ in 0..2 { tab.click("Reveal a letter") }
  tab.set_storage_full(false)
  other.click("Reveal a letter")
  expect counts(tab) == "0 hints · 4 reveals" and counts(other) == "0 hints · 2 reveals"

  // A second failed save doesn't count the other tab's again.
  tab.set_storage_full(true)
  tab.click("Start again")
  expect counts(tab) == "0 hints · 4 reveals"
  tab.set_storage_full(false)
  tab.press("3")
  expect counts(tab) == "0 hints · 4 reveals" and counts(other) == counts(tab)
}

test "a change keeps the help that this tab hadn't heard of" {
  tab = open_money()
  store_help(tab, "SEND-MORE-MONEY", StoredHelp { hints: 2 }, is_heard: false)
  (button, expected) = each(
    ("7", "2 hints · 0 reveals"),
    ("Start again", "2 hints · 0 reveals"),
    ("Reveal a letter", "2 hints · 1 reveal"),
  )
  tab.click(button)
  tab.reload()
  expect counts(tab) == expected
}

test "help counts on a sum either way up, and each way up keeps its own digits" {
  set_time_limit(120s)
  tab = open_trolley_four()
  audit(tab, "SEED TEN NEST")
  tab.click("Its puzzle card")
  tab.click("Reveal a letter")
  tab.click("The office")
  audit(tab, "TEN SEED NEST")
  tab.click("Its puzzle card")
  expect boxes(tab) == "TENSEEDNEST" and counts(tab) == "0 hints · 1 reveal"

  other = open_tab("/?card=SEED-TEN-NEST")
  ask(tab)
  for one in [tab, other] {
    expect counts(one) == "1 hint · 1 reveal"
    one.reload()
    expect counts(one) == "1 hint · 1 reveal"
  }

  type_keys(tab, "t9e8n7s6d2")
  expect progress_line(tab) == "It balances. The seed cake is yours."
  expect boxes(other) == "SEED2TENNEST" and strikes(other) == "N0 T0 S0"
}

test "help that an earlier visit saved each way up counts once on both" {
  set_time_limit(120s)
  tab = open_blank_tab()
  store_help(tab, "SEED-TEN-NEST", StoredHelp { hints: 1 })
  store_help(tab, "TEN-SEED-NEST", StoredHelp { reveals: 1 })
  for code in ["SEED-TEN-NEST", "TEN-SEED-NEST", "SEED-TEN-NEST", "TEN-SEED-NEST"] {
    tab.visit("/?card={code}")
    expect counts(tab) == "1 hint · 1 reveal"
    tab.click("Start again")
    expect counts(tab) == "1 hint · 1 reveal"
  }
}

test "a sum that's the same either way up counts its help once" {
  tab = open_tab("/?card=ACE-ACE-EGG")
  tab.click("Reveal a letter")
  expect counts(tab) == "0 hints · 1 reveal"
  tab.reload()
  expect counts(tab) == "0 hints · 1 reveal"
}

test "the cake goes by help on the other way up that this tab hadn't heard of" {
  tab = open_tab("/?card=TEN-SEED-NEST")
  store_help(tab, "SEED-TEN-NEST", StoredHelp { hints: 1 }, is_heard: false)
  type_keys(tab, "t9e8n7s6d2")
  expect progress_line(tab) == "It balances. The Battenberg is yours."
}

// Each card, with the number of its sum. The last shares its total with the first two.
const cards: List<(Text, Int)> = [
  ("NEST-LEND-LATER", 0), ("LEND-NEST-LATER", 0), ("ACE-ACE-EGG", 1), ("NEST-USE-LATER", 2),
]

type Step = hint | reveal_a_letter | fill_or_free_storage | another_tab_reveals

// This goes by way of the box, since loading the page would lose what's unsaved.
fn turn_to(tab: BrowserTab, code: Str, is_full: Bool) {
  tab.set_storage_full(false)
  store_box(tab, [code])
  tab.set_storage_full(is_full)
  tab.click("Card box (1)")
  tab.click(css(".filed"))
}

test "over a run of play, each card counts all the help that was taken on its sum, once" {
  set_time_limit(180s)
  var rng = random.new(each(1, 2, 3)), taken = List.filled(3, Help {}), is_full = false
  var steps = Step.all[..] + Step.all + Step.all
  rng.shuffle(edit steps)
  tab = open_tab("/?box")
  for step in steps {
    (code, sum) = cards[rng.below(cards.size)]
    match step {
      :hint | :reveal_a_letter => {
        turn_to(tab, code, is_full)
        tab.click("Start again")
        if step == :hint { ask(tab) } else { tab.click("Reveal a letter") }
        if step == :hint { taken[sum].hints += 1 } else { taken[sum].reveals += 1 }
      }
      :fill_or_free_storage => is_full = not is_full
      :another_tab_reveals => {
        tab.set_storage_full(false)
        other = open_tab("/?card={code}")
        for button in ["Start again", "Reveal a letter"] { other.click(button) }
        other.close()
        taken[sum].reveals += 1
      }
    }

    for (shown, its_sum) in cards {
      turn_to(tab, shown, is_full)
      numbers = counts(tab).words().list().filter_map(it => it.to_int())
      expect numbers == [taken[its_sum].hints, taken[its_sum].reveals]
    }
  }
}
