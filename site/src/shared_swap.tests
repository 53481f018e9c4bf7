// A swap that meets full storage, another tab, or an audit that was left running.
import json
import test_tabs { css, wait }
import ./office/helpers {
  audit, choose_to_swap, day_book, dot_says, offers_no_swap, open_trolley_four, pick, shelves, swap,
  wheel_in, written,
}
import ./saves { StoredBook, StoredSwap, store_book }

with test_tabs

const scone = StoredSwap { old_word: "SETTLE", new_word: "SCONE" }

test "with storage full, a swap lasts on its own trolley, and is saved with the next sum" {
  set_time_limit(120s)
  tab = open_trolley_four()
  tab.set_storage_full(true)
  swap(tab, "SETTLE", "SCONE")
  audit(tab, "NEST TEN SCONE")
  wheel_in(tab, 5)
  expect shelves(tab) == "ART EEL CAKE LACE LARD LOAD ADDER BREAD ORDER"
  expect dot_says(tab).starts_with("These words make 7 sums") and tab.is_visible("Swap a word")

  wheel_in(tab, 4)
  expect shelves(tab).ends_with("SCONE*") and tab.is_visible("Gateau × 1")
  tab.set_storage_full(false)
  audit(tab, "TEN USE LEND")
  tab.reload()
  expect shelves(tab).ends_with("SCONE*")
  expect day_book(tab) == ["TEN + USE = LEND", "NEST + TEN = SCONE"]
}

test "with storage full, a saved swap can be put back, and stays put back" {
  set_time_limit(120s)
  tab = open_trolley_four()
  swap(tab, "SETTLE", "SCONE")
  tab.set_storage_full(true)
  tab.click("Put it back")
  tab.click("Card box (0)")
  tab.click("The office")
  expect shelves(tab).ends_with("SETTLE")
  tab.set_storage_full(false)
  tab.click("Ask Dot for a hint")
  tab.reload()
  expect shelves(tab).ends_with("SETTLE") and offers_no_swap(tab)
}

test "a swap or a putting back reaches another tab, and clears its slip and its audit" {
  set_time_limit(120s)
  (first, second) = (open_trolley_four(), open_trolley_four())
  pick(second, "SETTLE")
  swap(first, "SETTLE", "SCONE")
  expect shelves(second) == "TEN USE LEND NEST SEED LATER LATTE LEASE SCONE*"
  expect written(second) == ["", "", ""]

  pick(second, "NEST TEN SCONE")
  second.click("Ring for an audit")
  first.click("Put it back")
  wait(5s)
  expect shelves(second).ends_with("SETTLE") and written(second) == ["", "", ""]
  expect day_book(second) == [] and second.is_visible("Card box (0)")

  // Nothing else that's saved touches the slip.
  pick(second, "SETTLE")
  audit(first, "TEN USE LEND")
  expect written(second) == ["SETTLE", "", ""] and offers_no_swap(second)
}

test "Dot turns a swap down if another tab has swapped or played first, heard or not" {
  set_time_limit(120s)
  tab = open_trolley_four()
  choose_to_swap(tab, "SEED")
  tab.type("Put on", "cake")
  (saved, why) = each(
    (StoredBook { swap: scone }, "one swap at a time"),
    (StoredBook { sums: ["SEED+TEN=NEST"] }, "fixed"),
  )
  store_book(tab, 4, saved, is_heard: each(true, false))
  tab.click("Swap")
  expect tab.has_text(css(".dot-says"), why)
    and tab.stored(:local, "trolley-4") == json.encode(saved)
}

test "a word can't be put back once another tab has played, even unheard" {
  set_time_limit(120s)
  tab = open_trolley_four()
  swap(tab, "SETTLE", "SCONE")
  store_book(tab, 4, StoredBook { sums: ["NEST+TEN=SCONE"], swap: scone }, is_heard: false)
  tab.click("Put it back")
  expect tab.is_visible("Play has begun, love, so the words are fixed.")
  expect shelves(tab).ends_with("SCONE*") and tab.is_visible("Gateau × 1")
}

test "a hint goes by the newest words, even if this tab hasn't heard of them" {
  set_time_limit(120s)
  tab = open_trolley_four()
  treat = StoredSwap { old_word: "NEST", new_word: "TREAT" }
  store_book(tab, 4, StoredBook { swap: treat }, is_heard: false)
  tab.click("Ask Dot for a hint")
  expect tab.texts(css(".whisper")) == ["? + ? = LATTE"]
}

test "an audit that was left running is paid just if its words are still on the trolley" {
  set_time_limit(120s)
  tab = open_trolley_four()
  pick(tab, "SEED TEN NEST")
  tab.click("Ring for an audit")
  tab.click("Card box (0)")
  tab.click("The office")
  (old_word, paid) = each(("SEED", 0), ("SETTLE", 1))
  swap(tab, old_word, "CAKE")
  wait(5s)
  expect day_book(tab).size == paid and tab.is_visible("Card box ({paid})")
  if paid == 0 { tab.click("Put it back") }
  expect day_book(tab).size == paid and offers_no_swap(tab) == (paid == 1)
}

test "an unsaved swap gives way to another tab's play, unless that would lose its own gateau" {
  set_time_limit(120s)
  (tab, other) = (open_trolley_four(), open_trolley_four())
  tab.set_storage_full(true)
  swap(tab, "SETTLE", "SCONE")
  has_won = each(true, false)
  if has_won { audit(tab, "NEST TEN SCONE") }
  tab.set_storage_full(false)
  audit(other, "SEED TEN NEST")
  audit(tab, "TEN USE LEND")
  for one in [tab, other] {
    expect shelves(one).ends_with(if has_won { "SCONE*" } else { "SETTLE" })
    expect one.is_visible(if has_won { "Gateau × 2" } else { "Gateau × 1" })
  }
}
