// Work that the browser wouldn't save lasts until the page is closed or reloaded.
import test_tabs { css, wait }
import ./cards/card_helpers { boxes, open_box, open_money, type_keys }
import ./office/helpers { audit, day_book, open_trolley_four, pick, wheel_in }
import ./page_helpers { warning }
import ./saves { StoredBook, store_book, store_box }

with test_tabs

test "with storage full, cake, hints and digits outlast a tour, and are saved once there's room" {
  set_time_limit(120s)
  tab = open_trolley_four()
  tab.set_storage_full(true)
  audit(tab, "TEN USE LEND")
  audit(tab, "SEED TEN NEST")
  tab.click("Ask Dot for a hint")
  expect tab.is_visible(warning)
  tab.click("Its puzzle card")
  type_keys(tab, "d2t9")
  expect boxes(tab) == "SEED2T9ENNEST9"
  open_box(tab)
  wheel_in(tab, 5)
  expect day_book(tab) == [] and tab.count(css(".whisper")) == 0

  wheel_in(tab, 4)
  expect day_book(tab) == ["SEED + TEN = NEST", "TEN + USE = LEND"]
  expect tab.texts(css(".book tbody td:nth-child(3)")) == ["1", "26"]
  expect tab.texts(css(".helpings b")) == ["Gateau × 1", "Battenberg × 0", "Seed cake × 1"]
  expect tab.texts(css(".whisper")) == ["? + ? = LATER"]
  open_box(tab)
  tab.click("SEED + TEN = NEST")
  expect boxes(tab) == "SEED2T9ENNEST9" and tab.is_visible(warning)

  tab.click("The office")
  tab.set_storage_full(false)
  audit(tab, "TEN USE SEED")
  tab.reload()
  expect day_book(tab) == ["TEN + USE = SEED", "SEED + TEN = NEST", "TEN + USE = LEND"]
  expect tab.texts(css(".whisper")) == ["? + ? = LATER"]
}

test "an audit that's left for another trolley is paid to its own, whether or not it's saved" {
  set_time_limit(120s)
  tab = open_trolley_four()
  tab.set_storage_full(each(true, false))
  audit(tab, "TEN USE LEND")
  tab.click("Clear")
  pick(tab, "SEED TEN NEST")
  tab.click("Ring for an audit")
  wheel_in(tab, 5)

  // The player is back, and takes a hint, either before the stamp comes or after it.
  wait(each(0s, 3s))
  expect day_book(tab) == []
  tab.back()
  is_full = each(true, false)
  tab.set_storage_full(is_full)
  tab.click("Ask Dot for a hint")
  wait(3s)
  expect tab.is_visible("Card box (1)")
  if not is_full { tab.reload() }
  expect day_book(tab) == ["SEED + TEN = NEST", "TEN + USE = LEND"]
  expect tab.texts(css(".whisper")) == ["? + ? = LATER"]
}

test "unsaved work is joined with another tab's, and nothing that both found counts twice" {
  set_time_limit(120s)
  tab = open_trolley_four()
  tab.set_storage_full(true)
  for words in ["SEED TEN NEST", "SEED LEND LATTE"] { audit(tab, words) }
  tab.click("Ask Dot for a hint")
  tab.set_storage_full(false)

  other = open_trolley_four()
  for words in ["TEN SEED NEST", "TEN USE LEND"] { audit(other, words) }
  other.click("Ask Dot for a hint")
  expect day_book(tab) == ["SEED + LEND = LATTE", "TEN + USE = LEND", "TEN + SEED = NEST"]
  expect tab.texts(css(".whisper")) == ["? + ? = LATER"] and tab.is_visible("Card box (2)")

  audit(tab, "NEST LEND LATER")
  expect day_book(other) == day_book(tab) and day_book(other).size == 4
  expect other.texts(css(".whisper")) == ["? + ? = LATER"] and other.is_visible("Card box (3)")
}

test "a card's unsaved digits stand against another tab's, until they've been saved" {
  (tab, other) = (open_money(), open_money())
  tab.set_storage_full(true)
  tab.press("7")
  tab.set_storage_full(false)
  other.press("3")
  expect boxes(tab) == "SEND7MOREMONEY" and boxes(other) == "SEND3MOREMONEY"
  type_keys(tab, "y2")
  expect boxes(other) == "SEND7MOREMONEY2"
  other.press("4")
  expect boxes(tab) == "SEND4MOREMONEY2"
}

test "the third gateau brings the receipt, whether or not it's saved" {
  set_time_limit(120s)
  tab = open_trolley_four()
  tab.set_storage_full(true)
  for words in ["SEED TEN NEST", "NEST USE LATER"] { audit(tab, words) }
  expect tab.is_visible("Gateau × 2") and tab.is_visible("Card box (2)")
  open_box(tab)
  tab.click("The office")
  tab.set_storage_full(each(true, false))
  audit(tab, "NEST LEND LATER")
  wait(2s)
  expect tab.is_visible("Stay here")
}

test "a save builds on another tab's, even one that this tab hasn't heard of" {
  tab = open_trolley_four()
  store_book(tab, 4, StoredBook { sums: ["TEN+USE=LEND"] }, is_heard: false)
  store_box(tab, ["SEND-MORE-MONEY"], is_heard: false)
  audit(tab, "SEED TEN NEST")
  expect tab.stored(:local, "trolley-4")
    == `{"sums":["TEN+USE=LEND","SEED+TEN=NEST"],"whispers":[]}`
  expect tab.stored(:local, "cards") == `{"codes":["SEND-MORE-MONEY","SEED-TEN-NEST"]}`
}

test "a dismissed warning stays away for the same work, and comes back for other work" {
  set_time_limit(120s)
  tab = open_money()
  tab.set_storage_full(true)
  tab.press("7")
  tab.click("Dismiss")
  tab.press("3")
  expect not tab.is_visible(warning)
  wheel_in(tab, 4)
  tab.click("Ask Dot for a hint")
  expect tab.is_visible(warning)
}

test "the warning goes when another tab has saved all that was waiting" {
  set_time_limit(120s)
  (tab, other) = (open_trolley_four(), open_trolley_four())
  tab.set_storage_full(true)
  audit(tab, "SEED TEN NEST")
  tab.set_storage_full(false)
  expect tab.is_visible(warning)
  audit(other, "SEED TEN NEST")
  expect not tab.is_visible(warning)
}

test "a toast doesn't cover the warning" {
  set_time_limit(120s)
  tab = open_money()
  tab.set_storage_full(true)
  tab.press("7")
  tab.click("Copy a link for a friend")
  for width in [320, 768, 821, 1280] {
    tab.resize(width, 800)
    expect not tab.bounding_box(css(".toast")).overlaps(tab.bounding_box(css(".unsaved")))
  }
}
