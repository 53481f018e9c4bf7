import test_tabs { BrowserTab, css, open_blank_tab, open_tab }
import ./cards/card_helpers { boxes, progress_line, type_keys }
import ./office/helpers { audit, open_trolley_four }
import ./saves { StoredBook, store_book, store_box, store_digits }

with test_tabs

test "README.md's example runs as shown" {
  tab = open_trolley_four()
  audit(tab, "TEN USE LEND")
  expect tab.texts(css(".stamp, .place")) == ["1 of 26", "Several"]
  expect tab.is_visible("Seed cake × 1")
  audit(tab, "SEED TEN NEST")
  expect tab.texts(css(".count i")).reversed() == ["64", "238", "12", "1"]
  expect tab.texts(css(".stamp, .answer")) == ["6882 + 987 = 7869", "Exactly one"]
  tab.click("Its puzzle card")
  tab.click("Copy a link for a friend")
  expect (tab.copied() else "").ends_with("/?card=SEED-TEN-NEST")

  friend = open_tab("/?card=SEED-TEN-NEST", browser: "friend")
  expect boxes(friend) == "SEEDTENNEST"
  type_keys(friend, "s6e8d2t9n7")
  expect progress_line(friend) == "It balances. The gateau is yours."
}

test "a link names its trolley" {
  tab = open_trolley_four()
  expect tab.is_visible("Trolley No. 4")
  expect tab.texts(css(".word")).join(" ") == "TEN USE LEND NEST SEED LATER LATTE LEASE SETTLE"
}

test "a trolley that doesn't exist gives way to today's" {
  set_time_limit(120s)
  tab = open_tab("/")
  todays = tab.texts(css(".word"))
  expect todays.size == 9
  for asked in ["0", "100000", "tea", ""] {
    tab.visit("/?trolley={asked}")
    expect tab.texts(css(".word")) == todays
  }
}

// The rules' tests run as native code, so this is what checks the deal in the page's JavaScript.
test "the page deals the first and last trolleys as it always did" {
  set_time_limit(120s)
  (number, words) = each(
    (1, "ERA COAT NEAT NOON SEAT SORT ERASE PAPER ERASER"),
    (99_999, "ACT SEA TEA EASE CHAIR ERASE STATE TASTE TREAT"),
  )
  expect open_tab("/?trolley={number}").texts(css(".word")).join(" ") == words
}

test "the day's trolley goes by the player's own date" {
  set_time_limit(120s)

  // It's just after 09:00 UTC on the first of March, which is the sixtieth day of play.
  (zone, number) = each(("UTC", 60), ("Pacific/Honolulu", 59))
  tab = open_blank_tab()
  tab.set_time_zone(zone)
  tab.visit("/")
  expect tab.is_visible("Trolley No. {number}")
}

test "what was saved on an earlier visit is still there" {
  tab = open_blank_tab()
  book = StoredBook { sums: ["TEN+SEED=NEST", "TEN+USE=LEND"], whispers: ["NEST+USE=LATER"] }
  store_book(tab, 4, book)
  store_box(tab, ["TEN-SEED-NEST"])
  store_digits(tab, "TEN-SEED-NEST", "7-98-")
  tab.visit("/?trolley=4")
  expect tab.texts(css(".helpings b")) == ["Gateau × 1", "Battenberg × 0", "Seed cake × 1"]
  expect tab.texts(css(".whisper")) == ["? + ? = LATER"]
  tab.click("Card box (1)")
  tab.click("TEN + SEED = NEST")
  expect boxes(tab) == "T9E8N7SE8E8DN7E8ST9"
}

test "the office and a card fit a small phone, even with the longest words" {
  set_time_limit(120s)
  tab = open_tab("/?trolley=6")
  tab.resize(340, 700)
  audit(tab, "CELLAR FEAST ERASER")
  expect not tab.overflows_horizontally(css("html"))
  for target in [".slip", ".shelves", ".bubble", ".book table"] { expect fits(tab, target, 340.0) }
  tab.click("Its puzzle card")
  for target in [".stack-of-words", ".keypad"] { expect fits(tab, target, 340.0) }
}

// The page clips what overflows it, so each part has to be measured by itself.
fn fits(tab: BrowserTab, target: Str, width: F64) -> Bool {
  box = tab.bounding_box(css(target))
  box.x >= 0.0 and box.x + box.width <= width
}

test "clicking about at random breaks nothing" {
  set_time_limit(180s)
  open_tab(each("/?trolley=4", "/?card=SEND-MORE-MONEY")).run_random_steps(80)
}
