import test_tabs { BrowserTab, css, open_blank_tab, open_tab, wait }
import ./cards/card_helpers { boxes }
import ./office/helpers { audit, open_trolley_four, pick, written }
import ./saves { StoredBook, store_book, store_box, store_digits }

with test_tabs

test "a link names its trolley" {
  tab = open_trolley_four()
  expect tab.is_visible("Trolley No. 4")
  expect tab.texts(css(".word")).join(" ") == "TEN USE LEND NEST SEED LATER LATTE LEASE SETTLE"
}

test "a trolley that doesn't exist gives way to today's" {
  set_time_limit(120s)
  tab = open_tab("/")
  todays = tab.texts(css(".word"))
  expect todays.size == 9
  for asked in ["0", "100000", "tea", ""] {
    tab.visit("/?trolley={asked}")
    expect tab.texts(css(".word")) == todays
  }
}

// The rules' tests run as native code, so this is what checks the deal in the page's JavaScript.
test "the page deals the first and last trolleys as it always did" {
  set_time_limit(120s)
  (number, words) = each(
    (1, "ERA COAT NEAT NOON SEAT SORT ERASE PAPER ERASER"),
    (99_999, "ACT SEA TEA EASE CHAIR ERASE STATE TASTE TREAT"),
  )
  expect open_tab("/?trolley={number}").texts(css(".word")).join(" ") == words
}

test "the day's trolley goes by the player's own date" {
  set_time_limit(120s)

  // It's just after 09:00 UTC on the first of March, which is the sixtieth day of play.
  (zone, number) = each(("UTC", 60), ("Pacific/Honolulu", 59))
  tab = open_blank_tab()
  tab.set_time_zone(zone)
  tab.visit("/")
  expect tab.is_visible("Trolley No. {number}")
}

test "what was saved on an earlier visit is still there" {
  tab = open_blank_tab()
  book = StoredBook { sums: ["TEN+SEED=NEST", "TEN+USE=LEND"], whispers: ["NEST+USE=LATER"] }
  store_book(tab, 4, book)
  store_box(tab, ["TEN-SEED-NEST"])
  store_digits(tab, "TEN-SEED-NEST", "7-98-")
  tab.visit("/?trolley=4")
  expect tab.texts(css(".helpings b")) == ["Gateau × 1", "Battenberg × 0", "Seed cake × 1"]
  expect tab.texts(css(".whisper")) == ["? + ? = LATER"]
  tab.click("Card box (1)")
  tab.click("TEN + SEED = NEST")
  expect boxes(tab) == "T9E8N7SE8E8DN7E8ST9"
}

test "words go on the slip, lined up on the right, and come off again" {
  tab = open_trolley_four()
  pick(tab, "SEED TEN NEST")
  expect written(tab) == ["SEED", "TEN", "NEST"]
  expect tab.texts(css(".lower .cell")) == ["", "", "", "T", "E", "N"]
  expect tab.texts(css(".word[aria-pressed=true]")) == ["TEN", "NEST", "SEED"]

  tab.click("Second word: rub out TEN")
  pick(tab, "USE")
  expect written(tab) == ["SEED", "USE", "NEST"]

  tab.click("Clear")
  expect written(tab) == ["", "", ""] and tab.is_disabled("Clear")
}

// The counts and answers in these tests come from a separate program that tries every permutation.
test "the audit works from the units to the left, and the stamp comes last" {
  tab = open_trolley_four()
  pick(tab, "SEED TEN")
  expect tab.is_disabled("Ring for an audit")
  pick(tab, "NEST")
  tab.click("Ring for an audit")
  expect tab.texts(css(".count")) == ["", "", "", "", "", "64"]
  wait(1200ms)
  expect tab.texts(css(".count")) == ["", "", "1", "12", "238", "64"]
  expect tab.count(css(".stamp")) == 0 and tab.count(css(".cell i")) == 0

  wait(1s)
  expect tab.texts(css(".stamp")) == ["Exactly one"]
  expect tab.texts(css(".answer")) == ["6882 + 987 = 7869"]
  expect tab.texts(css(".cell i")).join("") == "68829877869"
}

test "the audit stops at the column that can't balance" {
  tab = open_trolley_four()
  audit(tab, "NEST SEED LEASE")
  expect tab.texts(css(".count")) == ["", "", "", "", "0", "72"]
  expect tab.texts(css(".stamp")) == ["No solution"] and tab.count(css(".answer")) == 0
}

test "a sum with several solutions shows each in turn" {
  tab = open_trolley_four()
  audit(tab, "LEND SEED LATER")
  expect tab.texts(css(".stamp")) == ["Several"]
  expect tab.texts(css(".answer, .place")) == ["1796 + 8776 = 10572", "1 of 2"]
  tab.click("Previous solution")
  expect tab.texts(css(".answer, .place")) == ["1697 + 8667 = 10364", "2 of 2"]
  tab.click("Next solution")
  expect tab.texts(css(".place")) == ["1 of 2"]
}

test "changing the slip withdraws its audit, whether or not that has finished" {
  set_time_limit(120s)
  tab = open_trolley_four()
  pick(tab, "SEED TEN NEST")
  tab.click("Ring for an audit")
  wait(each(500ms, 5s))
  tab.click(each("LEND", "Total: rub out NEST", "Clear"))
  wait(5s)
  expect tab.count(css(".stamp, .count i, .cell i, .answer")) == 0
}

fn working(tab: BrowserTab) -> List<Text> {
  List.filled_by(tab.count(css(".letter")), at => {
    row = ".letter:nth-of-type({at + 1})"
    tab.texts(css("{row} .name, {row} .digit:not(.out)")).join("")
  })
}

test "the working strikes out digits as the columns rule them out" {
  tab = open_trolley_four()
  expect tab.is_visible("Specimen")
  pick(tab, "LEND SEED LATER")
  any = "0123456789"
  expect working(tab)
    == ["D{any}", "R{any}", "N{any}", "E{any}", "T{any}", "L123456789", "S123456789", "A{any}"]

  // D + D ends in R, so R is even, and D isn't zero.
  tab.click("Ring for an audit")
  expect working(tab)[..3] == ["D123456789", "R02468", "N{any}"]

  // The two solutions are 1796 + 8776 = 10572 and 1697 + 8667 = 10364.
  wait(3s)
  expect working(tab) == ["D67", "R24", "N9", "E67", "T35", "L1", "S8", "A0"]
  expect tab.count(css(".digit circle")) == 4
}

test "the office and a card fit a small phone, even with the longest words" {
  set_time_limit(120s)
  tab = open_tab("/?trolley=6")
  tab.resize(340, 700)
  audit(tab, "CELLAR FEAST ERASER")
  expect not tab.overflows_horizontally(css("html"))
  for target in [".slip", ".shelves", ".bubble", ".book table"] { expect fits(tab, target, 340.0) }
  tab.click("Its puzzle card")
  for target in [".stack-of-words", ".keypad"] { expect fits(tab, target, 340.0) }
}

// The page clips what overflows it, so each part has to be measured by itself.
fn fits(tab: BrowserTab, target: Str, width: F64) -> Bool {
  box = tab.bounding_box(css(target))
  box.x >= 0.0 and box.x + box.width <= width
}

test "the game goes on when the browser won't save" {
  tab = open_trolley_four()
  tab.set_storage_full(true)
  audit(tab, "SEED TEN NEST")
  audit(tab, "NEST USE LATER")
  expect tab.is_visible("Gateau × 2") and tab.is_visible("Card box (2)")
}

test "clicking about at random breaks nothing" {
  set_time_limit(180s)
  open_tab(each("/?trolley=4", "/?card=SEND-MORE-MONEY")).run_random_steps(80)
}

test "the solutions turn the way that the arrows point, and wrap round" {
  tab = open_trolley_four()
  audit(tab, "TEN USE LEND")
  tab.click("Previous solution")
  expect tab.texts(css(".place")) == ["26 of 26"]
  for _ in 0..2 { tab.click("Next solution") }
  expect tab.texts(css(".place")) == ["2 of 26"]
}

test "the red band lies over the column that failed" {
  set_time_limit(120s)
  tab = open_trolley_four()
  audit(tab, "SEED USE NEST")
  (band, zero) = (tab.bounding_box(css(".band.failed")), tab.bounding_box(css(".zero")))
  expect (band.x - zero.x).abs() < 1.0 and (band.width - zero.width).abs() < 1.0
}
