// Work that the browser wouldn't save lasts until the page is closed or reloaded.
import random
import test_tabs { BrowserTab, css, open_blank_tab, wait }
import ./cards/card_helpers { boxes, open_money, type_keys }
import ./office/helpers { audit, day_book, open_trolley_four, pick, wheel_in }
import ./page_helpers { warning }
import ./saves { StoredBook, store_book, store_box }

with test_tabs

fn open_box(tab: BrowserTab) { tab.click(css("a[href='?box']")) }

test "with storage full, cake, hints and digits outlast a tour, and are saved once there's room" {
  set_time_limit(120s)
  tab = open_trolley_four()
  tab.set_storage_full(true)
  audit(tab, "TEN USE LEND")
  audit(tab, "SEED TEN NEST")
  tab.click("Ask Dot for a hint")
  expect tab.is_visible(warning)
  tab.click("Its puzzle card")
  type_keys(tab, "d2")
  open_box(tab)
  wheel_in(tab, 5)
  expect day_book(tab) == [] and tab.count(css(".whisper")) == 0

  wheel_in(tab, 4)
  expect day_book(tab) == ["SEED + TEN = NEST", "TEN + USE = LEND"]
  expect tab.texts(css(".book tbody td:nth-child(3)")) == ["1", "26"]
  expect tab.texts(css(".helpings b")) == ["Gateau × 1", "Battenberg × 0", "Seed cake × 1"]
  expect tab.texts(css(".whisper")) == ["? + ? = LATER"]
  open_box(tab)
  tab.click("SEED + TEN = NEST")
  expect boxes(tab) == "SEED2TENNEST" and tab.is_visible(warning)

  tab.click("The office")
  tab.set_storage_full(false)
  audit(tab, "TEN USE SEED")
  tab.reload()
  expect day_book(tab) == ["TEN + USE = SEED", "SEED + TEN = NEST", "TEN + USE = LEND"]
  expect tab.texts(css(".whisper")) == ["? + ? = LATER"]
}

test "an audit that's left for another trolley is paid to its own, whether or not it's saved" {
  set_time_limit(120s)
  tab = open_trolley_four()
  tab.set_storage_full(each(true, false))
  audit(tab, "TEN USE LEND")
  tab.click("Clear")
  pick(tab, "SEED TEN NEST")
  tab.click("Ring for an audit")
  wheel_in(tab, 5)

  // The player is back, and takes a hint, either before the stamp comes or after it.
  wait(each(0s, 3s))
  expect day_book(tab) == []
  tab.back()
  is_full = each(true, false)
  tab.set_storage_full(is_full)
  tab.click("Ask Dot for a hint")
  wait(3s)
  expect tab.is_visible("Card box (1)")
  if not is_full { tab.reload() }
  expect day_book(tab) == ["SEED + TEN = NEST", "TEN + USE = LEND"]
  expect tab.texts(css(".whisper")) == ["? + ? = LATER"]
}

test "unsaved work is joined with another tab's, and nothing that both found counts twice" {
  set_time_limit(120s)
  tab = open_trolley_four()
  tab.set_storage_full(true)
  for words in ["SEED TEN NEST", "SEED LEND LATTE"] { audit(tab, words) }
  tab.click("Ask Dot for a hint")
  tab.set_storage_full(false)

  other = open_trolley_four()
  for words in ["TEN SEED NEST", "TEN USE LEND"] { audit(other, words) }
  other.click("Ask Dot for a hint")
  expect day_book(tab) == ["SEED + LEND = LATTE", "TEN + USE = LEND", "TEN + SEED = NEST"]
  expect tab.texts(css(".whisper")) == ["? + ? = LATER"] and tab.is_visible("Card box (2)")

  audit(tab, "NEST LEND LATER")
  expect day_book(other) == day_book(tab) and day_book(other).size == 4
  expect other.texts(css(".whisper")) == ["? + ? = LATER"] and other.is_visible("Card box (3)")
}

test "a card's unsaved digits stand against another tab's, until they've been saved" {
  (tab, other) = (open_money(), open_money())
  tab.set_storage_full(true)
  tab.press("7")
  tab.set_storage_full(false)
  other.press("3")
  expect boxes(tab) == "SEND7MOREMONEY" and boxes(other) == "SEND3MOREMONEY"
  type_keys(tab, "y2")
  expect boxes(other) == "SEND7MOREMONEY2"
  other.press("4")
  expect boxes(tab) == "SEND4MOREMONEY2"
}

test "the third gateau brings the receipt, whether or not it's saved" {
  set_time_limit(120s)
  tab = open_trolley_four()
  tab.set_storage_full(true)
  for words in ["SEED TEN NEST", "NEST USE LATER"] { audit(tab, words) }
  open_box(tab)
  tab.click("The office")
  tab.set_storage_full(each(true, false))
  audit(tab, "NEST LEND LATER")
  wait(2s)
  expect tab.is_visible("Stay here")
}

test "a save builds on another tab's, even one that this tab hasn't heard of" {
  tab = open_trolley_four()
  store_book(tab, 4, StoredBook { sums: ["TEN+USE=LEND"] }, is_heard: false)
  store_box(tab, ["SEND-MORE-MONEY"], is_heard: false)
  audit(tab, "SEED TEN NEST")
  expect tab.stored(:local, "trolley-4")
    == `{"sums":["TEN+USE=LEND","SEED+TEN=NEST"],"whispers":[]}`
  expect tab.stored(:local, "cards") == `{"codes":["SEND-MORE-MONEY","SEED-TEN-NEST"]}`
}

// None of these gateaux is the one that Dot hints at, and there are too few to bring the receipt.
table Round | number: Int | hinted: Str      | gateaux: [Str; 2]                     | other: Str {
  four      | 4           | "NEST+USE=LATER" | ["SEED+TEN=NEST", "SEED+LEND=LATTE"]  | "TEN+USE=LEND"
  five      | 5           | "CAKE+ART=ORDER" | ["LACE+ART=BREAD", "LOAD+LARD=ORDER"] | "ART+EEL=CAKE"
}

const cards_to_solve: List<Text> = ["SEND+MORE=MONEY", "LEARN+LEASE=ERROR"]

data Book { sums: List<Text> = [], hints: Int = 0 }

// The model has one of these for what the page shows, and one for what the browser has saved.
data Work {
  books: List<Book> = [Book {}, Book {}],
  first_digits: List<Text?> = [none, none],
  filed: List<Text> = cards_to_solve,
}

type Step =
  | audit_a_sum
  | ring_and_leave
  | ask_dot
  | write_a_digit
  | start_again
  | fill_or_free_storage
  | another_tab_audits
  | reload

fn spaced(sum: Str) -> Text { sum.replace("+", " + ").replace("=", " = ") }

fn open_card(tab: BrowserTab, which: Int) {
  open_box(tab)
  tab.click(spaced(cards_to_solve[which]))
}

fn store(tab: BrowserTab, work: Work, round: Round) {
  book = work.books[Int(round)]
  whispers = List.filled(book.hints, Text(round.hinted))
  store_book(tab, round.number, StoredBook { sums: book.sums, whispers })
  store_box(tab, work.filed.map(sum => sum.replace("+", "-").replace("=", "-")))
}

// Returns whether the sum is new to the day book.
fn Work.enter(edit self, round: Round, sum: Str) -> Bool {
  if round.gateaux.has(sum) and not @filed.has(sum) { @filed.push(sum) }
  if @books[Int(round)].sums.has(sum) { return false }
  @books[Int(round)].sums.push(sum)
  true
}

// A day book is saved with its gateaux's cards, and with no others.
fn Work.save_book(edit self, round: Round, book: Book) {
  @books[Int(round)] = book
  for sum in book.sums { _ = @enter(round, sum) }
}

fn Work.sorted(self) -> Work {
  books = @books.map(book => Book { ..book, sums: book.sums.sorted() })
  Work { ..self, books, filed: @filed.sorted() }
}

// Goes round every screen by the page's own links.
fn expect_to_find(tab: BrowserTab, work: Work) {
  for round in Round.all {
    wheel_in(tab, round.number)
    book = work.books[Int(round)]
    expect day_book(tab).sorted() == book.sums.map(it => spaced(it)).sorted()
    expect tab.is_visible("Gateau × {book.sums.count(sum => round.gateaux.has(sum))}")
    hidden = tab.texts(css(".whisper")).first()?.bytes.count(byte => byte == '?') else 3
    expect 3 - hidden == book.hints
  }

  for which, digit in work.first_digits {
    open_card(tab, which)
    expect tab.texts(css(".box[aria-pressed=true] i"))[0] == (digit else "")
  }

  open_box(tab)
  expect tab.count(css(".filed")) == work.filed.size
  for sum in work.filed { expect tab.is_visible(spaced(sum)) }
}

test "over a run of play, only a reload loses work, and only what no later change has saved" {
  set_time_limit(180s)
  var rng = random.new(each(1, 2, 3, 4)), shown = Work {}, saved = Work {}, is_full = true
  tab = open_blank_tab()
  store(tab, saved, :four)
  tab.visit("/?box")
  tab.set_storage_full(is_full)
  var steps = Step.all[..] + Step.all + Step.all.filter(step => step != :reload)
  rng.shuffle(edit steps)
  for step in steps + [Step.reload] {
    which = rng.below(2)
    round = Round.all[which]
    sum = [round.gateaux[0], round.gateaux[1], round.other][rng.below(3)]
    words = sum.replace("+", " ").replace("=", " ")
    match step {
      :audit_a_sum | :ring_and_leave => {
        wheel_in(tab, round.number)
        pick(tab, words)
        tab.click("Ring for an audit")
        if step == :ring_and_leave { open_box(tab) }
        wait(3s)
        is_new = shown.enter(round, sum)
        if not is_full and is_new { saved.save_book(round, shown.books[which]) }
        if not is_full and round.gateaux.has(sum) { saved.filed = shown.filed }
      }
      :ask_dot => {
        wheel_in(tab, round.number)
        tab.click(css(".hatch button:first-of-type"))
        shown.books[which].hints += 1
        if not is_full { saved.save_book(round, shown.books[which]) }
      }
      :write_a_digit | :start_again => {
        open_card(tab, which)
        digit = if step == :start_again { "" } else { "{1 + rng.below(9)}" }
        if step == :start_again { tab.click("Start again") } else { tab.press(digit) }
        shown.first_digits[which] = digit
        if not is_full { saved.first_digits[which] = digit }
      }
      :fill_or_free_storage => {
        is_full = not is_full
        tab.set_storage_full(is_full)
      }
      :another_tab_audits => {
        _ = shown.enter(round, sum)
        _ = saved.enter(round, sum)
        tab.set_storage_full(false)
        store(tab, saved, round)
        tab.set_storage_full(is_full)
      }
      :reload => {
        tab.reload()
        shown = copy saved
      }
    }

    expect_to_find(tab, shown)
    expect tab.is_visible(warning) == (shown.sorted() != saved.sorted())
  }
}

test "a dismissed warning stays away for the same work, and comes back for other work" {
  set_time_limit(120s)
  tab = open_money()
  tab.set_storage_full(true)
  tab.press("7")
  tab.click("Dismiss")
  tab.press("3")
  expect not tab.is_visible(warning)
  wheel_in(tab, 4)
  tab.click("Ask Dot for a hint")
  expect tab.is_visible(warning)
}

test "the warning goes when another tab has saved all that was waiting" {
  set_time_limit(120s)
  (tab, other) = (open_trolley_four(), open_trolley_four())
  tab.set_storage_full(true)
  audit(tab, "SEED TEN NEST")
  tab.set_storage_full(false)
  expect tab.is_visible(warning)
  audit(other, "SEED TEN NEST")
  expect not tab.is_visible(warning)
}

test "a toast doesn't cover the warning" {
  set_time_limit(120s)
  tab = open_money()
  tab.set_storage_full(true)
  tab.press("7")
  tab.click("Copy a link for a friend")
  for width in [320, 768, 821, 1280] {
    tab.resize(width, 800)
    expect not tab.bounding_box(css(".toast")).overlaps(tab.bounding_box(css(".unsaved")))
  }
}
