// Runs of play while storage fills and empties, against a plain model.
import random
import test_tabs { BrowserTab, css, open_blank_tab, wait }
import ./cards/card_helpers { open_box }
import ./office/helpers { day_book, pick, wheel_in }
import ./page_helpers { warning }
import ./saves { StoredBook, store_book, store_box }

with test_tabs

// None of these gateaux is the one that Dot hints at, and there are too few to bring the receipt.
table Round | number: Int | hinted: Str      | gateaux: [Str; 2]                     | other: Str {
  four      | 4           | "NEST+USE=LATER" | ["SEED+TEN=NEST", "SEED+LEND=LATTE"]  | "TEN+USE=LEND"
  five      | 5           | "CAKE+ART=ORDER" | ["LACE+ART=BREAD", "LOAD+LARD=ORDER"] | "ART+EEL=CAKE"
}

const cards_to_solve: List<Text> = ["SEND+MORE=MONEY", "LEARN+LEASE=ERROR"]

data Book { sums: List<Text> = [], hints: Int = 0 }

// The model has one of these for what the page shows, and one for what the browser has saved.
data Work {
  books: List<Book> = [Book {}, Book {}],
  first_digits: List<Text?> = [none, none],
  filed: List<Text> = cards_to_solve,
}

type Step =
  | audit_a_sum
  | ring_and_leave
  | ask_dot
  | write_a_digit
  | start_again
  | fill_or_free_storage
  | another_tab_audits
  | reload

fn spaced(sum: Str) -> Text { sum.replace("+", " + ").replace("=", " = ") }

fn open_card(tab: BrowserTab, which: Int) {
  open_box(tab)
  tab.click(spaced(cards_to_solve[which]))
}

fn store(tab: BrowserTab, work: Work, round: Round) {
  book = work.books[Int(round)]
  whispers = List.filled(book.hints, Text(round.hinted))
  store_book(tab, round.number, StoredBook { sums: book.sums, whispers })
  store_box(tab, work.filed.map(sum => sum.replace("+", "-").replace("=", "-")))
}

// Returns whether the sum is new to the day book.
fn Work.enter(edit self, round: Round, sum: Str) -> Bool {
  if round.gateaux.has(sum) and not @filed.has(sum) { @filed.push(sum) }
  if @books[Int(round)].sums.has(sum) { return false }
  @books[Int(round)].sums.push(sum)
  true
}

// A day book is saved with its gateaux's cards, and with no others.
fn Work.save_book(edit self, round: Round, book: Book) {
  @books[Int(round)] = book
  for sum in book.sums { _ = @enter(round, sum) }
}

fn Work.sorted(self) -> Work {
  books = @books.map(book => Book { ..book, sums: book.sums.sorted() })
  Work { ..self, books, filed: @filed.sorted() }
}

// Goes round every screen by the page's own links.
fn expect_to_find(tab: BrowserTab, work: Work) {
  for round in Round.all {
    wheel_in(tab, round.number)
    book = work.books[Int(round)]
    expect day_book(tab).sorted() == book.sums.map(it => spaced(it)).sorted()
    expect tab.is_visible("Gateau × {book.sums.count(sum => round.gateaux.has(sum))}")
    hidden = tab.texts(css(".whisper")).first()?.bytes.count(byte => byte == '?') else 3
    expect 3 - hidden == book.hints
  }

  for which, digit in work.first_digits {
    open_card(tab, which)
    expect tab.texts(css(".box[aria-pressed=true] i"))[0] == (digit else "")
  }

  open_box(tab)
  expect tab.count(css(".filed")) == work.filed.size
  for sum in work.filed { expect tab.is_visible(spaced(sum)) }
}

test "over a run of play, only a reload loses work, and only what no later change has saved" {
  // Each step is followed by a tour that deals two trolleys, which is slow on a busy machine.
  set_time_limit(10m)
  var rng = random.new(each(1, 2, 3, 4)), shown = Work {}, saved = Work {}, is_full = true
  tab = open_blank_tab()
  store(tab, saved, :four)
  tab.visit("/?box")
  tab.set_storage_full(is_full)
  var steps = Step.all[..] + Step.all + Step.all.filter(step => step != :reload)
  rng.shuffle(edit steps)
  for step in steps + [Step.reload] {
    which = rng.below(2)
    round = Round.all[which]
    sum = [round.gateaux[0], round.gateaux[1], round.other][rng.below(3)]
    words = sum.replace("+", " ").replace("=", " ")
    match step {
      :audit_a_sum | :ring_and_leave => {
        wheel_in(tab, round.number)
        pick(tab, words)
        tab.click("Ring for an audit")
        if step == :ring_and_leave { open_box(tab) }
        wait(3s)
        is_new = shown.enter(round, sum)
        if not is_full and is_new { saved.save_book(round, shown.books[which]) }
        if not is_full and round.gateaux.has(sum) { saved.filed = shown.filed }
      }
      :ask_dot => {
        wheel_in(tab, round.number)
        tab.click(css(".hatch button:first-of-type"))
        shown.books[which].hints += 1
        if not is_full { saved.save_book(round, shown.books[which]) }
      }
      :write_a_digit | :start_again => {
        open_card(tab, which)
        digit = if step == :start_again { "" } else { "{1 + rng.below(9)}" }
        if step == :start_again { tab.click("Start again") } else { tab.press(digit) }
        shown.first_digits[which] = digit
        if not is_full { saved.first_digits[which] = digit }
      }
      :fill_or_free_storage => {
        is_full = not is_full
        tab.set_storage_full(is_full)
      }
      :another_tab_audits => {
        _ = shown.enter(round, sum)
        _ = saved.enter(round, sum)
        tab.set_storage_full(false)
        store(tab, saved, round)
        tab.set_storage_full(is_full)
      }
      :reload => {
        tab.reload()
        shown = copy saved
      }
    }

    expect_to_find(tab, shown)
    expect tab.is_visible(warning) == (shown.sorted() != saved.sorted())
  }
}
