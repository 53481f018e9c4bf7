// Every saved gateau has its card in the box.
import test_tabs { BrowserTab, css, open_blank_tab, open_tab, wait }
import ../office/helpers { audit, day_book, open_trolley_four, pick, swap, wheel_in }
import ../page_helpers { move_to_chromium, warning }
import ../saves { StoredBook, store_book, store_box }
import ./card_helpers { open_box }

with test_tabs

test "a gateau that was won with storage full has its card saved with the day book" {
  set_time_limit(120s)
  tab = open_trolley_four()
  tab.set_storage_full(true)
  audit(tab, "SEED TEN NEST")
  expect tab.is_visible(warning)
  tab.set_storage_full(false)
  audit(tab, "TEN USE LEND")
  expect not tab.is_visible(warning)
  tab.click("Card box (1)")
  tab.reload()
  expect tab.texts(css(".filed span")) == ["SEED", "TEN", "NEST"]
}

test "a box that lacks a saved gateau's card gets it back when its trolley is opened" {
  set_time_limit(120s)
  tab = open_blank_tab()
  store_book(tab, 4, StoredBook { sums: ["SEED+TEN=NEST", "TEN+USE=LEND"] })
  tab.visit("/?trolley=4")
  expect tab.is_visible("Card box (1)")
  tab.reload()
  expect tab.is_visible("Card box (1)")
  tab.visit("/?box")
  expect tab.texts(css(".filed span")) == ["SEED", "TEN", "NEST"]
}

// Another tab sees just what has been saved. The box comes first, before a trolley can mend it.
fn saved_cards() -> List<Text> {
  other = open_tab("/?box")
  cards = other.texts(css(".filed span")).chunks(3).map(words => words.join(" "))
  other.close()
  cards.sorted()
}

type Change = audit_a_sum | ring_and_leave | ask_dot

fn make(tab: BrowserTab, change: Change) {
  match change {
    :audit_a_sum => audit(tab, "TEN USE LEND")
    :ring_and_leave => {
      pick(tab, "TEN USE LEND")
      tab.click("Ring for an audit")
      open_box(tab)
      wait(3s)
    }
    :ask_dot => tab.click("Ask Dot for a hint")
  }
}

test "whatever saves a day book saves all its cards, and another trolley's work waits" {
  set_time_limit(120s)
  tab = open_trolley_four()
  tab.set_storage_full(true)
  swap(tab, "SETTLE", "SCONE")
  for words in ["NEST TEN SCONE", "TEN SEED NEST"] { audit(tab, words) }
  wheel_in(tab, 5)
  audit(tab, "LACE ART BREAD")
  tab.set_storage_full(false)
  wheel_in(tab, 4)
  expect saved_cards() == []

  make(tab, each(Change.all))
  expect saved_cards() == ["NEST TEN SCONE", "TEN SEED NEST"]
  expect tab.is_visible("Card box (3)") and tab.is_visible(warning)
  expect tab.stored(:local, "trolley-5") is none

  wheel_in(tab, 5)
  make(tab, :ask_dot)
  expect saved_cards() == ["LACE ART BREAD", "NEST TEN SCONE", "TEN SEED NEST"]
  expect not tab.is_visible(warning)
}

test "opening a trolley files just the cards that are missing, and warns only if it can't" {
  set_time_limit(120s)
  tab = open_blank_tab()

  // The last is unique, but SCONE isn't on the trolley, so it's no gateau here.
  sums: List<Text> = [
    "SEED+TEN=NEST", "TEN+SEED=NEST", "TEN+USE=LEND", "NEST+USE=LATER", "NEST+TEN=SCONE",
  ]
  store_book(tab, 4, StoredBook { sums })
  is_missing = each(true, false)
  store_box(tab, if is_missing { ["TEN-SEED-NEST"] } else { ["TEN-SEED-NEST", "NEST-USE-LATER"] })
  tab.visit("/?box")
  tab.set_storage_full(true)
  wheel_in(tab, 4)
  expect tab.is_visible("Card box (2)") and tab.is_visible(warning) == is_missing

  tab.set_storage_full(false)
  tab.click("Card box (2)")
  tab.click("The office")
  expect saved_cards() == ["NEST USE LATER", "TEN SEED NEST"] and not tab.is_visible(warning)
}

// This is how many characters of keys and values Chromium will store for a site.
const quota = 5 * 1024 * 1024

test "with room for a gateau but not its card, neither is saved until both can be" {
  set_time_limit(120s)
  tab = open_trolley_four()

  // Only Chromium's storage really fills up.
  move_to_chromium(tab)
  store_book(tab, 4, StoredBook { sums: ["NEST+SEED=LEASE"], whispers: [] })
  book = tab.stored(:local, "trolley-4") else panic("it has just been stored")
  room = `,"SEED+TEN=NEST"`.size
  tab.store(:local, "x", "x".repeat(quota - "x".size - "trolley-4".size - book.size - room))
  audit(tab, "SEED TEN NEST")
  expect tab.is_visible("Gateau × 1") and tab.is_visible("Card box (1)") and tab.is_visible(warning)
  expect tab.stored(:local, "trolley-4") == book and saved_cards() == []

  tab.store(:local, "x", none)
  make(tab, :ask_dot)
  expect saved_cards() == ["SEED TEN NEST"] and not tab.is_visible(warning)
  tab.reload()
  expect tab.is_visible("Gateau × 1")
}

test "winning a gateau saves the whole box, with the cards of a day book that's still waiting" {
  set_time_limit(120s)
  tab = open_tab("/?trolley=5")
  tab.set_storage_full(true)
  audit(tab, "LACE ART BREAD")
  tab.set_storage_full(false)
  wheel_in(tab, 4)
  audit(tab, "SEED TEN NEST")
  expect tab.is_visible(warning)

  // The card that waited was saved last, so it's the newest.
  tab.visit("/?box")
  expect tab.texts(css(".filed span")) == ["LACE", "ART", "BREAD", "SEED", "TEN", "NEST"]
  wheel_in(tab, 5)
  expect tab.is_visible("Trolley No. 5") and day_book(tab) == []
}

test "auditing an unsaved gateau again saves its card, though its day book goes on waiting" {
  set_time_limit(120s)
  tab = open_trolley_four()
  tab.set_storage_full(true)
  audit(tab, "SEED TEN NEST")
  tab.set_storage_full(false)
  audit(tab, "TEN SEED NEST")
  expect tab.is_visible(warning) and saved_cards() == ["SEED TEN NEST"]

  tab.click("Ask Dot for a hint")
  expect not tab.is_visible(warning)
  tab.reload()
  expect day_book(tab) == ["SEED + TEN = NEST"]
}
