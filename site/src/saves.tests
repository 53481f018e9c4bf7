// Puts saves in a tab's storage, as an earlier visit or another tab would have. These types are
// apart from the program's own, so that a change to a saved form or a key fails a test.
import json { Json }
import test_tabs { BrowserTab }

// A field that's none is left out of the save.
pub data StoredBook {
  sums: List<Text>? = none,
  whispers: List<Text>? = none,
  swap: StoredSwap? = none,
}

pub StoredBook is Json

pub data StoredSwap { old_word: Text, new_word: Text }
pub StoredSwap is Json

data StoredBox { codes: List<Text> }
StoredBox is Json

data StoredCard { help: StoredHelp }
StoredCard is Json

pub data StoredHelp { hints: Int? = none, reveals: Int? = none }
pub StoredHelp is Json

pub fn store_book(tab: BrowserTab, trolley: Int, book: StoredBook, is_heard: Bool = true) {
  tab.store(:local, "trolley-{trolley}", json.encode(book), is_heard: is_heard)
}

pub fn store_box(tab: BrowserTab, codes: List<Text>, is_heard: Bool = true) {
  tab.store(:local, "cards", json.encode(StoredBox { codes }), is_heard: is_heard)
}

pub fn store_help(tab: BrowserTab, code: Str, help: StoredHelp, is_heard: Bool = true) {
  tab.store(:local, "card-{code}", json.encode(StoredCard { help }), is_heard: is_heard)
}

// This is how a card was saved before it had a sheet.
pub fn store_digits(tab: BrowserTab, code: Str, digits: Text) {
  tab.store(:local, "card-{code}", json.encode(digits))
}
