import test_tabs { BrowserTab, css, open_tab, role, wait }

// Its words are TEN USE LEND NEST SEED LATER LATTE LEASE SETTLE.
pub fn open_trolley_four() -> BrowserTab { open_tab("/?trolley=4") }

pub fn wheel_in(tab: BrowserTab, number: Int) {
  tab.click("Trolleys")
  tab.type("Or any number from 1 to 99,999", "{number}")
  tab.click("Wheel it in")
}

pub fn pick(tab: BrowserTab, words: Str) {
  for text in words.words() { tab.click(css(".word", text: text)) }
}

// The letters on each line of the slip.
pub fn written(tab: BrowserTab) -> List<Text> {
  [
    tab.texts(css(".upper .cell b")).join(""),
    tab.texts(css(".lower .cell b")).join(""),
    tab.texts(css(".total .cell b")).join(""),
  ]
}

// Writes a fresh sum, rings, and waits for the verdict.
pub fn audit(tab: BrowserTab, words: Str) {
  if tab.is_enabled("Clear") { tab.click("Clear") }
  pick(tab, words)
  tab.click("Ring for an audit")
  wait(3s)
}

pub fn remark(tab: BrowserTab) -> Text { tab.texts(css(".remark")).join("") }

pub fn day_book(tab: BrowserTab) -> List<Text> { tab.texts(css(".again")) }

pub fn dot_says(tab: BrowserTab) -> Text { tab.texts(css(".gossip")).join("") }

// The trolley's words, with a star on one that's marked as swapped.
pub fn shelves(tab: BrowserTab) -> Text {
  tab.texts(css(".shelf")).map(it => it.replace(" ", "").replace("Swapped", "*")).join(" ")
}

pub fn choose_to_swap(tab: BrowserTab, old_word: Str) {
  tab.click("Swap a word")
  tab.click(role(:radio, old_word))
}

pub fn swap(tab: BrowserTab, old_word: Str, typed: Str) {
  choose_to_swap(tab, old_word)
  tab.type("Put on", typed)
  tab.click("Swap")
}

pub fn offers_no_swap(tab: BrowserTab) -> Bool {
  not tab.is_visible("Swap a word") and not tab.is_visible("Put it back")
}
