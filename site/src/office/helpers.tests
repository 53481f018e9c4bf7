import test_tabs { BrowserTab, css, open_tab, wait }

// Its words are TEN USE LEND NEST SEED LATER LATTE LEASE SETTLE.
pub fn open_trolley_four() -> BrowserTab { open_tab("/?trolley=4") }

pub fn pick(tab: BrowserTab, words: Str) {
  for text in words.words() { tab.click(css(".word", text: text)) }
}

// The letters on each line of the slip.
pub fn written(tab: BrowserTab) -> List<Text> {
  [
    tab.texts(css(".upper .cell b")).join(""),
    tab.texts(css(".lower .cell b")).join(""),
    tab.texts(css(".total .cell b")).join(""),
  ]
}

// Writes a fresh sum, rings, and waits for the verdict.
pub fn audit(tab: BrowserTab, words: Str) {
  if tab.is_enabled("Clear") { tab.click("Clear") }
  pick(tab, words)
  tab.click("Ring for an audit")
  wait(3s)
}

pub fn remark(tab: BrowserTab) -> Text { tab.texts(css(".remark")).join("") }
