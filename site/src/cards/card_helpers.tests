import test_tabs { BrowserTab, css, open_tab }

pub fn open_money() -> BrowserTab { open_tab("/?card=SEND-MORE-MONEY") }

// Each letter on the card, followed by its digit if it has one.
pub fn boxes(tab: BrowserTab) -> Text { tab.texts(css(".box")).join("").replace(" ", "") }

pub fn type_keys(tab: BrowserTab, keys: Str) {
  for key in keys.chars { tab.press("{key}") }
}

pub fn highlighted(tab: BrowserTab) -> Text { tab.texts(css(".box[aria-pressed=true] b")).join("") }

pub fn progress_line(tab: BrowserTab) -> Text { tab.texts(css(".progress")).join("") }

// The marks as they stand on the card, with the units on the right.
pub fn marks(tab: BrowserTab) -> Text {
  List
    .filled_by(5, at => {
      mark = ".mark:nth-child({at + 1})"
      if tab.is_visible(css("{mark}.balances")) { return "✓" }
      if tab.is_visible(css("{mark}.wrong")) { "✗" } else { "·" }
    })
    .join("")
}

// A row is named by its letter, or by the column that it's carried into.
fn row(name: Str) -> Text {
  label = if name.size == 1 { "{name}" } else { "Carry into the {name}" }
  ".sheet [aria-label='{label}']"
}

pub fn cell(name: Str, value: Int) -> Text { css("{row(name)} .value", text: "{value}") }

// The row's values that have this standing, such as "left" or "struck".
pub fn shown_as(tab: BrowserTab, standing: Str, name: Str) -> Text {
  tab.texts(css("{row(name)} .{standing}")).join("")
}

// Each row that has strikes, such as "E3 S0 M0 tens1".
pub fn strikes(tab: BrowserTab) -> Text {
  tab.texts(css(".sheet .name"))
    .filter_map(name => {
      struck = shown_as(tab, "struck", name)
      if struck.is_empty() { none } else { "{name}{struck}" }
    })
    .join(" ")
}

// The keys that solve SEND + MORE = MONEY.
pub const answer = "d7e5y2n6r8o0s9m1"

pub fn counts(tab: BrowserTab) -> Text { tab.texts(css(".counts")).join("") }

pub fn ask(tab: BrowserTab, times: Int = 1) {
  for _ in 0..times { tab.click("Ask Mr Grudge") }
}

pub fn open_the_largest_card() -> BrowserTab {
  tab = open_tab("/?card=MEND-STATE-DOLLAR")
  ask(tab, times: 5)
  expect tab.count(css(".line")) == 15 and tab.is_visible(css(".reason"))
  tab
}

pub fn open_box(tab: BrowserTab) { tab.click(css("a[href='?box']")) }
