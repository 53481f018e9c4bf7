import test_tabs { BrowserTab, css, open_blank_tab, open_tab }
import ../saves { store_digits }
import ./card_helpers {
  answer, ask, boxes, cell, counts, highlighted, open_money, progress_line, shown_as, strikes,
  type_keys,
}

with test_tabs

fn said(tab: BrowserTab) -> Text { tab.texts(css(".reason")).join("") }

// The rows that he highlights, and then the letters of the column.
fn pointed_at(tab: BrowserTab) -> Text {
  rows = tab.texts(css(".line.concerned .name")).join(",")
  "{rows}|{tab.texts(css(".box.concerned b")).join("")}"
}

fn column_hint(leaves: Str) -> Text {
  "The {leaves}. No way of adding up that column uses the rest, so I have struck them out."
}

const first_hint =
  column_hint("ten thousands leave only 1 for M, and only 1 for the carry into the ten thousands")

test "Mr Grudge solves the blank card in 31 hints, and gives his reasons" {
  set_time_limit(120s)
  tab = open_money()
  hundreds = "hundreds leave 2 to 8 for E, 3 to 9 for N, only 1 for the carry into the hundreds, "
    + "and only 0 for the carry into the thousands"
  expected: List<(Text, Text)> = [
    (first_hint, "M,ten thousands|M"),
    ("Only 1 was left for M, so I have written it in.", "M|"),
    (column_hint("thousands leave 8 and 9 for S, and only 0 for O"), "O,S|SMO"),
    ("Only 0 was left for O, so I have written it in.", "O|"),
    (column_hint(hundreds), "E,N,hundreds,thousands|EON"),
    (column_hint("thousands leave only 9 for S"), "S|SMO"),
    ("Only 9 was left for S, so I have written it in.", "S|"),
  ]
  for (reason, concerned) in expected {
    ask(tab)
    expect said(tab) == reason and pointed_at(tab) == concerned
  }

  expect boxes(tab) == "S9ENDM1O0REM1O0NEY" and highlighted(tab) == "D"
  ask(tab, times: 4)
  before = strikes(tab)
  ask(tab)
  expect said(tab)
    == "Suppose that E were 2, and work through the columns. N would be 3 and R would be 8. "
      + "Then the units would fail, with no way to add up. So I have struck out 2 for E."
  expect pointed_at(tab) == "E,N,R|DEY" and strikes(tab) == "E2" + before[1..]

  ask(tab, times: 19)
  expect progress_line(tab) == "It balances. The Battenberg is yours."
  expect counts(tab) == "31 hints · 0 reveals" and tab.is_visible(css(".battenberg"))
  expect tab.is_disabled("Ask Mr Grudge") and said(tab).ends_with("written it in.")
}

test "he wipes mistakes a row at a time, and needs no letter to be chosen" {
  tab = open_money()
  for (name, value) in [("D", 3), ("E", 4), ("M", 1), ("tens", 1)] { tab.click(cell(name, value)) }
  type_keys(tab, "e7w")
  for (name, left_struck) in [
    ("E", "D3 S0 M01 tens1"),
    ("M", "D3 S0 M0 tens1"),
    ("the carry into the tens", "D3 S0 M0"),
  ] {
    ask(tab)
    expect said(tab)
      == "The row for {name} had a mistake in it, so I have wiped it. I shan’t say more."
    expect strikes(tab) == left_struck and boxes(tab) == "SENDMOREMONEY"
  }

  ask(tab)
  expect said(tab) == first_hint and shown_as(tab, "struck", "D") == "3" and highlighted(tab) == ""
}

test "he goes on from the digits that are written" {
  tab = open_money()
  type_keys(tab, "m1s9o0e5")
  for reason in [
    column_hint("ten thousands leave only 1 for the carry into the ten thousands"),
    column_hint("thousands leave only 0 for the carry into the thousands"),
    column_hint("hundreds leave only 6 for N, and only 1 for the carry into the hundreds"),
    "Only 6 was left for N, so I have written it in.",
  ] {
    ask(tab)
    expect said(tab) == reason
  }

  ask(tab, times: 5)
  expect progress_line(tab) == "It balances. The Battenberg is yours."
}

test "he admits to a long audit" {
  tab = open_tab("/?card=CLEAR-RAISE-LINEN")
  ask(tab, times: 5)
  expect said(tab)
    == "No column or trial would settle anything, so I admit that it took a full audit. "
      + "R is not 1, so I have struck that out."
  expect pointed_at(tab) == "R|"
}

test "a hint stands until the card changes, and doesn't come back when that's undone" {
  (tab, other) = (open_money(), open_money())
  ask(tab)
  type_keys(tab, "ws0e")
  tab.click("Rub out")
  expect said(tab) == first_hint and pointed_at(tab) == "M,ten thousands|M"

  (changer, first, second) = each(
    (tab, cell("E", 3), cell("E", 3)),
    (tab, Text("4"), Text("Rub out")),
    (other, cell("E", 3), cell("E", 3)),
  )
  for target in [first, second] {
    changer.click(target)
    expect said(tab) == "" and pointed_at(tab) == "|"
  }
}

test "a hint counts for good, and leaves Battenberg until there's a reveal" {
  tab = open_money()
  ask(tab)
  tab.click("Start again")
  expect said(tab) == ""
  tab.reload()
  expect strikes(tab) == "S0 M0"
  type_keys(tab, answer)
  expect progress_line(tab) == "It balances. The Battenberg is yours."
  expect counts(tab) == "1 hint · 0 reveals"

  tab.click("Start again")
  tab.click("Reveal a letter")
  type_keys(tab, answer[2..])
  expect progress_line(tab) == "It balances. The seed cake is yours."
  expect counts(tab) == "1 hint · 1 reveal"
}

test "strikes and hints outlast a visit to the box with storage full, and no link carries them" {
  tab = open_blank_tab()
  store_digits(tab, "SEND-MORE-MONEY", "7-------")
  tab.visit("/?card=SEND-MORE-MONEY")
  expect counts(tab) == "0 hints · 0 reveals"
  tab.set_storage_full(true)
  tab.click(cell("E", 3))
  ask(tab, times: 2)
  expect said(tab) == "Only 1 was left for M, so I have written it in."
  tab.click("Card box (0)")
  tab.back()
  expect boxes(tab) == "SEND7M1OREM1ONEY" and counts(tab) == "2 hints · 0 reveals"
  expect strikes(tab) == "E3 S0 M02345689 ten thousands0"

  tab.click("Copy a link for a friend")
  expect (tab.copied() else "").ends_with("/?card=SEND-MORE-MONEY")
  friend = open_tab("/?card=SEND-MORE-MONEY", browser: "friend")
  expect boxes(friend) == "SENDMOREMONEY" and strikes(friend) == "S0 M0"
  expect counts(friend) == "0 hints · 0 reveals"
}
