import test_tabs { css, open_blank_tab }
import ../saves { store_digits }
import ./card_helpers {
  answer, boxes, cell, highlighted, marks, open_money, shown_as, strikes, type_keys,
}

with test_tabs

test "the sheet has a row for each letter and carry, with the leading zeros struck for good" {
  tab = open_money()
  expect tab.texts(css(".sheet .name")).join(",")
    == "D,E,Y,N,R,O,S,M,tens,hundreds,thousands,ten thousands"
  expect shown_as(tab, "left", "D") == "0123456789" and shown_as(tab, "left", "tens") == "01"
  expect strikes(tab) == "S0 M0"
  expect tab.is_disabled(cell("S", 0)) and tab.is_disabled(cell("M", 0))
}

test "a digit is taken while it's written, and a strike lasts until its digit is written" {
  tab = open_money()
  tab.click(cell("E", 3))
  type_keys(tab, "d7")
  for name in ["E", "Y", "N", "R", "O", "S", "M"] { expect shown_as(tab, "taken", name) == "7" }
  expect shown_as(tab, "left", "D") == "7" and tab.is_disabled(cell("D", 4))
  tab.click("Rub out")
  expect shown_as(tab, "left", "E") == "012456789" and strikes(tab) == "E3 S0 M0"
  tab.reload()
  expect tab.name_of(cell("E", 3)) == "E: 3, struck"
  type_keys(tab, "e3")
  tab.press("backspace")
  expect shown_as(tab, "left", "E") == "0123456789"
}

test "ticks and crosses ignore the sheet" {
  tab = open_money()
  tab.click(cell("tens", 1))
  type_keys(tab, "e5n6r8")
  expect strikes(tab) == "S0 M0 tens1" and marks(tab) == "···✓·"
}

test "the sheet works whichever letter is chosen, or none, and doesn't change that" {
  tab = open_money()
  (key, chosen) = each(("y", "Y"), ("w", ""))
  tab.press(key)
  for value in [3, 4, 3] { tab.click(cell("E", value)) }
  expect strikes(tab) == "E4 S0 M0" and highlighted(tab) == chosen
}

test "a solved card takes no strikes, and Start again clears those that it has" {
  tab = open_money()
  tab.click(cell("tens", 0))
  type_keys(tab, answer)
  expect tab.count(css(".value:enabled")) == 0 and strikes(tab) == "S0 M0 tens0"
  tab.click("Start again")
  expect strikes(tab) == "S0 M0" and tab.count(css(".value:enabled")) == 86
}

test "a card that was saved as just its digits has a new sheet" {
  tab = open_blank_tab()
  store_digits(tab, "SEND-MORE-MONEY", "7-------")
  tab.visit("/?card=SEND-MORE-MONEY")
  expect boxes(tab) == "SEND7MOREMONEY" and strikes(tab) == "S0 M0"
  tab.click(cell("E", 3))
  tab.reload()
  expect boxes(tab) == "SEND7MOREMONEY" and strikes(tab) == "E3 S0 M0"
}
