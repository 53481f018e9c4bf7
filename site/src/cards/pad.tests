import test_tabs
import ./card_helpers { boxes, open_money, progress_line, type_keys }

with test_tabs

test "zero can't begin a number, by the keypad or by the keyboard" {
  tab = open_money()
  expect tab.is_enabled("0")
  type_keys(tab, "m10")
  expect tab.is_disabled("0") and boxes(tab) == "SENDM1OREM1ONEY"
  tab.press("backspace")
  expect boxes(tab) == "SENDMOREMONEY"
}

test "a letter that begins a word is said not to be zero, unless a column has a cross" {
  tab = open_money()
  not_zero = "M begins a word, so it can’t be zero."
  crossed = "A column with a cross doesn’t add up."
  for (keys, line) in [("m", not_zero), ("d7e5y3", crossed), ("m", crossed), ("y2m", not_zero)] {
    type_keys(tab, keys)
    expect progress_line(tab) == line
  }
}
