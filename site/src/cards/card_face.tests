import test_tabs { css }
import ./card_helpers { boxes, marks, open_money, type_keys }

with test_tabs

test "a digit fills every box of its letter, and is taken from any other letter" {
  tab = open_money()
  tab.click(css(".added .box:last-child"))
  tab.click("5")
  expect boxes(tab) == "SE5NDMORE5MONE5Y"
  tab.click(css(".box", text: "Y"))
  tab.click("5, taken by E")
  expect boxes(tab) == "SENDMOREMONEY5"
  tab.click("Rub out")
  expect boxes(tab) == "SENDMOREMONEY"
}

test "columns are marked, work is kept, and the answer earns the gateau" {
  tab = open_money()
  type_keys(tab, "d7e5y3")
  expect tab.attribute(css(".mark:last-child"), "aria-label") == "Column 1 from the right: wrong"
  tab.reload()
  type_keys(tab, "y2n6r8o0s9")
  expect tab.count(css(".mark.balances")) == 3 and tab.count(css(".reward")) == 0
  type_keys(tab, "m1")
  expect tab.is_visible("It balances. The gateau is yours.") and tab.count(css(".reward")) == 1

  type_keys(tab, "3")
  expect boxes(tab) == "S9E5N6D7M1O0R8E5M1O0N6E5Y2"
  tab.click("Start again")
  expect boxes(tab) == "SENDMOREMONEY"
}

test "a column is ticked only if it adds up with a carry that it may be given" {
  (keys, expected) = each(
    // 2 + 5 carries nothing whatever Y is, and 7 + 5 carries one.
    ("d2e5n6r8", "···✗·"),
    ("d2e5n6r8y3", "···✗✗"),
    ("d7e5n6r8", "···✓·"),
    ("d7e5n6r9", "···✗·"),
    // A blank above the line may pass on either carry.
    ("e5n6r8", "···✓·"),
    ("e5n6r9", "···✓·"),
    ("m1", "✓····"),
    ("m1s2", "✗····"),
    ("m1s2s9", "✓····"),
    // The tens make nine, and pass on what they're given.
    ("e5n6r3o0", "··✓✗·"),
    ("e5n6r3o0d7", "··✓✗·"),
    ("e5n6r3o0d7d2", "··✗✗·"),
  )
  tab = open_money()
  type_keys(tab, keys)
  expect marks(tab) == expected
}
