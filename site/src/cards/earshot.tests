// A card hears typing wherever the focus is, unless a dialog is open.
import test_tabs { css }
import ./card_helpers { boxes, cell, open_money, type_keys }

with test_tabs

const thanks = "The link is copied. It doesn’t give the answer away."
const warning = "Your changes couldn't be saved on this device."

test "typing goes on after a click on a notice's text" {
  set_time_limit(120s)
  tab = open_money()
  type_keys(tab, "e5")
  tab.click("Copy a link for a friend")
  tab.click(css("*", text: thanks))
  type_keys(tab, "n6")
  expect boxes(tab) == "SE5N6DMORE5MON6E5Y"
}

test "a notice's × hears typing, and Enter still presses it" {
  set_time_limit(120s)
  tab = open_money()
  type_keys(tab, "e5")
  tab.click("Copy a link for a friend")
  for _ in 0..2 { tab.press("tab") }
  expect tab.is_focused("Dismiss") and tab.is_visible(thanks)
  for key in ["n", "enter", "6"] { tab.press(key) }
  expect boxes(tab) == "SE5N6DMORE5MON6E5Y" and not tab.is_visible(thanks)

  tab.click("Rules")
  type_keys(tab, "d7")
  expect boxes(tab) == "SE5N6DMORE5MON6E5Y"
}

test "typing goes on after the storage warning is dismissed" {
  set_time_limit(120s)
  tab = open_money()
  tab.set_storage_full(true)
  tab.click(cell("D", 3))
  tab.press("7")
  expect tab.is_visible(warning)
  tab.click("Dismiss")
  type_keys(tab, "e5")
  expect boxes(tab) == "SE5ND7MORE5MONE5Y" and not tab.is_visible(warning)
}
