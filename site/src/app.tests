import test_tabs { css, open_tab }
import ./office/helpers { open_trolley_four, pick, written }

with test_tabs

test "a link names its trolley" {
  tab = open_trolley_four()
  expect tab.is_visible("Trolley No. 4")
  expect tab.texts(css(".word")).join(" ") == "TEN USE LEND NEST SEED LATER LATTE LEASE SETTLE"
}

test "a trolley that doesn't exist gives way to today's" {
  todays = open_tab("/").texts(css(".word"))
  asked = each("0", "100000", "tea", "")
  expect todays.size == 9 and open_tab("/?trolley={asked}").texts(css(".word")) == todays
}

test "words go on the slip, lined up on the right, and come off again" {
  tab = open_trolley_four()
  pick(tab, "SEED TEN NEST")
  expect written(tab) == ["SEED", "TEN", "NEST"]
  expect tab.texts(css(".lower .cell")) == ["", "", "", "T", "E", "N"]
  expect tab.texts(css(".word[aria-pressed=true]")) == ["TEN", "NEST", "SEED"]

  tab.click("Second word: rub out TEN")
  pick(tab, "USE")
  expect written(tab) == ["SEED", "USE", "NEST"]

  tab.click("Clear")
  expect written(tab) == ["", "", ""] and tab.is_disabled("Clear")
}
