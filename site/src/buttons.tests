// Every button answers over its whole face.
import test_tabs { css, wait }
import ./finger { middle_of, press_at }
import ./office/helpers { audit, open_trolley_four, pick, swap, written }

with test_tabs

test "on a phone, the bell can be rung for a second gateau" {
  set_time_limit(120s)
  tab = open_trolley_four()
  tab.resize(360, 800)
  swap(tab, "SEED", "CAKE")
  audit(tab, "NEST USE LATER")
  tab.click("Clear")
  pick(tab, "NEST LEND LATER")
  press_at(tab, middle_of(tab, "Ring for an audit"))
  wait(5s)
  expect tab.is_visible("Gateau × 2") and tab.is_visible("Top shelf cleared")
}

test "with the top shelf cleared, Clear and Receipt still answer" {
  set_time_limit(120s)
  tab = open_trolley_four()
  for words in ["SEED TEN NEST", "NEST USE LATER", "NEST LEND LATER"] { audit(tab, words) }
  wait(2s)
  tab.click("Stay here")
  tab.resize(360, 800)
  press_at(tab, middle_of(tab, "Clear"))
  expect written(tab) == ["", "", ""]
  tab.resize(768, 800)
  press_at(tab, middle_of(tab, "Receipt"))
  expect tab.is_visible("Top shelf cleared")
}
