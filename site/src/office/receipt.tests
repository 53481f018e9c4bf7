import test_tabs { css, wait }
import ./helpers { audit, open_trolley_four }

with test_tabs

test "the third gateau brings a receipt that adds up, and the fourth doesn't bring another" {
  set_time_limit(120s)
  tab = open_trolley_four()
  tab.click("Ask Dot for a hint")
  for words in ["TEN USE SEED", "LEND SEED LATER", "SEED TEN NEST", "NEST USE LATER"] {
    audit(tab, words)
  }

  wait(5s)
  expect tab.count(css("dialog")) == 0 and not tab.is_visible("Receipt")
  audit(tab, "NEST LEND LATER")
  wait(2s)
  expect tab.texts(css("dialog dd")) == ["3", "1", "0", "5", "1", "2"]
  tab.click("Copy result")
  boast = tab.copied() else ""
  expect boast.starts_with("Cake Trolley No. 4: 3 gateaux from 5 audits and 1 hint. http")
  expect boast.ends_with("/?trolley=4")

  tab.click("Stay here")
  audit(tab, "SEED LEND LATTE")
  wait(5s)
  expect tab.count(css("dialog")) == 0
  tab.click("Receipt")
  expect tab.texts(css("dialog dd")) == ["4", "1", "0", "6", "1", "1"]
  tab.click("Next trolley")
  expect tab.is_visible("Trolley No. 5") and tab.count(css("dialog")) == 0
}
