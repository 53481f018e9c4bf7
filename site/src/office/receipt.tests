import test_tabs { css, open_tab, wait }
import ./helpers { audit, dot_says, open_trolley_four, shelves, swap }

with test_tabs

test "the third gateau brings a receipt that adds up, and the fourth doesn't bring another" {
  set_time_limit(120s)
  tab = open_trolley_four()
  tab.click("Ask Dot for a hint")
  for words in ["TEN USE SEED", "LEND SEED LATER", "SEED TEN NEST", "NEST USE LATER"] {
    audit(tab, words)
  }

  wait(5s)
  expect tab.count(css("dialog")) == 0 and not tab.is_visible("Receipt")
  audit(tab, "NEST LEND LATER")
  wait(2s)
  expect tab.texts(css("dialog dd")) == ["3", "1", "0", "5", "1", "2"]
  tab.click("Copy result")
  boast = tab.copied() else ""
  expect boast.starts_with("Cake Trolley No. 4: 3 gateaux from 5 audits and 1 hint. http")
  expect boast.ends_with("/?trolley=4")

  tab.click("Stay here")
  audit(tab, "SEED LEND LATTE")
  wait(5s)
  expect tab.count(css("dialog")) == 0
  tab.click("Receipt")
  expect tab.texts(css("dialog dd")) == ["4", "1", "0", "6", "1", "1"]
  tab.click("Next trolley")
  expect tab.is_visible("Trolley No. 5") and tab.count(css("dialog")) == 0
}

test "the goal goes by the swapped words, and the receipt names the swap but its link doesn't" {
  set_time_limit(120s)
  tab = open_trolley_four()
  swap(tab, "SEED", "CAKE")
  expect shelves(tab) == "TEN USE LEND NEST CAKE* LATER LATTE LEASE SETTLE"
  expect dot_says(tab).starts_with("These words make 2 sums") and tab.count(css(".cover")) == 2
  for words in ["NEST USE LATER", "NEST LEND LATER"] { audit(tab, words) }
  wait(2s)
  expect tab.has_text(css("dialog p"), "Received from Trolley No. 4 (CAKE for SEED), with")
  tab.click("Copy result")
  boast = tab.copied() else ""
  link = boast.strip_prefix(
    "Cake Trolley No. 4 (CAKE for SEED): 2 gateaux from 2 audits and 0 hints. "
  ) else panic("it copied {boast}")
  expect link.ends_with("/?trolley=4")

  friend = open_tab("/?trolley=4", browser: "friend")
  expect shelves(friend) == "TEN USE LEND NEST SEED LATER LATTE LEASE SETTLE"
  expect dot_says(friend).starts_with("These words make 5 sums")
}

test "the last trolley's receipt leads back to the first" {
  set_time_limit(120s)
  tab = open_tab("/?trolley=99999")
  for words in ["TEA ACT EASE", "TREAT TEA CHAIR", "TREAT SEA CHAIR"] { audit(tab, words) }
  wait(2s)
  expect tab.texts(css("dialog dl > div")) == [
    "Gateau 3",
    "Battenberg 0",
    "Seed cake 0",
    "Sums audited 3",
    "Hints from Dot 0",
    "Gateaux still to find 0",
  ]

  tab.click("Next trolley")
  expect tab.is_visible("Trolley No. 1")
}
