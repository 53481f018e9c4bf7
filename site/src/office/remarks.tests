import test_tabs { css, open_tab, wait }
import ./helpers { audit, open_trolley_four, pick, remark }

with test_tabs

test "the accountants talk the player through a sum" {
  tab = open_trolley_four()
  expect remark(tab).starts_with("We release cake for sums that balance")
  pick(tab, "SEED TEN")
  expect remark(tab).starts_with("And the total?")
  pick(tab, "USE")
  expect remark(tab).starts_with("The total is shorter than a word above it.")
  pick(tab, "SETTLE")
  expect remark(tab).starts_with("That total is too long.")
  pick(tab, "NEST")
  expect remark(tab).starts_with("I count 5 different letters")

  tab.click("Ring for an audit")
  wait(500ms)
  expect remark(tab) == "Adding the tens… that leaves 238 ways."
  wait(3s)
  expect remark(tab).ends_with("Release the gateau!") and tab.count(css(".delighted")) == 3
}

test "they say why a sum falls short" {
  tab = open_trolley_four()
  audit(tab, "SEED USE NEST")
  expect remark(tab).starts_with("It comes apart in the hundreds,")
  audit(tab, "TEN USE LEND")
  expect remark(tab)
    == "It balances, but in 26 different ways. How slovenly. You may have the seed cake."
}

test "they don't promise cake for a sum that they've seen" {
  tab = open_trolley_four()
  audit(tab, "SEED TEN NEST")
  tab.click("Clear")
  pick(tab, "TEN SEED NEST")
  expect remark(tab).starts_with("We have seen this one.")
  audit(tab, "TEN SEED NEST")
  expect remark(tab).ends_with("You have had the cake for it already.")
}

test "they name the furthest column that a sum can fail in" {
  set_time_limit(120s)
  tab = open_tab("/?trolley=6")
  audit(tab, "CARE CLERK ERASER")
  expect tab.texts(css(".count")).reversed() == ["72", "9", "44", "81", "5", "0"]
  expect remark(tab)
    == "It comes apart in the hundred thousands, whichever digits we try. No solution, and no cake."
}

test "they object to more letters than there are digits" {
  set_time_limit(120s)
  tab = open_tab("/?trolley=36")
  pick(tab, "INN INCOME SALARY")
  expect remark(tab) == "That is 11 different letters. There are only ten digits. I have checked."
}
