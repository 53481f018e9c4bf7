import test_tabs { css, wait }
import ./helpers { audit, dot_says, open_trolley_four }

with test_tabs

test "Dot gives a sum away a word at a time, and stops once it's found" {
  tab = open_trolley_four()
  tab.click("Ask Dot for a hint")
  expect tab.texts(css(".whisper")) == ["? + ? = LATER"]
  tab.click("Ask for another word")
  tab.reload()
  expect tab.texts(css(".whisper")) == ["NEST + ? = LATER"]
  tab.click("Ask for another word")
  expect tab.texts(css(".whisper")) == ["NEST + USE = LATER"]
  expect not tab.is_visible("Ask for another word")

  audit(tab, "USE NEST LATER")
  expect tab.count(css(".whisper")) == 0
  tab.click("Ask Dot for a hint")
  expect tab.texts(css(".whisper")) == ["? + ? = NEST"]
}

test "Dot keeps count to the last gateau" {
  tab = open_trolley_four()
  expect dot_says(tab).starts_with("These words make 5 sums") and dot_says(tab).contains("Find 3 ")
  audit(tab, "SEED TEN NEST")
  expect dot_says(tab).starts_with("That’s 1 down and 2 to go.")
  for words in ["NEST USE LATER", "NEST LEND LATER"] { audit(tab, words) }
  wait(2s)
  tab.click("Stay here")
  expect dot_says(tab).starts_with("Top shelf cleared! I’ve 2 more")
  for words in ["SEED LEND LATTE", "SEED NEST LATER"] { audit(tab, words) }
  expect dot_says(tab).starts_with("That’s every last gateau")
  expect not tab.is_visible("Ask Dot for a hint")
}

test "a near miss gets a cherry, until the gateau that it's near has been found" {
  tab = open_trolley_four()
  audit(tab, "TEN USE SEED")
  expect tab.count(css(".near-miss, .aside, .cherry")) == 0
  audit(tab, "SEED USE NEST")
  expect tab.count(css(".near-miss, .aside, .cherry")) == 3
  audit(tab, "SEED TEN NEST")
  expect tab.count(css(".near-miss, .aside, .cherry")) == 0
}
