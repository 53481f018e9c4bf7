import test_tabs { BrowserTab, css, wait }
import ./helpers { audit, open_trolley_four, pick, written }

with test_tabs

fn plate(tab: BrowserTab) -> List<Text> { tab.texts(css(".helpings b")) }

fn book(tab: BrowserTab) -> List<Text> { tab.texts(css(".book tbody td")) }

test "each audit is entered in the day book, and its cake goes on the plate" {
  tab = open_trolley_four()
  expect plate(tab) == ["Gateau × 0", "Battenberg × 0", "Seed cake × 0"]
  for words in ["TEN USE LEND", "SEED TEN NEST", "TEN USE SEED", "LATTE TEN LEASE"] {
    audit(tab, words)
  }

  if each(false, true) { tab.reload() }

  expect plate(tab) == ["Gateau × 1", "Battenberg × 0", "Seed cake × 2"]
  expect tab.attribute(css(".top-shelf"), "aria-label") == "1 of 3 gateaux uncovered"
  expect tab.count(css(".stand.won")) == 1
  expect book(tab).chunks(4).map(row => row.join(" | ")) == [
    "4 | LATTE + TEN = LEASE | 10 | Seed cake",
    "3 | TEN + USE = SEED | 0 | None",
    "2 | SEED + TEN = NEST | 1 | Gateau",
    "1 | TEN + USE = LEND | 26 | Seed cake",
  ]
}

test "a sum is paid for once, however its words are stacked" {
  tab = open_trolley_four()
  audit(tab, "SEED TEN NEST")
  audit(tab, "SEED TEN NEST")
  audit(tab, "TEN SEED NEST")
  expect plate(tab)[0] == "Gateau × 1" and tab.count(css(".again")) == 1
}

test "an audit that's withdrawn earns nothing" {
  tab = open_trolley_four()
  pick(tab, "SEED TEN NEST")
  tab.click("Ring for an audit")
  wait(1s)
  tab.click("Clear")
  wait(5s)
  expect plate(tab)[0] == "Gateau × 0"
}

test "a sum in the day book goes back on the slip" {
  tab = open_trolley_four()
  audit(tab, "LEND SEED LATER")
  audit(tab, "TEN USE SEED")
  tab.click("LEND + SEED = LATER")
  expect written(tab) == ["LEND", "SEED", "LATER"] and tab.count(css(".stamp")) == 0
}

test "two tabs that audit at the same time share one day book" {
  tabs = [open_trolley_four(), open_trolley_four()]
  pick(tabs[0], "SEED TEN NEST")
  (other, gateaux) = each(("TEN SEED NEST", 1), ("NEST USE LATER", 2))
  pick(tabs[1], other)
  for tab in tabs { tab.click("Ring for an audit") }
  wait(5s)
  for tab in tabs { expect plate(tab)[0] == "Gateau × {gateaux}" }
}

fn column(tab: BrowserTab, place: Int) -> Text {
  tab.texts(css(".book tbody td:nth-child({place})")).join(" ")
}

test "a long day book has pages, newest first, and can be sorted by its solutions" {
  set_time_limit(120s)
  tab = open_trolley_four()
  for words in [
    "TEN USE LEND", "SEED TEN NEST", "TEN USE SEED", "LATTE TEN LEASE", "LEND SEED LATER",
    "NEST SEED LEASE", "SEED USE NEST", "TEN NEST SEED", "TEN USE NEST", "USE LEND LATER",
    "TEN LEND LATER",
  ] {
    audit(tab, words)
  }

  expect column(tab, 1) == "11 10 9 8 7 6 5 4 3 2"
  tab.click("Solutions")
  expect column(tab, 3) == "0 0 0 0 0 0 0 1 2 10"
  tab.click("Next page")
  expect book(tab) == ["1", "TEN + USE = LEND", "26", "Seed cake"]
  tab.click("TEN + USE = LEND")
  expect written(tab) == ["TEN", "USE", "LEND"]
}
