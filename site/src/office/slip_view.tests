import test_tabs { css, wait }
import ./helpers { audit, open_trolley_four, pick, written }

with test_tabs

test "words go on the slip, lined up on the right, and come off again" {
  tab = open_trolley_four()
  pick(tab, "SEED TEN NEST")
  expect written(tab) == ["SEED", "TEN", "NEST"]
  expect tab.texts(css(".lower .cell")) == ["", "", "", "T", "E", "N"]
  expect tab.texts(css(".word[aria-pressed=true]")) == ["TEN", "NEST", "SEED"]

  tab.click("Second word: rub out TEN")
  pick(tab, "USE")
  expect written(tab) == ["SEED", "USE", "NEST"]

  tab.click("Clear")
  expect written(tab) == ["", "", ""] and tab.is_disabled("Clear")
}

// The counts and answers in these tests come from a separate program that tries every permutation.
test "the audit works from the units to the left, and the stamp comes last" {
  tab = open_trolley_four()
  pick(tab, "SEED TEN")
  expect tab.is_disabled("Ring for an audit")
  pick(tab, "NEST")
  tab.click("Ring for an audit")
  expect tab.texts(css(".count")) == ["", "", "", "", "", "64"]
  wait(1200ms)
  expect tab.texts(css(".count")) == ["", "", "1", "12", "238", "64"]
  expect tab.count(css(".stamp")) == 0 and tab.count(css(".cell i")) == 0

  wait(1s)
  expect tab.texts(css(".stamp")) == ["Exactly one"]
  expect tab.texts(css(".answer")) == ["6882 + 987 = 7869"]
  expect tab.texts(css(".cell i")).join("") == "68829877869"
}

test "the audit stops at the column that can't balance" {
  tab = open_trolley_four()
  audit(tab, "NEST SEED LEASE")
  expect tab.texts(css(".count")) == ["", "", "", "", "0", "72"]
  expect tab.texts(css(".stamp")) == ["No solution"] and tab.count(css(".answer")) == 0
}

test "the red band lies over the column that failed" {
  set_time_limit(120s)
  tab = open_trolley_four()
  audit(tab, "SEED USE NEST")
  (band, zero) = (tab.bounding_box(css(".band.failed")), tab.bounding_box(css(".zero")))
  expect (band.x - zero.x).abs() < 1.0 and (band.width - zero.width).abs() < 1.0
}

test "a sum with several solutions shows each in turn" {
  tab = open_trolley_four()
  audit(tab, "LEND SEED LATER")
  expect tab.texts(css(".stamp")) == ["Several"]
  expect tab.texts(css(".answer, .place")) == ["1796 + 8776 = 10572", "1 of 2"]
  tab.click("Previous solution")
  expect tab.texts(css(".answer, .place")) == ["1697 + 8667 = 10364", "2 of 2"]
  tab.click("Next solution")
  expect tab.texts(css(".place")) == ["1 of 2"]
}

test "the solutions turn the way that the arrows point, and wrap round" {
  tab = open_trolley_four()
  audit(tab, "TEN USE LEND")
  tab.click("Previous solution")
  expect tab.texts(css(".place")) == ["26 of 26"]
  for _ in 0..2 { tab.click("Next solution") }
  expect tab.texts(css(".place")) == ["2 of 26"]
}

test "each solution that's pencilled in is a different one, and adds up" {
  tab = open_trolley_four()
  pick(tab, "TEN USE LEND")
  tab.click("Ring for an audit")
  wait(3s)
  var seen = Set<Text>()
  for _ in 0..26 {
    numbers = [".upper", ".lower", ".total"].map(line => tab.texts(css("{line} .cell i")).join(""))
    [upper, lower, total] = numbers.filter_map(it => it.to_int()) else panic("a line is blank")
    expect upper + lower == total and tab.texts(css(".answer")) == ["{upper} + {lower} = {total}"]
    seen.add(numbers.join(" "))
    tab.click("Next solution")
  }

  expect seen.size == 26
}

test "changing the slip withdraws its audit, whether or not that has finished" {
  set_time_limit(120s)
  tab = open_trolley_four()
  pick(tab, "SEED TEN NEST")
  tab.click("Ring for an audit")
  wait(each(500ms, 5s))
  tab.click(each("LEND", "Total: rub out NEST", "Clear"))
  wait(5s)
  expect tab.count(css(".stamp, .count i, .cell i, .answer")) == 0
}
