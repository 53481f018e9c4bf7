import test_tabs { BrowserTab, css, wait }
import ./helpers { open_trolley_four, pick }

with test_tabs

fn working(tab: BrowserTab) -> List<Text> {
  List.filled_by(tab.count(css(".letter")), at => {
    row = ".letter:nth-of-type({at + 1})"
    tab.texts(css("{row} .name, {row} .digit:not(.out)")).join("")
  })
}

test "the working strikes out digits as the columns rule them out" {
  tab = open_trolley_four()
  expect tab.is_visible("Specimen")
  pick(tab, "LEND SEED LATER")
  any = "0123456789"
  expect working(tab)
    == ["D{any}", "R{any}", "N{any}", "E{any}", "T{any}", "L123456789", "S123456789", "A{any}"]

  // D + D ends in R, so R is even, and D isn't zero.
  tab.click("Ring for an audit")
  expect working(tab)[..3] == ["D123456789", "R02468", "N{any}"]

  // The two solutions are 1796 + 8776 = 10572 and 1697 + 8667 = 10364.
  wait(3s)
  expect working(tab) == ["D67", "R24", "N9", "E67", "T35", "L1", "S8", "A0"]
  expect tab.count(css(".digit circle")) == 4
}
