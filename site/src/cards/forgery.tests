import test_tabs { css, open_tab }

with test_tabs

test "a link to a sum that isn't unique is refused" {
  tab = open_tab("/?card=TEN-USE-LEND")
  expect tab.is_visible("We have audited it, and it has 26 solutions. A card has one.")
  expect tab.count(css(".box")) == 0
  tab.click("Make a proper one at the office")
  expect tab.count(css(".word")) == 9
}

test "a link that the office didn't issue is refused, with the reason" {
  (code, reason) = each(
    ("SEND-MORE", "We can’t make out three words on it. Perhaps the link was cut short."),
    ("send-more-zebra", "ZEBRA has never been on any trolley of ours."),
    ("TEN-USE-SEED", "We have audited it, and it has no solution at all."),
  )
  tab = open_tab("/?card={code}")
  expect tab.texts(css("main h2")) == ["This office did not issue that card"]
  expect tab.texts(css(".terms")) == [reason]
}
