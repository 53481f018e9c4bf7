import test_tabs { css, open_tab }
import ../office/helpers { audit, open_trolley_four }
import ../saves { store_box }

with test_tabs

test "each unique sum is filed once, and the way back leads to the same trolley" {
  tab = open_trolley_four()
  for words in ["SEED TEN NEST", "TEN USE LEND", "TEN SEED NEST", "NEST USE LATER"] {
    audit(tab, words)
  }

  tab.click("Card box (2)")
  expect tab.texts(css(".filed span")) == ["NEST", "USE", "LATER", "SEED", "TEN", "NEST"]
  tab.click("NEST + USE = LATER")
  expect tab.address() == "/?card=NEST-USE-LATER"
  tab.click("The office")
  expect tab.is_visible("Trolley No. 4")
}

test "an empty box offers the specimen" {
  tab = open_tab("/?box")
  tab.click("try the specimen card")
  expect tab.count(css(".box")) == 13
}

test "a saved card that isn't unique is left out" {
  tab = open_tab("/?box")
  store_box(tab, ["TEN-USE-LEND", "SEND-MORE-MONEY", "crumbs"])
  tab.reload()
  expect tab.texts(css(".filed span")) == ["SEND", "MORE", "MONEY"]
}

test "the box shows each card's grade" {
  tab = open_trolley_four()
  store_box(tab, ["NET-TEN-TONE", "AREA-NEED-EARN"])
  audit(tab, "NEST USE LATER")
  tab.click("Card box (3)")
  expect tab.texts(css(".filed .grade")) == ["Fiendish", "Tricky", "Gentle"]

  // A card that's filed meanwhile moves the others along, with their grades.
  store_box(tab, ["NEST-USE-LATER", "NET-TEN-TONE"])
  expect tab.texts(css(".filed .grade")) == ["Gentle", "Fiendish"]
}
