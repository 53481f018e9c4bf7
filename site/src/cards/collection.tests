// Every saved gateau has its card in the box.
import test_tabs { css, open_blank_tab }
import ../office/helpers { audit, open_trolley_four }

with test_tabs

const warning = "Your changes couldn't be saved on this device."

test "a gateau that was won with storage full has its card saved with the day book" {
  set_time_limit(120s)
  tab = open_trolley_four()
  tab.set_storage_full(true)
  audit(tab, "SEED TEN NEST")
  expect tab.is_visible(warning)
  tab.set_storage_full(false)
  audit(tab, "TEN USE LEND")
  expect not tab.is_visible(warning)
  tab.click("Card box (1)")
  tab.reload()
  expect tab.texts(css(".filed span")) == ["SEED", "TEN", "NEST"]
}

test "a box that lacks a saved gateau's card gets it back when its trolley is opened" {
  set_time_limit(120s)
  tab = open_blank_tab()
  tab.store(:local, "trolley-4", `{"sums": ["SEED+TEN=NEST", "TEN+USE=LEND"]}`)
  tab.visit("/?trolley=4")
  expect tab.is_visible("Card box (1)")
  tab.reload()
  expect tab.is_visible("Card box (1)")
  tab.visit("/?box")
  expect tab.texts(css(".filed span")) == ["SEED", "TEN", "NEST"]
}
