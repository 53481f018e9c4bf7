// Work that the browser wouldn't save lasts until the page is closed or reloaded.
import test_tabs { BrowserTab, css }
import ./office/helpers { audit, open_trolley_four }

with test_tabs

const warning = "Your changes couldn't be saved on this device."

fn wheel_in(tab: BrowserTab, number: Int) {
  tab.click("Trolleys")
  tab.type("Or any number from 1 to 99,999", "{number}")
  tab.click("Wheel it in")
}

fn open_box(tab: BrowserTab) { tab.click(css("a[href='?box']")) }

fn boxes(tab: BrowserTab) -> Text { tab.texts(css(".box")).join("").replace(" ", "") }

fn day_book(tab: BrowserTab) -> List<Text> { tab.texts(css(".again")) }

test "with storage full, cake, hints and digits outlast a tour, and are saved once there's room" {
  set_time_limit(120s)
  tab = open_trolley_four()
  tab.set_storage_full(true)
  audit(tab, "TEN USE LEND")
  audit(tab, "SEED TEN NEST")
  tab.click("Ask Dot for a hint")
  expect tab.is_visible(warning)
  tab.click("Its puzzle card")
  for key in ["d", "2"] { tab.press(key) }
  open_box(tab)
  wheel_in(tab, 5)
  expect day_book(tab) == [] and tab.count(css(".whisper")) == 0

  wheel_in(tab, 4)
  expect day_book(tab) == ["SEED + TEN = NEST", "TEN + USE = LEND"]
  expect tab.texts(css(".book tbody td:nth-child(3)")) == ["1", "26"]
  expect tab.texts(css(".helpings b")) == ["Gateau × 1", "Battenberg × 0", "Seed cake × 1"]
  expect tab.texts(css(".whisper")) == ["? + ? = LATER"]
  open_box(tab)
  tab.click("SEED + TEN = NEST")
  expect boxes(tab) == "SEED2TENNEST" and tab.is_visible(warning)

  tab.click("The office")
  tab.set_storage_full(false)
  audit(tab, "TEN USE SEED")
  tab.reload()
  expect day_book(tab) == ["TEN + USE = SEED", "SEED + TEN = NEST", "TEN + USE = LEND"]
  expect tab.texts(css(".whisper")) == ["? + ? = LATER"]
}
