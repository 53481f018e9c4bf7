import test_tabs { becomes_true, css, open_blank_tab, open_tab, wait }
import ./office/helpers { audit, open_trolley_four, pick, written }

with test_tabs

test "another trolley starts clean, and the first keeps its cake" {
  set_time_limit(120s)
  tab = open_trolley_four()
  audit(tab, "SEED TEN NEST")

  // This audit is still going on when the trolley is changed, and pays out to its own trolley.
  tab.click("Clear")
  pick(tab, "NEST USE LATER")
  tab.click("Ring for an audit")
  tab.click("Trolleys")
  tab.type("Or any number from 1 to 99,999", "7")
  tab.click("Wheel it in")
  wait(5s)
  expect tab.is_visible("Trolley No. 7") and tab.count(css("dialog")) == 0
  expect written(tab) == ["", "", ""] and tab.is_visible("Gateau × 0")
  expect tab.count(css(".stand")) == 2

  tab.back()
  expect tab.is_visible("Trolley No. 4") and tab.is_visible("Gateau × 2")
}

test "a number that's out of range can't be sent for" {
  tab = open_trolley_four()
  tab.click("Trolleys")
  for text in ["0", "100000", "cake"] {
    tab.type("Or any number from 1 to 99,999", text)
    expect tab.is_disabled("Wheel it in")
  }
}

test "the rules open and close without disturbing the slip" {
  tab = open_trolley_four()
  pick(tab, "SEED")
  tab.click("Rules")
  expect tab.is_visible("Office rules")
  tab.click("Understood")
  expect not tab.is_visible("Office rules") and written(tab) == ["SEED", "", ""]
}

test "today's trolley is the one that the page opens with" {
  set_time_limit(120s)
  todays = open_tab("/").texts(css(".trolley h2"))
  tab = open_trolley_four()
  tab.click("Trolleys")
  tab.click(css("dialog .row button:last-child"))
  expect tab.texts(css(".trolley h2")) == todays and todays != ["Trolley No. 4"]
}

test "a page that's left open overnight offers the new day's trolley" {
  set_time_limit(120s)
  tab = open_blank_tab()
  tab.set_time_zone("UTC")
  tab.visit("/")
  expect tab.is_visible("Trolley No. 60")
  wait(24h)
  tab.click("Trolleys")
  tab.click(css("dialog .row button:last-child"))
  expect tab.texts(css(".trolley h2")) == ["Trolley No. 61"]
}

// The clock starts just after 09:00 UTC on the sixtieth day of play. The dialog is opened two
// minutes before some hour, which may be midnight, and is left open until just after it.
test "\"Today's\" is the date's trolley at any time, and midnight doesn't end the game in hand" {
  set_time_limit(120s)
  (zone, first_hour) = each(("UTC", 9), ("Pacific/Honolulu", -1), ("Asia/Tokyo", 18))
  tab = open_blank_tab()
  tab.set_time_zone(zone)
  tab.visit("/")
  in_hand = tab.texts(css(".trolley h2"))
  var hour = first_hour
  for hours in List.filled(25, 1) + [24 * 7, 24 * 365] {
    wait(1h * hours - 2m)
    hour += hours
    tab.click("Trolleys")
    expect tab.is_visible("Today’s, No. {60 + (hour - 1).floor_div(24)}")
    wait(2m)
    expect becomes_true(2s, () => tab.is_visible("Today’s, No. {60 + hour.floor_div(24)}"))
    tab.click("Cancel")
    expect tab.texts(css(".trolley h2")) == in_hand
  }
}

test "the rules explain swaps, the sheet, Mr Grudge, the grade and the cake, and open at their top" {
  set_time_limit(120s)
  tab = open_tab("/?card=SEND-MORE-MONEY")
  tab.resize(360, 640)
  tab.click("Rules")
  expect tab.texts(css("dialog h3"))[1..]
    == ["Swapping a word", "The working sheet", "Asking Mr Grudge", "A card’s grade and its cake"]
  expect tab.bounding_box(css("dialog h2")).y >= 0.0
  expect not tab.overflows_horizontally(css("dialog"))
}
