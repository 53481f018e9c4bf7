import test_tabs { BrowserTab, css, open_blank_tab, open_tab, role, wait }
import ../saves { StoredBook, store_book }
import ./helpers {
  audit, choose_to_swap, dot_says, offers_no_swap, open_trolley_four, pick, shelves, swap, written,
}

with test_tabs

const as_dealt = "TEN USE LEND NEST SEED LATER LATTE LEASE SETTLE"
const with_scone = "TEN USE LEND NEST SEED LATER LATTE LEASE SCONE*"

fn answer(tab: BrowserTab) -> Text { tab.texts(css(".dot-says p")).join("") }

test "a word that's swapped in is marked, counted, and earns cherries and an ordinary card" {
  set_time_limit(120s)
  tab = open_trolley_four()
  pick(tab, "TEN")
  choose_to_swap(tab, "SETTLE")
  tab.type("Put on", "sc")
  expect tab.texts(role(:option)) == ["SCALE", "SCONE", "SCORE"]
  tab.click(role(:option, "SCONE"))
  tab.click("Swap")
  expect shelves(tab) == with_scone and written(tab) == ["", "", ""]
  expect dot_says(tab).starts_with("These words make 6 sums")

  audit(tab, "NEST TEN SEED")
  expect tab.texts(css(".stamp")) == ["No solution"] and tab.count(css(".near-miss, .cherry")) == 2
  audit(tab, "NEST TEN SCONE")
  expect tab.texts(css(".answer")) == ["9718 + 879 = 10597"] and tab.is_visible("Gateau × 1")
  tab.click("Card box (1)")
  expect tab.has_text(css(".filed"), "Gentle")
  tab.click("NEST + TEN = SCONE")

  friend = open_tab(tab.address(), browser: "friend")
  expect friend.texts(css(".box b")).join("") == "NESTTENSCONE"
  friend.visit("/?trolley=4")
  audit(friend, "NEST TEN SEED")
  expect friend.texts(css(".stamp")) == ["No solution"]
  expect friend.count(css(".near-miss, .cherry")) == 0
}

test "Dot says why she turns a word down, changes nothing, and takes another try" {
  set_time_limit(120s)
  tab = open_trolley_four()
  pick(tab, "TEN")
  choose_to_swap(tab, "SETTLE")
  tab.type("Put on", "se")
  expect tab.texts(role(:option)).join(" ") == "SEA SEAL SEASON SEAT SELL SELLER SEND SENSE"

  (unknown, there) = ("doesn’t know that word", "already on the trolley")
  for (typed, why) in [
    ("TROLLEY", unknown),
    ("", unknown),
    ("zebra", unknown),
    ("NEST", there),
    ("SETTLE", there),
  ] {
    tab.type("Put on", typed)
    expect not answer(tab).contains(why)
    tab.click("Swap")
    expect answer(tab).contains(why) and tab.stored(:local, "trolley-4") is none
    expect shelves(tab) == as_dealt and written(tab) == ["TEN", "", ""]
  }

  tab.type("Put on", " treat ")
  tab.click("Swap")
  expect shelves(tab).ends_with("TREAT*") and dot_says(tab).starts_with("These words make 8 sums")
}

test "Dot won't swap until a word is chosen, or leave a trolley with no unique sum" {
  set_time_limit(120s)
  tab = open_tab("/?trolley=7")
  pick(tab, "EEL")
  tab.click("Swap a word")
  tab.type("Put on", "sugar")
  tab.click("Swap")
  expect answer(tab).starts_with("Choose which word")
  tab.click(role(:radio, "EEL"))
  tab.click("Swap")
  expect answer(tab).contains("no sum with just one solution")
  expect shelves(tab).starts_with("EEL OAR ODD ") and written(tab) == ["EEL", "", ""]
  tab.click(role(:radio, "ODD"))
  tab.click("Swap")
  expect shelves(tab).starts_with("EEL OAR SUGAR* ")
}

test "a swap can be put back, and another made, until Dot gives a hint" {
  set_time_limit(120s)
  tab = open_trolley_four()
  swap(tab, "SETTLE", "SCONE")
  tab.reload()
  expect shelves(tab) == with_scone and not tab.is_visible("Swap a word")
  pick(tab, "TEN SCONE")
  tab.click("Put it back")
  for _ in 0..2 {
    expect shelves(tab) == as_dealt and dot_says(tab).starts_with("These words make 5 sums")
    expect written(tab) == ["", "", ""]
    tab.reload()
  }

  swap(tab, "NEST", "TREAT")
  expect dot_says(tab).starts_with("These words make 4 sums") and not offers_no_swap(tab)
  tab.click("Ask Dot for a hint")
  expect offers_no_swap(tab)
  for _ in 0..2 { tab.click("Ask for another word") }
  expect tab.texts(css(".whisper")) == ["SEED + LEND = LATTE"]
}

test "a sum in the day book fixes the words, even one with no solution" {
  set_time_limit(120s)
  tab = open_trolley_four()
  audit(tab, "TEN USE SEED")
  expect offers_no_swap(tab)
  tab.reload()
  expect offers_no_swap(tab) and shelves(tab) == as_dealt
}

test "a day book from before there were swaps keeps its gateau, and its words" {
  set_time_limit(120s)
  tab = open_blank_tab()
  store_book(tab, 4, StoredBook { sums: ["SEED+TEN=NEST"], whispers: [] })
  tab.visit("/?trolley=4")
  expect offers_no_swap(tab) and shelves(tab) == as_dealt and tab.is_visible("Gateau × 1")
}

test "a swap withdraws the audit that's being heard" {
  set_time_limit(120s)
  tab = open_trolley_four()
  pick(tab, "SEED TEN NEST")
  tab.click("Ring for an audit")
  swap(tab, "SETTLE", "SCONE")
  wait(5s)
  expect tab.count(css(".stamp, .again")) == 0 and tab.is_visible("Put it back")
}

test "a word can be swapped and put back by keyboard alone" {
  set_time_limit(120s)
  tab = open_trolley_four()
  tab.focus("Ask Dot for a hint")
  for key in ["tab", "enter", "down", "down", "tab", "t", "e", "n", "enter"] { tab.press(key) }
  expect answer(tab).contains("already on the trolley") and tab.count(role(:option)) == 0
  for key in ["backspace", "backspace", "backspace", "s", "c", "down", "down", "enter"] {
    tab.press(key)
  }

  expect tab.value("Put on") == "SCONE"
  tab.press("enter")
  expect shelves(tab).starts_with("TEN USE SCONE* NEST") and tab.is_focused("Put it back")
  tab.press("enter")
  expect shelves(tab) == as_dealt and tab.is_focused("Swap a word")
  for key in ["enter", "escape"] { tab.press(key) }
  expect tab.count(css("dialog")) == 0 and tab.is_focused("Swap a word")
}

test "the dialog, its offers and the mark fit a phone that's 360 pixels wide" {
  set_time_limit(120s)
  tab = open_blank_tab()
  tab.add_touch_screen()
  tab.resize(360, 640)
  tab.visit("/?trolley=4")
  tab.tap("Swap a word")
  tab.tap(role(:radio, "SETTLE"))
  tab.type("Put on", "se")
  for target in [css("dialog"), css("[role=listbox]"), role(:option, "SENSE")] {
    box = tab.bounding_box(target)
    expect box.x >= 0.0 and box.x + box.width <= 360.0
    expect box.y >= 0.0 and box.y + box.height <= 640.0
  }

  expect not tab.overflows_horizontally(css("dialog"))
  tab.tap(role(:option, "SELLER"))
  tab.tap("Swap")
  mark = tab.bounding_box(css(".swapped"))
  expect shelves(tab).ends_with("SELLER*") and mark.x + mark.width <= 360.0
  expect not tab.overflows_horizontally(css("html"))
}
