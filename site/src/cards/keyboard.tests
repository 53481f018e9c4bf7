import test_tabs { BrowserTab, css, role }
import ../page_helpers { move_to_chromium, warning }
import ./card_helpers {
  answer, boxes, cell, highlighted, marks, open_money, progress_line, type_keys,
}

with test_tabs

test "a letter can be typed as the capital that the card shows" {
  tab = open_money()
  type_keys(tab, "d7")
  tab.press("shift+s")
  tab.press("9")
  expect boxes(tab) == "S9END7MOREMONEY"
}

test "a letter that isn't on the card leaves no letter chosen, until one that is" {
  tab = open_money()
  type_keys(tab, "d7w5")
  expect boxes(tab) == "SEND7MOREMONEY"
  tab.press("backspace")
  expect boxes(tab) == "SEND7MOREMONEY" and highlighted(tab) == ""
  expect progress_line(tab) == "There’s no W on this card. Pick another letter."
  type_keys(tab, "e5")
  expect boxes(tab) == "SE5ND7MORE5MONE5Y" and highlighted(tab) == "EEE"
  expect progress_line(tab) == "Choose a digit for E, or pick another letter."
}

test "after a stray letter, the keypad and Rub out do nothing, and a letter can be revealed" {
  tab = open_money()
  type_keys(tab, "d7")
  tab.press("shift+q")
  expect tab.count(css(".digit:disabled")) == 10
  tab.click("Rub out")
  expect boxes(tab) == "SEND7MOREMONEY"
  tab.click("Reveal a letter")
  expect boxes(tab) == "SE5ND7MORE5MONE5Y" and highlighted(tab) == "EEE"
}

test "a stray letter is named even if a column has a cross, and Start again chooses the first" {
  tab = open_money()
  type_keys(tab, "d7e5y3z")
  expect marks(tab) == "····✗"
  expect progress_line(tab) == "There’s no Z on this card. Pick another letter."
  tab.click("Start again")
  expect boxes(tab) == "SENDMOREMONEY" and highlighted(tab) == "D"
}

test "a solved card ignores a stray letter" {
  tab = open_money()
  type_keys(tab, "{answer}w")
  expect progress_line(tab) == "It balances. The gateau is yours." and highlighted(tab) == "MM"
}

test "no letter is chosen or stray with Ctrl, Alt or Command" {
  set_time_limit(120s)
  tab = open_money()
  for modifier in ["ctrl", "alt", "meta"] {
    for letter in "abcdefghijklmnopqrstuvwxyz".chars {
      tab.press("{modifier}+{letter}")
      expect highlighted(tab) == "D"
    }
  }
}

test "a friend can read the rules or click on the title, and then go on typing" {
  tab = open_money()
  tab.click("Rules")
  tab.click("Understood")
  type_keys(tab, "s9")
  expect boxes(tab) == "S9ENDMOREMONEY"
  tab.click(css("h1"))
  type_keys(tab, "d7")
  expect boxes(tab) == "S9END7MOREMONEY"
}

test "typing goes on when a stray letter disables the key that has the focus" {
  set_time_limit(120s)
  tab = open_money()

  // Chromium takes the focus from a disabled button.
  move_to_chromium(tab)
  tab.click("7")
  tab.press("w")
  type_keys(tab, "e5")
  expect boxes(tab) == "SE5ND7MORE5MONE5Y"
}

test "typing goes on when a digit disables the row that has the focus" {
  set_time_limit(120s)
  tab = open_money()

  // Chromium takes the focus from a disabled button.
  move_to_chromium(tab)
  tab.click(cell("D", 3))
  type_keys(tab, "7e5")
  expect boxes(tab) == "SE5ND7MORE5MONE5Y"
}

const thanks = "The link is copied. It doesn’t give the answer away."

test "typing goes on after a click on a notice's text" {
  set_time_limit(120s)
  tab = open_money()
  type_keys(tab, "e5")
  tab.click("Copy a link for a friend")
  tab.click(css("*", text: thanks))
  type_keys(tab, "n6")
  expect boxes(tab) == "SE5N6DMORE5MON6E5Y"
}

test "a notice's × hears typing, and Enter still presses it" {
  set_time_limit(120s)
  tab = open_money()
  type_keys(tab, "e5")
  tab.click("Copy a link for a friend")
  for _ in 0..2 { tab.press("tab") }
  expect tab.is_focused("Dismiss") and tab.is_visible(thanks)
  for key in ["n", "enter", "6"] { tab.press(key) }
  expect boxes(tab) == "SE5N6DMORE5MON6E5Y" and not tab.is_visible(thanks)

  tab.click("Rules")
  type_keys(tab, "d7")
  expect boxes(tab) == "SE5N6DMORE5MON6E5Y"
}

test "typing goes on after the storage warning is dismissed" {
  set_time_limit(120s)
  tab = open_money()
  tab.set_storage_full(true)
  tab.click(cell("D", 3))
  tab.press("7")
  expect tab.is_visible(warning)
  tab.click("Dismiss")
  type_keys(tab, "e5")
  expect boxes(tab) == "SE5ND7MORE5MONE5Y" and not tab.is_visible(warning)
}

// Only Chromium moves the focus as a real browser does.
fn open_with_both_notices() -> BrowserTab {
  tab = open_money()
  move_to_chromium(tab)
  tab.set_storage_full(true)
  type_keys(tab, "d1e2")
  tab.click("Copy a link for a friend")
  expect tab.count(role(:button, "Dismiss")) == 2
  tab
}

// Each round writes digits that the round before didn't, so any key that's lost shows.
fn expect_to_be_heard(tab: BrowserTab, round: Int) {
  (d, e) = if round % 2 == 0 { (3, 4) } else { (1, 2) }
  type_keys(tab, "d{d}e{e}")
  expect boxes(tab) == "SE{e}ND{d}MORE{e}MONE{e}Y"
}

test "a card hears typing at every stop that Tab makes, all the way round the page" {
  set_time_limit(180s)
  tab = open_with_both_notices()
  var stops_on_notices = 0
  for round in 0..tab.count(css("a, button:enabled")) + 2 {
    tab.press("tab")
    if tab.is_visible(css("button:focus:not(main *, nav *)")) { stops_on_notices += 1 }
    expect_to_be_heard(tab, round)
  }

  expect stops_on_notices >= 2
}

test "a card hears typing after any press on a notice, and with nothing focused" {
  set_time_limit(120s)
  tab = open_with_both_notices()
  key = each("enter", "space", "")
  for round, text in [thanks, warning] {
    tab.click(css("*", text: text))
    expect_to_be_heard(tab, round)
  }

  for round, label in ["×", "Dismiss"] {
    button = css("button", text: label)
    if key.is_empty() { tab.click(button) } else { tab.press_in(button, key) }
    expect_to_be_heard(tab, round)
  }

  expect not tab.is_visible(thanks) and not tab.is_visible(warning)
}

test "a card hears nothing under a dialog, even from a notice, or once it has been left" {
  set_time_limit(120s)
  tab = open_with_both_notices()
  tab.click(each("Rules", "Trolleys"))
  for target in [css("dialog h2"), css("*", text: thanks), css("button", text: "×")] {
    tab.click(target)
    type_keys(tab, "d7")
    tab.press("backspace")
  }

  tab.press("escape")
  tab.click("Card box (0)")
  type_keys(tab, "d7")
  tab.back()
  expect boxes(tab) == "SE2ND1MORE2MONE2Y"
  expect_to_be_heard(tab, 0)
}
