// A card prints blank, on one page.
import test_tabs { BrowserTab, css }
import ./card_helpers { answer, boxes, cell, open_money, open_the_largest_card, type_keys }

with test_tabs

// Every sheet has all ten digits, so it's left out here, and has a test of its own.
fn has_a_digit(tab: BrowserTab) -> Bool {
  sheet = tab.texts(css(".sheet")).join("")
  tab.texts(css("body")).join("").replace(sheet, "").bytes.any(byte => byte.is_digit())
}

test "a printed card is blank, whether it's wrong, half done or solved" {
  set_time_limit(120s)
  tab = open_money()
  (keys, written) = each(
    ("d7e5y3", "SE5ND7MORE5MONE5Y3"),
    ("d7e5y2", "SE5ND7MORE5MONE5Y2"),
    (answer, "S9E5N6D7M1O0R8E5M1O0N6E5Y2"),
  )
  type_keys(tab, keys)
  expect boxes(tab) == written and has_a_digit(tab) and tab.is_visible(css(".mark"))

  tab.set_printing(true)
  expect boxes(tab) == "SENDMOREMONEY" and not has_a_digit(tab)
  expect tab.has_text(css(".terms"), "no number begins with zero")

  // These would give digits away too, or else they're of no use on paper.
  for part in [".mark", ".digit", ".progress", ".reward", ".shower", ".tools", ".sharing", "nav"] {
    expect not tab.is_visible(css(part))
  }

  // Printing hides the work, and doesn't rub it out.
  tab.set_printing(false)
  expect boxes(tab) == written
}

test "a printed sheet has every value, whatever has been struck or written" {
  set_time_limit(120s)
  tab = open_money()
  tab.click(cell("E", 3))
  type_keys(tab, "d7")
  tab.set_printing(true)
  expect tab.texts(css(".value")).join("") == "0123456789".repeat(8) + "01".repeat(4)
  expect tab.texts(css(".for-good")) == ["0", "0"] and not tab.is_visible(css(".legend"))
}

test "the largest card prints on one page, with its grade and no help" {
  set_time_limit(120s)
  tab = open_the_largest_card()
  grade = tab.texts(css(".grade"))

  // This is what's inside the usual margins of both A4 and Letter.
  tab.resize(718, 980)
  tab.set_printing(true)
  page = tab.bounding_box(css(".page"))
  expect page.y + page.height <= 980.0 and not tab.overflows_horizontally(css("html"))
  expect tab.texts(css(".grade")) == grade and grade.size == 1
  expect boxes(tab) == "MENDSTATEDOLLAR" and tab.count(css(".line")) == 15
  expect tab.texts(css(".for-good")) == ["0", "0", "0"]
  for part in [".mark", ".reason", ".counts"] { expect not tab.is_visible(css(part)) }
}
