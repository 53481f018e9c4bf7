// Every button answers over its whole face.
import test_tabs { BrowserTab, css, wait }
import ./cards/card_helpers { answer, ask, open_money, type_keys }
import ./finger { middle_of, press_at }
import ./office/helpers { audit, open_trolley_four, pick, swap, written }

with test_tabs

test "on a phone, the bell can be rung for a second gateau" {
  set_time_limit(120s)
  tab = open_trolley_four()
  tab.resize(360, 800)
  swap(tab, "SEED", "CAKE")
  audit(tab, "NEST USE LATER")
  tab.click("Clear")
  pick(tab, "NEST LEND LATER")
  press_at(tab, middle_of(tab, "Ring for an audit"))
  wait(5s)
  expect tab.is_visible("Gateau × 2") and tab.is_visible("Top shelf cleared")
}

test "with the top shelf cleared, Clear and Receipt still answer" {
  set_time_limit(120s)
  tab = open_trolley_four()
  for words in ["SEED TEN NEST", "NEST USE LATER", "NEST LEND LATER"] { audit(tab, words) }
  wait(2s)
  tab.click("Stay here")
  tab.resize(360, 800)
  press_at(tab, middle_of(tab, "Clear"))
  expect written(tab) == ["", "", ""]
  tab.resize(768, 800)
  press_at(tab, middle_of(tab, "Receipt"))
  expect tab.is_visible("Top shelf cleared")
}

// This is tall enough that nothing has to be scrolled to.
const whole_page = 2400

// How far from a corner the pointer goes, which is just inside the roundest button.
const inset = 3.0

// The browser's own :hover says what a press would land on, once anything that moves has settled.
fn expect_every_button_to_answer(tab: BrowserTab, buttons: Str = "button, .to-card, nav a") {
  frame = css(if tab.is_visible(css("dialog")) { "dialog" } else { "html" })
  tab.point_at(frame, 10.0, 10.0)
  wait(2s)
  origin = tab.bounding_box(frame)
  for box in tab.bounding_boxes(css(buttons)) {
    (left, right) = (box.x + inset, box.x + box.width - inset)
    (top, bottom) = (box.y + inset, box.y + box.height - inset)
    middle = ((left + right) / 2.0, (top + bottom) / 2.0)
    for (x, y) in [middle, (left, top), (right, top), (left, bottom), (right, bottom)] {
      tab.point_at(frame, x - origin.x, y - origin.y)
      expect tab.count(css(":is({buttons}):hover")) == 1
    }
  }
}

test "every button in the office answers all over, however many gateaux are won" {
  set_time_limit(240s)
  tab = open_trolley_four()
  tab.resize(each(320, 360, 390, 768, 1280), whole_page)
  for words in ["SEED TEN NEST", "NEST USE LATER", "NEST LEND LATER"] {
    audit(tab, words)
    wait(2s)
    if tab.is_visible("Stay here") { tab.click("Stay here") }
    expect_every_button_to_answer(tab)
  }

  // This sum brings out all else that lies on the slip.
  tab.reload()
  audit(tab, "LEND SEED LATER")
  expect tab.is_visible(css(".near-miss")) and tab.is_visible("Next solution")
  expect_every_button_to_answer(tab)
}

test "every button on a card answers all over, before it's solved and after" {
  set_time_limit(240s)
  tab = open_money()
  tab.resize(each(320, 1280), whole_page)
  ask(tab)
  expect_every_button_to_answer(tab)
  type_keys(tab, answer)
  expect_every_button_to_answer(tab, buttons: "button:not(.value), .onward a")
}

test "every button in a dialog answers all over" {
  set_time_limit(240s)
  tab = open_trolley_four()
  tab.resize(each(320, 1280), whole_page)
  for opener in ["Swap a word", "Trolleys", "Rules"] {
    tab.click(opener)
    expect_every_button_to_answer(tab, buttons: "dialog :is(button, .choice)")
    tab.press("escape")
  }
}
