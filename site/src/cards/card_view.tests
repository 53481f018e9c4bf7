// A card fits its window, and its buttons stay put, so that a finger can go on pressing one spot.
import random
import test_tabs { BoundingBox, BrowserTab, css, open_blank_tab, open_tab }
import ../finger { middle_of, press_at }
import ./card_helpers { ask, boxes, counts, open_the_largest_card, progress_line }

with test_tabs

test "presses on one spot reveal letters until the card is solved, and then do nothing" {
  set_time_limit(120s)
  (code, letters, answer) =
    each(("SEND-MORE-MONEY", 8, "9567108510652"), ("LEDGER-MINCE-INCOME", 10, "26856073416341976"))
  tab = open_tab("/?card={code}")
  tab.resize(each(320, 344, 360, 375, 390, 412, 1280), 800)
  spot = middle_of(tab, "Reveal a letter")
  for _ in 0..letters + 2 { press_at(tab, spot) }
  expect tab.texts(css(".box i")).join("") == answer
  expect progress_line(tab) == "It balances. The seed cake is yours."

  press_at(tab, middle_of(tab, "Start again"))
  expect boxes(tab) == code.replace("-", "") and counts(tab) == "0 hints · {letters} reveals"
}

const codes: List<Text> = [
  "NET-TEN-TONE", "SEND-MORE-MONEY", "LEDGER-MINCE-INCOME", "MEND-STATE-DOLLAR",
]

type Step = letter | stray_letter | digit | rub_out | reveal_a_letter | ask_mr_grudge | start_again

// Where everything on the card that takes a press is, but for the keypad, which goes when it's
// solved.
fn places(tab: BrowserTab) -> List<BoundingBox> {
  tab.bounding_boxes(css(".puzzle-card button:not(.digit)"))
}

test "no play moves a card's buttons, puts another in their place, or shortens the page" {
  set_time_limit(120s)
  width = each(320, 344, 360, 375, 390, 412, 480, 560, 561, 768, 980, 1280)
  var rng = random.new(u64(width))
  code = codes[rng.below(codes.size)]
  tab = open_tab("/?card={code}")

  // Nothing scrolls in a window this tall.
  tab.resize(width, 2400)
  (at_first, keypad) = (places(tab), tab.bounding_boxes(css(".digit")))
  var foot = tab.bounding_box(css(".sharing")).y
  var steps = Step.all[..] + Step.all + List.filled(6, Step.ask_mr_grudge)
  rng.shuffle(edit steps)
  finishers = [Step.reveal_a_letter, :ask_mr_grudge]
  while not tab.is_visible(css(".reward")) {
    match steps.pop() else finishers[rng.below(2)] {
      :letter =>
        tab.press(code.replace("-", "").lower_ascii().chars.map(it => "{it}")[rng.below(9)])
      :stray_letter => tab.press("w")
      :digit => tab.press("{rng.below(10)}")
      :rub_out => tab.click("Rub out")
      :reveal_a_letter => tab.click("Reveal a letter")
      :ask_mr_grudge => ask(tab)
      :start_again => tab.click("Start again")
    }

    expect places(tab) == at_first
    expect not tab.is_visible(css(".digit")) or tab.bounding_boxes(css(".digit")) == keypad

    // A page that's scrolled to its foot would slide down if it got shorter.
    new_foot = tab.bounding_box(css(".sharing")).y
    expect new_foot >= foot
    foot = new_foot
  }

  link = tab.bounding_box("Now find a sum to send back")
  expect not (at_first + keypad).any(place => place.overlaps(link))
}

// The page clips what overflows it, so each part is measured by itself.
test "the largest card fits a phone, with a hint showing" {
  set_time_limit(120s)
  tab = open_the_largest_card()
  tab.resize(360, 640)
  expect not tab.overflows_horizontally(css("html, .puzzle-card, .sheet, .line, .advice"))
  for part in tab.bounding_boxes(css(".puzzle-card, .box, .digit, .value, .reason, button")) {
    expect part.x >= 0.0 and part.x + part.width <= 360.0
  }
}

test "a card that's taller than the window opens at the masthead" {
  set_time_limit(120s)
  tab = open_blank_tab()
  tab.resize(360, 800)
  tab.visit("/?card=MEND-STATE-DOLLAR")
  expect tab.bounding_box(css(".masthead")).y == 0.0
}
