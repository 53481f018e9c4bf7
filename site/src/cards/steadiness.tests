// A card's buttons stay where they are, so that a finger can go on pressing one spot.
import test_tabs { css, open_tab }
import ../finger { middle_of, press_at }
import ./card_helpers { boxes, counts, progress_line }

with test_tabs

test "presses on one spot reveal letters until the card is solved, and then do nothing" {
  set_time_limit(120s)
  (code, letters, answer) =
    each(("SEND-MORE-MONEY", 8, "9567108510652"), ("LEDGER-MINCE-INCOME", 10, "26856073416341976"))
  tab = open_tab("/?card={code}")
  tab.resize(each(320, 344, 360, 375, 390, 412, 1280), 800)
  spot = middle_of(tab, "Reveal a letter")
  for _ in 0..letters + 2 { press_at(tab, spot) }
  expect tab.texts(css(".box i")).join("") == answer
  expect progress_line(tab) == "It balances. The seed cake is yours."

  press_at(tab, middle_of(tab, "Start again"))
  expect boxes(tab) == code.replace("-", "") and counts(tab) == "0 hints · {letters} reveals"
}
