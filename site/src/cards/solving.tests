import test_tabs { css, open_blank_tab, open_tab }
import ../office/helpers { audit, open_trolley_four }
import ./card_helpers {
  answer, ask, boxes, cell, counts, open_money, progress_line, strikes, type_keys,
}

with test_tabs

test "strikes cost nothing, and a reveal leaves seed cake even after Start again" {
  tab = open_money()
  tab.click(cell("E", 3))
  type_keys(tab, answer)
  expect progress_line(tab) == "It balances. The gateau is yours."
    and tab.is_visible(css(".gateau"))
  expect counts(tab) == "0 hints · 0 reveals"

  tab.click("Start again")
  for _ in 0..2 { tab.click("Reveal a letter") }
  tab.click("Start again")
  tab.reload()
  expect boxes(tab) == "SENDMOREMONEY" and strikes(tab) == "S0 M0"
  type_keys(tab, answer)
  expect progress_line(tab) == "It balances. The seed cake is yours."
  expect counts(tab) == "0 hints · 2 reveals" and tab.is_visible(css(".seed_cake"))
}

test "unsaved help and another tab's both count, and what they share counts once" {
  (tab, other) = (open_money(), open_money())
  tab.click("Reveal a letter")
  tab.set_storage_full(true)
  for _ in 0..2 { tab.click("Reveal a letter") }
  tab.set_storage_full(false)
  other.click("Reveal a letter")
  expect counts(tab) == "0 hints · 4 reveals" and counts(other) == "0 hints · 2 reveals"

  // A second failed save doesn't count the other tab's again.
  tab.set_storage_full(true)
  tab.click("Start again")
  expect counts(tab) == "0 hints · 4 reveals"
  tab.set_storage_full(false)
  tab.press("3")
  expect counts(tab) == "0 hints · 4 reveals" and counts(other) == counts(tab)
}

test "a change keeps the help that this tab hadn't heard of" {
  tab = open_money()
  tab.store(:local, "card-SEND-MORE-MONEY", `{"help": {"hints": 2}}`, is_heard: false)
  (button, expected) = each(
    ("7", "2 hints · 0 reveals"),
    ("Start again", "2 hints · 0 reveals"),
    ("Reveal a letter", "2 hints · 1 reveal"),
  )
  tab.click(button)
  tab.reload()
  expect counts(tab) == expected
}

test "help counts on a sum either way up, and each way up keeps its own digits" {
  set_time_limit(120s)
  tab = open_trolley_four()
  audit(tab, "SEED TEN NEST")
  tab.click("Its puzzle card")
  tab.click("Reveal a letter")
  tab.click("The office")
  audit(tab, "TEN SEED NEST")
  tab.click("Its puzzle card")
  expect boxes(tab) == "TENSEEDNEST" and counts(tab) == "0 hints · 1 reveal"

  other = open_tab("/?card=SEED-TEN-NEST")
  ask(tab)
  for one in [tab, other] {
    expect counts(one) == "1 hint · 1 reveal"
    one.reload()
    expect counts(one) == "1 hint · 1 reveal"
  }

  type_keys(tab, "t9e8n7s6d2")
  expect progress_line(tab) == "It balances. The seed cake is yours."
  expect boxes(other) == "SEED2TENNEST" and strikes(other) == "N0 T0 S0"
}

test "help that an earlier visit saved each way up counts once on both" {
  set_time_limit(120s)
  tab = open_blank_tab()
  tab.store(:local, "card-SEED-TEN-NEST", `{"help": {"hints": 1}}`)
  tab.store(:local, "card-TEN-SEED-NEST", `{"help": {"reveals": 1}}`)
  for code in ["SEED-TEN-NEST", "TEN-SEED-NEST", "SEED-TEN-NEST", "TEN-SEED-NEST"] {
    tab.visit("/?card={code}")
    expect counts(tab) == "1 hint · 1 reveal"
    tab.click("Start again")
    expect counts(tab) == "1 hint · 1 reveal"
  }
}

test "a sum that's the same either way up counts its help once" {
  tab = open_tab("/?card=ACE-ACE-EGG")
  tab.click("Reveal a letter")
  expect counts(tab) == "0 hints · 1 reveal"
  tab.reload()
  expect counts(tab) == "0 hints · 1 reveal"
}

test "each way up has its own grade" {
  (code, grade) = each(("READ-RAISE-ORDER", "Fiendish"), ("RAISE-READ-ORDER", "Tricky"))
  expect open_tab("/?card={code}").texts(css(".grade")) == [grade]
}
