import test_tabs { open_tab }
import ../office/helpers { audit, open_trolley_four }
import ./card_helpers { boxes, counts, open_money, type_keys }

with test_tabs

test "a unique sum becomes a card, which a friend opens blank" {
  tab = open_trolley_four()
  audit(tab, "LEND SEED LATER")
  expect not tab.is_visible("Its puzzle card")
  audit(tab, "SEED TEN NEST")
  tab.click("Its puzzle card")
  tab.click("Reveal a letter")
  expect boxes(tab) == "SEED2TENNEST"
  tab.click("Copy a link for a friend")
  expect (tab.copied() else "").ends_with("/?card=SEED-TEN-NEST")
  expect boxes(open_tab(tab.address(), browser: "friend")) == "SEEDTENNEST"
}

test "a link in any case is the same card, and opening it doesn't file it" {
  tab = open_tab("/?card=send-More-money")
  type_keys(tab, "d7")
  tab.click("Reveal a letter")
  tab.click("Copy a link for a friend")
  expect (tab.copied() else "").ends_with("/?card=SEND-MORE-MONEY")

  again = open_money()
  expect boxes(again) == "SE5ND7MORE5MONE5Y" and counts(again) == "0 hints · 1 reveal"
  expect again.is_visible("Card box (0)")
}
