import test_tabs { css, open_tab }

with test_tabs

test "a card shows the grade of its blank sum, whatever is written on it" {
  (code, grade) = each(
    ("NET-TEN-TONE", "Gentle"),
    ("SEND-MORE-MONEY", "Tricky"),
    ("AREA-NEED-EARN", "Tricky"),
    ("NEST-USE-LATER", "Fiendish"),
  )
  tab = open_tab("/?card={code}")
  expect tab.texts(css(".grade")) == [grade]
  for _ in 0..3 { tab.click("Reveal a letter") }
  tab.reload()
  expect tab.texts(css(".grade")) == [grade]
}

test "each way up has its own grade" {
  (code, grade) = each(("READ-RAISE-ORDER", "Fiendish"), ("RAISE-READ-ORDER", "Tricky"))
  expect open_tab("/?card={code}").texts(css(".grade")) == [grade]
}
