import test_tabs { BrowserTab, css, open_blank_tab, open_tab }
import ../office/helpers { audit, open_trolley_four }
import ../page_helpers { move_to_chromium }
import ./card_helpers {
  answer, ask, boxes, counts, highlighted, marks, open_money, progress_line, type_keys,
}
import ../rules/key { Digit }

with test_tabs

test "a unique sum becomes a card, which a friend opens blank" {
  tab = open_trolley_four()
  audit(tab, "LEND SEED LATER")
  expect not tab.is_visible("Its puzzle card")
  audit(tab, "SEED TEN NEST")
  tab.click("Its puzzle card")
  tab.click("Reveal a letter")
  expect boxes(tab) == "SEED2TENNEST"
  tab.click("Copy a link for a friend")
  expect (tab.copied() else "").ends_with("/?card=SEED-TEN-NEST")
  expect boxes(open_tab(tab.address(), browser: "friend")) == "SEEDTENNEST"
}

test "a digit fills every box of its letter, and is taken from any other letter" {
  tab = open_money()
  tab.click(css(".added .box:last-child"))
  tab.click("5")
  expect boxes(tab) == "SE5NDMORE5MONE5Y"
  tab.click(css(".box", text: "Y"))
  tab.click("5, taken by E")
  expect boxes(tab) == "SENDMOREMONEY5"
  tab.click("Rub out")
  expect boxes(tab) == "SENDMOREMONEY"
}

test "zero can't begin a number, by the keypad or by the keyboard" {
  tab = open_money()
  expect tab.is_enabled("0")
  type_keys(tab, "m10")
  expect tab.is_disabled("0") and boxes(tab) == "SENDM1OREM1ONEY"
  tab.press("backspace")
  expect boxes(tab) == "SENDMOREMONEY"
}

test "columns are marked, work is kept, and the answer earns the gateau" {
  tab = open_money()
  type_keys(tab, "d7e5y3")
  expect tab.attribute(css(".mark:last-child"), "aria-label") == "Column 1 from the right: wrong"
  tab.reload()
  type_keys(tab, "y2n6r8o0s9")
  expect tab.count(css(".mark.balances")) == 3 and tab.count(css(".reward")) == 0
  type_keys(tab, "m1")
  expect tab.is_visible("It balances. The gateau is yours.") and tab.count(css(".reward")) == 1

  type_keys(tab, "3")
  expect boxes(tab) == "S9E5N6D7M1O0R8E5M1O0N6E5Y2"
  tab.click("Start again")
  expect boxes(tab) == "SENDMOREMONEY"
}

test "a column is ticked only if it adds up with a carry that it may be given" {
  (keys, expected) = each(
    // 2 + 5 carries nothing whatever Y is, and 7 + 5 carries one.
    ("d2e5n6r8", "···✗·"),
    ("d2e5n6r8y3", "···✗✗"),
    ("d7e5n6r8", "···✓·"),
    ("d7e5n6r9", "···✗·"),
    // A blank above the line may pass on either carry.
    ("e5n6r8", "···✓·"),
    ("e5n6r9", "···✓·"),
    ("m1", "✓····"),
    ("m1s2", "✗····"),
    ("m1s2s9", "✓····"),
    // The tens make nine, and pass on what they're given.
    ("e5n6r3o0", "··✓✗·"),
    ("e5n6r3o0d7", "··✓✗·"),
    ("e5n6r3o0d7d2", "··✗✗·"),
  )
  tab = open_money()
  type_keys(tab, keys)
  expect marks(tab) == expected
}

test "a letter can be typed as the capital that the card shows" {
  tab = open_money()
  type_keys(tab, "d7")
  tab.press("shift+s")
  tab.press("9")
  expect boxes(tab) == "S9END7MOREMONEY"
}

test "a letter that isn't on the card leaves no letter chosen, until one that is" {
  tab = open_money()
  type_keys(tab, "d7w5")
  expect boxes(tab) == "SEND7MOREMONEY"
  tab.press("backspace")
  expect boxes(tab) == "SEND7MOREMONEY" and highlighted(tab) == ""
  expect progress_line(tab) == "There’s no W on this card. Pick another letter."
  type_keys(tab, "e5")
  expect boxes(tab) == "SE5ND7MORE5MONE5Y" and highlighted(tab) == "EEE"
  expect progress_line(tab) == "Choose a digit for E, or pick another letter."
}

test "after a stray letter, the keypad and Rub out do nothing, and a letter can be revealed" {
  tab = open_money()
  type_keys(tab, "d7")
  tab.press("shift+q")
  expect tab.count(css(".digit:disabled")) == 10
  tab.click("Rub out")
  expect boxes(tab) == "SEND7MOREMONEY"
  tab.click("Reveal a letter")
  expect boxes(tab) == "SE5ND7MORE5MONE5Y" and highlighted(tab) == "EEE"
}

test "a stray letter is named even if a column has a cross, and Start again chooses the first" {
  tab = open_money()
  type_keys(tab, "d7e5y3z")
  expect marks(tab) == "····✗"
  expect progress_line(tab) == "There’s no Z on this card. Pick another letter."
  tab.click("Start again")
  expect boxes(tab) == "SENDMOREMONEY" and highlighted(tab) == "D"
}

test "typing goes on when a stray letter disables the key that has the focus" {
  set_time_limit(120s)
  tab = open_money()

  // Chromium takes the focus from a disabled button.
  move_to_chromium(tab)
  tab.click("7")
  tab.press("w")
  type_keys(tab, "e5")
  expect boxes(tab) == "SE5ND7MORE5MONE5Y"
}

test "a solved card ignores a stray letter" {
  tab = open_money()
  type_keys(tab, "{answer}w")
  expect progress_line(tab) == "It balances. The gateau is yours." and highlighted(tab) == "MM"
}

test "a friend can read the rules or click on the title, and then go on typing" {
  tab = open_money()
  tab.click("Rules")
  tab.click("Understood")
  type_keys(tab, "s9")
  expect boxes(tab) == "S9ENDMOREMONEY"
  tab.click(css("h1"))
  type_keys(tab, "d7")
  expect boxes(tab) == "S9END7MOREMONEY"
}

test "a card can be worked on when the browser won't save" {
  tab = open_money()
  tab.set_storage_full(true)
  type_keys(tab, "d7y2")
  expect boxes(tab) == "SEND7MOREMONEY2"
}

test "a link to a sum that isn't unique is refused" {
  tab = open_tab("/?card=TEN-USE-LEND")
  expect tab.is_visible("We have audited it, and it has 26 solutions. A card has one.")
  expect tab.count(css(".box")) == 0
  tab.click("Make a proper one at the office")
  expect tab.count(css(".word")) == 9
}

// Every sheet has all ten digits, so it's left out here, and has a printing test of its own.
fn has_a_digit(tab: BrowserTab) -> Bool {
  sheet = tab.texts(css(".sheet")).join("")
  tab.texts(css("body")).join("").replace(sheet, "").bytes.any(byte => byte.is_digit())
}

test "a printed card is blank, whether it's wrong, half done or solved" {
  set_time_limit(120s)
  tab = open_money()
  (keys, written) = each(
    ("d7e5y3", "SE5ND7MORE5MONE5Y3"),
    ("d7e5y2", "SE5ND7MORE5MONE5Y2"),
    (answer, "S9E5N6D7M1O0R8E5M1O0N6E5Y2"),
  )
  type_keys(tab, keys)
  expect boxes(tab) == written and has_a_digit(tab) and tab.is_visible(css(".mark"))

  tab.set_printing(true)
  expect boxes(tab) == "SENDMOREMONEY" and not has_a_digit(tab)
  expect tab.has_text(css(".terms"), "no number begins with zero")

  // These would give digits away too, or else they're of no use on paper.
  for part in [".mark", ".digit", ".progress", ".reward", ".shower", ".tools", ".sharing", "nav"] {
    expect not tab.is_visible(css(part))
  }

  // Printing hides the work, and doesn't rub it out.
  tab.set_printing(false)
  expect boxes(tab) == written
}

// They're in the order that they're revealed.
table MoneyLetter | capital: Str | answer: Digit {
  d               | "D"          | 7
  e               | "E"          | 5
  y               | "Y"          | 2
  n               | "N"          | 6
  r               | "R"          | 8
  o               | "O"          | 0
  s               | "S"          | 9
  m               | "M"          | 1
}

type StrayLetter = a | b | c | f | g | h | i | j | k | l | p | q | t | u | v | w | x | z
type Modifier = ctrl | alt | meta

test "no letter is chosen or stray with Ctrl, Alt or Command" {
  set_time_limit(120s)
  tab = open_money()
  for modifier in Modifier.all {
    for letter in "abcdefghijklmnopqrstuvwxyz".chars {
      tab.press("{modifier.name}+{letter}")
      expect highlighted(tab) == "D"
    }
  }
}

table Control | label: Str {
  office      | "The office"
  box         | "Card box (0)"
  rules       | "Rules"
  rub_out     | "Rub out"
  print       | "Print"
}

type Stroke =
  | letter(MoneyLetter, with_shift: Bool)
  | stray(StrayLetter, with_shift: Bool)
  | shortcut(Modifier)
  | digit(Digit)
  | backspace
  | delete
  | tap_box(MoneyLetter)
  | tap_keypad(Digit)
  | rub_out
  | reveal_a_letter
  | start_again
  | move_focus(Control)
  | click_on_the_title
  | type_in_a_dialog(Digit, StrayLetter)

// A pencil that's over one letter or none, and a note of which letter has each digit.
data Paper {
  pencil: Text? = "D",
  stray: Text = "",
  holders: List<Text> = List.filled(10, Text("")),
}

fn Paper.first_to_reveal(self) -> MoneyLetter? {
  MoneyLetter.all.first_where(it => @holders[it.answer] != it.capital)
}

fn Paper.is_solved(self) -> Bool { @first_to_reveal() is none }

fn Paper.rub_out(edit self) {
  if @is_solved() { return }
  if @holders.find(@pencil else return) is some(before) { @holders[before] = "" }
}

fn Paper.write(edit self, digit: Digit) {
  name = copy @pencil else return
  if @is_solved() or (digit == 0 and name is "S" | "M") { return }
  @rub_out()
  @holders[digit] = name
}

test "a digit goes to the letter that was chosen last, and nowhere after a stray letter" (
  strokes: [Stroke; 10],
) {
  set_time_limit(120s)
  tab = open_money()
  var paper = Paper {}
  for stroke in strokes {
    match stroke {
      :letter(letter, with_shift) => {
        tab.press(if with_shift { "shift+{letter.name}" } else { "{letter.name}" })
        paper.pencil = letter.capital
      }
      :stray(letter, with_shift) => {
        tab.press(if with_shift { "shift+{letter.name}" } else { "{letter.name}" })
        if not paper.is_solved() {
          paper = Paper { ..paper, pencil: none, stray: letter.name.upper_ascii() }
        }
      }
      :shortcut(modifier) => tab.press("{modifier.name}+g")
      :digit(digit) => {
        tab.press("{digit}")
        paper.write(digit)
      }
      :backspace => {
        tab.press("backspace")
        paper.rub_out()
      }
      :delete => {
        tab.press("delete")
        paper.rub_out()
      }
      :tap_box(letter) => {
        (row, word) = if "SEND".contains(letter.capital) {
          (1, "SEND")
        } else if "MORE".contains(letter.capital) {
          (2, "MORE")
        } else {
          (3, "MONEY")
        }

        at = word.find(letter.capital[0]) else panic("it's on the card")
        tab.click(css(".letters:nth-child({row}) .box:nth-child({at + 1})"))
        paper.pencil = letter.capital
      }
      :tap_keypad(digit) => {
        button = css(".digit:nth-child({digit + 1}):enabled")
        if tab.is_visible(button) { tab.click(button) }
        paper.write(digit)
      }
      :rub_out => if not paper.is_solved() {
        tab.click("Rub out")
        paper.rub_out()
      }
      :reveal_a_letter => if paper.first_to_reveal() is some(letter) {
        tab.click("Reveal a letter")
        paper.pencil = letter.capital
        paper.write(letter.answer)
      }
      :start_again => {
        tab.click("Start again")
        paper = Paper {}
      }
      :move_focus(control) => if control != :rub_out or not paper.is_solved() {
        tab.focus(control.label)
      }
      :click_on_the_title => tab.click(css("h1"))

      // These keys are the dialog's, whether or not they're typed in its field.
      :type_in_a_dialog(digit, letter) => {
        tab.click("Trolleys")
        for key in ["{digit}", "{letter.name}"] {
          tab.press_in("Cancel", key)
          tab.press_in("Or any number from 1 to 99,999", key)
        }

        tab.click("Cancel")
      }
    }

    var expected = ""
    for name in "SENDMOREMONEY".chars {
      expected.add(
        if paper.holders.find("{name}") is some(digit) { "{name}{digit}" } else { "{name}" }
      )
    }

    expect boxes(tab) == expected
    expect tab.texts(css(".box[aria-pressed=true] b")).first() == paper.pencil
    complaint = "There’s no {paper.stray} on this card. Pick another letter."
    expect (progress_line(tab) == complaint) == (paper.pencil is none)
  }
}

test "a card shows the grade of its blank sum, whatever is written on it" {
  (code, grade) = each(
    ("NET-TEN-TONE", "Gentle"),
    ("SEND-MORE-MONEY", "Tricky"),
    ("AREA-NEED-EARN", "Tricky"),
    ("NEST-USE-LATER", "Fiendish"),
  )
  tab = open_tab("/?card={code}")
  expect tab.texts(css(".grade")) == [grade]
  for _ in 0..3 { tab.click("Reveal a letter") }
  tab.reload()
  expect tab.texts(css(".grade")) == [grade]
}

fn open_the_largest_card() -> BrowserTab {
  tab = open_tab("/?card=MEND-STATE-DOLLAR")
  ask(tab, times: 5)
  expect tab.count(css(".line")) == 15 and tab.is_visible(css(".reason"))
  tab
}

// The page clips what overflows it, so each part is measured by itself.
test "the largest card fits a phone, with a hint showing" {
  set_time_limit(120s)
  tab = open_the_largest_card()
  tab.resize(360, 640)
  expect not tab.overflows_horizontally(css("html, .puzzle-card, .sheet, .line, .advice"))
  for part in tab.bounding_boxes(css(".puzzle-card, .box, .digit, .value, .reason, button")) {
    expect part.x >= 0.0 and part.x + part.width <= 360.0
  }
}

test "the largest card prints on one page, with its grade and no help" {
  set_time_limit(120s)
  tab = open_the_largest_card()
  grade = tab.texts(css(".grade"))

  // This is what's inside the usual margins of both A4 and Letter.
  tab.resize(718, 980)
  tab.set_printing(true)
  page = tab.bounding_box(css(".page"))
  expect page.y + page.height <= 980.0 and not tab.overflows_horizontally(css("html"))
  expect tab.texts(css(".grade")) == grade and grade.size == 1
  expect boxes(tab) == "MENDSTATEDOLLAR" and tab.count(css(".line")) == 15
  expect tab.texts(css(".for-good")) == ["0", "0", "0"]
  for part in [".mark", ".reason", ".counts"] { expect not tab.is_visible(css(part)) }
}

test "a card that's taller than the window opens at the masthead" {
  set_time_limit(120s)
  tab = open_blank_tab()
  tab.resize(360, 800)
  tab.visit("/?card=MEND-STATE-DOLLAR")
  expect tab.bounding_box(css(".masthead")).y == 0.0
}

test "a link that the office didn't issue is refused, with the reason" {
  (code, reason) = each(
    ("SEND-MORE", "We can’t make out three words on it. Perhaps the link was cut short."),
    ("send-more-zebra", "ZEBRA has never been on any trolley of ours."),
    ("TEN-USE-SEED", "We have audited it, and it has no solution at all."),
  )
  tab = open_tab("/?card={code}")
  expect tab.texts(css("main h2")) == ["This office did not issue that card"]
  expect tab.texts(css(".terms")) == [reason]
}

test "a link in any case is the same card, and opening it doesn't file it" {
  tab = open_tab("/?card=send-More-money")
  type_keys(tab, "d7")
  tab.click("Reveal a letter")
  tab.click("Copy a link for a friend")
  expect (tab.copied() else "").ends_with("/?card=SEND-MORE-MONEY")

  again = open_money()
  expect boxes(again) == "SE5ND7MORE5MONE5Y" and counts(again) == "0 hints · 1 reveal"
  expect again.is_visible("Card box (0)")
}

test "a letter that begins a word is said not to be zero, unless a column has a cross" {
  tab = open_money()
  not_zero = "M begins a word, so it can’t be zero."
  crossed = "A column with a cross doesn’t add up."
  for (keys, line) in [("m", not_zero), ("d7e5y3", crossed), ("m", crossed), ("y2m", not_zero)] {
    type_keys(tab, keys)
    expect progress_line(tab) == line
  }
}
