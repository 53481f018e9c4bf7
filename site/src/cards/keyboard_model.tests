// Runs of typing and tapping on a card, against a plain model.
import test_tabs { css }
import ../rules/key { Digit }
import ./card_helpers { boxes, open_money, progress_line }

with test_tabs

// They're in the order that they're revealed.
table MoneyLetter | capital: Str | answer: Digit {
  d               | "D"          | 7
  e               | "E"          | 5
  y               | "Y"          | 2
  n               | "N"          | 6
  r               | "R"          | 8
  o               | "O"          | 0
  s               | "S"          | 9
  m               | "M"          | 1
}

type StrayLetter = a | b | c | f | g | h | i | j | k | l | p | q | t | u | v | w | x | z
type Modifier = ctrl | alt | meta

table Control | label: Str {
  office      | "The office"
  box         | "Card box (0)"
  rules       | "Rules"
  rub_out     | "Rub out"
  print       | "Print"
}

type Stroke =
  | letter(MoneyLetter, with_shift: Bool)
  | stray(StrayLetter, with_shift: Bool)
  | shortcut(Modifier)
  | digit(Digit)
  | backspace
  | delete
  | tap_box(MoneyLetter)
  | tap_keypad(Digit)
  | rub_out
  | reveal_a_letter
  | start_again
  | move_focus(Control)
  | click_on_the_title
  | type_in_a_dialog(Digit, StrayLetter)

// A pencil that's over one letter or none, and a note of which letter has each digit.
data Paper {
  pencil: Text? = "D",
  stray: Text = "",
  holders: List<Text> = List.filled(10, Text("")),
}

fn Paper.first_to_reveal(self) -> MoneyLetter? {
  MoneyLetter.all.first_where(it => @holders[it.answer] != it.capital)
}

fn Paper.is_solved(self) -> Bool { @first_to_reveal() is none }

fn Paper.rub_out(edit self) {
  if @is_solved() { return }
  if @holders.find(@pencil else return) is some(before) { @holders[before] = "" }
}

fn Paper.write(edit self, digit: Digit) {
  name = copy @pencil else return
  if @is_solved() or (digit == 0 and name is "S" | "M") { return }
  @rub_out()
  @holders[digit] = name
}

test "a digit goes to the letter that was chosen last, and nowhere after a stray letter" (
  strokes: [Stroke; 10],
) {
  set_time_limit(120s)
  tab = open_money()
  var paper = Paper {}
  for stroke in strokes {
    match stroke {
      :letter(letter, with_shift) => {
        tab.press(if with_shift { "shift+{letter.name}" } else { "{letter.name}" })
        paper.pencil = letter.capital
      }
      :stray(letter, with_shift) => {
        tab.press(if with_shift { "shift+{letter.name}" } else { "{letter.name}" })
        if not paper.is_solved() {
          paper = Paper { ..paper, pencil: none, stray: letter.name.upper_ascii() }
        }
      }
      :shortcut(modifier) => tab.press("{modifier.name}+g")
      :digit(digit) => {
        tab.press("{digit}")
        paper.write(digit)
      }
      :backspace => {
        tab.press("backspace")
        paper.rub_out()
      }
      :delete => {
        tab.press("delete")
        paper.rub_out()
      }
      :tap_box(letter) => {
        (row, word) = if "SEND".contains(letter.capital) {
          (1, "SEND")
        } else if "MORE".contains(letter.capital) {
          (2, "MORE")
        } else {
          (3, "MONEY")
        }

        at = word.find(letter.capital[0]) else panic("it's on the card")
        tab.click(css(".letters:nth-child({row}) .box:nth-child({at + 1})"))
        paper.pencil = letter.capital
      }
      :tap_keypad(digit) => {
        button = css(".digit:nth-child({digit + 1}):enabled")
        if tab.is_visible(button) { tab.click(button) }
        paper.write(digit)
      }
      :rub_out => if not paper.is_solved() {
        tab.click("Rub out")
        paper.rub_out()
      }
      :reveal_a_letter => if paper.first_to_reveal() is some(letter) {
        tab.click("Reveal a letter")
        paper.pencil = letter.capital
        paper.write(letter.answer)
      }
      :start_again => {
        tab.click("Start again")
        paper = Paper {}
      }
      :move_focus(control) => if control != :rub_out or not paper.is_solved() {
        tab.focus(control.label)
      }
      :click_on_the_title => tab.click(css("h1"))

      // These keys are the dialog's, whether or not they're typed in its field.
      :type_in_a_dialog(digit, letter) => {
        tab.click("Trolleys")
        for key in ["{digit}", "{letter.name}"] {
          tab.press_in("Cancel", key)
          tab.press_in("Or any number from 1 to 99,999", key)
        }

        tab.click("Cancel")
      }
    }

    var expected = ""
    for name in "SENDMOREMONEY".chars {
      expected.add(
        if paper.holders.find("{name}") is some(digit) { "{name}{digit}" } else { "{name}" }
      )
    }

    expect boxes(tab) == expected
    expect tab.texts(css(".box[aria-pressed=true] b")).first() == paper.pencil
    complaint = "There’s no {paper.stray} on this card. Pick another letter."
    expect (progress_line(tab) == complaint) == (paper.pencil is none)
  }
}
