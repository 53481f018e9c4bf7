// The state of play at one trolley.
import json { Json }
import storage
import ../cards/collection
import ../rules/audit { Audit }
import ../rules/daybook { Daybook, goal_for }
import ../rules/hearing { Hearing }
import ../rules/hints
import ../rules/slip { Line, Slip }
import ../rules/sum { Sum }
import ../rules/trolley { Trolley, TrolleyNumber }
import ../rules/word { Word }

const time_for_a_column = 380ms
const time_to_admire_the_gateau = 2s

data Saved { sums: List<Text> = [], whispers: List<Text> = [] }
Saved is Json

pub helper sitting(number: TrolleyNumber) {
  pub live trolley = Trolley.deal(number)
  live saved = storage.slot("trolley-{number}", Saved {})
  pub live book = Daybook.read(@trolley, @saved.value.sums)
  pub live unfound = hints.unfound(@trolley, @book)
  pub live whisper = hints.whisper(@unfound, @saved.value.whispers)
  pub live hints_taken = @saved.value.whispers.size
  pub live is_cleared = @book.slices_of(:gateau) >= goal_for(@trolley)
  pub var is_receipt_open = false
  pub var slip = Slip()

  // This is always about the sum that's on the slip, since any change to the slip withdraws it.
  pub var hearing: Hearing? = none

  // The day book gains the sum as its audit ends, so this remembers whether it was there before.
  var was_in_book = false

  pub live is_repeat = if @hearing?.is_over == true {
    @was_in_book
  } else {
    @slip.sum() is some(sum) and @book.has(sum)
  }

  pub live is_near_miss = @hearing is some(current)
    and current.verdict() is some(:no_solution | :several)
    and hints.is_one_word_from(current.audit.sum, @unfound)

  pub live can_ring = @slip.sum() is not none and @hearing is none

  pub fn pick(picked: Word) {
    withdraw()
    @slip.pick(picked)
  }

  pub fn rub_out(line: Line) {
    withdraw()
    @slip.rub_out(line)
  }

  pub fn clear() {
    withdraw()
    @slip = Slip()
  }

  // Puts a sum from the day book back on the slip.
  pub fn copy_out(sum: Sum) {
    withdraw()
    @slip = Slip.of(sum)
    Window.scroll_into_view("slip")
  }

  fn withdraw() {
    ring.stop()
    @hearing = none
  }

  pub action ring() {
    skip if running

    sum = @slip.sum() else return
    @hearing = Hearing(Audit.of(sum))
    loop {
      if edit @hearing is some(current) { current.go_on() }
      if @hearing?.is_over != false { break }
      await sleep(time_for_a_column)
    }

    was_cleared = @is_cleared
    enter_in_book(sum)
    if @is_cleared and not was_cleared {
      await sleep(time_to_admire_the_gateau)
      @is_receipt_open = true
    }
  }

  fn enter_in_book(sum: Sum) {
    @was_in_book = @book.has(sum)
    if not @was_in_book { @saved.change(it => it.sums.push(sum.text())) }
    if @hearing?.verdict() == :exactly_one { collection.add(sum) }
  }

  pub fn show_receipt(is_open: Bool) { @is_receipt_open = is_open }

  pub fn ask_dot() {
    text = @whisper?.sum.text() else return
    @saved.change(it => it.whispers.push(copy text))
  }

  pub fn turn_answer(step: Int) {
    if edit @hearing is some(current) { current.turn_answer(step) }
  }
}
