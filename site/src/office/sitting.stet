// The state of play at one trolley.
import ../cards/collection
import ../keeping
import ../rules/daybook { Daybook, goal_for }
import ../rules/desk { Desk }
import ../rules/hints
import ../rules/progress { Progress }
import ../rules/slip { Line, Slip }
import ../rules/sum { Sum }
import ../rules/trolley { Swap, Trolley, TrolleyNumber, is_made_from }
import ../rules/word { Word }

const time_for_a_column = 380ms
const time_to_admire_the_gateau = 2s

pub helper sitting(number: TrolleyNumber) {
  live dealt = Trolley.deal(number)

  live kept = keeping.kept("trolley-{number}", Progress {}, (saved, unsaved, shared) => {
    progress.joined(@dealt, saved, unsaved, shared)
  })

  // This stands between them so that a new sum or hint doesn't have the trolley searched again.
  live swap = @kept.value.swap
  pub live trolley = progress.trolley_after(@dealt, @swap)
  pub live book = Daybook.read(@trolley, @kept.value.sums)
  pub live unfound = hints.unfound(@trolley, @book)
  pub live whisper = hints.whisper(@unfound, @kept.value.whispers)
  pub live hints_taken = @kept.value.whispers.size
  pub live has_begun = @kept.value.has_begun(@trolley)
  pub live is_cleared = @book.slices_of(:gateau) >= goal_for(@trolley)
  pub var is_receipt_open = false
  pub var desk = Desk(Slip())

  // The day book gains the sum as its audit ends, so this remembers whether it was there before.
  var was_in_book = false

  pub live is_repeat = if @desk.hearing?.is_over == true {
    @was_in_book
  } else {
    @desk.slip.sum() is some(sum) and @book.has(sum)
  }

  pub live is_near_miss = @desk.hearing is some(current)
    and current.verdict() is some(:no_solution | :several)
    and hints.is_one_word_from(current.audit.sum, @unfound)

  pub live can_ring = @desk.slip.sum() is not none and @desk.hearing is none

  // Another tab's swap clears this tab's slip too.
  task follow_the_words {
    restart on @trolley.words

    clear()
  }

  // An earlier visit may have saved a gateau without its card.
  task restore_missing_cards {
    restart on @trolley.words

    _ = collection.save_cards(@kept.saved.gateaux(@trolley))
  }

  // The cards go first, so that no gateau is saved without its own.
  fn change<E>(make_change: fn(edit Progress) fails E) fails E {
    @kept.save_with_backlog_after(
      next => collection.save_cards(next.gateaux(@trolley)),
      make_change,
    )
  }

  pub fn pick(picked: Word) {
    ring.stop()
    @desk.pick(picked)
  }

  pub fn rub_out(line: Line) {
    ring.stop()
    @desk.rub_out(line)
  }

  pub fn clear() { start_from(Slip()) }

  // Puts a sum from the day book back on the slip.
  pub fn copy_out(sum: Sum) {
    start_from(Slip.of(sum))
    Window.scroll_into_view("slip")
  }

  fn start_from(fresh: Slip) {
    ring.stop()
    @desk = Desk(fresh)
  }

  pub fn make_swap(swap: Swap) {
    change(it => it.make_swap(@dealt, swap))
    clear()
  }

  pub fn put_back() {
    change(it => it.put_back(@dealt))
    clear()
  }

  pub action ring() {
    skip if running

    @desk.ring()
    while @desk.hearing?.is_over == false {
      await sleep(time_for_a_column)
      @desk.go_on()
    }

    was_cleared = @is_cleared
    enter_in_book()
    if @is_cleared and not was_cleared {
      await sleep(time_to_admire_the_gateau)
      @is_receipt_open = true
    }
  }

  fn enter_in_book() {
    sum = @desk.stamped() else return

    // A word may have been swapped during the audit, from another screen or another tab.
    @kept.read_again()
    if not is_made_from(sum, @trolley.words) { return }
    @was_in_book = @book.has(sum)
    if not @was_in_book { change(it => it.sums.push(sum.text())) }
    if @desk.hearing?.verdict() == :exactly_one { collection.add(sum) }
  }

  pub fn show_receipt(is_open: Bool) { @is_receipt_open = is_open }

  pub fn ask_dot() {
    @kept.read_again()
    text = @whisper?.sum.text() else return
    change(it => it.whispers.push(copy text))
  }

  pub fn turn_answer(step: Int) { @desk.turn_answer(step) }
}
