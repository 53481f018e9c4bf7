// What's on record for one trolley: its swap, its day book and Dot's hints. Every change to those
// is made here, and so is all filing of its gateaux's cards.
import ../cards/collection
import ../keeping
import ../rules/sum { Sum }
import ../rules/trolley/daybook { Daybook }
import ../rules/trolley/progress { Progress }
import ../rules/trolley/trolley { Swap, Trolley, TrolleyNumber, is_made_from }
import ../rules/trolley/whispers

pub helper ledger(number: TrolleyNumber) {
  live dealt = Trolley.deal(number)

  live kept = keeping.kept("trolley-{number}", Progress {}, (saved, unsaved, shared) => {
    progress.joined(@dealt, saved, unsaved, shared)
  })

  // This stands between them so that a new sum or hint doesn't have the trolley searched again.
  live swap = @kept.value.swap
  pub live trolley = progress.trolley_after(@dealt, @swap)
  pub live book = Daybook.read(@trolley, @kept.value.sums)
  pub live unfound = daybook.unfound(@trolley, @book)
  pub live whisper = whispers.whisper(@unfound, @kept.value.whispers)
  pub live hints_taken = @kept.value.whispers.size
  pub live has_begun = @kept.value.has_begun(@trolley)

  pub fn make_swap(swap: Swap) { change(it => it.make_swap(@dealt, swap)) }

  pub fn put_back() { change(it => it.put_back(@dealt)) }

  pub fn take_whisper() {
    @kept.read_again()
    text = @whisper?.sum.text() else return
    change(it => it.whispers.push(copy text))
  }

  // Returns whether the day book had the sum already, or none if it can't have it, since a word was
  // swapped during the audit, from another screen or another tab.
  pub fn enter(sum: Sum, is_gateau: Bool) -> Bool? {
    @kept.read_again()
    if not is_made_from(sum, @trolley.words) { return none }
    was_in_book = @book.has(sum)
    if not was_in_book { change(it => it.sums.push(sum.text())) }

    // `change` saves just this day book's cards, and isn't called for a repeat. Any gateau's stamp,
    // even a repeat's, is also a change to the box, so it saves every card that's waiting there.
    if is_gateau { collection.add_and_save_all(sum) }
    was_in_book
  }

  // The cards go first, so that no gateau is saved without its own.
  fn change<E>(make_change: fn(edit Progress) fails E) fails E {
    @kept.save_with_backlog_after(next => save_cards_of(next), make_change)
  }

  // An earlier visit may have saved a gateau without its card.
  task restore_missing_cards {
    restart on @trolley.words

    _ = save_cards_of(@kept.saved)
  }

  fn save_cards_of(work: Progress) -> Bool { collection.add_and_save_just(work.gateaux(@trolley)) }
}
