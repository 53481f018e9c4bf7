// What's saved of a trolley.
import json { Json }
import ../sum { Sum, alike_sums_have_the_same_answers, is_unique }
import ../word { Word }
import ./saved_lists
import ./trolley { Refusal, Swap, Trolley, allows, can_be_stacked, comes_of, is_made_from }

pub data SavedSwap { old_word: Text, new_word: Text }
pub SavedSwap is Json

pub data Progress { sums: List<Text> = [], whispers: List<Text> = [], swap: SavedSwap? = none }
pub Progress is Json

spec fn saved_form(swap: Swap) -> SavedSwap {
  SavedSwap { old_word: swap.old_word.text(), new_word: swap.new_word.text() }
}

// A saved swap is checked just as a typed one is, and is ignored if Dot would have turned it down.
pub fn trolley_after(dealt: Trolley, saved: SavedSwap?) -> Trolley {
  claim every swap: Swap {
    if saved == some(saved_form(swap)) and allows(dealt, swap) { comes_of(result, dealt, swap) }
  }

  claim identical(result, dealt)
    or (result.swap is some(swap) and saved == some(saved_form(swap)) and allows(dealt, swap))

  texts = saved else return dealt
  old_word = Word.parse(texts.old_word) else return dealt
  new_word = Word.parse(texts.new_word) else return dealt
  dealt.swapped(Swap { old_word, new_word }) catch _ { copy dealt }
}

// Whether the day book has a sum, or Dot has given a hint.
pub fn Progress.has_begun(self, trolley: Trolley) -> Bool {
  claim result
    == (@whispers.size > 0
      or any sum: Sum { @sums.has(sum.text()) and can_be_stacked(sum, trolley.words) })

  not @whispers.is_empty() or @sums.any(text => is_sum_on(text, trolley))
}

fn is_sum_on(text: Str, trolley: Trolley) -> Bool {
  Sum.parse(text) is some(sum) and is_made_from(sum, trolley.words)
}

// The sums that have earned a gateau on this trolley, each the way up that it was audited.
pub fn Progress.gateaux(self, trolley: Trolley) -> List<Sum> {
  claim every sum: Sum {
    result.has(sum)
      == (@sums.has(sum.text()) and can_be_stacked(sum, trolley.words) and is_unique(sum))
  }

  @sums.filter_map(text => Sum.parse(text)).filter(sum => is_gateau(sum, trolley))
}

// The trolley lists its unique sums, which saves auditing each one again.
fn is_gateau(sum: Sum, trolley: Trolley) -> Bool {
  claim result == (can_be_stacked(sum, trolley.words) and is_unique(sum))

  listed = trolley.puzzles.first_where(puzzle => puzzle.sum.is_same_as(sum)) else return false
  proof alike_sums_have_the_same_answers(listed.sum, sum)
  true
}

pub fn Progress.make_swap(edit self, dealt: Trolley, swap: Swap) fails Refusal {
  spec before = trolley_after(dealt, old @swap)
  claim succeeds == (not (old self).has_begun(before) and allows(before, swap))
  claim if fails { identical(self, old self) }
  claim if succeeds { comes_of(trolley_after(dealt, @swap), dealt, swap) }
  claim @sums == old @sums and @whispers == old @whispers

  trolley = trolley_after(dealt, @swap)
  if @has_begun(trolley) { fail Refusal.play_has_begun }
  _ = trolley.swapped(swap)
  @swap = SavedSwap { old_word: swap.old_word.text(), new_word: swap.new_word.text() }
}

pub fn Progress.put_back(edit self, dealt: Trolley) fails Refusal {
  claim fails == (old self).has_begun(trolley_after(dealt, old @swap))
  claim if fails { identical(self, old self) }
  claim if succeeds { identical(trolley_after(dealt, @swap), dealt) }
  claim @sums == old @sums and @whispers == old @whispers

  if @has_begun(trolley_after(dealt, @swap)) { fail Refusal.play_has_begun }
  @swap = none
}

// `shared` is what had been saved when the unsaved progress was made.
pub fn joined(dealt: Trolley, saved: Progress, unsaved: Progress, shared: Progress) -> Progress {
  spec theirs = trolley_after(dealt, saved.swap)
  spec ours = trolley_after(dealt, unsaved.swap)
  spec both = trolley_after(dealt, result.swap)
  claim result.sums == saved_lists.joined(saved.sums, unsaved.sums)
  claim result.whispers == saved_lists.joined(saved.whispers, unsaved.whispers)
  claim result.swap == saved.swap or result.swap == unsaved.swap
  claim if saved == shared and not saved.has_begun(theirs) { result.swap == unsaved.swap }
  claim if saved.has_begun(theirs) and keeps_its_words(unsaved, ours, theirs) {
    result.swap == saved.swap
  }

  // No saved sum or hint loses a word. Nor does an unsaved one, unless a saved one would instead.
  claim keeps_its_words(saved, theirs, both)
  claim keeps_its_words(unsaved, ours, both) or not keeps_its_words(saved, theirs, ours)

  Progress {
    sums: saved_lists.joined(saved.sums, unsaved.sums),
    whispers: saved_lists.joined(saved.whispers, unsaved.whispers),
    swap: if unsaved_swap_stands(dealt, saved, unsaved, shared) {
      unsaved.swap
    } else {
      saved.swap
    },
  }
}

spec fn keeps_its_words(progress: Progress, before: Trolley, after: Trolley) -> Bool {
  every sum: Sum {
    spec is_noted = progress.sums.has(sum.text()) or progress.whispers.has(sum.text())
    if is_noted and can_be_stacked(sum, before.words) { can_be_stacked(sum, after.words) }
  }
}

fn unsaved_swap_stands(
  dealt: Trolley,
  saved: Progress,
  unsaved: Progress,
  shared: Progress,
) -> Bool {
  if saved.swap == unsaved.swap { return true }
  (theirs, ours) = (trolley_after(dealt, saved.swap), trolley_after(dealt, unsaved.swap))

  // Saved play has fixed its words, and they give way only if that's the way to lose nothing.
  if saved.has_begun(theirs) {
    return unsaved.would_lose(ours, theirs) and not saved.would_lose(theirs, ours)
  }

  unsaved.has_begun(ours) or unsaved.swap != shared.swap
}

fn Progress.would_lose(self, before: Trolley, after: Trolley) -> Bool {
  (@sums + @whispers).any(text => is_sum_on(text, before) and not is_sum_on(text, after))
}
