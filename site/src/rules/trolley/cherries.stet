// A cherry marks a sum that's one word away from a gateau.
import ../sum { Sum, are_alike }
import ../word { Word }

// Whether changing one line of the slip, and leaving the other two, would make one of these sums.
pub fn is_one_word_from(sum: Sum, targets: [Sum]) -> Bool {
  claim if sum.upper != sum.lower {
    result == any target in targets { is_one_change_from(sum, target) }
  }

  targets.any(target => words_in_place(sum, target) == 2)
}

spec fn is_one_change_from(sum: Sum, target: Sum) -> Bool {
  not are_alike(sum, target) and any other: Word {
    are_alike(Sum { ..sum, upper: other }, target)
      or are_alike(Sum { ..sum, lower: other }, target)
      or are_alike(Sum { ..sum, total: other }, target)
  }
}

fn words_in_place(sum: Sum, target: Sum) -> Int {
  claim if sum.upper != sum.lower { (result == 2) == is_one_change_from(sum, target) }

  [
    sum.upper == target.upper or sum.upper == target.lower,
    sum.lower == target.upper or sum.lower == target.lower,
    sum.total == target.total,
  ].count(is_in_place => is_in_place)
}
