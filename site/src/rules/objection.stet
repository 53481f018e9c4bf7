// The faults that can be seen at a glance, before any column is added.
import ./sum { Sum }

pub type Objection = total_too_short | total_too_long | too_many_letters(count: Int)

pub fn to(sum: Sum) -> Objection? {
  longest = max(sum.upper.size(), sum.lower.size())
  if sum.total.size() < longest { return :total_too_short }
  if sum.total.size() > longest + 1 { return :total_too_long }
  count = sum.letters().size
  if count > 10 { :too_many_letters(count) } else { none }
}
