// The columns of a sum, which are counted from the right.
import ./word { longest_word }

// The units are column 0.
pub type Column = Int where 0 <= it < longest_word

pub table column_name(column: Column) -> Str {
  0 => "units"
  1 => "tens"
  2 => "hundreds"
  3 => "thousands"
  4 => "ten thousands"
  5 => "hundred thousands"
}
