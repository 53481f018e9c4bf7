// What the columns and the sheet's rows are called.
import ./sheet { Column, Row }

pub table column_name(column: Column) -> Str {
  0 => "units"
  1 => "tens"
  2 => "hundreds"
  3 => "thousands"
  4 => "ten thousands"
  5 => "hundred thousands"
}
