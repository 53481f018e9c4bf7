// Each day has a trolley of its own.
import time { Date }
import ./trolley { TrolleyNumber, last_number }

const opening_day = Date { year: 2027, month: 1, day: 1 }

// The numbers go round, so even a clock that's badly wrong gets a trolley.
pub fn trolley_for(day: Date) -> TrolleyNumber {
  (day.day_number() - opening_day.day_number()).floor_mod(last_number) + 1
}

expect trolley_for(Date { year: 2027, month: 1, day: 1 }) == 1
expect trolley_for(Date { year: 2027, month: 2, day: 1 }) == 32
expect trolley_for(Date { year: 2026, month: 12, day: 31 }) == 99_999
