// The trolley of the day, by the player's own clock and time zone.
import locale
import ./rules/trolley/calendar
import ./rules/trolley/trolley { TrolleyNumber }

pub fn trolley_number() -> TrolleyNumber {
  locale.local_date(Clock.now()).map(calendar.trolley_for) else 1
}
