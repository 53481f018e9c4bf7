// How hard a card is.
import ../audit/puzzle { Puzzle }
import ./attempt { Attempt }
import ./grudge
import ./sheet { Sheet }

pub table Grade | title: Str {
  gentle        | "Gentle"
  tricky        | "Tricky"
  fiendish      | "Fiendish"
}

const most_trials_for_tricky = 5

// Counts the trials and long audits that the blank card takes, and stops once there are too many.
pub fn of(puzzle: Puzzle) -> Grade {
  var sheet = Sheet(Attempt(puzzle)), trials = 0
  while grudge.ask(edit sheet) is some(hint) {
    if hint is :trial(_, _) | :long_audit(_) { trials += 1 }
    if trials > most_trials_for_tricky { return :fiendish }
  }

  if trials == 0 { :gentle } else { :tricky }
}
