// What the accountants have to say at each point.
import ../art/staff { Mood, Person }
import ../rules/audit/audit { Audit }
import ../rules/audit/hearing { Hearing }
import ../rules/audit/objection { Objection }
import ../rules/audit/slip { Slip }
import ../rules/column { column_name }
import ../rules/trolley/daybook { Entry }

pub data Remark { speaker: Person, mood: Mood, text: Text }

// `is_repeat` is whether the day book has the slip's sum already.
pub fn on_slip(slip: Slip, is_repeat: Bool) -> Remark {
  sum = slip.sum() else return Remark { speaker: :tally, mood: :waiting, text: prompt(slip) }
  if objection.to(sum) is some(fault) {
    return Remark { speaker: :grudge, mood: :doubtful, text: complaint(fault) }
  }

  if is_repeat {
    text = "We have seen this one. We will gladly check it again, but there are no second helpings."
    return Remark { speaker: :prim, mood: :doubtful, text }
  }

  text = "I count {sum.letters().size} different letters, and the form is in order. Ring the bell."
  Remark { speaker: :grudge, mood: :waiting, text }
}

fn prompt(slip: Slip) -> Text {
  if slip.is_blank() {
    return "We release cake for sums that balance when letters become digits. "
      + "Pick two words from the trolley, then a total."
  }

  match slip.pencil {
    :upper => "The first line is blank. We do not care for blanks."
    :lower => "Noted. And what do you propose to add to it?"
    :total => "And the total? It must be as long as the longer word, or one letter more."
  }
}

fn complaint(fault: Objection) -> Text {
  match fault {
    :total_too_short =>
      "The total is shorter than a word above it. Things do not shrink when you add to them."
    :total_too_long => "That total is too long. A carry will buy you one more column, and no more."
    :too_many_letters(count) =>
      "That is {count} different letters. There are only ten digits. I have checked."
  }
}

pub fn on_hearing(hearing: Hearing, is_repeat: Bool) -> Remark {
  solutions = hearing.audit.answers.size.with_commas()
  match hearing.verdict() {
    none => Remark { speaker: :grudge, mood: :working, text: progress(hearing) }
    some(:no_solution) => Remark { speaker: :grudge, mood: :cross, text: refusal(hearing) }
    some(:several) => Remark {
      speaker: :prim,
      mood: :doubtful,
      text: "It balances, but in {solutions} different ways. {payment(hearing.audit, is_repeat)}",
    }
    some(:exactly_one) => Remark {
      speaker: :tally,
      mood: :delighted,
      text: "One solution, and we have ruled out a second. {payment(hearing.audit, is_repeat)}",
    }
  }
}

fn progress(hearing: Hearing) -> Text {
  ways = hearing.latest()?.ways else 0
  "Adding the {latest_column(hearing)}… that leaves {ways.with_noun("way", "ways")}."
}

fn refusal(hearing: Hearing) -> Text {
  reason = objection.to(hearing.audit.sum).map(complaint)
    else "It comes apart in the {latest_column(hearing)}, whichever digits we try."
  "{reason} No solution, and no cake."
}

fn latest_column(hearing: Hearing) -> Str { column_name(hearing.columns_done - 1) }

fn payment(audit: Audit, is_repeat: Bool) -> Str {
  if is_repeat { return "You have had the cake for it already." }
  match Entry.of(audit).cake {
    some(:gateau) => "Oh, well done. Release the gateau!"
    some(:battenberg) => "So nearly tidy. You may have some Battenberg."
    some(:seed_cake) => "How slovenly. You may have the seed cake."
    none => ""
  }
}
