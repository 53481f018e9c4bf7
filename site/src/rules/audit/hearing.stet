// An audit as the player watches it, which is one column at a time.
import ../key { Key }
import ../sum { is_unique, solves }
import ./audit { Audit, ColumnTally, Verdict }

pub type Hearing {
  pub readonly audit: Audit,
  pub readonly columns_done: Size = 0,
  pub readonly is_over: Bool = false,
  // Which of the answers is pencilled on the slip.
  pub readonly answer_at: Int = 0,
}
  claim @columns_done <= @audit.sum.width()
  // It's over only when every column is done, or the latest has left no way. It goes no further.
  claim if @is_over {
    @columns_done == @audit.sum.width()
      or (@columns_done > 0 and @audit.columns[@columns_done - 1].ways == 0)
  }
  claim every at in 0..@columns_done - 1 { @audit.columns[at].ways > 0 }
  claim 0 <= @answer_at < max(1, @audit.answers.size)

pub fn Hearing.new(take audit: Audit) -> Hearing {
  claim identical(result.audit, audit) and result.columns_done == 0 and not result.is_over
  claim result.answer_at == 0

  Hearing { audit }
}

// Turns to the next column, or gives the verdict if there's no column or no way left.
pub fn Hearing.go_on(edit self) {
  claim identical(@audit, old @audit) and @answer_at == old @answer_at

  // Each call does one more column or ends the hearing, so it can't go on for ever.
  claim @columns_done == old @columns_done + if @is_over { 0 } else { 1 }
  claim if old @is_over { @is_over }

  if @columns_done == @audit.columns.size or @latest()?.ways == 0 {
    @is_over = true
  } else {
    @columns_done += 1
  }
}

pub fn Hearing.latest(self) -> read ColumnTally? {
  claim if @columns_done == 0 {
    result is none
  } else {
    result == some(@audit.columns[@columns_done - 1])
  }

  @audit.columns[..@columns_done].last()
}

pub fn Hearing.ways_after(self, column: Size) -> Int? {
  claim if column < @columns_done {
    result == some(@audit.columns[column].ways)
  } else {
    result is none
  }

  @audit.columns[..@columns_done].get(column)?.ways
}

pub fn Hearing.verdict(self) -> Verdict? {
  claim result == if @is_over { some(@audit.verdict()) } else { none }

  // Whatever the stamp says is so, and a sum that balances is never stamped before its last column.
  spec sum = @audit.sum
  claim match result {
    none => true
    some(:no_solution) =>
      (every key: Key { not solves(key, sum) }) and @ways_after(@columns_done - 1) == some(0)
    some(:several) =>
      (any key: Key { solves(key, sum) }) and not is_unique(sum) and @columns_done == sum.width()
    some(:exactly_one) => is_unique(sum) and @columns_done == sum.width()
  }

  if @is_over { @audit.verdict() } else { none }
}

pub fn Hearing.answer(self) -> read Key? {
  // A solution is pencilled in with the stamp, if there's one to be had, and never before.
  claim (result is not none) == (@is_over and any key: Key { solves(key, @audit.sum) })
  claim if result is some(key) {
    solves(key, @audit.sum) and key == @audit.answers.key_at(@answer_at)
  }

  if @is_over and @answer_at < @audit.answers.size {
    @audit.answers.key_at(@answer_at)
  } else {
    none
  }
}

pub fn Hearing.turn_answer(edit self, step: Int) {
  claim identical(@audit, old @audit)
  claim @columns_done == old @columns_done and @is_over == old @is_over
  claim if @audit.answers.size > 0 {
    @answer_at == (old @answer_at + step).floor_mod(@audit.answers.size)
  }

  if not @audit.answers.is_empty() {
    @answer_at = (@answer_at + step).floor_mod(@audit.answers.size)
  }
}

// Nothing calls this. It's here for its claim, which says that every hearing reaches its verdict.
pub fn is_heard_in_time(audit: Audit) -> Bool {
  claim result

  var hearing = Hearing(audit)
  for steps in 0..audit.sum.width() + 1 {
    invariant identical(hearing.audit, audit) and (hearing.is_over or hearing.columns_done == steps)

    hearing.go_on()
  }

  hearing.verdict() == audit.verdict()
}
