// An audit as the player watches it, which is one column at a time.
import ./audit { Audit, Column, Verdict }
import ./key { Key }

pub type Hearing {
  pub readonly audit: Audit,
  pub readonly columns_done: Size = 0,
  pub readonly is_over: Bool = false,
  // Which of the answers is pencilled on the slip.
  pub readonly answer_at: Int = 0,
}

pub fn Hearing.new(take audit: Audit) -> Hearing { Hearing { audit } }

// Turns to the next column, or gives the verdict if there's no column or no way left.
pub fn Hearing.go_on(edit self) {
  if @columns_done == @audit.columns.size or @latest()?.ways == 0 {
    @is_over = true
  } else {
    @columns_done += 1
  }
}

pub fn Hearing.latest(self) -> read Column? { @audit.columns[..@columns_done].last() }

pub fn Hearing.ways_after(self, column: Size) -> Int? {
  @audit.columns[..@columns_done].get(column)?.ways
}

pub fn Hearing.verdict(self) -> Verdict? {
  if @is_over { @audit.verdict() } else { none }
}

pub fn Hearing.answer(self) -> read Key? {
  if @is_over and @answer_at < @audit.answers.size {
    @audit.answers.key_at(@answer_at)
  } else {
    none
  }
}

pub fn Hearing.turn_answer(edit self, step: Int) {
  if not @audit.answers.is_empty() {
    @answer_at = (@answer_at + step).floor_mod(@audit.answers.size)
  }
}
