// The slip that the player writes a sum on. A pencil points at the line that's written next.
import ../sum { Sum }
import ../word { Word }

pub table Line | label: Str {
  upper        | "First word"
  lower        | "Second word"
  total        | "Total"
}

pub type Slip { pub readonly words: [Word?; 3], pub readonly pencil: Line }
  // The trolley has only one of each word.
  claim every later in 0..3 {
    every earlier in 0..later { @words[later] is none or @words[later] != @words[earlier] }
  }

pub spec fn is_stacked_on(sum: Sum, slip: Slip) -> Bool {
  slip.words[0] == some(sum.upper)
    and slip.words[1] == some(sum.lower)
    and slip.words[2] == some(sum.total)
}

pub fn Slip.new() -> Slip { Slip { words: [none, none, none], pencil: :upper } }

pub fn Slip.of(sum: Sum) -> Slip {
  var slip = Slip()
  for one in sum.words() { slip.pick(one) }
  slip
}

pub fn Slip.word_on(self, line: Line) -> read Word? { @words[Int(line)] }

pub fn Slip.line_of(self, wanted: Word) -> Line? {
  Line.all.first_where(line => @words[Int(line)] == some(wanted))
}

// Writes a word at the pencil, or takes it back if it's on the slip already. Once the slip is full
// the pencil stays put, so that one word after another can be tried on the same line.
pub fn Slip.pick(edit self, picked: Word) {
  if @line_of(picked) is some(line) {
    @rub_out(line)
    return
  }

  @words[Int(@pencil)] = picked
  @pencil = Line.all.first_where(line => @words[Int(line)] is none) else @pencil
}

pub fn Slip.rub_out(edit self, line: Line) {
  @words[Int(line)] = none
  @pencil = line
}

pub fn Slip.is_blank(self) -> Bool { @words.all(it => it is none) }

pub fn Slip.sum(self) -> Sum? {
  claim every sum: Sum { (result == some(sum)) == is_stacked_on(sum, self) }

  Sum { upper: try @words[0], lower: try @words[1], total: try @words[2] }
}
