// The help that has been taken on a card, and the cake that it leaves.
import json { Json }
import ../cake { Cake }

pub data Help { hints: Size = 0, reveals: Size = 0 }
pub Help is Json

pub spec fn Help.includes(self, other: Help) -> Bool {
  @hints >= other.hints and @reveals >= other.reveals
}

pub fn Help.plus(self, more: Help) -> Help {
  Help { hints: @hints + more.hints, reveals: @reveals + more.reveals }
}

// There's none of a kind whose count has fallen, as it does if the browser's storage is cleared.
pub fn Help.since(self, earlier: Help) -> Help {
  Help { hints: max(0, @hints - earlier.hints), reveals: max(0, @reveals - earlier.reveals) }
}

pub fn Help.cake(self) -> Cake {
  claim (result == :gateau) == (@hints == 0 and @reveals == 0)
  claim (result == :seed_cake) == (@reveals > 0)

  if @reveals > 0 { :seed_cake } else if @hints > 0 { :battenberg } else { :gateau }
}

expect Help {}.cake() == :gateau and Help { hints: 31 }.cake() == :battenberg

expect Help { reveals: 1 }.cake() == :seed_cake
  and Help { hints: 1, reveals: 1 }.cake() == :seed_cake
