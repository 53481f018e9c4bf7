// A shower of hundreds and thousands, which falls once when it's first drawn.
import random

const count = 70

pub view Sprinkles() {
  <div class="shower" aria-hidden="true">
    for at, (left, delay, turn) in scatter key at {
      <i style.left="{left}%" style.animation-delay="{delay}ms" style.--turn="{turn}deg"></i>
    }
  </div>
}

const scatter = scattered()

fn scattered() -> List<(Int, Int, Int)> {
  var rng = random.new(1)
  List.filled_by(count, _ => (rng.below(100), rng.below(700), rng.between(-700, 700)))
}
